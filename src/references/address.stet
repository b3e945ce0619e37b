// Works out where a URL in a file leads, as a browser would. The url library refuses much that
// browsers accept, such as spaces and backslashes, and a refused URL here would be a lost file.
import url

// A URL without its scheme, port, query and fragment. `path` is still percent-encoded. `host` is
// none for whichever host served the file.
pub data Address { host: Text? = none, path: Text }

// The path that files are served under.
pub const mount = "/assets/"

pub fn Address.of_file(name: Str) -> Address {
  Address { path: "{mount}{name.replace("%", "%25")}" }
}

// Here a URL's query includes its fragment, since neither changes which file it names.
const query_marks = ascii_set("?#")

pub fn has_query(reference: Str) -> Bool { reference.find_in(query_marks) is not none }
pub fn without_query(reference: Str) -> Str { reference.cut_in(query_marks).0 }
pub fn query_of(reference: Str) -> Str { reference[reference.find_in_or_end(query_marks)..] }

const padding = ascii_set_where(byte => byte <= ' ')
const line_breaks_and_tabs = ascii_set("\t\r\n")

const scheme_bytes =
  ascii_set_where(byte => byte.is_letter() or byte.is_digit() or byte is '+' | '-' | '.')

// Returns none if `reference` fetches nothing over HTTP, as with `data:…` or `#top`.
pub fn Address.resolve(self, reference: Str) -> Address? {
  cleaned = cleaned_up(without_query(reference.trim_chars(padding)))
  target = try without_web_scheme(cleaned)
  if target == "" { return none }

  if target.starts_with("//") {
    (authority, path) = target.trim_start_chars("/").cut('/')
    return Address { host: host_in(authority), path: url.remove_dot_segments("/{path else ""}") }
  }

  (folder, _) = @path.cut_last('/')
  path = if target.starts_with("/") { copy target } else { "{folder}/{target}" }
  Address { host: @host, path: url.remove_dot_segments(path) }
}

// A browser drops tabs and line breaks, and takes a backslash for a slash. Few URLs have any.
fn cleaned_up(reference: Str) -> Text {
  if reference.find_in(line_breaks_and_tabs) is none and not reference.has('\\') {
    return reference
  }

  reference.split_in(line_breaks_and_tabs).join("").replace("\\", "/")
}

pub fn is_absolute(reference: Str) -> Bool {
  ["/", "http://", "https://"].any(prefix => {
    reference.first_bytes(prefix.size).equals_no_case_ascii(prefix)
  })
}

// Returns none if there's a scheme other than http and https.
fn without_web_scheme(reference: Str) -> Str? {
  (scheme, rest) = reference.cut(':')
  is_scheme =
    scheme.get(0)?.is_letter() == true and scheme.bytes.all(byte => scheme_bytes.has(byte))
  if rest is none or not is_scheme { return reference }
  if scheme.equals_no_case_ascii("http") or scheme.equals_no_case_ascii("https") {
    rest
  } else {
    none
  }
}

fn host_in(authority: Str) -> Text {
  (before_at, after_at) = authority.cut_last('@')
  (after_at else before_at).cut(':').0.lower_ascii()
}

// Returns the name of the file that this path asks the store for.
pub fn Address.file_name(self) -> Text? { decoded_name(try @path.strip_prefix(mount)) }

// Returns the names that this path could have behind a proxy that adds a prefix, or drops the
// mount.
pub fn Address.possible_names(self) -> List<Text> {
  [@path.cut_text(mount).1, @path.strip_prefix("/")].filter_map(rest => decoded_name(try rest))
}

// A folder isn't a file. A bad escape stays as it is, so that it's reported as it was written.
fn decoded_name(path: Str) -> Text? {
  if path == "" or path.ends_with("/") { return none }
  path.percent_decode() else copy path
}
