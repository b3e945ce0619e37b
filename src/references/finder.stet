// Collects the names that one file refers to. The scanners say how sure they are of each URL.
import /src/formats { extension_of, has_known_extension }
import /src/names { is_name }
import ./address { Address, is_absolute, mount, without_query }
import ./spans { Spans }

// A file's references, sorted. A browser is sure to fetch those in `needs`. Those in `mentions` are
// guesses, which only count if a file has been uploaded under that name.
pub data References { needs: List<Text> = [], mentions: List<Text> = [] }

pub fn References.includes(self, other: References) -> Bool {
  Set.of(@needs).has_all(Set.of(other.needs)) and Set.of(@mentions).has_all(Set.of(other.mentions))
}

pub fn References.joined_with(self, other: References) -> References {
  References { needs: union(@needs, other.needs), mentions: union(@mentions, other.mentions) }
}

fn union(a: [Text], b: [Text]) -> List<Text> {
  claim every name: Text { result.has(name) == (a.has(name) or b.has(name)) }

  var names = (a + b).sorted()
  names.dedup()
  names
}

pub const max_references = 200_000
pub data TooManyReferences {}

pub type Finder {
  pub readonly name: Str,
  own_hosts: [Text],
  pub base: Address,
  attribute_depth: Int = 0,  // how many attributes the code or page that's being read is inside
  needs: Set<Text> = Set(),
  mentions: Set<Text> = Set(),
}
  // So each name counts once toward the limit.
  claim every name in @needs { not @mentions.has(name) }

// `own_hosts` are the hosts, in lower case, that serve this store's files.
pub fn Finder.new(name: Str, own_hosts: [Text]) -> Finder {
  Finder { name, own_hosts, base: Address.of_file(name) }
}

// Each frame in a frame is another copy of nearly all of the text.
pub const max_attribute_depth = 16

// Scans the code or the page that's in an attribute, unless it's too deep. A frame starts with its
// page's base, and any base of its own ends with it.
pub fn Finder.inside_attribute(
  edit self,
  scan: fn(edit Finder) -> Spans fails TooManyReferences,
) -> Spans {
  if @attribute_depth == max_attribute_depth { return Spans() }

  base = copy @base
  @attribute_depth += 1
  spans = scan(edit self)
  @attribute_depth -= 1
  @base = base
  spans
}

// A template's placeholder in an attribute is filled in later.
pub fn has_placeholder(text: Str) -> Bool {
  text.has('{') and (text.contains("\{\{") or text.contains("$\{"))
}

// What a scanner takes a piece of text to be.
pub type Role =
  | fetched              // a URL that a browser fetches
  | fetched_at(Address)  // the same, if the scanner has worked out where it leads
  | link                 // sure to be a URL, though it may be a folder's or never be followed
  | whole_string         // a whole string or attribute, whatever it's for
  | guess                // anything else, such as one part of a longer string

// Notes text as a need, or else as a mention. Returns whether it's needed.
pub fn Finder.note(edit self, text: Str, role: Role) -> Bool {
  if role is :link and @own_file(text) is some(name) { @add_mention(name) }
  if @needed_file(text, role) is some(name) {
    @add_need(name)
    return true
  }

  if role is :fetched_at(address) { @mention_at(address) } else { @mention(text) }
  false
}

fn Finder.needed_file(self, text: Str, role: Role) -> Text? {
  name = match role {
    :fetched => try @own_file(text)
    :fetched_at(address) => try @own_file_at(address)
    :link | :whole_string => try @spelled_out_file(text)
    :guess => return none
  }

  if @attribute_depth > 0 and has_placeholder(name) { none } else { name }
}

// Text that spells out a path into the store is taken to be fetched, unless it looks like a pattern
// or a list.
fn Finder.spelled_out_file(self, text: Str) -> Text? {
  if not is_absolute(text) { return none }

  address = try @base.resolve(text)
  name = try @own_file_at(address)
  if has_known_extension(name) and is_name(name) and not is_pattern(address.path) {
    name
  } else {
    none
  }
}

const pattern_marks = ascii_set(" *:$\{}[]()<>|,")

// A mark that's escaped is part of a name, and a `%` that begins no escape is a placeholder.
fn is_pattern(path: Str) -> Bool {
  path.find_in(pattern_marks) is not none or path.percent_decode() is none
}

// Notes a URL that's sure to be one, though it's no loss if its file was never uploaded.
pub fn Finder.mention_at(edit self, address: Address) {
  if @own_file_at(address) is some(name) { return @add_mention(name) }
  for name in address.possible_names() { @add_mention(name) }
}

// Notes text that may be a URL. A script can join it to any prefix, and a browser takes it from the
// page's folder and not the script's. So it's tried from this file's folder and each one above it.
pub fn Finder.mention(edit self, text: Str) {
  if not could_name_a_file(without_query(text.trim())) { return }

  if @base.resolve(text)?.file_name() is some(name) { @add_mention(name) }
  from_top = Address { path: "/" }.resolve(text) else return
  for name in from_top.possible_names() { @add_mention(name) }
  if from_top.host is not none or text.starts_with("/") { return }

  var folder = @name.cut_last('/').0
  while folder.cut_last('/') is (parent, some(_)) {
    if Address.of_file(folder).resolve(text)?.file_name() is some(name) { @add_mention(name) }
    folder = parent
  }
}

// Scripts are full of keys such as "cart.title". With an unknown extension, it takes a folder or a
// digit, as in a hash, to tell a file from those.
fn could_name_a_file(path: Str) -> Bool {
  if path.contains(mount) { return true }

  extension_of(path) is not none
    and (has_known_extension(path) or path.bytes.any(byte => byte == '/' or byte.is_digit()))
}

fn Finder.add_need(edit self, name: Str) {
  _ = @mentions.swap_remove(name)
  @needs.add(name)
  @check_size()
}

fn Finder.add_mention(edit self, name: Str) {
  if is_name(name) and not @needs.has(name) { @mentions.add(name) }
  @check_size()
}

fn Finder.own_file(self, reference: Str) -> Text? { @own_file_at(try @base.resolve(reference)) }

fn Finder.own_file_at(self, address: Address) -> Text? {
  if address.host is some(host) and not @own_hosts.has(host) { return none }
  address.file_name()
}

fn Finder.check_size(self) {
  if @needs.size + @mentions.size > max_references { fail TooManyReferences {} }
}

pub fn Finder.references(self) -> References {
  References {
    needs: @needs.keys().filter(name => name != @name).sorted(),
    mentions: @mentions.keys().filter(name => name != @name).sorted(),
  }
}
