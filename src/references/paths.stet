// Mentions whatever looks like a file's path. This knows no syntax, so it also finds the paths in a
// page or a style sheet that's inside a string, and in a file that a scanner misreads.
import html
import /src/formats { extension_of, has_known_extension }
import /src/names { max_name_bytes }
import ./address { Address, mount }
import ./finder { Finder }
import ./script_lexer
import ./spans { Spans }

const separators = ascii_set_where(byte => {
  not (byte.is_letter() or byte.is_digit() or "-._~/@%".has(byte))
})

const dot_or_slash = ascii_set("./")

// A word is a run of the characters that most paths are made of. This calls `visit` with the start
// and end of each one that has a dot or a slash.
fn for_each_word<E>(text: Str, visit: fn(Int, Int) fails E) fails E {
  var end = 0
  while text[end..].find_in(dot_or_slash) is some(offset) {
    var start = end + offset
    end = start + text[start..].find_in_or_end(separators)
    while start > 0 and not separators.has(text[start - 1]) { start -= 1 }
    visit(start, start + text[start..end].trim_end_chars(".").size)
  }
}

// As in `items.map(…)`.
fn is_call(text: Str, word_end: Int) -> Bool { text.get(word_end) == '(' }

// For a whole file. Code is full of words such as `a/b.length`, so this takes only the clear cases.
// It doesn't trust a page's `<base>`, which may have been misread.
pub fn find_in_source(edit finder: Finder, source: Str, except: Spans) {
  base = replace(edit finder.base, Address.of_file(finder.name))
  except.for_each_gap(source, gap => for_each_word(gap, (start, end) => {
    if is_call(gap, end) { return }

    word = gap[start..end]
    if has_known_extension(word) or word.contains(mount) { finder.mention(word) }
  }))

  finder.base = base
}

// For text such as an attribute's value, which may have had escapes in the file. Its offsets aren't
// the file's, so if any of it is needed, the search of the source has to skip all of it. This then
// does that search's job for the rest, and returns true.
pub fn find_around(edit finder: Finder, text: Str, spans: Spans) -> Bool {
  spans.for_each_gap(text, gap => find_in_text(edit finder, gap))
  if spans.is_empty() { return false }

  find_in_source(edit finder, text, except: spans)
  true
}

// For a string, an attribute or any other text that isn't code.
pub fn find_in_text(edit finder: Finder, text: Str) {
  find_in_layer(edit finder, text)
  var layer = unescaped(text) else return
  for _ in 0..max_layers {
    find_in_layer(edit finder, layer)
    layer = unescaped(layer) else return
  }
}

// A path may have been escaped several times, as in a resizer's URL in some JSON in an attribute.
const max_layers = 4
const escape_marks = ascii_set("\\&%")

// Undoes one layer of escapes, or returns none if there are none.
fn unescaped(text: Str) -> Text? {
  _ = try text.find_in(escape_marks)
  if text.has('\\') { return script_lexer.unescape(text) }

  without_entities = html.unescape_attribute(text)
  if without_entities != text { return without_entities }

  // An escaped slash shows that there's one URL inside another.
  if text.contains("%2F") or text.contains("%2f") {
    text.percent_decode_lenient().utf8_lossy()
  } else {
    none
  }
}

fn find_in_layer(edit finder: Finder, text: Str) {
  var last_slash = -1
  for_each_word(text, (start, end) => {
    word = text[start..end]
    if word.find_last('/') is some(at) { last_slash = start + at }
    if is_call(text, end) { return }
    if word.contains(mount) { return finder.mention(word) }

    extension = extension_of(word) else return
    if has_known_extension(word) { return mention_endings(edit finder, text, start, end) }

    is_selector_or_property = last_slash < start and text.get(end) is some('{' | '=' | '[')
    if is_selector_or_property { return }

    // With an unknown extension, a number or several words only make a path if there's a folder.
    if extension[0].is_letter() and last_slash < start { finder.mention(word) }
    mention_endings(edit finder, text, last_slash, end)
  })
}

// A name can only have these in it if its URL escapes them.
const never_in_a_path = ascii_set_where(byte => byte < ' ' or "\"<>?#`".has(byte))

// There's room for every byte of a name to be escaped, and for a host and a prefix.
pub const max_path_bytes = 4 * max_name_bytes

// Without a limit, each path in a long list would look back over hundreds of others.
const max_separators_in_a_path = 24

// Mentions each path that could end at `end`, and start no later than `latest_start`. A name may
// have almost any character in it, but a path can't be set off by one of its own. So this tries the
// nearest of each kind of separator, back to where the path is sure to have begun.
fn mention_endings(edit finder: Finder, text: Str, latest_start: Int, end: Int) {
  earliest_start = max(end - max_path_bytes, 0)
  if latest_start < earliest_start { return }

  closer = closer_of(text[end..])
  var is_tried = [false; 256], separator_count = 0, open_brackets = 0, is_absolute = false
  for start in reverse earliest_start..end {
    if text[start] == '/' and text[start..].starts_with(mount) { is_absolute = true }
    before = text.get(start - 1) else return finder.mention(text[..end])
    if not separators.has(before) { continue }

    opens_bracket = before == '(' and open_brackets == 0
    is_enclosed = (opens_bracket and closer == ')') or (before == '\'' and closer == '\'')
    is_sure = is_absolute or is_enclosed or never_in_a_path.has(before)
    if start <= latest_start and (is_sure or opens_bracket or not is_tried[before]) {
      finder.mention(text[start..end])
    }

    if is_sure or separator_count == max_separators_in_a_path { return }

    is_tried[before] = true
    separator_count += 1
    if before == ')' { open_brackets += 1 }
    if before == '(' { open_brackets -= 1 }
  }
}

const query_enders = ascii_set(" \"'),|<>")

// Returns the character that ends a URL, given what follows its path.
fn closer_of(rest: Str) -> u8? {
  if rest.get(0) is not some('?' | '#') { return rest.get(0) }
  rest.get(try rest.first_bytes(max_path_bytes).find_in(query_enders))
}
