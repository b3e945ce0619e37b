// Finds where a tag's attributes are written. A tokenizer only gives what their values stand for.
import scan
import ./spans { Spans }

const spaces = ascii_set(" \t\r\n\u{c}")
const before_name = ascii_set(" \t\r\n\u{c}/")
const after_name = ascii_set(" \t\r\n\u{c}/>=")
const after_bare_value = ascii_set(" \t\r\n\u{c}>")

// Adds the spans of these attributes' values, in a tag that's written at `start`. The names are in
// lower case.
pub fn add_value_spans(edit spans: Spans, start: Int, tag: Str, take attributes: Set<Text>) {
  var scanner = scan.new(tag)
  while not attributes.is_empty() and not scanner.is_at_end() {
    scanner.skip_while(before_name)
    name_start = scanner.offset()
    _ = scanner.next()
    _ = scanner.eat_until_one_of(after_name)
    name = scanner.text_since(name_start).lower_ascii()
    scanner.skip_while(spaces)
    if not scanner.eat("=") { continue }

    scanner.skip_while(spaces)
    value_start = scanner.offset()
    if scanner.peek_byte() is some(quote) and quote is '"' | '\'' {
      _ = scanner.next()
      _ = scanner.eat_until(quote)
      _ = scanner.next()
    } else {
      _ = scanner.eat_until_one_of(after_bare_value)
    }

    // If an attribute is repeated, only the first counts.
    if attributes.swap_remove(name) { spans.add(start + value_start, start + scanner.offset()) }
  }
}
