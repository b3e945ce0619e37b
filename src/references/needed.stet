// Records where a text's needed URLs are, so that no guesses are made from them.
import bitset { BitSet }
import scan
import ./address { without_query }

// A set of offsets in one text. A list of ranges could be many times the size of a large file.
pub type Needed { offsets: BitSet = BitSet.new() }

pub fn Needed.new() -> Needed { Needed {} }

pub fn Needed.is_empty(self) -> Bool { @offsets.is_empty() }

pub fn Needed.add(edit self, start: Int, end: Int) { _ = @offsets.add_range(start, end) }

// Adds a URL that's written at `start`, but not its query or fragment. Those may name another file,
// as in `viewer.html?file=guide.pdf`.
pub fn Needed.add_url(edit self, start: Int, written: Str) {
  @add(start, start + without_query(written).size)
}

// Calls `visit` with each stretch of the text that isn't needed.
pub fn Needed.for_each_gap<E>(self, text: Str, visit: fn(Str) fails E) fails E {
  var start = 0
  while @offsets.first_from(start) is some(end) {
    visit(text[start..end])
    start = end
    while @offsets.has(start) { start += 1 }
  }

  visit(text[start..])
}

const spaces = ascii_set(" \t\r\n\u{c}")
const before_name = ascii_set(" \t\r\n\u{c}/")
const after_name = ascii_set(" \t\r\n\u{c}/>=")
const after_bare_value = ascii_set(" \t\r\n\u{c}>")

// Adds the values of these attributes, in a tag that's written at `start`. The names are in lower
// case. A tokenizer only gives what a value stands for, and not where it is.
pub fn Needed.add_values(edit self, start: Int, tag: Str, take attributes: Set<Text>) {
  var scanner = scan.new(tag)
  while not attributes.is_empty() and not scanner.is_at_end() {
    scanner.skip_while(before_name)
    name_start = scanner.offset()
    _ = scanner.next()
    _ = scanner.eat_until_one_of(after_name)
    name = scanner.text_since(name_start).lower_ascii()
    scanner.skip_while(spaces)
    if not scanner.eat("=") { continue }

    scanner.skip_while(spaces)
    value_start = scanner.offset()
    if scanner.peek_byte() is some(quote) and quote is '"' | '\'' {
      _ = scanner.next()
      _ = scanner.eat_until(quote)
      _ = scanner.next()
    } else {
      _ = scanner.eat_until_one_of(after_bare_value)
    }

    // If an attribute is repeated, only the first counts.
    if attributes.swap_remove(name) { @add(start + value_start, start + scanner.offset()) }
  }
}
