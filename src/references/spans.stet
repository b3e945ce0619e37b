// The stretches of a text that its needed URLs take up. Each scanner returns those, and names are
// only guessed from the gaps between them.
import bitset { BitSet }

// A set of offsets in one text. A list of ranges could be many times the size of a large file.
pub type Spans { offsets: BitSet = BitSet.new() }

pub fn Spans.new() -> Spans { Spans {} }

pub fn Spans.is_empty(self) -> Bool { @offsets.is_empty() }

pub fn Spans.add(edit self, start: Int, end: Int) { _ = @offsets.add_range(start, end) }

// Calls `visit` with each stretch of the text that's outside the spans.
pub fn Spans.for_each_gap<E>(self, text: Str, visit: fn(Str) fails E) fails E {
  var start = 0
  while @offsets.first_from(start) is some(end) {
    visit(text[start..end])
    start = end
    while @offsets.has(start) { start += 1 }
  }

  visit(text[start..])
}
