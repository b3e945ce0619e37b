// What every scanner does with text that may be a URL. A needed URL refers to just the file that it
// means, so it gets a span, which keeps guesses away from it. But its query may name another file,
// as in `viewer.html?file=guide.pdf`, so that still has to be searched.
import ./address { query_of, without_query }
import ./attributes { add_value_spans }
import ./finder { Finder, Role }
import ./paths { find_in_text }
import ./spans { Spans }

// Where and how a URL is written, which decides who searches its query.
pub type Place =
  // Directly in the text, as on a playlist's line or in an unquoted `url()`. Its query is left in a
  // gap, which is searched later along with the text around it.
  | bare(start: Int, written: Str)

  // In a string, whose escapes could hide a path from that later search. So the query is searched
  // here, or the whole string if it isn't needed.
  | string(start: Int, written: Str)

  // As one of a tag's attributes, or as an element's text. The span covers the query too, so that's
  // searched here.
  | attribute(start: Int, tag: Str, name: Str)
  | element(start: Int, written: Str)

// `text` has had the file's escapes undone.
pub fn note_url(edit finder: Finder, edit spans: Spans, text: Str, role: Role, place: Place) {
  if finder.note(text, role) {
    add_span(edit spans, place)
    if place is not :bare(_, _) { find_in_text(edit finder, query_of(text)) }
  } else if place is :string(_, _) {
    find_in_text(edit finder, text)
  }
}

fn add_span(edit spans: Spans, place: Place) {
  match place {
    :bare(start, written) | :string(start, written) =>
      spans.add(start, start + without_query(written).size)
    :attribute(start, tag, name) => add_value_spans(edit spans, start, tag, Set<Text>.of([name]))
    :element(start, written) => spans.add(start, start + written.size)
  }
}
