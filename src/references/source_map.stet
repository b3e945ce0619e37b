// Finds the source map that a script or a style sheet names.
import ./finder { Finder }
import ./paths { max_path_bytes }

const line_breaks = ascii_set("\r\n")

// The URL is the rest of a comment such as `//# sourceMappingURL=a.js.map`. This knows no syntax,
// so it doesn't depend on how all the code before the comment is read.
pub fn find_source_maps(edit finder: Finder, code: Str) {
  var follows_mark = false
  for piece in code.split_text("sourceMappingURL=") {
    // A map that's written inline may be most of the file.
    url = piece.first_bytes(max_path_bytes).cut_in(line_breaks).0.cut_text("*/").0
    if follows_mark and finder.base.resolve(url) is some(address) { finder.mention_at(address) }
    follows_mark = piece.trim_end().bytes.last() is some('#' | '@')
  }
}
