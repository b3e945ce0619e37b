// Finds the URLs in an HLS playlist.
import ./address { without_query }
import ./finder { Finder }
import ./spans { Spans }
import ./urls { note_url }

pub fn find_in_playlist(edit finder: Finder, playlist: Str) -> Spans {
  var spans = Spans(), line_start = 0
  for line in playlist.split('\n') {
    if url_in(line) is some((offset, url)) and not has_variable(url) {
      note_url(edit finder, edit spans, url, :fetched, :bare(line_start + offset, url))
    }

    line_start += line.size + 1
  }

  spans
}

// Returns it with its offset in the line.
fn url_in(line: Str) -> (Int, Str)? {
  if not line.trim().starts_with("#") { return (0, line) }
  if not line.starts_with("#EXT") { return none }

  rest = try line.cut_text(`URI="`).1
  (line.size - rest.size, rest.cut('"').0)
}

// A variable, as in `{$folder}/a.ts`, is filled in by the player.
fn has_variable(url: Str) -> Bool { without_query(url).contains(`{$`) }
