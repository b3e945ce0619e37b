// Finds the URLs in an HLS playlist.
import ./address { query_or_fragment }
import ./finder { Finder }

pub fn find_in_playlist(edit finder: Finder, playlist: Str) {
  for line in playlist.split('\n') {
    if not line.trim().starts_with("#") {
      note_url(edit finder, line)
    } else if line.starts_with("#EXT") and line.cut_text(`URI="`).1 is some(rest) {
      note_url(edit finder, rest.cut('"').0)
    }
  }
}

// A variable, as in `{$folder}/a.ts`, is filled in by the player.
fn note_url(edit finder: Finder, url: Str) {
  if not url.cut_in(query_or_fragment).0.contains(`{$`) { finder.need(url) }
}
