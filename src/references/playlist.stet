// Finds the URLs in an HLS playlist.
import ./finder { Finder }

pub fn find_in_playlist(edit finder: Finder, playlist: Str) {
  for line in playlist.split('\n') {
    if not line.trim().starts_with("#") {
      finder.need(line)
    } else if line.starts_with("#EXT") and line.cut_text(`URI="`).1 is some(rest) {
      finder.need(rest.cut('"').0)
    }
  }
}
