// Finds the files that a file refers to.
import /src/formats { format_of, Format }
import ./dash { find_in_dash }
import ./finder { Finder, References }
import ./markup { find_in_markup }
import ./paths { find_in_source, find_in_text }
import ./playlist { find_in_playlist }
import ./script { find_in_script }
import ./spans { Spans }
import ./style { find_in_style }

// The file's name says that it's text, but its bytes would hide any references.
pub data NotPlainText {}

const utf16_and_gzip_marks: [[u8; 2]] = [[0xff, 0xfe], [0xfe, 0xff], [0x1f, 0x8b]]

// UTF-16 that has no mark shows itself by the zero in its first character.
fn is_plain_text(bytes: [u8]) -> Bool {
  not utf16_and_gzip_marks.any(mark => bytes.starts_with(mark)) and not bytes.first_items(2).has(0)
}

// A source map is text too, but the names in it are of source files, which shoppers never load.
fn is_scanned(format: Format, bytes: [u8]) -> Bool {
  if format is :unknown { return is_plain_text(bytes) and not bytes.has(0) }

  format is :script | :style_sheet | :page | :svg | :json | :web_manifest | :xml | :plain_text
    | :captions | :model | :playlist | :dash | :other_text
}

pub fn find(name: Str, bytes: [u8], own_hosts: [Text]) -> References {
  format = format_of(name)
  if not is_scanned(format, bytes) { return References {} }
  if not is_plain_text(bytes) { fail NotPlainText {} }

  text = (bytes.strip_prefix("\u{feff}") else bytes).utf8_lossy()
  var finder = Finder(name, own_hosts)
  spans = match format {
    :style_sheet => find_in_style(edit finder, text)
    :script | :json => find_in_script(edit finder, text, :code)
    :web_manifest => find_in_script(edit finder, text, :web_manifest)
    :page | :svg => find_in_markup(edit finder, text)
    :model => find_in_script(edit finder, text, :model)
    :playlist => find_in_playlist(edit finder, text)
    :dash => find_in_dash(edit finder, text)
    :unknown => Spans()  // It may be a table of dates and prices, which would look like paths.
    else => {
      find_in_text(edit finder, text)
      Spans()
    }
  }

  find_in_source(edit finder, text, except: spans)
  finder.references()
}
