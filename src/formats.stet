// What a file's extension says about it. The name alone decides, so that a name's type is as
// permanent as its bytes.

pub table Format | media_type: Literal {
  script         | "text/javascript; charset=utf-8"
  style_sheet    | "text/css; charset=utf-8"
  page           | "text/html; charset=utf-8"
  svg            | "image/svg+xml"
  json           | "application/json"
  source_map     | "application/json"
  web_manifest   | "application/manifest+json"
  xml            | "application/xml"
  plain_text     | "text/plain; charset=utf-8"
  captions       | "text/vtt; charset=utf-8"
  png            | "image/png"
  jpeg           | "image/jpeg"
  gif            | "image/gif"
  webp           | "image/webp"
  avif           | "image/avif"
  icon           | "image/x-icon"
  woff           | "font/woff"
  woff2          | "font/woff2"
  true_type      | "font/ttf"
  open_type      | "font/otf"
  mp3            | "audio/mpeg"
  mp4            | "video/mp4"
  webm           | "video/webm"
  pdf            | "application/pdf"
  wasm           | "application/wasm"
  model          | "application/octet-stream"
  playlist       | "application/octet-stream"
  dash           | "application/octet-stream"
  other_text     | "application/octet-stream"
  unknown        | "application/octet-stream"
}

table format_for(extension: Str) -> Format {
  "js" or "mjs" or "cjs" => :script
  "css"                  => :style_sheet
  "html" or "htm"        => :page
  "svg"                  => :svg
  "json"                 => :json
  "map"                  => :source_map
  "webmanifest"          => :web_manifest
  "xml"                  => :xml
  "txt"                  => :plain_text
  "vtt"                  => :captions
  "png"                  => :png
  "jpg" or "jpeg"        => :jpeg
  "gif"                  => :gif
  "webp"                 => :webp
  "avif"                 => :avif
  "ico"                  => :icon
  "woff"                 => :woff
  "woff2"                => :woff2
  "ttf"                  => :true_type
  "otf"                  => :open_type
  "mp3"                  => :mp3
  "mp4"                  => :mp4
  "webm"                 => :webm
  "pdf"                  => :pdf
  "wasm"                 => :wasm
  "gltf"                 => :model
  "m3u8"                 => :playlist
  "mpd"                  => :dash
  "md" or "xhtml"        => :other_text
  else                   => :unknown
}

// Returns what follows the last dot of the path's last part, if that's only letters and digits.
pub fn extension_of(path: Str) -> Str? {
  (_, after_dot) = path.cut_last('.')
  extension = try after_dot
  if extension == "" or not extension.bytes.all(byte => byte.is_letter() or byte.is_digit()) {
    return none
  }

  extension
}

pub fn format_of(path: Str) -> Format {
  format_for((extension_of(path) else return :unknown).lower_ascii())
}

// These are served as plain bytes, but text that ends in one is as clearly a file's name.
fn is_other_asset(extension: Str) -> Bool {
  extension is "glb" | "usdz" | "ktx2" | "hdr" | "bin" | "eot" | "ttc" | "apng" | "bmp" | "cur"
    | "heic" | "jxl" | "svgz" | "tif" | "tiff" | "aac" | "flac" | "m4a" | "ogg" | "opus" | "wav"
    | "m4v" | "mov" | "ogv" | "lottie" | "riv" | "csv" | "zip"
}

pub fn has_known_extension(path: Str) -> Bool {
  extension = (extension_of(path) else return false).lower_ascii()
  format_for(extension) != :unknown or is_other_asset(extension)
}

expect format_of("js/app.3f9a.js") == :script and format_of("HERO.JPG") == :jpeg
expect format_of(each("js", "a.js/b", "a.", "model.glb")) == :unknown
