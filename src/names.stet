// The names that builds choose.

pub const max_name_bytes = 1024

// A file's permanent name, such as "js/app.3f9a.js".
pub type Name = Text
  where is_name(it), "must be a path of up to 1024 bytes, with no empty, . or .. part"

// A browser rewrites a path that has a dot segment or a backslash, so it could never ask for one.
pub fn is_name(text: Str) -> Bool {
  text.size <= max_name_bytes
    and text.bytes.all(byte => byte >= ' ' and byte != 0x7f and byte != '\\')
    and text.split('/').all(segment => segment != "" and segment != "." and segment != "..")
}

expect is_name("js/app.3f9a.js") and is_name("img/café 2x.png")
expect not is_name(each("", "/a.js", "a/", "a//b", "./a", "a/../b", "a\\b", "a\nb"))
expect is_name("a".repeat(1024)) and not is_name("a".repeat(1025))

const release_id_bytes =
  ascii_set_where(byte => byte.is_letter() or byte.is_digit() or "-._+:".has(byte))

pub type ReleaseId = Text
  where 1 <= it.size <= 128 and it.bytes.all(byte => release_id_bytes.has(byte)),
    "must be up to 128 letters, digits and -._+:"
