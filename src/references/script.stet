// Finds the URLs in JavaScript and JSON.
import /src/formats { extension_of }
import ./address { has_query, is_absolute, without_query }
import ./arguments { Arguments, is_at_end_of_value, Loader }
import ./extras { Extras }
import ./finder { Finder, Role }
import ./paths { find_in_text }
import ./script_lexer { Lexer, Token }
import ./source_map { find_source_maps }
import ./spans { Spans }
import ./urls { note_url }

// `code` also covers any JSON whose fields have no known meaning.
pub type Dialect = code | import_map | web_manifest | model

// A string that's `written` at `start`. It has this `role` unless a loader turns out to load it.
data Quoted { text: Text, start: Int, written: Str, role: Role }

pub fn find_in_script(edit finder: Finder, source: Str, dialect: Dialect) -> Spans {
  if dialect == :code { find_source_maps(edit finder, source) }

  var lexer = Lexer(source), spans = Spans(), arguments = Arguments<Quoted>(), extras = Extras()
  var before = ["", "", ""]  // the last three tokens, with the latest last
  while lexer.next() is some(token) {
    // Nothing that's added after a `?` or a `#` can change which file a URL names.
    if token is :string(text) | :template_start(text) and (token is :string(_) or has_query(text)) {
      loader = arguments.loader()
      role = role_of(text, before, lexer, dialect, loader, extras)
      string = Quoted { text, start: lexer.token_start, written: lexer.token_source(), role }
      if loader is not none and (has_query(text) or is_at_end_of_value(lexer)) {
        arguments.hold(string)
      } else {
        note(edit finder, edit spans, string, none)
      }
    } else if token is :template_start(text) | :template_part(text) {
      find_in_text(edit finder, text)
    }

    match dialect {
      :code => arguments.read(token, before, lexer, (string, loader) => {
        note(edit finder, edit spans, string, loader)
      })
      :model => extras.read(token, before, lexer)
      :import_map | :web_manifest => {}
    }

    before = [before[1], before[2], spelling_of(token)]
  }

  for string in arguments.finish() { note(edit finder, edit spans, string, none) }
  spans
}

// A string's text doesn't outlive its token, so only the keys that matter are spelled out.
fn spelling_of(take token: Token) -> Str {
  match token {
    :word(text) | :mark(text) => text
    :string("src") => `"src"`
    :string("uri") => `"uri"`
    :string("extras") => `"extras"`
    else => ""
  }
}

fn note(edit finder: Finder, edit spans: Spans, string: Quoted, loader: Loader?) {
  role = if loader is some(called) { role_in(called, string.text) } else { string.role }
  note_url(edit finder, edit spans, string.text, role, :string(string.start, string.written))
}

fn role_in(loader: Loader, text: Str) -> Role {
  match loader {
    :dynamic_import => role_of_specifier(text)
    :import_scripts => :fetched

    // Without an extension it may be a folder, for other URLs to start from.
    :new_url => if extension_of(without_query(text)) is none { :link } else { :fetched }
  }
}

// Says what a string is, going by the tokens around it.
fn role_of(
  text: Str,
  before: [Str; 3],
  lexer: Lexer,
  dialect: Dialect,
  loader: Loader?,
  extras: Extras,
) -> Role {
  is_continued = lexer.is_before(["+"]) and not lexer.is_before(["++"]) and not has_query(text)
  if before[2] == "+" or is_continued { return :guess }

  // As in `import("./a.js".replace(…))`.
  if loader is some(:dynamic_import | :import_scripts) and not is_at_end_of_value(lexer) {
    return :guess
  }

  match (dialect, before) {
    (:code, [_, _, "import" | "from"]) => role_of_specifier(text)
    (:import_map, [_, _, ":"]) => role_of_specifier(text)
    (:import_map, _) => :guess  // A key is replaced, and not fetched.
    (:web_manifest, [_, `"src"`, ":"]) => :fetched
    (:model, [_, `"uri"`, ":"]) if not extras.is_inside() => :fetched
    else => :whole_string
  }
}

// A specifier that isn't a URL, such as "react", is looked up in the page's import map.
fn role_of_specifier(text: Str) -> Role {
  is_url = is_absolute(text) or text.starts_with("./") or text.starts_with("../")
  if is_url { :fetched } else { :guess }
}
