// Finds the URLs in JavaScript and JSON.
import /src/formats { extension_of }
import ./address { has_query, is_absolute, query_of, without_query }
import ./arguments { Arguments, is_at_end_of_value, Loader }
import ./finder { Finder }
import ./paths { find_in_text }
import ./script_lexer { Lexer }
import ./source_map { find_source_maps }
import ./spans { Spans }

// `code` also covers any JSON whose fields have no known meaning.
pub type Dialect = code | import_map | web_manifest | model

// What a string is, going by the tokens around it.
type Use = module | url | url_or_folder | whole_string | part_of_string

table use_by(loader: Loader) -> Use {
  :dynamic_import => :module
  :import_scripts => :url
  :new_url        => :url_or_folder
}

// A string that's `written` at `start`. `use` is what it is unless a loader turns out to load it.
data Quoted { text: Text, start: Int, written: Str, use: Use }

pub fn find_in_script(edit finder: Finder, source: Str, dialect: Dialect) -> Spans {
  if dialect == :code { find_source_maps(edit finder, source) }

  var lexer = Lexer(source), spans = Spans(), arguments = Arguments<Quoted>()
  var before = ["", "", ""]      // the last three tokens, with the latest last
  var extras_depth: Int? = none  // inside a model's free-form notes, the depth at which they began
  while lexer.next() is some(token) {
    if token is :string(text) | :template_start(text) and (token is :string(_) or has_query(text)) {
      loader = arguments.loader()
      use = use_of(text, before, lexer, dialect, loader)
      string = Quoted { text, start: lexer.token_start, written: lexer.token_source(), use }
      if loader is not none and (has_query(text) or is_at_end_of_value(lexer)) {
        arguments.hold(string)
      } else {
        note(edit finder, edit spans, string, none)
      }
    } else if token is :template_start(text) | :template_part(text) {
      find_in_text(edit finder, text)
    }

    if dialect == :code {
      arguments.read(token, before, lexer, (string, loader) => {
        note(edit finder, edit spans, string, loader)
      })
    }

    if extras_depth is some(depth) {
      if lexer.depth() < depth { extras_depth = none }
    } else if before is [_, `"extras"`, ":"] and token is :mark("\{" | "[") {
      extras_depth = lexer.depth()
    }

    before = [
      before[1],
      before[2],
      match token {
        :word(text) | :mark(text) => text
        :string("src") => `"src"`
        :string("uri") if extras_depth is none => `"uri"`
        :string("extras") => `"extras"`
        else => ""
      },
    ]
  }

  for string in arguments.finish() { note(edit finder, edit spans, string, none) }
  spans
}

fn note(edit finder: Finder, edit spans: Spans, string: Quoted, loader: Loader?) {
  text = string.text
  is_needed = match loader.map(use_by) else string.use {
    :module => if is_url_specifier(text) { finder.need(text) } else { finder.only_mention(text) }

    // Without an extension it may be a folder, for other URLs to start from.
    :url_or_folder if extension_of(without_query(text)) is none => finder.link(text)
    :url | :url_or_folder => finder.need(text)
    :whole_string => finder.note_string(text)
    :part_of_string => finder.only_mention(text)
  }

  if is_needed { spans.add_url(string.start, string.written) }
  find_in_text(edit finder, if is_needed { query_of(text) } else { text })
}

fn use_of(text: Str, before: [Str; 3], lexer: Lexer, dialect: Dialect, loader: Loader?) -> Use {
  is_continued = lexer.is_before(["+"]) and not lexer.is_before(["++"]) and not has_query(text)
  if before[2] == "+" or is_continued { return :part_of_string }

  // As in `import("./a.js".replace(…))`.
  if loader is some(:dynamic_import | :import_scripts) and not is_at_end_of_value(lexer) {
    return :part_of_string
  }

  match (dialect, before) {
    (:code, [_, _, "import" | "from"]) => :module
    (:import_map, [_, _, ":"]) => :module
    (:import_map, _) => :part_of_string  // A key is replaced, and not fetched.
    (:web_manifest, [_, `"src"`, ":"]) | (:model, [_, `"uri"`, ":"]) => :url
    else => :whole_string
  }
}

// Any other specifier, such as "react", is looked up in the page's import map.
fn is_url_specifier(specifier: Str) -> Bool {
  is_absolute(specifier) or specifier.starts_with("./") or specifier.starts_with("../")
}
