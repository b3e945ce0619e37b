// Finds the URLs in JavaScript and JSON.
import /src/formats { extension_of }
import ./address { is_absolute, query_or_fragment }
import ./finder { Finder }
import ./needed { Needed, query_of }
import ./paths { find_in_text }
import ./script_lexer { Lexer }
import ./source_map { find_source_maps }

// `code` also covers any JSON whose fields have no known meaning.
pub type Dialect = code | import_map | web_manifest | model

// What a string is, going by the tokens around it.
type Use = module | url | link | whole_string | part_of_string

pub fn find_in_script(edit finder: Finder, source: Str, dialect: Dialect) -> Needed {
  if dialect == :code { find_source_maps(edit finder, source) }

  var lexer = Lexer(source), needed = Needed()
  var before = ["", "", ""]  // the last three tokens, with the latest last
  while lexer.next() is some(token) {
    if token is :string(text) | :template_start(text) | :template_part(text) {
      may_be_url = token is :string(_) or (token is :template_start(_) and has_query(text))
      is_needed = may_be_url and note(edit finder, text, use_of(text, before, lexer, dialect))
      if is_needed { needed.add_url(lexer.token_start, lexer.token_source()) }
      find_in_text(edit finder, if is_needed { query_of(text) } else { text })
    }

    before = [
      before[1],
      before[2],
      match token {
        :mark("(" | ",") if lexer.is_in_import_scripts() => "importScripts("
        :word(text) | :mark(text) => text
        :string("src") => `"src"`
        :string("uri") => `"uri"`
        else => ""
      },
    ]
  }

  needed
}

// Returns whether the string is needed.
fn note(edit finder: Finder, text: Str, use: Use) -> Bool {
  match use {
    :module => if is_url_specifier(text) { finder.need(text) } else { finder.only_mention(text) }
    :url => finder.need(text)
    :link => finder.link(text)
    :whole_string => finder.note_string(text)
    :part_of_string => finder.only_mention(text)
  }
}

// Nothing that's added after a `?` or a `#` can change which file a URL names.
fn has_query(text: Str) -> Bool { text.find_in(query_or_fragment) is not none }

fn use_of(text: Str, before: [Str; 3], lexer: Lexer, dialect: Dialect) -> Use {
  is_continued = lexer.is_before(["+"]) and not lexer.is_before(["++"]) and not has_query(text)
  if before[2] == "+" or is_continued { return :part_of_string }

  match (dialect, before) {
    (:code, [_, _, "import" | "from"]) => :module
    (:code, [owner, "import", "("]) if owner != "." => {
      if is_whole_argument(text, lexer) { :module } else { :part_of_string }
    }
    (:code, [_, _, "importScripts("]) => {
      if is_whole_argument(text, lexer) { :url } else { :part_of_string }
    }
    (:code, ["new", "URL", "("]) if lexer.is_before([",", "import", ".", "meta", ".", "url"]) => {
      // Without an extension it may be a folder, for other URLs to start from.
      if extension_of(text.cut_in(query_or_fragment).0) is none { :link } else { :url }
    }
    (:import_map, [_, _, ":"]) => :module
    (:import_map, _) => :part_of_string  // A key is replaced, and not fetched.
    (:web_manifest, [_, `"src"`, ":"]) | (:model, [_, `"uri"`, ":"]) => :url
    else => :whole_string
  }
}

fn is_whole_argument(text: Str, lexer: Lexer) -> Bool {
  has_query(text) or lexer.is_before([")"]) or lexer.is_before([","])
}

// Any other specifier, such as "react", is looked up in the page's import map.
fn is_url_specifier(specifier: Str) -> Bool {
  is_absolute(specifier) or specifier.starts_with("./") or specifier.starts_with("../")
}
