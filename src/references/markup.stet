// Finds the URLs in HTML and SVG.
import html { Tag }
import scan
import ./finder { Finder }
import ./paths { find_in_text }
import ./script { find_in_script }
import ./style { find_in_style }

type Use = url | url_list | link | css | other

table use_of(element: Str, attribute: Str) -> Use {
  "script" or "img" or "source" or "video" or "audio" or "track" | "src" => :url
  "iframe" or "frame" or "embed" or "input" | "src"                      => :url
  "video"                                   | "poster"                   => :url
  "body" or "table" or "td" or "th"         | "background"               => :url
  "object"                                  | "data"                     => :url
  "image" or "use" or "feimage" or "script" | "href"                     => :url
  "img" or "source"                         | "srcset"                   => :url_list
  "link"                                    | "imagesrcset"              => :url_list
  _                                         | "style" or "fill" or "stroke" or "filter" or "mask" or "clip-path" => :css
  _                                         | "marker-start" or "marker-mid" or "marker-end" or "cursor" => :css
  _                                         | "href"                     => :link
  _                                         | _                          => :other
}

// Other links, such as `canonical`, only point somewhere.
const fetched_relations: [Str] = [
  "stylesheet", "icon", "apple-touch-icon", "manifest", "preload", "modulepreload", "prefetch",
  "mask-icon", "apple-touch-icon-precomposed", "apple-touch-startup-image",
]

// Returns it without its prefix, as in `svg:image`.
fn element_of(tag: Tag) -> Str { tag.name.cut(':').1 else tag.name }

// An SVG chooses its own prefix for what's usually `xlink:href`.
fn add_xlink_hrefs(edit hrefs: Set<Text>, tag: Tag) {
  for (attribute, value) in tag.attributes {
    if value == "http://www.w3.org/1999/xlink"
        and attribute.strip_prefix("xmlns:") is some(prefix) {
      hrefs.add("{prefix}:href")
    }
  }
}

pub fn find_in_markup(edit finder: Finder, source: Str) {
  var has_base = false
  var xlink_hrefs = Set<Text>.of(["xlink:href"])
  var open_code: Tag? = none, code = ""  // the script or style element that's being read
  for token in html.tokenizer(source) {
    match token {
      :start(tag) => {
        if tag.name == "base" and not has_base and tag.get("href") is some(href) {
          has_base = true
          if finder.base.resolve(href) is some(base) { finder.base = base }
        }

        add_xlink_hrefs(edit xlink_hrefs, tag)
        find_in_tag(edit finder, tag, xlink_hrefs)
        is_empty = tag.is_self_closing and (tag.foreign or tag.name.has(':'))
        if element_of(tag) is "script" | "style" and not is_empty { open_code = tag }
      }
      :text(text) => if open_code is not none {
        code.add(text)
      } else {
        find_in_text(edit finder, text)
      }
      :end(_) => if open_code.take() is some(tag) {
        find_in_code(edit finder, tag, replace(edit code, ""))
      }
      :comment(text) => {
        find_in_text(edit finder, text)
        find_in_instruction(edit finder, text)
      }
    }
  }

  if open_code is some(tag) { find_in_code(edit finder, tag, code) }
}

// An SVG may begin with `<?xml-stylesheet href="a.css"?>`, which HTML takes for a comment.
fn find_in_instruction(edit finder: Finder, comment: Str) {
  attributes = comment.strip_prefix("?xml-stylesheet") else return
  if html.tokens("<link{attributes}>") is [:start(tag), ..] and tag.get("href") is some(href) {
    finder.need(href)
  }
}

fn find_in_tag(edit finder: Finder, tag: Tag, xlink_hrefs: Set<Text>) {
  relations = (tag.get("rel") else "").lower_ascii()
  is_fetched_link =
    tag.name == "link" and relations.words().any(word => fetched_relations.has(word))
  for (attribute, value) in tag.attributes {
    find_in_text(edit finder, value)

    // A template's placeholder is filled in later.
    if value.contains("\{\{") or value.contains("$\{") { continue }

    match if is_fetched_link and attribute == "href" {
      Use.url
    } else {
      use_of(element_of(tag), if xlink_hrefs.has(attribute) { "href" } else { attribute })
    } {
      :url => finder.need(value)
      :url_list => find_in_srcset(edit finder, value)
      :link => finder.link(value)
      :css => find_in_style(edit finder, value)
      :other => finder.note_string(value)
    }
  }
}

const srcset_separators = ascii_set(", \t\r\n\u{c}")

// A URL in a srcset may have commas in it, so only a space ends one.
fn find_in_srcset(edit finder: Finder, srcset: Str) {
  var scanner = scan.new(srcset)
  while not scanner.is_at_end() {
    scanner.skip_while(srcset_separators)
    candidate = scanner.eat_until_one_of(srcset_separators.without(","))
    finder.need(candidate.trim_end_chars(","))
    if not candidate.ends_with(",") { _ = scanner.eat_until(',') }  // its width or density
  }
}

fn find_in_code(edit finder: Finder, tag: Tag, code: Str) {
  if element_of(tag) == "style" { return find_in_style(edit finder, code) }

  kind = (tag.get("type") else "").trim().lower_ascii()
  if kind == "importmap" {
    find_in_script(edit finder, code, :import_map)
  } else if kind == "" or kind == "module" or kind.contains("script") or kind.contains("json") {
    find_in_script(edit finder, code, :code)
  } else {
    find_in_text(edit finder, code)
  }
}
