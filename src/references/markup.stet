// Finds the URLs in HTML and SVG.
import html { Tag }
import scan
import ./attributes { add_value_spans }
import ./finder { Finder, has_placeholder, Role }
import ./paths { find_around, find_in_source, find_in_text }
import ./script { find_in_script }
import ./spans { Spans }
import ./style { find_in_style }
import ./urls { note_url }

// What an attribute's value is for.
type Use = url | url_list | link | script_link | handler | css | page | other

fn use_of(element: Str, attribute: Str, value: Str) -> Use {
  match listed_use(element, attribute) {
    :link if is_script_url(value) => :script_link
    :other if is_event_handler(attribute) => :handler
    use => use
  }
}

table listed_use(element: Str, attribute: Str) -> Use {
  "script" or "img" or "source" or "video" or "audio" or "track" | "src" => :url
  "iframe" or "frame" or "embed" or "input" | "src"                      => :url
  "video"                                   | "poster"                   => :url
  "body" or "table" or "td" or "th"         | "background"               => :url
  "object"                                  | "data"                     => :url
  "image" or "use" or "feimage" or "script" | "href"                     => :url
  "iframe"                                  | "srcdoc"                   => :page
  "img" or "source"                         | "srcset"                   => :url_list
  "link"                                    | "imagesrcset"              => :url_list
  _                                         | "style" or "fill" or "stroke" or "filter" or "mask" or "clip-path" => :css
  _                                         | "marker-start" or "marker-mid" or "marker-end" or "cursor" => :css
  _                                         | "href"                     => :link
  _                                         | _                          => :other
}

fn is_event_handler(attribute: Str) -> Bool {
  attribute.strip_prefix("on") is some(event)
    and event != ""
    and event.bytes.all(byte => byte.is_letter())
}

fn is_script_url(url: Str) -> Bool {
  url.trim().first_bytes(11).equals_no_case_ascii("javascript:")
}

// Other links, such as `canonical`, only point somewhere.
const fetched_relations: [Str] = [
  "stylesheet", "icon", "apple-touch-icon", "manifest", "preload", "modulepreload", "prefetch",
  "mask-icon", "apple-touch-icon-precomposed", "apple-touch-startup-image",
]

// Returns it without its prefix, as in `svg:image`.
fn element_of(tag: Tag) -> Str { tag.name.cut(':').1 else tag.name }

// An SVG chooses its own prefix for what's usually `xlink:href`.
fn add_xlink_hrefs(edit hrefs: Set<Text>, tag: Tag) {
  for (attribute, value) in tag.attributes {
    if value == "http://www.w3.org/1999/xlink"
        and attribute.strip_prefix("xmlns:") is some(prefix) {
      hrefs.add("{prefix}:href")
    }
  }
}

// A script or a style element, and where the parts of its text are written.
data Code { tag: Tag, text: Text = "", parts: List<(Int, Int)> = [] }

// allow(may-not-terminate): it only calls itself for a frame, up to `max_attribute_depth`.
pub fn find_in_markup(edit finder: Finder, source: Str) -> Spans {
  var tokenizer = html.tokenizer(source), spans = Spans()
  var has_base = false
  var xlink_hrefs = Set<Text>.of(["xlink:href"])
  var open_code: Code? = none
  loop {
    start = tokenizer.position
    token = tokenizer.next() else break
    end = tokenizer.position
    match token {
      :start(tag) => {
        if tag.name == "base" and not has_base and tag.get("href") is some(href) {
          has_base = true
          if finder.base.resolve(href) is some(base) { finder.base = base }
        }

        add_xlink_hrefs(edit xlink_hrefs, tag)
        with_needs = find_in_tag(edit finder, tag, xlink_hrefs)
        if not with_needs.is_empty() {
          add_value_spans(edit spans, start, source[start..end], with_needs)
        }

        is_empty = tag.is_self_closing and (tag.foreign or tag.name.has(':'))
        if element_of(tag) is "script" | "style" and not is_empty {
          if edit open_code is some(code) { code.tag = tag } else { open_code = Code { tag } }
        }
      }
      :text(text) => if edit open_code is some(code) {
        code.text.add(text)
        code.parts.push((start, end))
      } else {
        find_in_text(edit finder, text)
      }
      :end(_) => if open_code.take() is some(code) { find_in_code(edit finder, code, edit spans) }
      :comment(text) => if find_around(edit finder, text, find_in_instruction(edit finder, text)) {
        spans.add(start, end)
      }
    }
  }

  if open_code is some(code) { find_in_code(edit finder, code, edit spans) }
  spans
}

// An SVG may begin with `<?xml-stylesheet href="a.css"?>`, which HTML takes for a comment.
fn find_in_instruction(edit finder: Finder, comment: Str) -> Spans {
  var spans = Spans()
  if comment.strip_prefix("?xml-stylesheet") is some(attributes)
      and html.tokens("<link{attributes}>") is [:start(tag), ..]
      and tag.get("href") is some(href) {
    note_url(edit finder, edit spans, href, :fetched, :attribute(0, comment, "href"))
  }

  spans
}

// Returns the attributes that have a needed URL.
fn find_in_tag(edit finder: Finder, tag: Tag, xlink_hrefs: Set<Text>) -> Set<Text> {
  relations = (tag.get("rel") else "").lower_ascii()
  is_fetched_link =
    tag.name == "link" and relations.words().any(word => fetched_relations.has(word))
  var with_needs = Set<Text>()
  for (attribute, value) in tag.attributes {
    use = if is_fetched_link and attribute == "href" {
      Use.url
    } else {
      use_of(element_of(tag), if xlink_hrefs.has(attribute) { "href" } else { attribute }, value)
    }

    spans = find_in_value(edit finder, value, use)
    if find_around(edit finder, value, spans) { with_needs.add(attribute) }
  }

  with_needs
}

fn find_in_value(edit finder: Finder, value: Str, use: Use) -> Spans {
  var spans = Spans()
  if not has_placeholder(value) {
    role: Role = match use {
      :url => :fetched
      :url_list => return find_in_srcset(edit finder, value)
      :link | :script_link => :link
      :css => return find_in_style(edit finder, value)
      :handler | :page | :other => :whole_string
    }

    note_url(edit finder, edit spans, value, role, :bare(0, value))
    if not spans.is_empty() { return spans }
  }

  match use {
    :handler | :script_link =>
      finder.inside_attribute(inner => find_in_script(edit inner, value, :code))
    :page => finder.inside_attribute(inner => find_in_markup(edit inner, value))
    else => spans
  }
}

const srcset_separators = ascii_set(", \t\r\n\u{c}")

// A URL in a srcset may have commas in it, so only a space ends one.
fn find_in_srcset(edit finder: Finder, srcset: Str) -> Spans {
  var scanner = scan.new(srcset), spans = Spans()
  while not scanner.is_at_end() {
    scanner.skip_while(srcset_separators)
    start = scanner.offset()
    candidate = scanner.eat_until_one_of(srcset_separators.without(","))
    url = candidate.trim_end_chars(",")
    note_url(edit finder, edit spans, url, :fetched, :bare(start, candidate))
    if not candidate.ends_with(",") { _ = scanner.eat_until(',') }  // its width or density
  }

  spans
}

fn find_in_code(edit finder: Finder, code: Code, edit page_spans: Spans) {
  kind = (code.tag.get("type") else "").trim().lower_ascii()
  spans = if element_of(code.tag) == "style" {
    find_in_style(edit finder, code.text)
  } else if kind == "importmap" {
    find_in_script(edit finder, code.text, :import_map)
  } else if kind == "" or kind == "module" or kind.contains("script") or kind.contains("json") {
    find_in_script(edit finder, code.text, :code)
  } else {
    return find_in_text(edit finder, code.text)
  }

  if spans.is_empty() { return }

  // An SVG's code may have had escapes, so its offsets aren't the page's.
  find_in_source(edit finder, code.text, except: spans)
  for (start, end) in code.parts { page_spans.add(start, end) }
}
