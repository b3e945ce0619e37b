// Writes a path into a file the way that a build would, and expects the scan to find its name.
import json
import ./references

fn is_found(name: Str, file: Str, source: Str) -> Bool {
  found = references.find(file, source, ["cdn.example"])
  found.needs.has(name) or found.mentions.has(name)
}

// Text that has a URL at its `§`, and the characters that the URL has to escape there.
table Snippet  | pattern: Str                            | reserved: Str {
  alone        | "§"                                     | ""
  tag          | `<model-viewer alt="a.b" src="§">`      | ""
  quoted_tag   | "<img alt='it' src='§'/>"               | "'"
  bare_tag     | "<img src=§ alt=x>"                     | " '="
  style        | `a{color:red;src:url(§)}b.c{top:1.5em}` | " '()"
  old_font     | "src: url('§?#iefix') format('eot')"    | "'"
  first_of_set | "§ 2x, /assets/m/q.png 1x"              | " "
  last_of_set  | "/assets/m/q.png 1x, § 2x"              | " "
  comma_list   | "/assets/m/q.png,§,r.png"               | ","
  bar_list     | "q.png|§|r.png"                         | "|"
  object       | `{"price":1.5,"model":"§"}`             | ""
  sentence     | "It's (mostly) at §."                   | " "
}

// Where in a file the snippet is.
table Holder                 | file: Str {
  script_string              | "a.js"
  template_start             | "a.js"
  template_end               | "a.js"
  json_value                 | "a.json"
  style_string               | "a.css"
  attribute                  | "a.html"
  attribute_with_placeholder | "a.html"
  inline_script              | "a.html"
  inline_template            | "a.html"
  text_area                  | "a.html"
  comment                    | "a.html"
  svg_attribute              | "a.svg"
  xml                        | "a.xml"
  plain_text                 | "a.txt"
  captions                   | "a.vtt"
}

fn html_escaped(text: Str) -> Text {
  text.replace("&", "&amp;").replace(`"`, "&quot;").replace("<", "&lt;")
}

fn Holder.source(self, text: Str) -> Text {
  in_template = text.replace(`\`, `\\`).replace("$", `\$`)
  match self {
    :script_string => "x=a/b.c;y='{text.replace(`\`, `\\`).replace("'", `\'`)}'+z"
    :template_start => "x=`{in_template} $\{y}`"
    :template_end => "x=`$\{y}{in_template}`"
    :json_value => "[{json.quote(text).replace("/", `\/`)}]"
    :style_string => "a\{--b:{json.quote(text)}}"
    :attribute => "<p data-a=\"{html_escaped(text)}\">"
    :attribute_with_placeholder => "<p data-a=\"{html_escaped(text)} \{\{b}}\">"
    :inline_script => "<script>f({json.quote(text).replace("<", `\u003c`)})</script>"
    :inline_template => "<script type=text/template>{text}</script>"
    :text_area => "<textarea>{html_escaped(text)}</textarea>"
    :comment => "<!--[if IE]>{text}<![endif]-->"
    :svg_attribute => "<svg><set to=\"{html_escaped(text)}\"/></svg>"
    :xml => "<a>{text}</a>"
    :plain_text => copy text
    :captions => "WEBVTT\n\n00:00.000 --> 00:05.000\n{text}\n"
  }
}

table Prefix | text: Str {
  relative   | ""
  dotted     | "./"
  absolute   | "/assets/"
  own_host   | "https://cdn.example/assets/"
  proxy      | "//other.example:8080/v2/assets/"
}

// Escapes no more of the name than it has to.
fn Snippet.naming(self, prefix: Prefix, name: Str) -> Text {
  var url = copy prefix.text
  for char in name.chars {
    text = "{char}"
    is_reserved = "\"<>?#%`{@reserved}".contains(text) or (prefix == :relative and char == ':')
    url.add(if is_reserved { "%{Int(char).hex(2)}" } else { text })
  }

  @pattern.replace("§", url)
}

test "a path inside a longer string is found" {
  (name, source) = each(
    ("m/shoe.1.glb", `x='<model-viewer src="/assets/m/shoe.1.glb">'`),
    ("m/f.1.eot", `x="a{src:url(/assets/m/f.1.eot)}"`),
    ("m/a+b.png", `x="/assets/m/a+b.png 2x, /assets/m/q.png 1x"`),
    ("m/c,d.png", `x="/assets/m/a,b.png,/assets/m/c,d.png"`),
    ("m/a(1).png", `x="![shoe](m/a(1).png)"`),
    ("m/(.xyz", `x="//other.example/assets/m/(.xyz 2x"`),
    ("m/url(.xyz", `x="/assets/m/url(.xyz 2x"`),
    ("m/shoe.xyz", `x="<a href=m/shoe.xyz{{query}}>"`),
    ("m/3f9a", `x="/assets/m/3f9a"`),
    ("m/3f9a", `x="<img src=/assets/m/3f9a>"`),
    ("m/shoe.glb", `// /assets/m/shoe.glb`),
    ("m/shoe.xyz", `// /assets/m/shoe.xyz`),
  )

  expect is_found(name, "js/a.js", source)
}

test "awkward names are found in every place" {
  set_time_limit(120s)
  name = each("m/shoe.1.glb", "3f9a.xyz", "a+b.png", "m/men's café (1), R&D.7z", "[id]/+page.js")
  (holder, snippet) = (each(Holder.all), each(Snippet.all))
  for prefix in Prefix.all {
    expect is_found(name, holder.file, holder.source(snippet.naming(prefix, name)))
  }
}

test "the longest name is found, with as many separators as are allowed" {
  name = "{"a+".repeat(24)}{"%".repeat(972)}.png"
  expect is_found(name, "a.txt", each(Snippet.all).naming(each(Prefix.all), name))
}

type Printable = u8 where ' ' <= it <= '~' and it != '/' and it != '\\'
type Stem = List<Printable> where it.size <= 6

test "a name is found whatever characters it has" (stem: Stem, is_known: Bool, prefix: Prefix) {
  set_time_limit(120s)
  name = "m/{stem.map(byte => "{Char(byte)}").join("")}.{if is_known { "png" } else { "xyz" }}"
  for holder in Holder.all {
    for snippet in Snippet.all {
      source = holder.source(snippet.naming(prefix, name))
      expect is_found(name, holder.file, source)
    }
  }
}

test "what's sure to be a URL is found, even with no folder or extension" (stem: Stem) {
  name = "b{stem.map(byte => "{Char(byte)}").join("")}"
  for (file, pattern) in [
    ("a.html", `<a href="§">`),
    ("a.html", `<area href="§#top">`),
    ("a.html", `<link rel="alternate" href="§">`),
    ("a.svg", `<svg><a xlink:href="§"/></svg>`),
    ("a.js", `fetch(new URL("§", import.meta.url))`),
    ("a.css", `a { b: url("https://other.example/assets/§") }`),
  ] {
    expect is_found(name, file, pattern.replace("§", name.percent_encode()))
  }
}

type Wrapping = in_json | in_ascii_json | in_attribute

fn Wrapping.around(self, text: Str) -> Text {
  match self {
    :in_json => "[{json.quote(text).replace("/", `\/`)}]"
    :in_ascii_json => "[{json.quote(text).replace("/", `\u002F`).replace("é", `\u00e9`)}]"
    :in_attribute => "<p title=\"{html_escaped(text).replace("/", "&#x2F;")}\">"
  }
}

test "a path is found under several layers of escapes" {
  name = each("m/a.png", "m/R&D café.glb")
  path = "/assets/{name}"
  var text = each(path, "/resize?url={path.percent_encode()}&width=640")
  for _ in 0..each(0..=2) { text = each(Wrapping.all).around(text) }
  for holder in Holder.all { expect is_found(name, holder.file, holder.source(text)) }
}

test "numbers and code aren't paths" {
  (file, source) = each(
    ("a.svg", `<svg><path d="M1.5 2.25l.5-3.5zm1 2"/></svg>`),
    ("a.json", `{"at": [1.5, 2.25], "size": "1.5rem 2.5rem auto"}`),
    ("a.js", `x = "a/b .c1{top:0} d1.e=f1.g[0]"`),
    ("a.js", "x = a1.width / b2.width + c/d.length"),
  )

  expect references.find(file, source, []).mentions == []
}

test "a source map is mentioned whatever it's called, and is never needed" (
  stem: Stem,
  prefix: Prefix,
) {
  name = "b{stem.map(byte => "{Char(byte)}").join("")}c"
  url = Snippet.alone.naming(prefix, name)
  for (file, pattern) in [
    ("a.js", "f()\n//# sourceMappingURL=§"),
    ("a.js", "f('//# sourceMappingURL=')//@ sourceMappingURL=§ \r\n//# debugId=1\n"),
    ("a.js", "/*\n//# sourceMappingURL=§\n*/"),
    ("a.js", "/*# sourceMappingURL=§*/f()"),
    ("a.css", "a\{}\n/*# sourceMappingURL=§ */\n"),
    ("a.html", "<style>/*# sourceMappingURL=§ */</style>"),
    ("a.html", "<script>//# sourceMappingURL=§</script>"),
  ] {
    for extension in ["", ".js.map"] {
      found = references.find(file, pattern.replace("§", url + extension), ["cdn.example"])
      expect found.mentions.has(name + extension) and found.needs == []
    }
  }
}

test "a source map's odd name isn't tried from the folders above" {
  mentions = references.find("v3/[id].js", "//# sourceMappingURL=[id].js.map", []).mentions
  expect mentions.has("v3/[id].js.map") and not mentions.has("[id].js.map")
}
