import ./finder { TooManyReferences }

fn found(name: Str, text: Str) -> References { find(name, text, ["cdn.example"]) }

test "a path in any text is a mention, from the file's folder and from the top" {
  mentions: List<Text> = ["See img/b.png", "docs/See img/b.png", "docs/img/b.png", "img/b.png"]
  expect found("docs/a.txt", "See img/b.png.") == References { mentions }
  expect found("a.xml", "<loc>https://any.example/v2/assets/b.png</loc>").mentions.has("b.png")
  expect found("js/a.js", "//# sourceMappingURL=a.js.map").mentions.has("js/a.js.map")
}

test "a relative path is also tried from the folders between, where the page may be" {
  expect found("shop/v2/js/a.js", `picture.src = "img/b.png"`).mentions
    == ["img/b.png", "shop/img/b.png", "shop/v2/img/b.png", "shop/v2/js/img/b.png"]
  expect found("shop/v2/js/a.js", `picture.src = "/img/b.png"`).mentions == ["img/b.png"]
}

test "a file's extension chooses its scanner" {
  (name, text) = each(
    ("a.css", "@import 'b';"),
    ("a.mjs", "import './b'"),
    ("a.html", "<img src=b>"),
    ("a.svg", "<svg><image href='b'/></svg>"),
    ("a.webmanifest", `{"icons": [{"src": "b"}]}`),
  )

  expect found(name, text).needs == ["b"]
  expect found("a.json", `["/assets/b.png"]`).needs == ["b.png"]
}

test "a style sheet's first import is needed, whatever it begins with" {
  mark = each("", "\u{feff}")
  opening = each("", " \r\n\t\u{c}", `@charset "utf-8";`, "/*! it's 1.0 */", "<!--", "@layer a;")
  rule = each(`@import "d.css";`, `@IMPORT'd.css';`, "@import url(d.css);")
  expect found("a.css", "{mark}{opening}{rule}").needs == ["d.css"]
}

test "a script's first import is needed, whatever it begins with" {
  mark = each("", "\u{feff}")
  opening = each("", "#!/bin/run `\n", "// a\r", "// a\u{2028}", "// a\u{2029}", "f();\u{feff}")
  space = each("", " ", "\u{b}", "\u{a0}", "\u{feff}", "/**/", "//\r")
  statement = each("import{space}'./d.js'", "import({space}'./d.js'{space})")
  expect found("a.js", "{mark}{opening}{statement}").needs == ["d.js"]
}

test "the first URL of a page, an SVG or a web manifest is needed, whatever the file begins with" {
  mark = each("", "\u{feff}")
  (name, text) = each(
    ("a.html", "<img src=d>"),
    ("a.html", "<!doctype html><!-- it's --><img src=d>"),
    ("a.svg", `<?xml version="1.0"?><!DOCTYPE svg [<!ENTITY a "b">]><svg><use href="d"/></svg>`),
    ("a.svg", `<?xml-stylesheet type="text/css" href="d"?><svg/>`),
    ("a.webmanifest", `{"src": "d"}`),
  )

  expect found(name, "{mark}{text}").needs == ["d"]
}

type Letter = u8 where 'a' <= it <= 'z'
type Extension = List<Letter> where it.size <= 5

test "text keeps what it names, whatever its file is called" (letters: Extension) {
  made_up = "a.x{letters.map(byte => "{Char(byte)}").join("")}"
  for name in [made_up, "a.gltf", "a.m3u8", "a.mpd", "a.xhtml", "a.csv", "a.md", "manifest"] {
    References { needs, mentions } = found(name, "/assets/b.png")
    expect (needs + mentions).has("b.png")
  }
}

test "each part that a model or a playlist loads is needed" {
  part = each("b", "b.ts", "720p/b.m3u8")
  (name, text) = each(
    ("a.gltf", `{"buffers": [{"uri": "§", "name": "c.bin"}, {"uri": "data:,"}]}`),
    ("a.gltf", `{"images": [{"uri": "§"}], "extras": {"src": "c.blend"}}`),
    ("a.m3u8", "#EXTM3U\r\n# c.ts\r\n#EXTINF:4,c.ts\r\n§?v=1\r\n\r\n#EXT-X-ENDLIST"),
    ("a.m3u8", "\{$folder}/c.ts\n§?token=\{$token}"),
    ("a.m3u8", `#EXT-X-MAP:URI="§",BYTERANGE="720@0"`),
    ("a.m3u8", `#EXT-X-MEDIA:TYPE=AUDIO,NAME="English",URI="§"`),
  )

  expect found(name, text.replace("§", part)).needs == [part]
}

test "other text, and a file's own name, aren't mentions" {
  expect found("a.js", "items.map(item => item.price) // a.js") == References {}
}

test "pictures, source maps and other bytes that aren't text aren't scanned" {
  expect found(each("a.png", "a.js.map"), "b.png") == References {}
  expect found(each("a.glb", "LICENSE"), "b.png \u{0}") == References {}
  expect find("a.js.gz", concat([[0x1f, 0x8b], " b.png"]), []) == References {}
}

test "a table of dates and prices names no files" {
  expect found("a.csv", "1/2/2027,9.50,3.5kg") == References {}
}

test "text that can't be read is refused, but a stray byte isn't" {
  expect find("a.css", [0xff, 0xfe, 'a', 0], []) fails NotPlainText {}
  expect find("a.css", each([0xfe, 0xff], ['a', 0], [0, 'a']), []) fails NotPlainText {}
  expect find("a.js", [0x1f, 0x8b, 8], []) fails NotPlainText {}
  expect find("a.css", concat([[0xe9], " b.png"]), []).mentions == ["b.png"]
}

test "a file with too many references is refused, and not cut short" {
  set_time_limit(120s)
  text = List.filled_by(200_001, i => "{i}.png").join(" ")
  expect find("a.txt", text, []) fails TooManyReferences {}
}

test "a catalog of 70,000 pictures isn't too many" {
  set_time_limit(120s)
  catalog = List.filled_by(70_000, i => "\"/assets/{i}.png\"").join(",")
  expect find("a.json", "[{catalog}]", []).needs.size == 70_000
}

// Each way for a file to need the URL at its `§`. Other text may go at its `¶`.
const loaders: [(Str, Str)] = [
  ("a.js", `import "§";f("¶")`),
  ("a.js", "import(`§`) // ¶"),
  ("a.js", `/* ¶ */importScripts('§')`),
  ("a.js", `f("¶",new URL("§",import.meta.url))`),
  ("a.css", `a{b:url(§);c:"¶"}`),
  ("a.css", `/*¶*/@import "§";`),
  ("a.html", `<img src="§" alt="¶">`),
  ("a.html", `<IMG / alt = '>' SRC = § src="¶">`),
  ("a.html", `<base href="./"><link href='§' rel=icon>¶`),
  ("a.html", `<img srcset="§ 1x, //other.example/¶ 2x">`),
  ("a.html", `<p style="b:url(&quot;§&quot;);c:'¶'">`),
  ("a.html", `<style>/* ¶ */a{b:url(§)}</style>`),
  ("a.html", `<script>import("§") // ¶`),
  ("a.html", `<script type=importmap>{"imports":{"¶":"§"}}</script>`),
  ("a.svg", `<svg><style>a&gt;b{<![CDATA[c:url(§)]]>/* ¶ */}</style></svg>`),
  ("a.svg", `<?xml-stylesheet title="¶" href="§"?><svg/>`),
  ("a.webmanifest", `{"name":"¶","icons":[{"src":"§"}]}`),
  ("a.gltf", `{"images":[{"uri":"§","name":"¶"}]}`),
  ("a.m3u8", "# ¶\n§\n"),
  ("a.m3u8", `#EXT-X-MEDIA:URI="§",NAME="¶"`),
]

type NameByte = u8 where it.is_letter() or it.is_digit() or "+,=@$[]~-.".has(it)
type Stem = List<NameByte> where it.size <= 6

test "a needed URL adds its own file to what the rest of the text refers to, and no other" (
  stem: Stem,
  is_absolute: Bool,
) {
  name = "m/b{stem.map(byte => "{Char(byte)}").join("")}c.png"
  url = if is_absolute { "/assets/shop/v3/{name}" } else { "./{name}" }
  for (file, pattern) in loaders {
    for other_text in ["", name, "./{name}", "d.png"] {
      source = pattern.replace("¶", other_text)
      rest = found("shop/v3/{file}", source.replace("§", "#"))
      expect other_text == "" or rest.mentions != []
      expect found("shop/v3/{file}", source.replace("§", url)) == References {
        needs: ["shop/v3/{name}"],
        mentions: rest.mentions.filter(other => other != "shop/v3/{name}"),
      }
    }
  }
}

test "a needed URL that's a whole string, or has escapes, refers to just its own file" {
  (file, source) = each(
    ("a.js", `show("/assets/v3/red%20b.png")`),
    ("a.json", `["\/assets\/v3\/red%20\u0062.png"]`),
    ("a.html", `<a href="/assets/v3/red%20b.png">`),
    ("a.html", `<img src="red&#32;b.png">`),
    ("a.css", `a{b:url(red\ b.png)}`),
  )

  expect found("v3/{file}", source) == References { needs: ["v3/red b.png"] }
}

test "a path after a needed URL's own is still a mention, as for a viewer that's given a file" {
  for (file, pattern) in loaders {
    expect found(file, pattern.replace("§", "./viewer.html?file=b.pdf")).mentions.has("b.pdf")
  }

  expect found("a.js", `"/assets/a.png?w=1 1x, /assets/b.png?w=2 2x"`).mentions.has("b.png")
}

test "a page's text is tried from its own folder, whatever its base" {
  source = `<base href="/assets/m/"><img src=b.png alt=c.png><script>import("./b.png") // d.png`
  expect found("v3/a.html", source).mentions
    == ["c.png", "d.png", "m/c.png", "v3/c.png", "v3/d.png"]
}
