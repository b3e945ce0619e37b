import ./finder { max_attribute_depth, References }

fn found(source: Str) -> References {
  var finder = Finder("index.html", ["cdn.example"])
  _ = find_in_markup(edit finder, source)
  finder.references()
}

test "every way that a page loads a file is needed" {
  source = each(
    `<IMG SRC=b.png>`,
    `<img src="&#98;.png?a=1&amp;b=2">`,
    `<script type="module" src="/assets/b.png"></script>`,
    `<link href="b.png" rel="Shortcut Icon">`,
    `<iframe src="b.png"></iframe>`,
    `<object data="b.png"></object>`,
    `<link rel="preload" as="image" imagesrcset="b.png 2x">`,
    `<link rel="mask-icon" href="b.png">`,
    `<link rel="apple-touch-icon-precomposed" href="b.png">`,
    `<link rel="apple-touch-startup-image" href="b.png">`,
    `<body background="b.png">`,
    `<table><tr><td background="b.png">`,
    `<frameset><frame src="b.png">`,
    `<video poster="b.png"></video>`,
    `<p style="background: url(&quot;b.png&quot;)">`,
    `<style>p { background: url(b.png) }</style>`,
    `<style>p { background: url(b.png) }`,
    `<script>if (a < b) import("./b.png")</script>`,
    `<script type="importmap">{"imports": {"b": "./b.png"}}</script>`,
    `<noscript><img src="b.png"></noscript>`,
    `<meta property="og:image" content="https://cdn.example/assets/b.png">`,
    `<img data-src="/assets/b.png">`,
    `<base href="/"><base href="/other/"><img src="assets/b.png">`,
  )

  expect found(source).needs == ["b.png"]
}

test "every way that an SVG loads a file is needed" {
  element = each(
    `<image href="b.png"/>`,
    `<svg:image href="b.png"/>`,
    `<use xlink:href="b.png#cart"/>`,
    `<path fill="url(b.png#shade)" mask="url(#hole)"/>`,
    `<style><![CDATA[ a > b { fill: url(b.png) } ]]></style>`,
    `<style/><text>url(c.png)</text><feImage href="b.png"/>`,
  )

  expect found("<?xml version=\"1.0\"?><svg>{element}</svg>").needs == ["b.png"]
}

test "an SVG that a tool has saved with a prefix of its own needs its picture" {
  source = `<svg xmlns:ns1="http://www.w3.org/1999/xlink"><image ns1:href="b.png"/></svg>`
  expect found(source).needs == ["b.png"]
}

test "an SVG needs the same files whatever its prefixes are" {
  (svg, xlink) = (each("", "svg:", "ns0:"), each("xlink", "ns1", "L"))
  element = each(
    `<§image ¶:href="b.png"/>`,
    `<§use ¶:href="b.png#cart" v-bind:href="icon" :href="icon"/>`,
    `<§style>@import "b.png";</§style>`,
    `<§script>import("./b.png")</§script>`,
    `<§style/><§text>url(c.png)</§text><§script ¶:href="b.png"/>`,
    `<§path marker-start="url(b.png#arrow)"/>`,
    `<§path marker-mid="url(b.png#arrow)"/>`,
    `<§path marker-end="url(b.png#arrow)"/>`,
    `<§path cursor="url(b.png), auto"/>`,
  )

  source = `<§svg xmlns:¶="http://www.w3.org/1999/xlink">` + element + "</§svg>"
  expect found(source.replace("§", svg).replace("¶", xlink)).needs == ["b.png"]
}

test "each picture of a srcset is needed" {
  expect found(`<img srcset=" a.png 1x,b,c.png 640w , d.png, data:image/png,AA 3x,">`).needs
    == ["a.png", "b,c.png", "d.png"]
}

test "links, comments and placeholders aren't needed" {
  source = each(
    `<a href="checkout">`,
    `<a href="b.html">`,
    `<link rel="canonical" href="b.html">`,
    `<!-- <img src="b.png"> -->`,
    `<textarea><img src="b.png"></textarea>`,
    `<script type="text/template">import "./b.js"</script>`,
    `<template><img src="{{ picture }}"></template>`,
    `<base href="https://other.example/assets/"><img src="b.png">`,
    `<img src="">`,
  )

  expect found(source).needs == []
}

test "a link to a file is a mention" {
  expect found(`<a href="size guide.pdf">`).mentions == ["guide.pdf", "size guide.pdf"]
}

test "any text can be scanned as a page" (text: Text) {
  _ = found("<img srcset='{text}'><style>{text}")
}

fn quoted(text: Str) -> Text { "\"{text.replace("&", "&amp;").replace(`"`, "&quot;")}\"" }

type Frames = Int where 0 <= it <= 4

test "code needs the same files wherever a page has it, in any number of frames" (frames: Frames) {
  code = each(`import("./b.js")`, `if(a<b){{import(a?'./b.js':c)}}`, "import(`./b.js?v=$\{v}`)")
  var page = each(
    "<script>{code}</script>",
    "<button onclick={quoted(code)}>",
    "<body ONLOAD={quoted(code)}>",
    "<svg><g onpointerdown={quoted(code)}/></svg>",
    "<a href={quoted(" JavaScript:{code}")}>",
  )

  for _ in 0..frames { page = "<iframe srcdoc={quoted(page)}></iframe>" }
  expect found(page) == References { needs: ["b.js"] }
}

test "a frame starts with its page's base, and a base of its own stays inside it" {
  frames = `<iframe srcdoc="<img src=a.png>"></iframe>`
    + `<iframe srcdoc="<base href=f/><img src=b.png>"></iframe>`
  expect found("<base href=p/>{frames}<img src=c.png>").needs == ["p/a.png", "p/c.png", "p/f/b.png"]
}

test "nothing is needed for a placeholder in a handler or a frame, or for code in other attributes" {
  source = each(
    `<button onclick="import('./{{lang}}.js')">`,
    `<iframe srcdoc="<style>a{b:url(${picture})}</style>"></iframe>`,
    `<p title="import('./b.js')" data-onclick="import('./b.js')" srcdoc="<img src=b.png>">`,
  )

  expect found(source).needs == []
}

test "an attribute that only looks like a handler can still be a whole path" {
  expect found(`<x-tour onboarding="/assets/b.png">`).needs == ["b.png"]
}

test "a file in more frames than are read is still mentioned" {
  var page = "<img src=b.png>"
  for _ in 0..max_attribute_depth { page = "<iframe srcdoc={quoted(page)}>" }
  expect found(page) == References { needs: ["b.png"] }
  deeper = found("<iframe srcdoc={quoted(page)}>")
  expect deeper.needs == [] and deeper.mentions.has("b.png")
}
