import ./finder { References }

fn found(css: Str) -> References {
  var finder = Finder("a.css", ["cdn.example"])
  _ = find_in_style(edit finder, css)
  finder.references()
}

test "every way of writing a URL in CSS is needed" {
  css = each(
    `p{background:url(b.png)}`,
    `p { background: URL( "b.png" ) }`,
    "p \{ background: url(\n b.png\n) }",
    `@import 'b.png' screen;`,
    `@import/**/"b.png";`,
    `@import url(b.png) layer(x);`,
    `@font-face { src: local("c.png"), url('b.png?#iefix') format("woff") }`,
    `p { background: image-set("b.png" type("image/png") 1x) }`,
    `p { background: url(https://CDN.example/assets/b.png) }`,
    `p { background: url(\62 \.png) }`,
    `.a\'b { content: "\"/*" } p { background: url(b.png) }`,
    "p \{ content: 'open\n} q \{ background: url(b.png) }",
    "p \{ content: 'open\r} q \{ background: url(b.png) }",
    "@import 'b\\\r\n.\\\rp\\\nng';",
    `@\69mport "b.png";`,
    `p { background: \55 rl(b.png) }`,
  )

  expect found(css).needs == ["b.png"]
}

test "any one space or line break ends a CSS escape" {
  space = each(" ", "\t", "\n", "\r", "\r\n", "\u{c}")
  expect found("@import '\\62{space}.css';").needs == ["b.css"]
}

test "a URL in a CSS comment or string, or on another site, isn't needed" {
  css = each(
    `/* url(b.png) */`,
    `p::after { content: "url(b.png)" }`,
    `p { fill: url(#b); mask: url(); cursor: my-url(b.png) }`,
    `p { background: url("data:image/svg+xml,<a fill='url(b.png)'/>") }`,
    `p { background: url(https://other.example/assets/b.png), url(/storefront/b.png) }`,
    `p { background: image-set(url(#b) 1x); content: "b.png" }`,
  )

  expect found(css).needs == []
}

test "a URL on a host that isn't known to be ours is still mentioned" {
  expect found(`p { background: url("https://other.example/assets/b 2x.png") }`).mentions
    .has("b 2x.png")
}

test "a URL may have brackets and a comment's marks in it" {
  expect found(`p { background: url(a/*b\).png), url("c (1).png") }`).needs
    == ["a/*b).png", "c (1).png"]
}

test "any text can be scanned as CSS" (css: Text) { _ = found("{css}url({css}'\\{css}") }
