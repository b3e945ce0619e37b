import ./finder { References }

fn found(source: Str, dialect: Dialect = :code) -> References {
  var finder = Finder("js/a.js", ["cdn.example"])
  _ = find_in_script(edit finder, source, dialect)
  finder.references()
}

test "every way of loading a module or a URL is needed" {
  source = each(
    `import "./b.js"`,
    `import{a as b}from"./b.js";`,
    `import data from '../js/b.js' with { type: "json" }`,
    `export * from /* all */ "/assets/js/b.js"`,
    `import "HTTPS://cdn.example/assets/js/b.js"`,
    `const b = await import("./b.js")`,
    "import(/* webpackIgnore: true */ `./b.js`, options)",
    `new Worker(new URL("b.js?worker", import.meta.url))`,
    `picture.src = "/assets/js/b.js"`,
    `load("https://cdn.example/assets/js/b.js#x")`,
    `{"script": "\/assets\/js\/b.js"}`,
  )

  expect found(source).needs == ["js/b.js"]
}

type Printable = u8 where ' ' <= it <= '~' and it != '/' and it != '\\'
type Stem = List<Printable> where it.size <= 6

test "a URL is needed whatever its name, its query and the code around it" (stem: Stem) {
  name = "b{stem.map(byte => "{Char(byte)}").join("")}.js"
  escaped = name.percent_encode()
  for (loader, folder) in [
    ("import(§)", "./"),
    ("importScripts(§)", ""),
    ("self.importScripts('data:,', §, 'data:,')", "./"),
    ("picture.src = §\n++count", "/assets/js/"),
  ] {
    for quoted in ["'§'", "`§`", "'§?v=' + version", "`§?v=$\{version}`", "'§#' + part"] {
      statement = loader.replace("§", quoted.replace("§", "{folder}{escaped}"))
      for opening in ["", "x = of / 2;", "for (x of /'/.exec(y));", "for await (x of y) /'/;"] {
        expect found("{opening}{statement}").needs == ["js/{name}"]
      }
    }
  }
}

test "what a browser may never fetch isn't needed" {
  source = each(
    `// import "./b.js"`,
    `log("import './b.js'")`,
    `import React from "react"`,
    `import "https://other.example/assets/b.js"`,
    `loader.import("./b.js")`,
    `import("./b.js".replace("b", name))`,
    `import("./b." + locale + ".js")`,
    "import(`./$\{name}.js`)",
    `new URL("b.js", base)`,
    `new URL("../img", import.meta.url)`,
    `modules["./src/b.js"]`,
    `otherSite + "/assets/b.png"`,
    `"/assets/b.js" + ".map"`,
    `["/assets/{id}.png", "/assets/*.js", "/assets/b.png 1x, /assets/c.png", "/assets/v1.2"]`,
    `["/assets/%s.png", "/assets/%02d.png"]`,
    `importScripts("b." + locale + ".js", folder + "b.js")`,
    `importScripts("b.js".replace("b", name)); log(a, "b.js")`,
    "`/assets/b.js$\{suffix}` + `$\{otherSite}/assets/b.js?v=$\{version}`",
    `{ "src": "b.png" }`,
  )

  expect found(source).needs == []
}

test "the lists that bundlers write are mentions" {
  expect found(`const deps = ["assets/b-1f.js"]`).mentions.has("b-1f.js")
  expect found(`e.exports = r.p + "img/summer sale.png"`).mentions.has("img/summer sale.png")
  expect found(`load("models/shoe.glb")`).mentions.has("models/shoe.glb")
  expect found(`e.exports = r.p + "3f9a.glb"`).mentions.has("3f9a.glb")
}

test "a model or a sound counts just as a picture does" {
  name = "shoe-BxKqZwAe.{each("png", "glb", "USDZ", "eot", "wav")}"
  expect found("load('/assets/{name}')").needs == [name]
  expect found("e.exports = r.p + '{name}'").mentions.has(name)
}

test "a message's key isn't a mention" { expect found(`{"cart.title": "Cart"}`) == References {} }

test "an import map needs its targets, and a web manifest its pictures" {
  import_map = `{"imports": {"b": "./b.js", "/assets/old.js": "./c.js", "lib/": "./lib/"}}`
  expect found(import_map, :import_map).needs == ["js/b.js", "js/c.js"]
  manifest = `{"name": "shop.png", "icons": [{"src": "b.png", "sizes": "48x48"}]}`
  expect found(manifest, :web_manifest).needs == ["js/b.png"]
}

// Ways to build a larger expression around one, which is at the `§`. Each says whether it can have
// that one's value. A `¶` is a new string that it can have as its value, and "./no.js" never is.
table Context  | pattern: Str         | keeps_value: Bool {
  first        | `a?§:¶`              | true
  second       | `a?.b?¶:§`           | true
  compared     | `x=="./no.js"?§:¶`   | true
  compared_to  | `"./no.js?v"!=x?¶:§` | true
  looked_up    | `f(a?"./no.js":b,{c:"./no.js"})[a?"./no.js":b]?§:¶` | true
  bracketed    | `(§)`                | true
  or_else      | `a||(§)`             | true
  if_null      | `(a??(§))`           | true
  guarded      | `(a&&(§)||¶)`        | true
  sequence     | `("./no.js",§)`      | true
  condition    | `(§)?¶:¶`            | false
  tested       | `(§)==a?¶:¶`         | false
  with_suffix  | `(§)+".map"`         | false
  with_prefix  | `a+(§)`              | false
  with_method  | `(§).trim()`         | false
  argument     | `f(§)`               | false
  key          | `a[b,§]`             | false
  field        | `({a:§})`            | false
  substitution | "`$\{§}.map`"        | false
}

type Contexts = List<Context> where it.size <= 5

test "a loader needs just the strings that its argument can be" (contexts: Contexts) {
  var argument = "'./0.js'", values: List<Text> = ["js/0.js"], count = 0
  for context in contexts {
    if not context.keeps_value { values.clear() }
    var pattern = copy context.pattern
    while pattern.cut_text("¶") is (before, some(after)) {
      count += 1
      values.push("js/{count}.js")
      pattern = "{before}'./{count}.js'{after}"
    }

    argument = pattern.replace("§", argument)
  }

  for call in [
    `import(§)`,
    `import(§,a?"./no.js":{with:{type:"./no.js"}})`,
    `importScripts(a,§,b)`,
    `new URL(§,import.meta.url)`,
  ] {
    expect found(call.replace("§", argument)).needs == values.sorted()
  }

  for call in [`f(§)`, `a.import(§)`, `new URL(§,base)`, `new URL(§)`, `import(a,§)`] {
    expect found(call.replace("§", argument)).needs == []
  }
}

test "an import is needed after a number, however that's written" {
  number = each("1", "1_0", "0", "") + each("", ".", ".5") + each("", "e3", "E-3")
  if number == "" or number is "." | ".e3" | ".E-3" { return }

  for pattern in [`x=§/2;¶`, `x=§ /2;¶`, "x=§\n¶", "x=§\nif(a)/'/;¶", "x=§ .if(a)/2;¶"] {
    expect found(pattern.replace("§", number).replace("¶", `import("./b.js")`)).needs == ["js/b.js"]
  }
}

// Ways to put JSON, which is at the `§`, inside more. Each says whether that's in a model's extras.
table Nesting        | pattern: Str                                     | is_extras: Bool {
  extras             | `{"extras":§}`                                   | true
  escaped_extras     | `{ "\u0065xtras" : § }`                          | true
  list               | `[1,§,{}]`                                       | false
  extension          | `{"extensions":§}`                               | false
  after_extras       | `{"extras":{"a":[{"extras":[]}],"b":"}"},"c":§}` | false
  after_plain_extras | `{"extras":"a","c":§}`                           | false
  after_the_word     | `["extras",§]`                                   | false
}

test "a model needs a uri just if it's outside all extras, where it's like any string" (
  nestings: List<Nesting>,
  is_absolute: Bool,
) {
  var inner = if is_absolute { `{"uri":"/assets/b.png"}` } else { `{"uri":"b.png"}` }
  for nesting in nestings { inner = nesting.pattern.replace("§", inner) }
  model = "\{\"a\":{inner},\"uri\":\"c.png\"}"
  if nestings.any(nesting => nesting.is_extras) {
    expect found(model, :model)
      == found(model.replace(`"uri":"b`, `"name":"b`).replace(`"uri":"/`, `"name":"/`), :model)
  } else {
    expect found(model, :model).needs.has(if is_absolute { "b.png" } else { "js/b.png" })
  }

  expect found(model, :model).needs.has("js/c.png")
}
