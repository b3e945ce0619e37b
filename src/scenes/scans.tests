// Follows what the scanners find all the way to deploys and cleanups, on the real server.
import server/scenarios { move_clock, start }
import ./clients {
  declare, fetch, field_of_each, go_live, report_and_clean_up, report_visits, run_cleanup, upload,
}
import ./setups { with_no_holds, with_server }

with scenarios

fn store(name: Str, contents: Str = "x") { expect upload(name, contents).status() == 201 }

fn declare_entry(name: Str, contents: Str) {
  store(name, contents)
  expect declare("r", [name]).status() == 201
}

fn deploy_entry(name: Str, contents: Str) {
  declare_entry(name, contents)
  expect go_live("r").status() == 200
}

test "an old file with a name like a needed one neither blocks a deploy nor is kept" {
  (entry, source, meant, other) = each(
    ("v3/app.js", `import "./util.js"`, "v3/util.js", "util.js"),
    ("v2/a.css", `a{background:url(logo.png)}`, "v2/logo.png", "logo.png"),
    ("a.html", `<img src="red shoe.png">`, "red shoe.png", "shoe.png"),
  )

  is_collected_first = each(true, false)
  with_no_holds(() => {
    store(other)
    if is_collected_first { expect run_cleanup() == 1 }
    store(meant)
    declare_entry(entry, source)
    expect report_visits(["r"]).json_at("reload") == "[]"
    expect go_live("r").status() == 200
    expect run_cleanup() == if is_collected_first { 0 } else { 1 }
    expect fetch(other).status() == 410
  })
}

test "a string with the same name as an import is still tried from the folders above" {
  with_no_holds(() => {
    for name in ["util.js", "v3/util.js"] { store(name) }
    deploy_entry("v3/app.js", `import "./util.js";load("util.js")`)
    expect run_cleanup() == 0
  })
}

test "a path in a needed URL's query isn't needed, but a cleanup keeps its file" {
  page = `<iframe src="viewer.html?file=guide.pdf"></iframe>`
  with_no_holds(() => {
    for name in ["viewer.html", "guide.pdf", "other.pdf"] { store(name, "abc") }
    expect upload("a.html", page).json_at("needs") == `["viewer.html"]`
    _ = declare("r", ["a.html"])
    expect go_live("r").status() == 200
    expect run_cleanup() == 1 and fetch("other.pdf").status() == 410
  })
}

// Expects the release to go live once it has just these files, and a cleanup to keep them.
fn expect_to_need(names: [Str]) {
  refusal = go_live("r")
  expect refusal.status() == 409 and refusal.text_at("error") == "incomplete"
  expect field_of_each(refusal, "missing", "name") == names.map(name => copy name)
  for name in names { store(name) }
  expect go_live("r").status() == 200 and run_cleanup() == 0
}

fn video_with(segments: Str) -> Text {
  `<MPD xmlns="urn:mpeg:dash:schema:mpd:2011" type="static" mediaPresentationDuration="PT8S">`
    + `<Period><AdaptationSet><Representation id="1">`
    + segments
    + "</Representation></AdaptationSet></Period></MPD>"
}

test "a DASH video needs the segments that it lists, under its BaseURL" {
  segments = `<BaseURL>hd/</BaseURL><SegmentList><SegmentURL media="seg1.mp4"/></SegmentList>`
  with_no_holds(() => {
    declare_entry("v.mpd", video_with(segments))
    expect_to_need(["hd/seg1.mp4"])
    expect fetch("v.mpd").header("content-type") == "application/octet-stream"
  })
}

test "a cleanup keeps the segments that a DASH video's template yields" {
  with_no_holds(() => {
    for name in ["seg-1.m4s", "seg-2.m4s", "other.m4s"] { store(name) }
    deploy_entry("v.mpd", video_with(`<SegmentTemplate media="seg-$Number$.m4s" duration="4"/>`))
    expect run_cleanup() == 1 and fetch("other.m4s").status() == 410
  })
}

test "a cleanup keeps a live file's source map, which needn't have been uploaded" {
  name = each("[id]-3f9a.js", "products.$id-3f9a.js", "(shop)-3f9a.js", "a+b-3f9a.js", "t (1).css")
  comment = "# sourceMappingURL={name}.map"
  with_no_holds(() => {
    deploy_entry(
      name,
      if name.ends_with(".css") { "a\{}\n/*{comment} */" } else { "f()\n//{comment}" },
    )
    store("{name}.map")
    expect run_cleanup() == 0
  })
}

test "a release can't go live without a file that it imports or shows" {
  (entry, source, missing) = each(
    ("a.js", `import(fr?"./fr.js":"./en.js")`, "en.js fr.js"),
    ("a.js", `import(x=="./no.js"?"./fr.js":"./en.js")`, "en.js fr.js"),
    ("a.js", `x=1./2;import("./en.js")`, "en.js"),
    ("a.html", `<button onclick="import('./en.js')">`, "en.js"),
    ("a.html", `<iframe srcdoc="<img src=t.png>"></iframe>`, "t.png"),
  )

  with_no_holds(() => {
    declare_entry(entry, source)
    expect_to_need(missing.words().list())
  })
}

test "a model's free-form notes don't block its release" {
  with_no_holds(() => {
    model = `{"images":[{"uri":"t.png"}],"extras":{"uri":"not a file"}}`
    expect upload("m.gltf", model).json_at("needs") == `["t.png"]`
    _ = declare("r", ["m.gltf"])
    expect_to_need(["t.png"])
  })
}

test "an upload's reply lists what the file needs" {
  with_server(() => {
    reply = upload("css/a.css", "@import 'b.css'; @import url(https://cdn.example/assets/c.css);")
    expect reply.json_at("needs") == `["c.css","css/b.css"]`
  })
}

test "a reference that's too long to be a name is missing" {
  with_server(() => {
    _ = upload("a.css", "@import '{"x".repeat(70_000)}';")
    expect declare("r1", ["a.css"]).int_at("missing.size") == 1
  })
}

test "a file that's sent again counts the references that only the new scan finds" {
  with_server(() => {
    css = "@import 'https://new.example/assets/b.css';"
    expect upload("a.css", css).json_at("needs") == "[]"
    start(["ASSET_HOSTS=new.example"])
    expect upload("a.css", css).status() == 200
    _ = declare("r1", ["a.css"])
    expect go_live("r1").status() == 409
  })
}

test "a release can't go live without a file that its script is sure to load" {
  script = each(
    `importScripts("b.js")`,
    `picture.src = "/assets/Summer%20Sale.png"`,
    `import("./b.js?v=" + version)`,
    `var of=4,half=of/2;import("./b.js")`,
  )

  with_server(() => {
    _ = upload("a.js", script)
    _ = declare("r1", ["a.js"])
    expect go_live("r1").status() == 409
  })
}

test "a cleanup keeps the parts of a live model and a live video" {
  with_server(() => {
    _ = upload("shoe.gltf", `{"buffers": [{"uri": "shoe.bin"}]}`)
    _ = upload("show.m3u8", "#EXTM3U\n#EXTINF:4,\nintro.ts\n")
    for name in ["shoe.bin", "intro.ts"] { _ = upload(name, "part") }
    _ = declare("r1", ["shoe.gltf", "show.m3u8"])
    expect go_live("r1").status() == 200
    move_clock(6h)
    expect report_and_clean_up() == 0
  })
}

test "a cleanup keeps a download that the live page links to" {
  with_server(() => {
    _ = upload("index.html", `<a href="sizes.xlsx">Sizes</a>`)
    _ = upload("sizes.xlsx", "table")
    _ = declare("r1", ["index.html"])
    expect go_live("r1").status() == 200
    move_clock(6h)
    expect report_and_clean_up() == 0
  })
}
