// Uploading files, and serving them.
import tasks
import server/scenarios { anonymous, power_loss, start }
import ./clients { builder, fetch, hash_of, run_cleanup, upload }
import ./setups { with_no_holds, with_server }

with scenarios

test "a name stands for the bytes that it was first given" {
  with_server(() => {
    first = upload("js/a.js", "abc")
    expect first.status() == 201
    expect first.text_at("sha256")
      == "ba7816bf8f01cfea414140de5dae2223b00361a396177a9cb410ff61f20015ad"

    power_loss()
    start([])
    expect upload("js/a.js", "abc").status() == 200
    expect upload("js/a.js", "abd").text_at("error") == "name_taken"
  })
}

test "a name that no browser could ask for is refused" {
  with_server(() => {
    for name in ["", "a/", "a//b", "a/../b", "a\\b", "a\nb"] {
      expect upload(name, "x").status() == 400
    }
  })
}

test "when two builds want one name, only one gets it" {
  with_server(() => {
    statuses = simulate(only: [], () => tasks.map_index(2, i => upload("a.js", "{i}").status()))
    expect statuses.sorted() == [201, 409]
  })
}

test "a file is served with its type, to any site, and can be cached for good" {
  with_server(() => {
    expect fetch("a.js").status() == 404
    sha256 = upload("a.js", "let a").text_at("sha256")
    reply = anonymous().with_header("origin", "https://shop.example").get("/assets/a.js?v=2")
    expect reply.body == "let a"
    expect reply.header("content-type") == "text/javascript; charset=utf-8"
    expect reply.header("cache-control") == "public, max-age=31536000, immutable"
    expect reply.header("access-control-allow-origin") == "*"

    cached = anonymous().with_header("if-none-match", "\"{sha256}\"")
    expect cached.get("/assets/a.js").status() == 304
  })
}

test "a HEAD gives a file's size and etag, and a range past its end is refused" {
  with_no_holds(() => {
    _ = upload("a.png", "abc")
    head = anonymous().call("HEAD", "/assets/a.png", "")
    expect head.status() == 200 and head.body == "" and head.header("content-length") == "3"
    expect head.header("etag") == "\"{hash_of("abc")}\""
    expect anonymous().with_header("range", "bytes=5-9").get("/assets/a.png").status() == 416
  })
}

test "a file that was cleaned up gets 410, even for a caller who has its etag" {
  with_no_holds(() => {
    _ = upload("a.png", "abc")
    cached = anonymous().with_header("if-none-match", fetch("a.png").header("etag"))
    expect run_cleanup() == 1
    expect cached.get("/assets/a.png").status() == 410
  })
}

test "an SVG or an XML file is served in a sandbox" {
  with_no_holds(() => {
    for (name, contents) in [("a.svg", "<svg/>"), ("a.xml", "<a/>")] {
      _ = upload(name, contents)
      expect fetch(name).header("content-security-policy").contains("sandbox")
    }
  })
}

test "a page is served with no policy that stops it from loading its files" {
  with_server(() => {
    _ = upload("a.html", `<object data="sizes.pdf"></object>`)
    reply = fetch("a.html")
    expect reply.status() == 200 and not reply.contains("'none'") and not reply.contains("sandbox")
  })
}

test "every kind of file comes back as it was sent" {
  with_server(() => {
    for name in [
      "a.html", "a.svg", "a.css", "a.xml", "a.wasm", "café 2x.png", "100%.png", "LICENSE",
    ] {
      expect upload(name, name).status() == 201
      expect fetch(name).body == name
    }

    every_byte = List.filled_by(256, i => u8(i))
    _ = builder().call_with_bytes("PUT", "/assets/a.mp4", every_byte)
    expect fetch("a.mp4").bytes() == every_byte
    expect anonymous().with_header("range", "bytes=1-2").get("/assets/a.mp4").bytes() == [1, 2]

    expect upload("empty.css", "").status() == 201
    expect fetch("empty.css").status() == 200
  })
}

test "text that can't be scanned is refused, and leaves its name free" {
  with_server(() => {
    reply = builder().call_with_bytes("PUT", "/assets/a.css", [0xff, 0xfe, 'a', 0])
    expect reply.status() == 422 and reply.text_at("error") == "not_plain_text"
    expect upload("a.css", "a").status() == 201
    expect upload("a.css", "a\u{0}").text_at("error") == "name_taken"
  })
}

test "a compressed upload is refused, and leaves its name free" {
  with_server(() => {
    compressor = builder().with_header("content-encoding", "br")
    expect compressor.call_with_bytes("PUT", "/assets/a.js", [0x1b, 0x0e, 0xf8]).status() == 415
    expect upload("a.js", `import "./b.js"`).status() == 201
  })
}

test "a name is only taken by a body that's the whole file, as it's to be served" {
  (header, value, is_whole_file) = each(
    ("content-encoding", "gzip", false),
    ("content-encoding", "identity, zstd", false),
    ("content-encoding", "Identity", true),
    ("content-range", "bytes 0-3/8", false),
    ("content-type", "Multipart/Form-Data; boundary=a", false),
    ("content-type", "application/x-www-form-urlencoded", true),  // which is curl's default
    ("content-type", "application/gzip", true),
  )

  with_server(() => {
    for name in ["a.js", "a.png", "a.gz"] {
      reply = builder().with_header(header, value).call_with_bytes("PUT", "/assets/{name}", "body")
      expect reply.status() == if is_whole_file { 201 } else { 415 }
      expect upload(name, "other").status() == if is_whole_file { 409 } else { 201 }
    }
  })
}
