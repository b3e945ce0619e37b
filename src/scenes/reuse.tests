// Sending a file by its hash.
import json
import tasks
import server/scenarios { Reply, anonymous, kill, move_clock, power_loss, start, wait }
import ./clients {
  builder, collected, declare, fetch, go_live, hash_of, is_conflict, is_served, operator, reuse,
  run_cleanup, set_policy, storefront, upload,
}
import ./setups { with_no_holds, with_server }

with scenarios

const abc_hash = "ba7816bf8f01cfea414140de5dae2223b00361a396177a9cb410ff61f20015ad"

// The scene starts with "abc" stored as a.png, which nothing keeps.
fn with_one_file(scene: fn()) {
  with_no_holds(() => {
    _ = upload("a.png", "abc")
    scene()
  })
}

fn needs_bytes(reply: Reply) -> Bool {
  reply.status() == 404 and reply.text_at("error") == "bytes_needed"
}

test "a name that's sent a stored file's hash gets those bytes for good" {
  with_one_file(() => {
    same = reuse("a.png", abc_hash)
    expect same.status() == 200 and same.int_at("size") == 3 and same.json_at("needs") == "[]"
    renamed = reuse("b.png", abc_hash.upper_ascii())
    expect renamed.status() == 201 and renamed.text_at("sha256") == abc_hash

    kill()
    start([])
    expect fetch("b.png").body == "abc"
    sent = upload("b.png", "abc")
    expect sent.status() == 200 and sent.body == renamed.body
    expect is_conflict(upload("b.png", "xyz"), "name_taken")
  })
}

test "a hash that no file has asks for the bytes, and leaves the name free" {
  with_one_file(() => {
    expect needs_bytes(reuse("c.png", hash_of("xyz")))
    expect fetch("c.png").status() == 404 and upload("c.png", "other").status() == 201
  })
}

test "a name that has had other bytes is taken, whichever of them are stored" {
  with_one_file(() => {
    expect is_conflict(reuse("a.png", hash_of("xyz")), "name_taken")
    _ = upload("x.png", "xyz")
    expect is_conflict(reuse("a.png", hash_of("xyz")), "name_taken")
    expect fetch("a.png").body == "abc" and run_cleanup() == 2
    expect is_conflict(reuse("a.png", hash_of("xyz")), "name_taken")
  })
}

test "a file that was cleaned up can be reused once another name has its bytes" {
  with_one_file(() => {
    expect run_cleanup() == 1
    expect needs_bytes(reuse("a.png", abc_hash)) and fetch("a.png").status() == 410
    _ = upload("b.png", "abc")
    expect reuse("a.png", abc_hash).status() == 201 and fetch("a.png").body == "abc"
  })
}

test "a reused file counts for its full size, and outlives the one that it came from" {
  with_one_file(() => {
    _ = reuse("b.png", abc_hash)
    _ = declare("r1", ["b.png"])
    expect go_live("r1").status() == 200
    plan = operator().get("/cleanup")
    for total in ["keep", "collect"] { expect plan.json_at(total) == `{"files":1,"bytes":3}` }
    expect collected() == `{"files":1,"bytes":3}` and fetch("a.png").status() == 410
    expect reuse("c.png", abc_hash).status() == 201
    for name in ["b.png", "c.png"] { expect fetch(name).body == "abc" }
  })
}

test "a reuse starts the grace period of its own name alone, unless it's refused" {
  until = "kept_by.0.holds.0.until"
  with_one_file(() => {
    _ = set_policy(0, 0, 3600)
    before = operator().get("/cleanup/files/a.png").json_at(until)
    wait(1s)
    _ = reuse("b.png", abc_hash)
    reused = operator().get("/cleanup/files/b.png")
    expect reused.text_at("kept_by.0.holds.0.reason") == "uploaded"
    expect reused.is_time_near(until, 1h) and reused.json_at(until) > before

    move_clock(30m)
    expect is_conflict(reuse("a.png", hash_of("xyz")), "name_taken")
    expect operator().get("/cleanup/files/a.png").json_at(until) == before
    _ = reuse("a.png", abc_hash)
    expect operator().get("/cleanup/files/a.png").is_time_near(until, 1h)
  })
}

test "a reuse needs a builder, a file's name and 64 hexadecimal digits" {
  with_one_file(() => {
    expect reuse("b.png", abc_hash, by: storefront()).status() == 403
    expect reuse("b.png", abc_hash, by: anonymous()).status() == 401
    for reply in [
      reuse("a//b.png", abc_hash),
      reuse("a//b.png", "g"),
      builder().post("/reuse", `{"name": "a//b.png"}`),
    ] {
      expect reply.status() == 400 and reply.text_at("error") == "bad_name"
    }

    for hash in ["", "{abc_hash[1..]}", "g{abc_hash[1..]}", "{abc_hash}00", " {abc_hash} "] {
      expect reuse("b.png", hash).status() == 400
    }

    for (field, value) in [("name", "b.png"), ("sha256", abc_hash)] {
      expect builder().post("/reuse", json.object().put(field, value).finish()).status() == 400
    }

    expect fetch("b.png").status() == 404
  })
}

test "an empty file can be reused" {
  with_server(() => {
    _ = upload("a.css", "")
    expect reuse("b.css", hash_of("")).int_at("size") == 0 and is_served("b.css")
  })
}

test "a reused file has the references that its new name gives it" {
  css = "@import 'b.css'; @import url(https://cdn.example/assets/c.css);"
  with_server(() => {
    _ = upload("v1/a.css", css)
    expect reuse("a.png", hash_of(css)).json_at("needs") == "[]"
    expect reuse("v2/a.css", hash_of(css)).json_at("needs") == `["c.css","v2/b.css"]`
    for name in ["c.css", "v1/b.css"] { _ = upload(name, "") }
    _ = declare("r2", ["v2/a.css"])
    expect go_live("r2").json_at("missing") == `[{"name":"v2/b.css","needed_by":"v2/a.css"}]`
  })
}

test "a file that's reused under its own name is scanned again" {
  css = "@import 'https://new.example/assets/b.css';"
  with_server(() => {
    _ = upload("a.css", css)
    start(["ASSET_HOSTS=new.example"])
    expect reuse("a.css", hash_of(css)).json_at("needs") == `["b.css"]`
  })
}

test "bytes that can't be scanned under the new name are refused, and leave it free" {
  gzipped: List<u8> = [0x1f, 0x8b, 8]
  with_server(() => {
    _ = builder().call_with_bytes("PUT", "/assets/a.gz", gzipped)
    reply = reuse("a.js", hash_of(gzipped))
    expect reply.status() == 422 and reply.text_at("error") == "not_plain_text"
    expect upload("a.js", "other").status() == 201
    expect is_conflict(reuse("a.js", hash_of(gzipped)), "name_taken")
  })
}

test "a reuse that repeats an idempotency key gets the first reply, even after a cleanup" {
  with_one_file(() => {
    repeater = builder().with_header("idempotency-key", "always-the-same")
    expect needs_bytes(reuse("b.png", hash_of("xyz"), by: repeater))
    first = reuse("b.png", abc_hash, by: repeater)
    expect first.status() == 201 and run_cleanup() == 2
    expect reuse("b.png", abc_hash, by: repeater).body == first.body and not is_served("b.png")
  })
}

test "when a reuse and an upload want one name, only one gets it" {
  with_one_file(() => {
    statuses = simulate(only: [], () => {
      tasks.all(() => reuse("b.png", abc_hash).status(), () => upload("b.png", "xyz").status())
    })

    expect (statuses, fetch("b.png").body) is ((201, 409), "abc") | ((409, 201), "xyz")
  })
}

test "a reuse that races a cleanup either comes first or is asked for the bytes" {
  with_one_file(() => {
    outcome =
      simulate(only: [], () => tasks.all(() => reuse("b.png", abc_hash).status(), run_cleanup))
    expect (outcome, fetch("b.png").status()) is ((201, 2), 410) | ((404, 1), 404)
  })
}

test "a reuse that races the upload of its bytes is either scanned or asked for them" {
  css = "@import 'b.css';"
  with_server(() => {
    (_, reused) = simulate(only: [], () => {
      tasks.all(() => upload("v1/a.css", css), () => reuse("v2/a.css", hash_of(css)))
    })

    expect needs_bytes(reused) or reused.json_at("needs") == `["v2/b.css"]`
    expect is_served("v2/a.css") != needs_bytes(reused)
  })
}

test "whatever fails, a reuse serves its bytes or leaves its name free" {
  set_time_limit(120s)
  with_one_file(() => {
    reused = simulate(() => reuse("b.png", abc_hash))

    power_loss()
    start([])
    if reused.end is :status(201) or is_served("b.png") {
      expect fetch("b.png").body == "abc"
    } else {
      expect upload("b.png", "other").status() == 201
    }

    expect reuse("c.png", abc_hash).status() == 201 and fetch("c.png").body == "abc"
  })
}
