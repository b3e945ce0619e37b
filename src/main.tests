// These tests run the real server on a simulated network, disk and clock.
import json
import tasks
import server/access_test { Customer }
import server/request_search
import server/scenarios {
  anonymous, checkpoint, count_writes_containing, move_clock, power_loss, set_disk_fault, start,
  wait,
}
import ./scenes/clients {
  builder, declare, fetch, go_live, is_served, last_report_json, live, operator, planned,
  report_and_clean_up, report_visits, run_cleanup, set_policy, signed_in, storefront, upload,
}
import ./scenes/setups { deploy, with_server }

with scenarios

// ## Access

// Each route, with the first of `callers` who may use it.
const guarded_routes: List<(Text, Text, Int)> = [
  ("PUT", "/assets/a.js", 1),
  ("POST", "/reuse", 1),
  ("PUT", "/releases/r1", 1),
  ("GET", "/releases/r1", 1),
  ("PUT", "/releases/r1/withdrawal", 2),
  ("PUT", "/releases/r1/pin", 2),
  ("DELETE", "/releases/r1/pin", 2),
  ("GET", "/releases", 1),
  ("GET", "/rollbacks", 1),
  ("PUT", "/live", 1),
  ("GET", "/live", 0),
  ("POST", "/visits", 0),
  ("GET", "/cleanup", 2),
  ("GET", "/cleanup/files/a.js", 2),
  ("POST", "/cleanup", 2),
  ("GET", "/policy", 2),
  ("PUT", "/policy", 2),
]

test "each route is for its own role and those above it" {
  with_server(() => {
    callers = [storefront(), builder(), operator()]
    for (method, path, least) in guarded_routes {
      expect anonymous().call(method, path, "").status() == 401
      expect signed_in("stranger").call(method, path, "").status() == 401
      for rank, caller in callers {
        status = caller.call(method, path, "").status()
        expect status != 401 and status < 500 and (status == 403) == (rank < least)
      }
    }
  })
}

test "no token shows in a reply, in the log or on the disk" {
  with_server(() => {
    since = checkpoint()
    deploy("r1")
    for (method, path, _) in guarded_routes {
      for caller in [anonymous(), signed_in("stranger"), storefront(), builder(), operator()] {
        expect not caller.call(method, path, "").contains("token-for-tests")
      }
    }

    expect not since.was_logged("token-for-tests")
    expect count_writes_containing("token-for-tests") == 0
  })
}

// ## The plan

test "the plan gives the strongest reason for each file, and none for a stray cycle" {
  with_server(() => {
    deploy("r1")
    _ = upload("r2.js", `import "./r1.js"`)
    _ = declare("r2", ["r2.js"])
    _ = go_live("r2")
    _ = upload("x.css", "@import 'y.css';")
    _ = upload("y.css", "@import 'x.css';")
    expect planned("collect") == []
    expect operator().get("/cleanup").text_at("files.4.kept_by.holds.0.reason") == "uploaded"

    move_clock(6h)
    expect planned("collect") == ["x.css", "y.css"]
    reply = operator().get("/cleanup")
    expect reply.json_at("collect") == `{"files":2,"bytes":32}` and reply.int_at("keep.files") == 3
    expect reply.text_at("files.1.name") == "r1.png"
    expect reply.json_at("files.1.kept_by")
      == `{"release":"r2","holds":[{"reason":"live"}],"root":"r2.js","via":"r1.js"}`
    expect reply.json_at("files.3")
      == `{"name":"x.css","size":16,"action":"collect","kept_by":null}`
  })
}

test "the plan comes in pages" {
  with_server(() => {
    for name in ["a", "b", "c"] { _ = upload(name, name) }
    first = operator().get("/cleanup?limit=2")
    expect first.int_at("files.size") == 2 and first.int_at("keep.files") == 3
    second = operator().get("/cleanup?limit=2&from={first.text_at("next")}")
    expect second.text_at("files.0.name") == "c" and second.json_at("next") == "null"
  })
}

test "one file's explanation has a chain for each release that keeps it" {
  with_server(() => {
    deploy("r1")
    _ = upload("r2.js", `import "./r1.js"; import "./r2.js"`)
    _ = declare("r2", ["r2.js"])
    _ = go_live("r2")
    move_clock(1h)
    _ = upload("next.js", `import "./r2.js"`)

    reply = operator().get("/cleanup/files/r1.png")
    expect reply.text_at("action") == "keep" and reply.int_at("kept_by.size") == 3
    expect reply.text_at("kept_by.0.release") == "r2"
    expect reply.json_at("kept_by.0.path") == `["r2.js","r1.js","r1.png"]`
    expect reply.text_at("kept_by.1.holds.0.reason") == "rollback"
    expect reply.json_at("kept_by.1.path") == `["r1.js","r1.png"]`
    expect reply.json_at("kept_by.2.release") == "null"
    expect reply.json_at("kept_by.2.path") == `["next.js","r2.js","r1.js","r1.png"]`

    move_clock(6h)
    expect operator().get("/cleanup/files/next.js").text_at("action") == "collect"
    expect operator().get("/cleanup/files/none.js").status() == 404
  })
}

// ## Cleaning up

test "a cleanup keeps live, rollback and visited releases, and takes the rest" {
  with_server(() => {
    _ = set_policy(3600, 1, 60)
    for id in ["old", "visited", "rollback", "live"] { deploy(id) }
    _ = upload("x.css", "@import 'y.css';")
    _ = upload("y.css", "@import 'x.css'; @import 'live.png';")
    expect report_and_clean_up() == 0

    // The visit comes after the operator has read the plan.
    move_clock(2h)
    expect planned("collect").has("visited.png")
    _ = report_visits(["visited"])
    expect run_cleanup() == 4
    expect not ["old.js", "old.png", "x.css", "y.css"].any(name => is_served(name))
    expect ["visited", "rollback", "live"].all(id => is_served("{id}.js") and is_served("{id}.png"))
    expect run_cleanup() == 0
  })
}

test "a name that was cleaned up only takes its own bytes back" {
  with_server(() => {
    _ = upload("a.js", "first")
    move_clock(6h)
    expect report_and_clean_up() == 1
    power_loss()
    start([])
    gone = fetch("a.js")
    expect gone.status() == 410 and gone.header("cache-control") == "no-store"
    expect upload("a.js", "second").status() == 409 and not is_served("a.js")
    expect upload("a.js", "first").status() == 201
    expect fetch("a.js").body == "first"
  })
}

test "a build in progress keeps the old files that it reuses" {
  with_server(() => {
    for name in ["sent-again.png", "used.png", "entry.png"] { _ = upload(name, "old") }
    move_clock(7h)
    expect upload("sent-again.png", "old").status() == 200
    _ = upload("new.css", "p \{ background: url(used.png) }")
    _ = declare("r1", ["entry.png"])
    expect report_and_clean_up() == 0
  })
}

test "a tab that wakes up late keeps what's left of its release" {
  with_server(() => {
    _ = set_policy(3600, 0, 0)
    deploy("r1")
    _ = declare("r2", ["r1.png"])
    _ = go_live("r2")
    move_clock(2h)
    expect report_and_clean_up() == 1 and go_live("r1").status() == 409

    // The tab has r1.js in its cache, and that's all that leads to the picture.
    deploy("r3")
    move_clock(2h)
    _ = report_visits(["r1"])
    expect run_cleanup() == 0 and is_served("r1.png")
  })
}

test "a rollback that races a cleanup is either whole or refused" {
  with_server(() => {
    _ = set_policy(0, 0, 0)
    for id in ["r1", "r2"] { deploy(id) }
    _ = report_visits([])
    (status, _) = simulate(only: [], () => tasks.all(() => go_live("r1").status(), run_cleanup))
    expect (status, live()) is (200, "r1") | (409, "r2")
    expect is_served("{live()}.js") and is_served("{live()}.png")
  })
}

// ## Silent storefronts

// Nothing keeps r1's a.js afterward, and no storefront has reported yet.
fn replace_first_release() {
  _ = set_policy(0, 0, 0)
  for (id, name, contents) in [("r1", "a.js", "a"), ("r2", "b.js", "bb")] {
    _ = upload(name, contents)
    _ = declare(id, [name])
    expect go_live(id).status() == 200
  }
}

fn is_blocked() -> Bool {
  json.decode<Bool>(operator().get("/cleanup").json_at("blocked"))
}

fn expect_refused_cleanup(last_report_at: Str) {
  reply = operator().post("/cleanup", "")
  expect reply.status() == 409 and reply.text_at("error") == "storefronts_silent"
  expect reply.json_at("last_report_at") == last_report_at
  expect reply.json_at("collected") == `{"files":0,"bytes":0}`
}

test "a new store is silent, and still plans, serves and rolls back" {
  with_server(() => {
    expect_refused_cleanup("null")  // even with nothing to collect
    replace_first_release()
    expect is_blocked() and last_report_json() == "null"
    expect planned("collect") == ["a.js"]
    expect_refused_cleanup("null")
    expect is_served("a.js") and go_live("r1").status() == 200
    expect is_blocked()
  })
}

test "an empty report ends a silence, and its time survives a crash" {
  with_server(() => {
    replace_first_release()
    expect report_visits([]).status() == 200
    expect operator().get("/cleanup").is_time_near("last_report_at", 0s)
    reported_at = last_report_json()
    power_loss()
    start([])
    expect not is_blocked() and last_report_json() == reported_at
    expect operator().post("/cleanup", "").body == `{"collected":{"files":1,"bytes":1}}`
  })
}

test "only a storefront's report that's accepted ends a silence" {
  with_server(() => {
    replace_first_release()
    for (caller, id) in [(operator(), "r2"), (builder(), "r2"), (builder(), "canary")] {
      _ = declare(id, ["b.js"])
      expect report_visits([id], by: caller).status() == 200
      expect operator().get("/releases/{id}").is_time_near("visited_at", 0s)
    }

    expect storefront().post("/visits", `{}`).status() == 400
    expect report_visits([], by: signed_in("stranger")).status() == 401
    expect live() == "r2"
    expect is_blocked() and last_report_json() == "null"
    expect_refused_cleanup("null")

    expect report_visits(["nope"]).status() == 200
    expect not is_blocked()
    expect run_cleanup() == 1 and not is_served("a.js")
  })
}

test "an open tab keeps its files when the reports stop" {
  with_server(() => {
    replace_first_release()
    _ = set_policy(2, 0, 0, silence_seconds: 2)
    _ = report_visits(["r1"])
    reported_at = operator().get("/releases/r1").json_at("visited_at")
    wait(3s)
    expect_refused_cleanup(reported_at)
    expect is_served("a.js")
    _ = report_visits(["r1"])
    expect run_cleanup() == 0
  })
}

test "a cleanup stops if a silence begins between its batches, and says what it had removed" {
  set_time_limit(120s)
  with_server(() => {
    _ = set_policy(0, 0, 0, silence_seconds: 2)
    largest = "\u{0}".repeat(32 << 20)
    for name in ["a.mp4", "b.mp4"] { _ = upload(name, largest) }  // These fill the first batch.
    _ = upload("c.js", "c")
    _ = report_visits([])

    set_disk_fault(:slow(3s))
    reply = operator().with_timeout(10m).post("/cleanup", "")
    set_disk_fault(:ok)
    expect reply.status() == 409 and reply.text_at("error") == "storefronts_silent"
    expect reply.json_at("last_report_at") == last_report_json()
    expect reply.int_at("collected.files") == 2 and reply.int_at("collected.bytes") == 64 << 20
    expect planned("collect") == ["c.js"] and is_served("c.js")
    expect report_and_clean_up() == 1
  })
}

test "a cleanup that races the first report after a silence spares its releases" {
  with_server(() => {
    replace_first_release()
    _ = set_policy(60, 0, 0)
    move_clock(1h)
    _ = simulate(only: [], () => {
      tasks.all(() => report_visits(["r1"]), () => operator().post("/cleanup", ""))
    })

    expect is_served("a.js") and not is_blocked()
  })
}

test "every page of the plan says whether the storefronts are silent" {
  with_server(() => {
    replace_first_release()
    _ = report_visits([])
    for blocked in ["false", "true"] {
      first = operator().get("/cleanup?limit=1")
      second = operator().get("/cleanup?limit=1&from={first.text_at("next")}")
      for page in [first, second] {
        expect page.json_at("blocked") == blocked
        expect page.json_at("last_report_at") == last_report_json()
      }

      move_clock(900s)
    }
  })
}

test "a report that only repeats an idempotency key doesn't end a silence" {
  with_server(() => {
    repeater = storefront().with_header("idempotency-key", "always-the-same")
    expect report_visits([], by: repeater).status() == 200 and not is_blocked()
    move_clock(900s)
    expect report_visits([], by: repeater).status() == 200 and is_blocked()
  })
}

test "a clock that once ran fast doesn't hide a later silence" {
  with_server(() => {
    for jump in [1000h, -1000h] {
      move_clock(jump)
      expect report_visits([]).status() == 200
    }

    move_clock(900s)
    expect is_blocked()
  })
}

test "an allowed silence of 0 turns the check off" {
  with_server(() => {
    replace_first_release()
    _ = set_policy(0, 0, 0, silence_seconds: 0)
    _ = set_policy(0, 0, 0)
    expect not is_blocked() and last_report_json() == "null"
    expect run_cleanup() == 1 and not is_served("a.js")
  })
}

// ## Failures

test "whatever fails, a cleanup spares the live release and can be run again" {
  set_time_limit(120s)
  with_server(() => {
    _ = set_policy(0, 0, 0)
    for id in ["r1", "r2"] { deploy(id) }
    _ = report_visits([])
    _ = simulate(() => operator().post("/cleanup", ""))
    _ = report_and_clean_up()
    expect is_served("r2.js") and is_served("r2.png")
    expect not is_served("r1.js") and upload("r1.js", "other").status() == 409
  })
}

test "a file that's sent again during a cleanup is there afterward" {
  with_server(() => {
    _ = upload("a.js", "a")
    move_clock(6h)
    _ = report_visits([])
    outcome = simulate(only: [], () => tasks.all(() => upload("a.js", "a").status(), run_cleanup))
    expect outcome is (200, 0) | (201, 1)
    expect is_served("a.js")
  })
}

fn set_up_shop(_name: Str) -> Customer {
  _ = set_policy(60, 1, 0)
  for n in 1..=3 { deploy("r{n}") }
  _ = report_visits(["r1"])
  Customer { people: [operator(), builder(), storefront()] }
}

test "no request breaks a rule or gets a 500" (seed: request_search.Seed) {
  set_time_limit(5m)
  request_search.run(with_server, seed, set_up_shop)
}
