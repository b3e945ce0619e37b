// Planning a cleanup, and running one.
import tasks
import server/scenarios { move_clock, power_loss, start }
import ./clients {
  declare, fetch, go_live, is_served, live, operator, planned, report_and_clean_up, report_visits,
  run_cleanup, set_policy, upload,
}
import ./setups { deploy, with_server }

with scenarios

// ## The plan

test "the plan gives the strongest reason for each file, and none for a stray cycle" {
  with_server(() => {
    deploy("r1")
    _ = upload("r2.js", `import "./r1.js"`)
    _ = declare("r2", ["r2.js"])
    _ = go_live("r2")
    _ = upload("x.css", "@import 'y.css';")
    _ = upload("y.css", "@import 'x.css';")
    expect planned("collect") == []
    expect operator().get("/cleanup").text_at("files.4.kept_by.holds.0.reason") == "uploaded"

    move_clock(6h)
    expect planned("collect") == ["x.css", "y.css"]
    reply = operator().get("/cleanup")
    expect reply.json_at("collect") == `{"files":2,"bytes":32}` and reply.int_at("keep.files") == 3
    expect reply.text_at("files.1.name") == "r1.png"
    expect reply.json_at("files.1.kept_by")
      == `{"release":"r2","holds":[{"reason":"live"}],"root":"r2.js","via":"r1.js"}`
    expect reply.json_at("files.3")
      == `{"name":"x.css","size":16,"action":"collect","kept_by":null}`
  })
}

test "the plan comes in pages" {
  with_server(() => {
    for name in ["a", "b", "c"] { _ = upload(name, name) }
    first = operator().get("/cleanup?limit=2")
    expect first.int_at("files.size") == 2 and first.int_at("keep.files") == 3
    second = operator().get("/cleanup?limit=2&from={first.text_at("next")}")
    expect second.text_at("files.0.name") == "c" and second.json_at("next") == "null"
  })
}

test "one file's explanation has a chain for each release that keeps it" {
  with_server(() => {
    deploy("r1")
    _ = upload("r2.js", `import "./r1.js"; import "./r2.js"`)
    _ = declare("r2", ["r2.js"])
    _ = go_live("r2")
    move_clock(1h)
    _ = upload("next.js", `import "./r2.js"`)

    reply = operator().get("/cleanup/files/r1.png")
    expect reply.text_at("action") == "keep" and reply.int_at("kept_by.size") == 3
    expect reply.text_at("kept_by.0.release") == "r2"
    expect reply.json_at("kept_by.0.path") == `["r2.js","r1.js","r1.png"]`
    expect reply.text_at("kept_by.1.holds.0.reason") == "rollback"
    expect reply.json_at("kept_by.1.path") == `["r1.js","r1.png"]`
    expect reply.json_at("kept_by.2.release") == "null"
    expect reply.json_at("kept_by.2.path") == `["next.js","r2.js","r1.js","r1.png"]`

    move_clock(6h)
    expect operator().get("/cleanup/files/next.js").text_at("action") == "collect"
    expect operator().get("/cleanup/files/none.js").status() == 404
  })
}

// ## Cleaning up

test "a cleanup keeps live, rollback and visited releases, and takes the rest" {
  with_server(() => {
    _ = set_policy(3600, 1, 60)
    for id in ["old", "visited", "rollback", "live"] { deploy(id) }
    _ = upload("x.css", "@import 'y.css';")
    _ = upload("y.css", "@import 'x.css'; @import 'live.png';")
    expect report_and_clean_up() == 0

    // The visit comes after the operator has read the plan.
    move_clock(2h)
    expect planned("collect").has("visited.png")
    _ = report_visits(["visited"])
    expect run_cleanup() == 4
    expect not ["old.js", "old.png", "x.css", "y.css"].any(name => is_served(name))
    expect ["visited", "rollback", "live"].all(id => is_served("{id}.js") and is_served("{id}.png"))
    expect run_cleanup() == 0
  })
}

test "a name that was cleaned up only takes its own bytes back" {
  with_server(() => {
    _ = upload("a.js", "first")
    move_clock(6h)
    expect report_and_clean_up() == 1
    power_loss()
    start([])
    gone = fetch("a.js")
    expect gone.status() == 410 and gone.header("cache-control") == "no-store"
    expect upload("a.js", "second").status() == 409 and not is_served("a.js")
    expect upload("a.js", "first").status() == 201
    expect fetch("a.js").body == "first"
  })
}

test "a build in progress keeps the old files that it reuses" {
  with_server(() => {
    for name in ["sent-again.png", "used.png", "entry.png"] { _ = upload(name, "old") }
    move_clock(7h)
    expect upload("sent-again.png", "old").status() == 200
    _ = upload("new.css", "p \{ background: url(used.png) }")
    _ = declare("r1", ["entry.png"])
    expect report_and_clean_up() == 0
  })
}

test "a tab that wakes up late keeps what's left of its release" {
  with_server(() => {
    _ = set_policy(3600, 0, 0)
    deploy("r1")
    _ = declare("r2", ["r1.png"])
    _ = go_live("r2")
    move_clock(2h)
    expect report_and_clean_up() == 1 and go_live("r1").status() == 409

    // The tab has r1.js in its cache, and that's all that leads to the picture.
    deploy("r3")
    move_clock(2h)
    _ = report_visits(["r1"])
    expect run_cleanup() == 0 and is_served("r1.png")
  })
}

test "a rollback that races a cleanup is either whole or refused" {
  with_server(() => {
    _ = set_policy(0, 0, 0)
    for id in ["r1", "r2"] { deploy(id) }
    _ = report_visits([])
    (status, _) = simulate(only: [], () => tasks.all(() => go_live("r1").status(), run_cleanup))
    expect (status, live()) is (200, "r1") | (409, "r2")
    expect is_served("{live()}.js") and is_served("{live()}.png")
  })
}

test "a file that's sent again during a cleanup is there afterward" {
  with_server(() => {
    _ = upload("a.js", "a")
    move_clock(6h)
    _ = report_visits([])
    outcome = simulate(only: [], () => tasks.all(() => upload("a.js", "a").status(), run_cleanup))
    expect outcome is (200, 0) | (201, 1)
    expect is_served("a.js")
  })
}

test "whatever fails, a cleanup spares the live release and can be run again" {
  set_time_limit(120s)
  with_server(() => {
    _ = set_policy(0, 0, 0)
    for id in ["r1", "r2"] { deploy(id) }
    _ = report_visits([])
    _ = simulate(() => operator().post("/cleanup", ""))
    _ = report_and_clean_up()
    expect is_served("r2.js") and is_served("r2.png")
    expect not is_served("r1.js") and upload("r1.js", "other").status() == 409
  })
}
