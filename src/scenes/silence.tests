// What happens to cleanups when the storefronts stop reporting.
import json
import tasks
import server/scenarios { move_clock, power_loss, set_disk_fault, start, wait }
import ./clients {
  builder, declare, go_live, is_served, last_report_json, live, operator, planned,
  report_and_clean_up, report_visits, run_cleanup, set_policy, signed_in, storefront, upload,
}
import ./setups { with_server }

with scenarios

// Nothing keeps r1's a.js afterward, and no storefront has reported yet.
fn replace_first_release() {
  _ = set_policy(0, 0, 0)
  for (id, name, contents) in [("r1", "a.js", "a"), ("r2", "b.js", "bb")] {
    _ = upload(name, contents)
    _ = declare(id, [name])
    expect go_live(id).status() == 200
  }
}

fn is_blocked() -> Bool {
  json.decode<Bool>(operator().get("/cleanup").json_at("blocked"))
}

fn expect_refused_cleanup(last_report_at: Str) {
  reply = operator().post("/cleanup", "")
  expect reply.status() == 409 and reply.text_at("error") == "storefronts_silent"
  expect reply.json_at("last_report_at") == last_report_at
  expect reply.json_at("collected") == `{"files":0,"bytes":0}`
}

test "a new store is silent, and still plans, serves and rolls back" {
  with_server(() => {
    expect_refused_cleanup("null")  // even with nothing to collect
    replace_first_release()
    expect is_blocked() and last_report_json() == "null"
    expect planned("collect") == ["a.js"]
    expect_refused_cleanup("null")
    expect is_served("a.js") and go_live("r1").status() == 200
    expect is_blocked()
  })
}

test "an empty report ends a silence, and its time survives a crash" {
  with_server(() => {
    replace_first_release()
    expect report_visits([]).status() == 200
    expect operator().get("/cleanup").is_time_near("last_report_at", 0s)
    reported_at = last_report_json()
    power_loss()
    start([])
    expect not is_blocked() and last_report_json() == reported_at
    expect operator().post("/cleanup", "").body == `{"collected":{"files":1,"bytes":1}}`
  })
}

test "only a storefront's report that's accepted ends a silence" {
  with_server(() => {
    replace_first_release()
    for (caller, id) in [(operator(), "r2"), (builder(), "r2"), (builder(), "canary")] {
      _ = declare(id, ["b.js"])
      expect report_visits([id], by: caller).status() == 200
      expect operator().get("/releases/{id}").is_time_near("visited_at", 0s)
    }

    expect storefront().post("/visits", `{}`).status() == 400
    expect report_visits([], by: signed_in("stranger")).status() == 401
    expect live() == "r2"
    expect is_blocked() and last_report_json() == "null"
    expect_refused_cleanup("null")

    expect report_visits(["nope"]).status() == 200
    expect not is_blocked()
    expect run_cleanup() == 1 and not is_served("a.js")
  })
}

test "an open tab keeps its files when the reports stop" {
  with_server(() => {
    replace_first_release()
    _ = set_policy(2, 0, 0, silence_seconds: 2)
    _ = report_visits(["r1"])
    reported_at = operator().get("/releases/r1").json_at("visited_at")
    wait(3s)
    expect_refused_cleanup(reported_at)
    expect is_served("a.js")
    _ = report_visits(["r1"])
    expect run_cleanup() == 0
  })
}

test "a cleanup stops if a silence begins between its batches, and says what it had removed" {
  set_time_limit(120s)
  with_server(() => {
    _ = set_policy(0, 0, 0, silence_seconds: 2)
    largest = "\u{0}".repeat(32 << 20)
    for name in ["a.mp4", "b.mp4"] { _ = upload(name, largest) }  // These fill the first batch.
    _ = upload("c.js", "c")
    _ = report_visits([])

    set_disk_fault(:slow(3s))
    reply = operator().with_timeout(10m).post("/cleanup", "")
    set_disk_fault(:ok)
    expect reply.status() == 409 and reply.text_at("error") == "storefronts_silent"
    expect reply.json_at("last_report_at") == last_report_json()
    expect reply.int_at("collected.files") == 2 and reply.int_at("collected.bytes") == 64 << 20
    expect planned("collect") == ["c.js"] and is_served("c.js")
    expect report_and_clean_up() == 1
  })
}

test "a cleanup that races the first report after a silence spares its releases" {
  with_server(() => {
    replace_first_release()
    _ = set_policy(60, 0, 0)
    move_clock(1h)
    _ = simulate(only: [], () => {
      tasks.all(() => report_visits(["r1"]), () => operator().post("/cleanup", ""))
    })

    expect is_served("a.js") and not is_blocked()
  })
}

test "every page of the plan says whether the storefronts are silent" {
  with_server(() => {
    replace_first_release()
    _ = report_visits([])
    for blocked in ["false", "true"] {
      first = operator().get("/cleanup?limit=1")
      second = operator().get("/cleanup?limit=1&from={first.text_at("next")}")
      for page in [first, second] {
        expect page.json_at("blocked") == blocked
        expect page.json_at("last_report_at") == last_report_json()
      }

      move_clock(900s)
    }
  })
}

test "a report that only repeats an idempotency key doesn't end a silence" {
  with_server(() => {
    repeater = storefront().with_header("idempotency-key", "always-the-same")
    expect report_visits([], by: repeater).status() == 200 and not is_blocked()
    move_clock(900s)
    expect report_visits([], by: repeater).status() == 200 and is_blocked()
  })
}

test "a clock that once ran fast doesn't hide a later silence" {
  with_server(() => {
    for jump in [1000h, -1000h] {
      move_clock(jump)
      expect report_visits([]).status() == 200
    }

    move_clock(900s)
    expect is_blocked()
  })
}

test "an allowed silence of 0 turns the check off" {
  with_server(() => {
    replace_first_release()
    _ = set_policy(0, 0, 0, silence_seconds: 0)
    _ = set_policy(0, 0, 0)
    expect not is_blocked() and last_report_json() == "null"
    expect run_cleanup() == 1 and not is_served("a.js")
  })
}
