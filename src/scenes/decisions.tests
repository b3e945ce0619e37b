// Pinning releases, and withdrawing them.
import json
import tasks
import server/scenarios { Reply, move_clock, power_loss, start }
import ./clients {
  builder, collected, declare, go_live, is_conflict, is_served, live, operator, pin,
  reasons_to_keep, report_visits, rollbacks, run_cleanup, set_policy, shown, unpin, upload,
  withdraw,
}
import ./setups { break_live_release, deploy, set_up_four_releases, with_no_holds, with_server }

with scenarios

// ## Pinning

test "a pin keeps a release until it's unpinned, whatever the policy" {
  with_server(() => {
    set_up_four_releases()
    for id in ["r1", "r2", "r3", "r4"] { expect pin(id).status() == 200 }
    expect reasons_to_keep("r3") == ["live", "pinned"]
    expect reasons_to_keep("r2") == ["pinned", "rollback"]
    for id in ["r1", "r4"] {
      expect shown(id).json_at("kept_by") == `[{"reason":"pinned"}]`
    }

    expect rollbacks() == ["r2", "r1"]

    _ = set_policy(0, 0, 0)
    power_loss()
    start([])
    expect run_cleanup() == 0
    for _ in 0..2 { expect unpin("r1").status() == 200 }
    power_loss()
    start([])
    expect collected() == `{"files":1,"bytes":1}` and not is_served("a.js")
  })
}

test "a pin shows who made it, when and why, and a second one changes nothing" {
  with_server(() => {
    set_up_four_releases()
    first = pin("r2", "the sale")
    expect first.text_at("pinned.by") == "ops" and first.text_at("pinned.reason") == "the sale"
    expect first.is_time_near("pinned.at", 0s) and first.body == shown("r2").body
    expect builder().get("/rollbacks").json_at("releases.0.pinned") == first.json_at("pinned")
    expect builder().get("/releases").json_at("releases.2.pinned") == first.json_at("pinned")

    move_clock(1h)
    expect pin("r2", "another").body == first.body
    last = unpin("r2")
    expect last.json_at("pinned") == "null" and last.body == shown("r2").body
  })
}

test "the plan and an explanation put a pin after the live release and before a rollback" {
  with_server(() => {
    _ = set_policy(0, 1, 0)
    for name in ["a.js", "b.js"] { _ = upload(name, name) }
    for id in ["old", "sale"] { _ = declare(id, ["a.js", "b.js"]) }
    _ = declare("today", ["a.js"])
    for id in ["old", "today"] { _ = go_live(id) }
    _ = pin("sale")

    plan = operator().get("/cleanup")
    expect plan.text_at("files.0.kept_by.release") == "today"
    expect plan.json_at("files.1.kept_by")
      == `{"release":"sale","holds":[{"reason":"pinned"}],"root":"b.js","via":null}`
    explanation = operator().get("/cleanup/files/a.js")
    for i, id in ["today", "sale", "old"] {
      expect explanation.text_at("kept_by.{i}.release") == id
    }
  })
}

test "a release that's missing a file can't be pinned" {
  with_server(() => {
    set_up_four_releases()
    expect collected() == `{"files":2,"bytes":9}`
    refusal = pin("r1")
    expect is_conflict(refusal, "incomplete")
    expect refusal.json_at("missing") == `[{"name":"a.js","needed_by":null}]`
    expect shown("r1").json_at("pinned") == "null"
  })
}

test "a pinned release can be pinned again after a file has gone missing" {
  with_server(() => {
    set_up_four_releases()
    break_live_release()
    again = pin("r5")
    expect again.status() == 200 and again.text_at("missing.0.name") == "y.1.js"
  })
}

test "a decision needs a known release, and a reason of 1 to 500 bytes" {
  route = each("pin", "withdrawal")
  with_server(() => {
    set_up_four_releases()
    expect operator().put("/releases/r9/{route}", `{"reason": "x"}`).status() == 404
    expect unpin("r9").status() == 404

    path = "/releases/r1/{route}"
    longest = json.object().put("reason", "é".repeat(249) + "xx").finish()
    for body in [`{}`, `{"reason": null}`, `{"reason": ""}`, longest.replace("xx", "xxx")] {
      expect operator().put(path, body).status() == 400
    }

    expect builder().put(path, longest).status() == 403
    for field in ["pinned", "withdrawn"] { expect shown("r1").json_at(field) == "null" }
    expect operator().put(path, longest).status() == 200
  })
}

test "an empty reason gets 400, even if the release is unknown or already pinned" {
  with_no_holds(() => {
    expect pin("nope", "").status() == 400 and withdraw("nope", "").status() == 400

    deploy("r1")
    expect pin("r1", "good").status() == 200 and pin("r1", "").status() == 400
    expect shown("r1").text_at("pinned.reason") == "good"
  })
}

test "a pin that races a cleanup is either whole or refused" {
  with_server(() => {
    set_up_four_releases()
    (status, _) = simulate(only: [], () => tasks.all(() => pin("r1").status(), run_cleanup))
    expect (status, is_served("a.js")) is (200, true) | (409, false)
  })
}

// ## Withdrawing

fn expect_withdrawn(refusal: Reply, reason: Str) {
  expect is_conflict(refusal, "withdrawn") and refusal.text_at("reason") == reason
}

test "a withdrawn release gives up its place for rollback, and never goes live again" {
  with_server(() => {
    set_up_four_releases()
    reply = withdraw("r2", "breaks checkout")
    expect reply.status() == 200 and reply.body == shown("r2").body
    expect reply.text_at("withdrawn.reason") == "breaks checkout"
    expect reply.text_at("withdrawn.by") == "ops" and reply.is_time_near("withdrawn.at", 0s)
    expect reply.json_at("pinned") == "null" and reply.json_at("kept_by") == "[]"
    expect builder().get("/releases").json_at("releases.2.withdrawn") == reply.json_at("withdrawn")
    expect rollbacks() == ["r1"] and reasons_to_keep("r1") == ["rollback"]
    expect builder().get("/rollbacks").json_at("releases.0.withdrawn") == "null"
    expect collected() == `{"files":2,"bytes":10}`

    power_loss()
    start([])
    expect_withdrawn(go_live("r2"), "breaks checkout")
    expect upload("b.js", "xx").status() == 201 and declare("r2", ["b.js"]).status() == 200
    expect_withdrawn(go_live("r2"), "breaks checkout")
    expect declare("r5", ["b.js"]).status() == 201 and go_live("r5").status() == 200
  })
}

test "a withdrawn release is still kept by its visitors, and its files by their uploads" {
  with_server(() => {
    set_up_four_releases()
    _ = set_policy(3600, 1, 3600)
    for id in ["r2", "r4"] { expect withdraw(id).status() == 200 }
    expect reasons_to_keep("r2") == ["visited"] and reasons_to_keep("r4") == []
    expect declare("r4", ["d.js"]).json_at("kept_by") == "[]"
    expect operator().get("/cleanup/files/d.js").text_at("kept_by.0.holds.0.reason") == "uploaded"

    _ = set_policy(3600, 1, 0)
    receipt = report_visits(["r2", "nope", "r3", "r1", "r2"])
    expect receipt.json_at("unknown") == `["nope"]` and receipt.json_at("reload") == `["r2"]`
    expect collected() == `{"files":1,"bytes":8}` and is_served("b.js")

    move_clock(2h)
    _ = report_visits(["r2"])
    expect run_cleanup() == 0
  })
}

test "a live or a pinned release can't be withdrawn, and a withdrawn one can't be pinned" {
  with_server(() => {
    set_up_four_releases()
    for id in ["r2", "r3"] { _ = pin(id) }
    before = builder().get("/releases").body
    expect is_conflict(withdraw("r3"), "release_live")
    expect is_conflict(withdraw("r2"), "release_pinned")
    expect builder().get("/releases").body == before

    first = withdraw("r1", "one")
    move_clock(1h)
    expect_withdrawn(pin("r1"), "one")
    for again in [withdraw("r1", "two"), unpin("r1")] {
      expect again.status() == 200 and again.body == first.body
    }

    expect run_cleanup() == 2
    expect_withdrawn(pin("r1"), "one")
  })
}

test "a withdrawal that races a rollback and a pin either stops both or is refused" {
  with_server(() => {
    set_up_four_releases()
    statuses = simulate(only: [], () => {
      tasks.all(
        () => withdraw("r2").status(),
        () => go_live("r2").status(),
        () => pin("r2").status(),
      )
    })

    expect (statuses, live()) is ((200, 409, 409), "r3") | ((409, 200, 200), "r2")
  })
}

test "whatever fails, a withdrawal, a pin and an unpinning that were acknowledged are kept" {
  set_time_limit(120s)
  with_server(() => {
    set_up_four_releases()
    _ = pin("r3")
    (withdrawn, pinned, unpinned) = simulate(() => (withdraw("r2"), pin("r4"), unpin("r3")))

    power_loss()
    start([])
    if withdrawn.end is :status(200) { expect rollbacks() == ["r1"] }
    if pinned.end is :status(200) { expect reasons_to_keep("r4") == ["pinned"] }
    if unpinned.end is :status(200) { expect reasons_to_keep("r3") == ["live"] }
    expect reasons_to_keep(rollbacks()[0]) == ["rollback"]
  })
}
