// The storefronts' reports, and the tabs that they're told to reload.
import json
import tasks
import server/scenarios { move_clock, power_loss, start }
import ./clients {
  builder, declare, go_live, is_conflict, is_served, reasons_to_keep, report_visits, rollbacks,
  run_cleanup, set_policy, shown, storefront, upload, withdraw,
}
import ./setups { break_live_release, deploy, set_up_four_releases, with_no_holds, with_server }

with scenarios

// ## Reporting

test "a report keeps a release for a day, even beside an unknown id" {
  with_server(() => {
    _ = declare("canary", ["a.js"])
    expect report_visits(["junk", "canary"]).json_at("unknown") == `["junk"]`
    power_loss()
    start([])
    move_clock(23h)
    expect reasons_to_keep("canary") == ["visited"]
    move_clock(1h)
    expect reasons_to_keep("canary") == []
  })
}

test "a shopper with no release doesn't cost the others their report" {
  with_server(() => {
    _ = declare("canary", ["a.js"])
    expect storefront().post("/visits", `{"releases": [null, "canary"]}`).status() == 200
    expect reasons_to_keep("canary").has("visited")
  })
}

test "a report counts its known releases beside any kind of JSON value" {
  junk = each(`""`, `"\u0000"`, `"\ud800"`, "1e999", "false", `["a"]`, `{"a": 1}`)
  with_server(() => {
    for id in ["r1", "r2"] { _ = declare(id, ["a.js"]) }
    reply = storefront().post("/visits", `{"releases": ["r1", §, "r2"]}`.replace("§", junk))
    expect reply.status() == 200 and reply.int_at("unknown.size") == 1
    expect ["r1", "r2"].all(id => reasons_to_keep(id).has("visited"))
  })
}

test "a number in a report stands for the release whose id is written that way" {
  with_no_holds(() => {
    _ = upload("a.js", "a")
    _ = declare("7", ["a.js"])
    reply = storefront().post("/visits", `{"releases":[7,8]}`)
    expect reply.status() == 200 and reply.body == `{"unknown":["8"],"reload":[]}`
    expect shown("7").is_time_near("visited_at", 0s)
  })
}

test "a visit that races a cleanup keeps all of its release or none" {
  with_server(() => {
    _ = set_policy(60, 0, 0)
    for id in ["r1", "r2"] { deploy(id) }
    move_clock(1h)
    _ = report_visits([])
    (_, count) = simulate(only: [], () => tasks.all(() => report_visits(["r1"]), run_cleanup))
    expect (count, is_served("r1.js"), is_served("r1.png")) is (0, true, true) | (2, false, false)
  })
}

// ## Reloading

fn told_to_reload(ids: [Text]) -> List<Text> {
  json.decode<List<Text>>(report_visits(ids).json_at("reload"))
}

test "tabs are told to reload while their release is missing a file, or once it's withdrawn" {
  with_server(() => {
    set_up_four_releases()
    expect run_cleanup() == 2
    expect told_to_reload(["r4", "r2", "r1"]) == ["r4", "r1"]
    expect told_to_reload(["r1", "r4", "r1"]) == ["r1", "r4"]
    expect shown("r4").is_time_near("visited_at", 0s)

    _ = withdraw("r2")
    expect reasons_to_keep("r1") == ["rollback"] and rollbacks() == []
    _ = upload("a.js", "x")
    expect rollbacks() == ["r1"]
    expect told_to_reload(["r4", "r2", "r1"]) == ["r4", "r2"]
  })
}

test "the live release's tabs aren't told to reload, even if it's missing a file" {
  with_server(() => {
    set_up_four_releases()
    break_live_release()
    expect told_to_reload(["r5"]) == []
    _ = go_live("r3")
    expect told_to_reload(["r5"]) == ["r5"]
  })
}

// ## Idempotency keys

test "a report that repeats an idempotency key gets the first reply, and counts no visits" {
  with_server(() => {
    set_up_four_releases()
    _ = withdraw("r1")
    repeater = storefront().with_header("idempotency-key", "always-the-same")
    first = report_visits(["r1", "r2", "nope"], by: repeater)
    expect first.body == `{"unknown":["nope"],"reload":["r1"]}`

    move_clock(1h)
    _ = withdraw("r2")
    before = builder().get("/releases").body
    expect report_visits(["r1", "r2", "nope"], by: repeater).body == first.body
    expect is_conflict(report_visits(["r4"], by: repeater), "key_reused")
    expect builder().get("/releases").body == before
  })
}

test "two copies of a report that race a withdrawal get the same reply" {
  with_server(() => {
    set_up_four_releases()
    repeater = storefront().with_header("idempotency-key", "always-the-same")
    (first, second, _) = simulate(only: [], () => {
      tasks.all(
        () => report_visits(["r4"], by: repeater),
        () => report_visits(["r4"], by: repeater),
        () => withdraw("r4"),
      )
    })

    expect first.status() == 200 and second.body == first.body
    expect shown("r4").json_at("visited_at") != "null"
  })
}
