// How long a hold lasts, and the policy that sets that.
import tasks
import server/scenarios { move_clock, power_loss, start }
import ./clients {
  declare, go_live, operator, reasons_to_keep, report_and_clean_up, report_visits, set_policy,
  upload,
}
import ./setups { deploy, with_server }

with scenarios

// ## Holds

test "a replaced release counts as visited, and the last ten are for rollback" {
  with_server(() => {
    for n in 0..=11 { deploy("r{n}") }
    expect reasons_to_keep("r11") == ["live", "declared"]
    expect reasons_to_keep("r1") == ["rollback", "visited", "declared"]
    move_clock(6h)
    expect reasons_to_keep("r0") == ["visited"]
    move_clock(18h)
    expect reasons_to_keep("r0") == [] and reasons_to_keep("r1") == ["rollback"]

    // Going back and forth between two releases pushes no other one out.
    for id in ["r10", "r11", "r11", "r10"] { expect go_live(id).status() == 200 }
    expect reasons_to_keep("r1") == ["rollback"] and reasons_to_keep("r11").has("rollback")
  })
}

test "a report under a slow clock doesn't shorten a hold" {
  with_server(() => {
    _ = declare("canary", ["a.js"])
    _ = report_visits(["canary"])
    move_clock(-48h)
    _ = report_visits(["canary"])
    move_clock(60h)
    expect reasons_to_keep("canary") == ["visited"]
  })
}

test "an upload or a declaration that's repeated under a slow clock doesn't shorten a hold" {
  with_server(() => {
    _ = upload("b.js", "b")
    _ = declare("r1", ["a.js"])
    move_clock(-48h)
    expect upload("b.js", "b").status() == 200 and declare("r1", ["a.js"]).status() == 200
    move_clock(49h)
    expect reasons_to_keep("r1") == ["declared"]
    expect report_and_clean_up() == 0
  })
}

// ## The policy

test "a new policy applies at once to what has already happened, and is saved" {
  with_server(() => {
    for id in ["r1", "r2", "r3"] { deploy(id) }
    move_clock(30h)
    expect set_policy(48 * 3600, 1, 0).status() == 200
    power_loss()
    start([])
    expect operator().get("/policy").int_at("rollback_releases") == 1
    expect reasons_to_keep("r2") == ["rollback", "visited"] and reasons_to_keep("r1") == ["visited"]

    expect set_policy(-1, 1, 0).status() == 400 and set_policy(60, 101, 0).status() == 400
    expect operator().put("/policy", `{"rollback_releases": 3}`).status() == 400
  })
}

fn allowed_silence() -> Int { operator().get("/policy").int_at("report_silence_seconds") }

test "the allowed silence is 900 seconds until it's set, and a policy that leaves it out keeps it" {
  seconds = each(0, 315_360_000)
  with_server(() => {
    expect allowed_silence() == 900
    expect set_policy(0, 0, 0).int_at("report_silence_seconds") == 900
    expect set_policy(0, 0, 0, silence_seconds: seconds).status() == 200
    expect set_policy(1, 2, 3).int_at("report_silence_seconds") == seconds
    power_loss()
    start([])
    expect allowed_silence() == seconds
  })
}

test "a policy with a bad allowed silence, or with nothing else, changes nothing" {
  with_server(() => {
    before = operator().get("/policy").body
    for seconds in [-1, 315_360_001] {
      expect set_policy(0, 0, 0, silence_seconds: seconds).status() == 400
    }

    expect operator().put("/policy", before.replace("900", "null")).status() == 400
    expect operator().put("/policy", `{"report_silence_seconds": 5}`).status() == 400
    expect operator().get("/policy").body == before
  })
}

test "a policy that leaves out the allowed silence doesn't undo one that races it" {
  with_server(() => {
    _ = simulate(only: [], () => {
      tasks.all(() => set_policy(0, 0, 0), () => set_policy(0, 0, 0, silence_seconds: 5))
    })

    expect allowed_silence() == 5
  })
}
