// The operators' routes for what's kept and what's cleaned up.
import error
import json { Json }
import server/http { Request, Response }
import server/verbs { Verbs }
import ./access { Operator }
import ./plan { Action, Explanation, Plan }
import ./retention { Policy, RollbackCount, Seconds }
import ./state { database, StorefrontsSilent, Tally }

pub fn add_routes(edit router: http.Router<Text>) {
  router.read("GET /policy", show_policy)
  router.write("PUT /policy", set_policy)

  // Each of these follows the references of every file that's kept.
  router.with(http.Options { cpu: 30s, memory: 1 << 30, time_limit: 30m }, group => {
    group.read("GET /cleanup", show_plan)
    group.read("GET /cleanup/files/*", explain)
    group.write("POST /cleanup", clean_up)
  })
}

fn show_policy(_: Operator) -> Policy { database.state().policy }

data NewPolicy {
  visit_window_seconds: Seconds,
  rollback_releases: RollbackCount,
  build_grace_seconds: Seconds,
  report_silence_seconds: Seconds?,  // It keeps its value if it's left out.
}

NewPolicy is Json { null_is_none = false }

fn set_policy(by: Operator, request: Request, new: NewPolicy) -> Response {
  database.write(request, by.caller, (state, _) => {
    state.policy = Policy {
      visit_window_seconds: new.visit_window_seconds,
      rollback_releases: new.rollback_releases,
      build_grace_seconds: new.build_grace_seconds,
      report_silence_seconds: new.report_silence_seconds else state.policy.report_silence_seconds,
    }

    http.json_of(200, state.policy)
  })
}

type PageSize = Int where 1 <= it <= 10_000
data Wanted is http.Query { action: Action? = none, from: Text = "", limit: PageSize = 1000 }

fn show_plan(_: Operator, request: Request, wanted: Wanted) -> Plan {
  now = Clock.now()
  database.read(request, state => plan.make(state, now, wanted.action, wanted.from, wanted.limit))
}

fn explain(_: Operator, request: Request, path: http.Rest) -> Explanation {
  now = Clock.now()
  error.found(database.read(request, state => plan.explain(state, now, path.text)))
}

// Other writers wait for a batch, which reads the bytes that it removes.
const batch_limit = Tally { files: 5000, bytes: 64 << 20 }

data Cleaned is Json { collected: Tally }
data Blocked { code: Text, message: Text, last_report_at: Moment?, collected: Tally }

Blocked is Json {
  code as "error"
  writes_null = true
}

// Each batch works out afresh what's kept, in the change that removes the rest. So a visit, a
// deploy or a silence counts even if it came after the operator read the plan, or between two
// batches.
fn clean_up(by: Operator) -> Response {
  var total = Tally {}
  loop {
    batch = database.change(by.caller, (state, tx) => {
      tx.allow_when_full()
      state.collect(tx.now, batch_limit)
    }) catch StorefrontsSilent(silence) {
      return http.json(409, json.encode(Blocked {
        code: "storefronts_silent",
        message: "No storefront has reported recently, so open tabs may still need old files.",
        last_report_at: silence.last_report_at,
        collected: total,
      }))
    }

    total.files += batch.collected.files
    total.bytes += batch.collected.bytes
    if batch.is_last { return http.json_of(200, Cleaned { collected: total }) }
  }
}
