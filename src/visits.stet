// The route by which storefronts report the releases that shoppers still have open.
import json { Json }
import server/http { Request, Response }
import server/verbs { Verbs }
import ./access { Storefront, storefront_role }
import ./state { database }

pub fn add_routes(edit router: http.Router<Text>) {
  // This follows the references of each release in a report. A time limit makes it a long call, so
  // a new report doesn't wait behind other reports' searches to be saved.
  router.with(
    http.Options { cpu: 30s, memory: 1 << 30, time_limit: 5m },
    group => group.write("POST /visits", report),
  )
}

data Report is Json { releases: List<json.RawJson> }
data Receipt is Json { unknown: List<Text>, reload: List<Text> }

// Other routes leave an idempotency key to `database.write`, which saves a change and its reply
// together. A report's reply isn't known until after its change, as `record` explains. So the key
// is looked up first, and is only used once there's a reply to save.
fn report(by: Storefront, request: Request, visited: Report) -> Response {
  if request.header("idempotency-key") is none {
    return http.json_of(200, record(by, request, visited))
  }

  saved_reply(by, request) else save_reply(by, request, record(by, request, visited))
}

fn record(by: Storefront, request: Request, visited: Report) -> Receipt {
  // The ids come from shoppers' browsers, so a bad one mustn't cost the others their report. One
  // that isn't a string is taken as it's written.
  ids = visited.releases.map(id => id.decode<Text>() catch _ { id.json() })
  unknown = database.change(by.caller, (state, tx) => {
    tx.allow_when_full()  // since a full disk is when operators clean up
    if tx.role == storefront_role { state.record_storefront_report(tx.now) }
    state.record_visits(ids, tx.now)
  })

  // The search comes after the save, so it can't lose the report or hold up other writers.
  Receipt { unknown, reload: database.read(request, state => state.stale_releases(ids)) }
}

// Returns the reply that the request's key already has, if any. The store can only be asked by a
// write, which skips its closure for a key that's been used. For a new key, the closure rolls back
// and rejects the request, since only that leaves the key unused and allows a second write.
fn saved_reply(by: Storefront, request: Request) -> Response? {
  reply = database.write(request, by.caller, (_, tx) => {
    tx.rollback()
    http.empty(404)  // Any 4xx would do, and it's never sent.
  })

  if reply.is_repeat { reply } else { none }
}

// If another copy of the report has used the key meanwhile, this returns that one's reply.
fn save_reply(by: Storefront, request: Request, receipt: Receipt) -> Response {
  database.write(request, by.caller, (_, tx) => {
    tx.allow_when_full()
    http.json_of(200, receipt)
  })
}
