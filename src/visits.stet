// The route by which storefronts report the releases that shoppers still have open.
import json { Json }
import server/http { Request, Response }
import server/verbs { Verbs }
import ./access { Storefront, storefront_role }
import ./state { database }

pub fn add_routes(edit router: http.Router<Text>) {
  // This follows the references of each release in a report. A time limit makes it a long call, so
  // a new report doesn't wait behind other reports' searches to be saved.
  router.with(
    http.Options { cpu: 30s, memory: 1 << 30, time_limit: 5m },
    group => group.write("POST /visits", report),
  )
}

data Report is Json { releases: List<json.RawJson> }
data Receipt is Json { unknown: List<Text>, reload: List<Text> }

// The ids come from shoppers' browsers, so a bad one mustn't cost the others their report. One
// that isn't a string is taken as it's written.
fn report(by: Storefront, request: Request, visited: Report) -> Response {
  has_key = request.header("idempotency-key") is not none
  if has_key and earlier_reply(by, request) is some(reply) { return reply }

  ids = visited.releases.map(id => id.decode<Text>() catch _ { id.json() })
  unknown = database.change(by.caller, (state, tx) => {
    tx.allow_when_full()  // since a full disk is when operators clean up
    if tx.role == storefront_role { state.record_storefront_report(tx.now) }
    state.record_visits(ids, tx.now)
  })

  // The search comes after the save, so it can't lose the report or hold up other writers.
  receipt = Receipt { unknown, reload: database.read(request, state => state.stale_releases(ids)) }
  if not has_key { return http.json_of(200, receipt) }

  // This only stores the reply under its key.
  database.write(request, by.caller, (_, tx) => {
    tx.allow_when_full()
    http.json_of(200, receipt)
  })
}

// Looks up a request's idempotency key, and leaves a new one unused.
fn earlier_reply(by: Storefront, request: Request) -> Response? {
  reply = database.write(request, by.caller, (_, tx) => {
    tx.rollback()
    http.empty(404)
  })

  if reply.is_repeat { reply } else { none }
}
