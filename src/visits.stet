// The route by which storefronts report the releases that shoppers still have open.
import json { Json }
import server/http { Request, Response }
import server/verbs { Verbs }
import ./access { Storefront, storefront_role }
import ./state { database }

pub fn add_routes(edit router: http.Router<Text>) { router.write("POST /visits", report) }

data Report is Json { releases: List<json.RawJson> }
data Receipt is Json { unknown: List<Text> }

// The ids come from shoppers' browsers, so a bad one mustn't cost the others their report. One
// that isn't a string is taken as it's written.
fn report(by: Storefront, request: Request, visited: Report) -> Response {
  ids = visited.releases.map(id => id.decode<Text>() catch _ { id.json() })
  database.write(request, by.caller, (state, tx) => {
    tx.allow_when_full()  // since a full disk is when operators clean up
    if tx.role == storefront_role { state.record_storefront_report(tx.now) }
    http.json_of(200, Receipt { unknown: state.record_visits(ids, tx.now) })
  })
}
