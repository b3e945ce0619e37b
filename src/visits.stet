// The route by which storefronts report the releases that shoppers still have open.
import json { Json }
import server/http { Request, Response }
import server/verbs { Verbs }
import ./access { Storefront }
import ./state { database }

pub fn add_routes(edit router: http.Router<Text>) { router.write("POST /visits", report) }

data Report is Json { releases: List<Text> }
data Receipt is Json { unknown: List<Text> }

// The ids come from shoppers' browsers, so a bad one mustn't cost the others their report.
fn report(by: Storefront, request: Request, visited: Report) -> Response {
  database.write(request, by.caller, (state, tx) => {
    tx.allow_when_full()  // since a full disk is when operators clean up
    http.json_of(200, Receipt { unknown: state.record_visits(visited.releases, tx.now) })
  })
}
