// The operators' routes for what's kept and what's cleaned up.
import server/http { Request, Response }
import server/verbs { Verbs }
import ./access { Operator }
import ./plan { Action, Plan }
import ./retention { Policy }
import ./state { database }

pub fn add_routes(edit router: http.Router<Text>) {
  router.read("GET /policy", show_policy)

  // allow(mass-assignment): every field of a policy is the operator's to set
  router.write("PUT /policy", set_policy)

  // Each of these follows the references of every file that's kept.
  router.with(http.Options { cpu: 30s, memory: 1 << 30 }, group => {
    group.read("GET /cleanup", show_plan)
  })
}

fn show_policy(_: Operator) -> Policy { database.state().policy }

fn set_policy(by: Operator, request: Request, policy: Policy) -> Response {
  database.write(request, by.caller, (state, _) => {
    state.policy = policy
    http.json_of(200, policy)
  })
}

type PageSize = Int where 1 <= it <= 10_000
data Wanted is http.Query { action: Action? = none, from: Text = "", limit: PageSize = 1000 }

fn show_plan(_: Operator, request: Request, wanted: Wanted) -> Plan {
  now = Clock.now()
  database.read(request, state => plan.make(state, now, wanted.action, wanted.from, wanted.limit))
}
