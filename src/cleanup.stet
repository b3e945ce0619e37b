// The operators' routes for what's kept and what's cleaned up.
import server/http { Request, Response }
import server/verbs { Verbs }
import ./access { Operator }
import ./retention { Policy }
import ./state { database }

pub fn add_routes(edit router: http.Router<Text>) {
  router.read("GET /policy", show_policy)

  // allow(mass-assignment): every field of a policy is the operator's to set
  router.write("PUT /policy", set_policy)
}

fn show_policy(_: Operator) -> Policy { database.state().policy }

fn set_policy(by: Operator, request: Request, policy: Policy) -> Response {
  database.write(request, by.caller, (state, _) => {
    state.policy = policy
    http.json_of(200, policy)
  })
}
