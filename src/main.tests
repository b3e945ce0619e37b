// What has to be true of every route. These scenes run the real server on a simulated network, disk
// and clock, as do those in scenes/, which has a file for each subject.
import server/access_test { Customer }
import server/request_search
import server/scenarios { anonymous, checkpoint, count_writes_containing }
import ./scenes/clients { builder, operator, report_visits, set_policy, signed_in, storefront }
import ./scenes/setups { deploy, with_server }

with scenarios

// Each route, with the first of `callers` who may use it.
const guarded_routes: List<(Text, Text, Int)> = [
  ("PUT", "/assets/a.js", 1),
  ("POST", "/reuse", 1),
  ("PUT", "/releases/r1", 1),
  ("GET", "/releases/r1", 1),
  ("PUT", "/releases/r1/withdrawal", 2),
  ("PUT", "/releases/r1/pin", 2),
  ("DELETE", "/releases/r1/pin", 2),
  ("GET", "/releases", 1),
  ("GET", "/rollbacks", 1),
  ("PUT", "/live", 1),
  ("GET", "/live", 0),
  ("POST", "/visits", 0),
  ("GET", "/cleanup", 2),
  ("GET", "/cleanup/files/a.js", 2),
  ("POST", "/cleanup", 2),
  ("GET", "/policy", 2),
  ("PUT", "/policy", 2),
]

test "each route is for its own role and those above it" {
  with_server(() => {
    callers = [storefront(), builder(), operator()]
    for (method, path, least) in guarded_routes {
      expect anonymous().call(method, path, "").status() == 401
      expect signed_in("stranger").call(method, path, "").status() == 401
      for rank, caller in callers {
        status = caller.call(method, path, "").status()
        expect status != 401 and status < 500 and (status == 403) == (rank < least)
      }
    }
  })
}

test "no token shows in a reply, in the log or on the disk" {
  with_server(() => {
    since = checkpoint()
    deploy("r1")
    for (method, path, _) in guarded_routes {
      for caller in [anonymous(), signed_in("stranger"), storefront(), builder(), operator()] {
        expect not caller.call(method, path, "").contains("token-for-tests")
      }
    }

    expect not since.was_logged("token-for-tests")
    expect count_writes_containing("token-for-tests") == 0
  })
}

fn set_up_shop(_name: Str) -> Customer {
  _ = set_policy(60, 1, 0)
  for n in 1..=3 { deploy("r{n}") }
  _ = report_visits(["r1"])
  Customer { people: [operator(), builder(), storefront()] }
}

test "no request breaks a rule or gets a 500" (seed: request_search.Seed) {
  set_time_limit(5m)
  request_search.run(with_server, seed, set_up_shop)
}
