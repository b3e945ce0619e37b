// The routes that declare releases and show them.
import error
import json { Json }
import server/http { Request, Response }
import server/verbs { Verbs }
import ./access { Builder }
import ./names { Name, ReleaseId }
import ./state { database, Missing, State }

pub fn add_routes(edit router: http.Router<Text>) {
  // Each of these follows all of a release's references.
  router.with(http.Options { max_body: 4 << 20, cpu: 10s }, group => {
    group.write("PUT /releases/:id", declare)
    group.read("GET /releases/:id", show)
  })
}

data ReleaseView { id: Text, declared_at: Moment, entries: List<Text>, missing: List<Missing> }
ReleaseView is Json { writes_null = true }

fn view_of(state: State, id: Str) -> ReleaseView {
  release = error.found(state.releases.get(id))
  ReleaseView {
    id,
    declared_at: release.declared_at,
    entries: state.entries_of(id),
    missing: state.missing_from(id),
  }
}

fn show(_: Builder, request: Request, id: Str) -> ReleaseView {
  database.read(request, state => view_of(state, id))
}

type Entries = List<Name> where not it.is_empty(), "must name at least one file"
data Declaration is Json { entries: Entries }

fn declare(by: Builder, request: Request, id: Str, declaration: Declaration) -> Response {
  _ = error.check_field("id", ReleaseId.of(id), "must be up to 128 letters, digits and -._+:")
  database.write(request, by.caller, (state, tx) => {
    match state.declare(id, declaration.entries, tx.now) {
      :created => http.json_of(201, view_of(state, id))
      :repeated => http.json_of(200, view_of(state, id))
      :taken => fail error.conflict("That release has other entries.", code: "release_taken")
    }
  })
}
