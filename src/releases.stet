// The routes that declare releases, show them, make them live, withdraw them and pin them.
import error
import format
import json { Json }
import server/http { Request, Response }
import server/saved_state { Tx }
import server/verbs { Verbs }
import ./access { Builder, Operator, Storefront }
import ./names { Name, ReleaseId }
import ./retention { Hold }
import ./state { database, Decision, Missing, Release, Remark, State }

pub fn add_routes(edit router: http.Router<Text>) {
  // Each of these follows all of a release's references.
  router.with(http.Options { max_body: 8 << 20, cpu: 30s, memory: 1 << 30 }, group => {
    group.write("PUT /releases/:id", declare)
    group.read("GET /releases/:id", show)
    group.write("PUT /live", go_live)
    group.write("PUT /releases/:id/withdrawal", withdraw)
    group.write("PUT /releases/:id/pin", pin)
    group.write("DELETE /releases/:id/pin", unpin)
  })

  router.with(http.Options { cpu: 30s }, group => group.read("GET /rollbacks", list_rollbacks))
  router.read("GET /releases", list)
  router.read("GET /live", show_live)
}

data Summary {
  id: Text,
  declared_at: Moment,
  went_live_at: Moment?,
  visited_at: Moment?,
  withdrawn: Decision?,
  pinned: Decision?,
  kept_by: List<Hold>,
}

Summary is Json { writes_null = true }

fn summary_of(state: State, id: Str, release: Release, now: Moment) -> Summary {
  Release { declared_at, went_live_at, visited_at, withdrawn, pinned, .. } = release
  kept_by = state.holds_on(id, release, now)
  Summary { id, declared_at, went_live_at, visited_at, withdrawn, pinned, kept_by }
}

data ReleaseView is Json {
  summary: format.Flat<Summary>,
  entries: List<Text>,
  missing: List<Missing>,
}

fn view_of(state: State, id: Str, now: Moment) -> ReleaseView {
  summary = summary_of(state, id, error.found(state.releases.get(id)), now)
  ReleaseView {
    summary: format.Flat(summary),
    entries: state.entries_of(id),
    missing: state.missing_from(id),
  }
}

type PageSize = Int where 1 <= it <= 100
data Wanted is http.Query { from: Text = "", limit: PageSize = 20 }

data Releases { releases: List<Summary>, next: Text? }
Releases is Json { writes_null = true }

fn list(_: Builder, request: Request, wanted: Wanted) -> Releases {
  now = Clock.now()
  database.read(request, state => {
    newest_first = state.releases.all_by(it => it.declared_at).reversed()
    page = newest_first.page(
      wanted.from,
      wanted.limit,
      (id, release) => some(summary_of(state, id, release, now)),
    )
    Releases { releases: page.items, next: page.next }
  })
}

fn list_rollbacks(_: Builder, request: Request, wanted: Wanted) -> Releases {
  now = Clock.now()
  database.read(request, state => {
    newest_first = state.releases.all_by(it => it.went_live).reversed()
    page = newest_first.page(wanted.from, wanted.limit, (id, release) => {
      if state.can_roll_back_to(id) { some(summary_of(state, id, release, now)) } else { none }
    })

    Releases { releases: page.items, next: page.next }
  })
}

fn show(_: Builder, request: Request, id: Str) -> ReleaseView {
  now = Clock.now()
  database.read(request, state => view_of(state, id, now))
}

type Entries = List<Name> where not it.is_empty(), "must name at least one file"
data Declaration is Json { entries: Entries }

fn declare(by: Builder, request: Request, id: Str, declaration: Declaration) -> Response {
  _ = error.check_field("id", ReleaseId.of(id), "must be up to 128 letters, digits and -._+:")
  database.write(request, by.caller, (state, tx) => {
    match state.declare(id, declaration.entries, tx.now) {
      :created => http.json_of(201, view_of(state, id, tx.now))
      :repeated => http.json_of(200, view_of(state, id, tx.now))
      :taken => fail error.conflict("That release has other entries.", code: "release_taken")
    }
  })
}

fn no_such_release() -> error.Error { error.not_found("No such release has been declared.") }

data Incomplete { code: Text, message: Text, missing: List<Missing> }
Incomplete is Json { code as "error" }

fn refuse_incomplete(take missing: List<Missing>) -> Response {
  message = "That release can reach files that aren't here."
  http.json(409, json.encode(Incomplete { code: "incomplete", message, missing }))
}

data Withdrawn { code: Text, message: Text, reason: Text }
Withdrawn is Json { code as "error" }

fn refuse_withdrawn(withdrawal: Decision) -> Response {
  message = "That release has been withdrawn."
  http.json(409, json.encode(Withdrawn { code: "withdrawn", message, reason: withdrawal.reason }))
}

data Live is Json { release: Text }

fn show_live(_: Storefront) -> Live { Live { release: error.found(database.state().live) } }

fn go_live(by: Builder, request: Request, wanted: Live) -> Response {
  database.write(request, by.caller, (state, tx) => {
    match state.go_live(wanted.release, tx.now) {
      :done => http.json_of(200, wanted)
      :unknown_release => fail no_such_release()
      :withdrawn(withdrawal) => refuse_withdrawn(withdrawal)
      :incomplete(missing) => refuse_incomplete(missing)
    }
  })
}

data NewDecision is Json { reason: Remark }

fn NewDecision.made_in(self, tx: Tx) -> Decision {
  Decision { by: tx.user_id, at: tx.now, reason: @reason }
}

fn withdraw(by: Operator, request: Request, id: Str, new: NewDecision) -> Response {
  database.write(request, by.caller, (state, tx) => {
    match state.withdraw(id, new.made_in(tx)) {
      :done => http.json_of(200, view_of(state, id, tx.now))
      :unknown_release => fail no_such_release()
      :live => fail error.conflict("That release is live. Roll back first.", code: "release_live")
      :pinned => fail error.conflict("That release is pinned.", code: "release_pinned")
    }
  })
}

fn pin(by: Operator, request: Request, id: Str, new: NewDecision) -> Response {
  database.write(request, by.caller, (state, tx) => {
    match state.pin(id, new.made_in(tx)) {
      :done => http.json_of(200, view_of(state, id, tx.now))
      :unknown_release => fail no_such_release()
      :withdrawn(withdrawal) => refuse_withdrawn(withdrawal)
      :incomplete(missing) => refuse_incomplete(missing)
    }
  })
}

fn unpin(by: Operator, request: Request, id: Str) -> Response {
  database.write(request, by.caller, (state, tx) => {
    if not state.unpin(id) { fail no_such_release() }
    http.json_of(200, view_of(state, id, tx.now))
  })
}
