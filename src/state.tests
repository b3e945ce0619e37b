// Each rule in rules/ has a test that breaks it on purpose, so that it's noticed if the rule is
// weakened.
import tasks

const dawn = Moment.epoch()

fn State.add_file(edit self, name: Str, needs: List<Text> = []) {
  expect @upload(name, name, References { needs }, dawn) != :taken
}

// Release r1 has the entry "a", which needs "b".
fn shop() -> State {
  var state = State {}
  state.add_file("a", ["b"])
  state.add_file("b")
  _ = state.declare("r1", ["a"], dawn)
  state
}

fn State.deploy(edit self, id: Str, now: Moment = dawn) {
  _ = @declare(id, ["a"], now)
  expect @go_live(id, now) is :done
}

// Releases r1, r2 and so on have each been live in turn.
fn after_deploys(count: Int) -> State {
  var state = shop()
  for n in 1..=count { state.deploy("r{n}") }
  state
}

fn State.edit_release(edit self, id: Str, change: fn(edit Release)) {
  expect @releases.update(id, change)
}

fn State.drop(edit self, name: Str) {
  @stored.remove(name)
  @contents.remove(name)
}

// Returns the name of the rule that a change breaks, or "" if it's allowed.
fn broken_rule(before: State, change: fn(edit State), now: Moment = dawn, role: Int = 0) -> Text {
  var after = copy before, tx = saved_state.fake_tx("ann", now, role)
  change(edit after)
  saved_state.run_rules(before, after, edit tx)
  tx.broken_rule?.text() else ""
}

// ## Files

test "a name keeps its bytes and its references for good" {
  rule = "a name keeps its bytes and its references for good"
  other = File { sha256: "2", size: 1, references: References {} }
  expect broken_rule(shop(), state => state.add_file("c")) == ""
  expect broken_rule(shop(), state => state.files.put("a", other)) == rule
  expect broken_rule(shop(), state => state.files.remove("a")) == rule
  expect broken_rule(shop(), state => state.add_file("a", ["c"])) == ""
  expect rule == broken_rule(shop(), state => {
    _ = state.files.update("a", file => match each(0..3) {
      0 => file.sha256 = "2"
      1 => file.size = 2
      else => file.references.needs = ["c"]
    })
  })
}

test "a name only holds the bytes that it stands for" {
  rule = "a name only holds the bytes that it stands for"
  expect broken_rule(shop(), state => state.contents.put("a", ['b'])) == rule
  expect broken_rule(shop(), state => state.contents.put("c", ['c'])) == rule
}

test "a file counts as stored just when its bytes are here" {
  rule = "a file counts as stored just when its bytes are here"
  expect broken_rule(shop(), state => state.contents.remove("a")) == rule
  expect broken_rule(shop(), state => state.stored.put("c", StoredFile {
    size: 1,
    uploaded_at: dawn,
  })) == rule
}

test "a stored file is indexed by its own hash" {
  rule = "a stored file is indexed by its own hash"
  wrong = StoredFile { size: 1, uploaded_at: dawn, sha256: each(hash_of("b"), not_indexed) }
  expect broken_rule(shop(), state => state.stored.put("a", wrong)) == rule
}

test "indexing an old file gives it its hash, and doesn't restart its grace period" {
  var state = shop()
  state.stored.put("a", StoredFile { size: 1, uploaded_at: dawn })
  expect state.unindexed_names() == ["a"]
  expect broken_rule(state, after => after.index_files(["a"]), dawn + 1h) == ""
  state.index_files(["a"])
  expect state.stored.get("a") == shop().stored.get("a") and state.unindexed_names() == []
}

// ## Releases

test "a release is never forgotten or given other entries" {
  rule = "a release is never forgotten or given other entries"
  expect broken_rule(shop(), state => { _ = state.declare("r2", ["b"], dawn) }) == ""
  expect broken_rule(shop(), state => state.entries.put("r1", ["b"])) == rule
  expect broken_rule(shop(), state => state.releases.remove("r1")) == rule
}

test "a release only goes live with all of its files" {
  rule = "a release only goes live with all of its files"
  var before = shop()
  _ = before.declare("r2", ["a", "lost"], dawn)
  expect broken_rule(before, state => state.deploy("r1")) == ""
  expect broken_rule(before, state => state.live = "r2") == rule
  expect broken_rule(before, state => state.live = "r3") == rule
  expect broken_rule(after_deploys(1), state => state.live = none) == rule
}

// Returns the rule that's broken by a deploy an hour after dawn that also makes this slip.
fn broken_by_deploy(before: State, id: Str, slip: fn(edit State)) -> Text {
  broken_rule(before, now: dawn + 1h, change: state => {
    state.deploy(id, dawn + 1h)
    slip(edit state)
  })
}

test "a deploy dates the incoming release, and counts the outgoing one as visited" {
  rule = "a deploy dates the incoming release, and counts the outgoing one as visited"
  before = after_deploys(2)
  expect broken_by_deploy(before, "r3", _ => {}) == ""
  expect rule == broken_by_deploy(before, "r3", state => {
    state.edit_release(each("r1", "r2", "r3"), release => { release.went_live_at = none })
  })

  expect rule == broken_by_deploy(before, "r3", state => {
    state.edit_release("r2", release => { release.visited_at = none })
  })
}

test "a deploy gives the incoming release the highest number yet" {
  rule = "a deploy gives the incoming release the highest number yet"
  before = after_deploys(2)
  (id, number) = each(("r3", 0), ("r3", 2), ("r3", 4), ("r2", 3), ("r2", 0))
  expect rule == broken_by_deploy(before, "r3", state => {
    state.edit_release(id, release => { release.deploy_number = number })
  })

  expect broken_rule(before, state => state.last_deploy_number = 1) == rule
}

test "the replaced releases are the others that have been live, most recent first" {
  rule = "the replaced releases are the others that have been live, most recent first"
  before = after_deploys(4)
  expect broken_rule(before, state => state.replaced.truncate(2)) == rule
  expect broken_rule(before, state => state.replaced.swap(1, 2)) == rule
  expect broken_by_deploy(before, "r2", state => state.replaced = ["r4", "r3", "r1"]) == ""

  wrong =
    each("r4 r3", "r3 r1", "r4 r1 r3", "r4 r3 r2 r1", "r4 r4 r3 r1").words().map(id => copy id)
  expect broken_by_deploy(before, "r2", state => state.replaced = wrong) == rule
}

test "the largest policy keeps a hundred releases for rollback, even if it's set later" {
  var state = after_deploys(101)
  expect broken_by_deploy(state, "r102", _ => {}) == ""
  state.deploy("r102")
  state.policy.rollback_releases = 100
  kept = state.kept(dawn + 24h).keepers.filter_map(keeper => keeper.release())
  expect kept.size == 101 and not kept.has("r1")
}

// ## Decisions

fn decision(reason: Remark = "why") -> Decision { Decision { by: "ann", at: dawn, reason } }

fn broken_by_operator(before: State, change: fn(edit State)) -> Text {
  broken_rule(before, change, role: operator_role)
}

test "only an operator withdraws, pins or unpins a release" {
  rule = "only an operator withdraws, pins or unpins a release"
  var before = after_deploys(3)
  _ = before.pin("r1", decision())
  role = each(0..=operator_role)
  broken = broken_rule(before, role: role, change: state => match each(0..3) {
    0 => expect state.unpin("r1")
    1 => expect state.withdraw("r2", decision()) is :done
    else => expect state.pin("r2", decision()) is :done
  })

  expect broken == if role == operator_role { "" } else { rule }
}

test "a pin stays as it is until the release is unpinned" {
  rule = "a pin stays as it is until the release is unpinned"
  var before = shop()
  _ = before.pin("r1", decision())
  edited = each(
    Release { declared_at: dawn, visited_at: dawn },
    Release { declared_at: dawn, pinned: decision("another") },
  )

  expect broken_by_operator(before, state => state.releases.put("r1", edited)) == rule
}

test "a withdrawal is never changed or undone" {
  rule = "a withdrawal is never changed or undone"
  var before = shop()
  _ = before.withdraw("r1", decision())
  edited = Release { declared_at: dawn, withdrawn: each(none, some(decision("another"))) }
  expect broken_by_operator(before, state => state.releases.put("r1", edited)) == rule
}

test "a withdrawn release is never live, pinned or among the replaced releases" {
  rule = "a withdrawn release is never live, pinned or among the replaced releases"
  var before = after_deploys(3)
  _ = before.withdraw("r1", decision())
  expect rule == broken_by_operator(before, state => match each(0..3) {
    0 => state.edit_release(each("r2", "r3"), release => { release.withdrawn = decision() })
    1 => state.edit_release("r1", release => { release.pinned = decision() })
    else => {
      _ = state.record_visit("r3", dawn)
      state.last_deploy_number = 4
      state.edit_release("r1", release => { release.deploy_number = 4 })
      state.live = "r1"
      state.replaced = ["r3", "r2"]
    }
  })
}

test "a withdrawal takes just its own release out of the replaced releases" {
  rule = "the replaced releases are the others that have been live, most recent first"
  wrong = each("r3", "r1", "r1 r3", "r3 r2").words().map(id => copy id)
  expect rule == broken_by_operator(after_deploys(4), state => {
    _ = state.withdraw("r2", decision())
    state.replaced = wrong
  })
}

test "a withdrawal doesn't bring back a release that dropped out of the last hundred" {
  var state = after_deploys(102)
  state.policy.rollback_releases = 100
  expect state.withdraw("r50", decision()) is :done
  kept = state.kept(dawn + 24h).keepers.filter_map(keeper => keeper.release())
  expect kept.size == 100 and not kept.has("r1") and not kept.has("r50")
}

// ## Holds

test "a time that keeps files only moves forward, to the present" {
  rule = "a time that keeps files only moves forward, to the present"
  var before = shop()
  _ = before.record_visit("r1", dawn)
  (now, saved, expected) = each(
    (dawn + 2h, dawn + 2h, ""),
    (dawn + 2h, dawn + 1h, rule),
    (dawn + 2h, dawn + 3h, rule),
    (dawn + 2h, dawn - 1h, rule),
    (dawn - 1h, dawn - 1h, rule),
  )

  expect expected == broken_rule(before, now: now, change: state => match each(0..3) {
    0 => state.edit_release("r1", release => { release.visited_at = saved })
    1 => state.edit_release("r1", release => { release.declared_at = saved })
    else => state.stored.put("a", StoredFile { size: 1, uploaded_at: saved, sha256: hash_of("a") })
  })
}

test "a visit is never forgotten, and nothing new is backdated" {
  rule = "a time that keeps files only moves forward, to the present"
  var before = shop()
  _ = before.record_visit("r1", dawn)
  unvisited = Release { declared_at: dawn }
  expect broken_rule(before, state => state.releases.put("r1", unvisited)) == rule
  expect broken_rule(before, state => state.add_file("c"), dawn + 1h) == rule
  expect broken_rule(before, state => { _ = state.declare("r2", ["a"], dawn) }, dawn + 1h) == rule
}

test "a file that's kept is never removed" {
  rule = "a file that's kept is never removed"
  var before = shop()
  before.record_storefront_report(dawn + 6h)
  expect broken_rule(before, state => state.drop("b")) == rule
  expect broken_rule(before, state => state.drop("b"), dawn + 6h) == ""
  expect before.go_live("r1", dawn) is :done
  expect broken_rule(before, state => state.drop("b"), dawn + 6h) == rule
}

test "only an operator changes the policy" {
  before = shop()
  role = each(0..=operator_role)
  var after = copy before, tx = saved_state.fake_tx("ann", dawn, role)
  after.policy.rollback_releases = 0
  saved_state.run_rules(before, after, edit tx)
  expect (tx.broken_rule is none) == (role == operator_role)
}

// ## Silence

test "no file is removed while the storefronts are silent" {
  rule = "no file is removed while the storefronts are silent"
  var before = shop()
  expect broken_rule(before, state => state.drop("b"), dawn + 6h) == rule
  before.record_storefront_report(dawn + 6h)
  expect broken_rule(before, state => state.drop("b"), dawn + 6h) == ""
  expect broken_rule(before, state => state.drop("b"), dawn + 7h) == rule
  before.policy.report_silence_seconds = 0
  expect broken_rule(before, state => state.drop("b"), dawn + 7h) == ""
}

test "only a storefront sets the time of the last report, and only to the present" {
  before = State { last_report_at: dawn }
  role = each(0..=operator_role)
  saved = each(none, some(dawn + 1h), some(dawn + 2h), some(dawn + 3h))
  var after = copy before, tx = saved_state.fake_tx("ann", dawn + 2h, role)
  after.last_report_at = saved
  saved_state.run_rules(before, after, edit tx)
  expect (tx.broken_rule is none) == (role == storefront_role and saved == dawn + 2h)
}

test "a silence begins just when the last report is as old as the policy allows" {
  state = State { last_report_at: dawn }
  expect not state.is_cleanup_blocked(dawn + 900s - 1ms)
  expect state.is_cleanup_blocked(dawn + 900s)
}

// ## Cleanups and searches

test "a cleanup goes on from where its last batch stopped" {
  var state = shop()
  state.add_file("c")
  state.record_storefront_report(dawn + 6h)
  limit = each(Tally { files: 2, bytes: 100 }, Tally { files: 100, bytes: 2 })
  expect state.collect(dawn + 6h, limit)
    == Batch { collected: Tally { files: 2, bytes: 2 }, is_last: false }
  expect state.collect(dawn + 6h, limit)
    == Batch { collected: Tally { files: 1, bytes: 1 }, is_last: true }
}

test "a cleanup holds an entry once, however many releases share it" {
  var state = shop()
  entries = List.filled_by(100, i => "{i}".pad_end(1000, 'x'))
  for n in 0..100 { _ = state.declare("all{n}", entries, dawn + 6h) }
  limits = tasks.Limits { memory: 4 << 20 }
  expect tasks.isolated(limits: limits, () => state.kept(dawn + 6h).trails.size) == 100
}

type Digit = Int where 0 <= it <= 5
type Links = List<Digit> where it.size <= 2
data DrawnFile { name: Digit, needs: Links, mentions: Links, is_collected: Bool }

test "searches that share their findings agree with a search of each release" (
  files: List<DrawnFile>,
  reported: List<Digit>,
) {
  var state = State {}
  for n in 0..=5 { _ = state.declare("r{n}", ["{n}"], dawn) }
  for file in files {
    references = References {
      needs: file.needs.map(n => "{n}"),
      mentions: file.mentions.map(n => "{n}"),
    }

    _ = state.upload("{file.name}", "", references, dawn)
    if file.is_collected { state.drop("{file.name}") }
  }

  ids = reported.map(n => "r{n}")
  expect state.stale_releases(ids)
    == Set.of(ids).keys().filter(id => not state.missing_from(id).is_empty())
}

test "a search for stale releases stops at the first missing file" {
  var state = State {}
  entries = List.filled_by(100, i => "{i}")
  for entry in entries {
    state.add_file(entry, List.filled_by(100, i => "{entry}/{i}".pad_end(1000, 'x')))
  }

  _ = state.declare("r1", entries, dawn)
  limits = tasks.Limits { memory: 4 << 20 }
  expect tasks.isolated(limits: limits, () => state.stale_releases(["r1"])) == ["r1"]
}
