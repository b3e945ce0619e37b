// The rules on what keeps files, and for how long.
part of state

fn enforce_hold_rules(before: State, after: State, edit tx: Tx) {
  times_rule = tx.keeps_rule(
    "a time that keeps files only moves forward, to the present",
    times_advance(before, after, tx.now),
  )
  proved require times_rule

  // This is guarded by the code's own search, and is proved in terms of chains of references, which
  // don't depend on it.
  tx.guard_rule("a file that's kept is never removed", after.has_lost_no_kept_file(before, tx.now))
  proved require tx.skips_proof or every name, _ in before.stored.contents() {
    if before.is_kept(name, tx.now) { after.stored.contents().has(name) }
  }

  tx.guard_rule(
    "only an operator changes the policy",
    after.policy == before.policy or tx.role >= operator_role,
  )
}

inline fn times_advance(before: State, after: State, now: Moment) -> Bool {
  upload_times_advance = after.stored.all_changes(before.stored, (_, old_file, new_file) => {
    new_file is none or stays_or_advances(old_file?.uploaded_at, new_file?.uploaded_at, now)
  })

  release_times_advance = after.releases.all_changes(before.releases, (_, earlier, release) => {
    stays_or_advances(earlier?.declared_at, release?.declared_at, now)
      and stays_or_advances(earlier?.visited_at, release?.visited_at, now)
  })

  upload_times_advance and release_times_advance
}

fn stays_or_advances(before: Moment?, after: Moment?, now: Moment) -> Bool {
  after == before or (after == now and (before else now) <= now)
}

fn State.has_lost_no_kept_file(self, before: State, now: Moment) -> Bool {
  // Most changes needn't search.
  if removes_no_file(before, self) { return true }

  kept = before.kept(now).trails
  @stored.all_changes(before.stored, (name, _, file) => file is not none or not kept.has(name))
}

inline fn removes_no_file(before: State, after: State) -> Bool {
  after.stored.all_changes(before.stored, (_, _, file) => file is not none)
}
