// The rules on withdrawals and pins.
part of state

fn enforce_decision_rules(before: State, after: State, edit tx: Tx) {
  withdrawal_rule = tx.keeps_rule(
    "a withdrawal is never changed or undone",
    withdrawals_are_permanent(before, after),
  )
  proved require withdrawal_rule

  stay_out = withdrawn_releases_stay_out(before, after)
  tx.guard_rule(
    "a withdrawn release is never live, pinned or among the replaced releases",
    stay_out,
  )
  proved require tx.skips_proof
    or if before.honors_withdrawals() { stay_out and after.honors_withdrawals() }

  tx.guard_rule(
    "only an operator withdraws, pins or unpins a release",
    tx.role >= operator_role or decisions_are_unchanged(before, after),
  )

  pin_rule =
    tx.keeps_rule("a pin stays as it is until the release is unpinned", pins_stay(before, after))
  proved require pin_rule
}

inline fn withdrawals_are_permanent(before: State, after: State) -> Bool {
  after.releases.all_changes(before.releases, (_, old_release, new_release) => {
    old_release?.withdrawn is none or new_release?.withdrawn == old_release?.withdrawn
  })
}

// A release only joins the replaced releases by having been live.
inline fn withdrawn_releases_stay_out(before: State, after: State) -> Bool {
  after.releases.all_changes(before.releases, (id, _, _) => after.is_out_if_withdrawn(id))
    and not (after.live is some(id) and after.is_withdrawn(id))
}

fn State.is_out_if_withdrawn(self, id: Str) -> Bool {
  not @is_withdrawn(id)
    or (@live != id and @releases.get(id)?.pinned is none and not @replaced.has(id))
}

spec fn State.honors_withdrawals(self) -> Bool {
  every id: Text {
    if @releases.row(id) is some(release) and release.withdrawn is not none {
      @live != id and release.pinned is none and not @replaced.has(id)
    }
  }
}

// So does data from before there were withdrawals, since it has none.
pub proof fn new_store_honors_withdrawals() { claim State {}.honors_withdrawals() }

inline fn decisions_are_unchanged(before: State, after: State) -> Bool {
  after.releases.all_changes(before.releases, (_, old_release, new_release) => {
    new_release?.pinned == old_release?.pinned and new_release?.withdrawn == old_release?.withdrawn
  })
}

// An unpinning is an edit that does nothing else to the release.
inline fn pins_stay(before: State, after: State) -> Bool {
  after.releases.all_changes(before.releases, (_, old_release, new_release) => {
    earlier = old_release else return true
    earlier.pinned is none
      or new_release?.pinned == earlier.pinned
      or new_release == Release { ..earlier, pinned: none }
  })
}
