// The rules on declaring releases, and on deploys.
part of state

fn enforce_release_rules(before: State, after: State, edit tx: Tx) {
  entries_rule = tx.keeps_rule(
    "a release is never forgotten or given other entries",
    releases_are_permanent(before, after),
  )
  proved require entries_rule

  // This is guarded by the code's own search, and is proved in terms of chains of references, which
  // don't depend on it.
  tx.guard_rule("a release only goes live with all of its files", goes_live_whole(before, after))
  proved require tx.skips_proof
    or after.live == before.live
    or (after.live is some(id) and after.releases.has(id) and after.is_whole(id))

  dates_rule = tx.keeps_rule(
    "a deploy dates the incoming release, and counts the outgoing one as visited",
    deploys_are_dated(before, after, tx.now),
  )
  proved require dates_rule

  numbers_rule = tx.keeps_rule(
    "a deploy gives the incoming release the highest number yet",
    deploys_are_numbered(before, after),
  )
  proved require numbers_rule

  replaced_rule = tx.keeps_rule(
    "the replaced releases are the others that have been live, most recent first",
    replaced_releases_follow_deploys(before, after),
  )
  proved require replaced_rule
}

inline fn releases_are_permanent(before: State, after: State) -> Bool {
  after.entries.all_old_rows(before.entries, _ => false)
    and after.releases.all_changes(before.releases, (id, old_release, new_release) => {
      new_release is not none and (old_release is not none or after.entries.has(id))
    })
}

inline fn goes_live_whole(before: State, after: State) -> Bool {
  after.live == before.live
    or (after.live is some(id) and after.releases.has(id) and after.missing_from(id).is_empty())
}

inline fn deploys_are_dated(before: State, after: State, now: Moment) -> Bool {
  other_dates_stay = after.releases.all_changes(before.releases, (id, old_release, new_release) => {
    new_release?.went_live_at == old_release?.went_live_at
      or (after.live == id and before.live != id)
  })

  other_dates_stay and (after.live == before.live or after.has_recorded_deploy(before, now))
}

fn State.has_recorded_deploy(self, before: State, now: Moment) -> Bool {
  incoming = @live else return false
  if @releases.get(incoming)?.went_live_at != now { return false }

  outgoing = @releases.get(before.live else return true) else return true
  outgoing.visited_at is some(at) and at >= now
}

inline fn deploys_are_numbered(before: State, after: State) -> Bool {
  // Data that has no numbers yet is given them by `upgrade_old_data`.
  numbers_rise = after.last_deploy_number >= before.last_deploy_number
    and after.releases.all_changes(before.releases, (id, old_release, new_release) => {
      number = new_release?.deploy_number else 0
      number == (old_release?.deploy_number else 0)
        or (before.last_deploy_number < number <= after.last_deploy_number
          and ((after.live == id and before.live != id) or before.last_deploy_number == 0))
    })

  deploy_is_numbered = after.live == before.live
    or (after.live is some(id)
      and (after.releases.get(id)?.deploy_number else 0) > before.last_deploy_number)
  numbers_rise and deploy_is_numbered
}

inline fn replaced_releases_follow_deploys(before: State, after: State) -> Bool {
  if after.live == before.live {
    after.replaced == before.replaced or before.replaced.any(gone => {
      after.is_withdrawn(gone) and after.replaced == before.replaced.filter(id => id != gone)
    })
  } else {
    var others = before.replaced.filter(id => after.live != id)
    if before.live is some(outgoing) { others.insert(0, outgoing) }
    after.replaced == others.first_items(max_rollback_releases)
  }
}
