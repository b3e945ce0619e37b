// The changes that operators make to a release.
part of state

fn State.is_withdrawn(self, id: Str) -> Bool { @releases.get(id)?.withdrawn is not none }

pub type Withdrawal = done | unknown_release | live | pinned

pub fn State.withdraw(edit self, id: Str, decision: Decision) -> Withdrawal {
  release = @releases.get(id) else return :unknown_release
  if release.withdrawn is not none { return :done }
  if @live == id { return :live }
  if release.pinned is not none { return :pinned }

  @releases.put(id, Release { ..release, withdrawn: decision })
  @replaced.retain(other => other != id)
  :done
}

pub type Pinning = done | unknown_release | withdrawn(Decision) | incomplete(List<Missing>)

pub fn State.pin(edit self, id: Str, decision: Decision) -> Pinning {
  release = @releases.get(id) else return :unknown_release
  if release.withdrawn is some(withdrawal) { return :withdrawn(withdrawal) }
  if release.pinned is not none { return :done }
  missing = @missing_from(id)
  if not missing.is_empty() { return :incomplete(missing) }

  @releases.put(id, Release { ..release, pinned: decision })
  :done
}

// Returns false if there's no such release.
pub fn State.unpin(edit self, id: Str) -> Bool {
  @releases.update(id, release => { release.pinned = none })
}
