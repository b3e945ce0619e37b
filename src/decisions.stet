// The changes that operators make to a release.
part of state

pub type Pinning = done | unknown_release | incomplete(List<Missing>)

pub fn State.pin(edit self, id: Str, decision: Decision) -> Pinning {
  release = @releases.get(id) else return :unknown_release
  if release.pinned is not none { return :done }
  missing = @missing_from(id)
  if not missing.is_empty() { return :incomplete(missing) }

  @releases.put(id, Release { ..release, pinned: decision })
  :done
}

// Returns false if there's no such release.
pub fn State.unpin(edit self, id: Str) -> Bool {
  @releases.update(id, release => { release.pinned = none })
}
