// The changes that operators make to a release.
part of state

fn State.is_withdrawn(self, id: Str) -> Bool { @releases.get(id)?.withdrawn is not none }

pub type Withdrawal = done | unknown_release | live | pinned

pub fn State.withdraw(edit self, id: Str, decision: Decision) -> Withdrawal {
  claim (result is :done)
    == ((old self).is_withdrawn(id)
      or ((old @releases).has(id) and @live != id and not (old self).is_pinned(id)))

  // It changes nothing but this one field of the release, and the replaced releases.
  claim if result is :done
      and (old @releases).row(id) is some(earlier)
      and earlier.withdrawn is none {
    @releases.row(id) == Release { ..earlier, withdrawn: decision }
      and @releases.differs_only_at(old @releases, id)
      and @replaced == without(old @replaced, id)
      and identical(self, State { ..old self, releases: @releases, replaced: @replaced })
  } else {
    identical(self, old self)
  }

  // No other release loses its place for rollback.
  claim every rank, other in old @replaced {
    if other != id {
      any new_rank in 0..@replaced.size { new_rank <= rank and @replaced[new_rank] == other }
    }
  } by {
    moves_none_down(old @replaced, id, rank)
  }

  // Shoppers who have it open lose nothing.
  claim every name: Text {
    every later: Moment {
      if (old self).is_in_use(id, later) and (old self).release_reaches(id, name) {
        @is_kept(name, later)
      }
    }
  }

  release = @releases.get(id) else return :unknown_release
  if release.withdrawn is not none { return :done }
  if @live == id { return :live }
  if release.pinned is not none { return :pinned }

  @releases.put(id, Release { ..release, withdrawn: decision })
  @replaced.retain(other => other != id)
  :done
}

spec fn State.differs_only_in(self, before: State, id: Str) -> Bool {
  @releases.differs_only_at(before.releases, id)
    and identical(self, State { ..before, releases: @releases })
}

pub type Pinning = done | unknown_release | withdrawn(Decision) | incomplete(List<Missing>)

pub fn State.pin(edit self, id: Str, decision: Decision) -> Pinning {
  claim (result is :done)
    == ((old @releases).has(id)
      and not (old self).is_withdrawn(id)
      and ((old self).is_pinned(id) or (old self).is_whole(id)))
  claim if result is :done and (old @releases).row(id) is some(earlier) and earlier.pinned is none {
    @releases.row(id) == Release { ..earlier, pinned: decision } and @differs_only_in(old self, id)
  } else {
    identical(self, old self)
  }

  // However long it is until the release is wanted, all of its files are kept.
  claim every name: Text {
    every later: Moment {
      if result is :done and @release_reaches(id, name) { @is_kept(name, later) }
    }
  }

  release = @releases.get(id) else return :unknown_release
  if release.withdrawn is some(withdrawal) { return :withdrawn(withdrawal) }
  if release.pinned is not none { return :done }
  missing = @missing_from(id)
  if not missing.is_empty() { return :incomplete(missing) }

  @releases.put(id, Release { ..release, pinned: decision })
  :done
}

// Returns false if there's no such release.
pub fn State.unpin(edit self, id: Str) -> Bool {
  claim result == (old @releases).has(id)
  claim @differs_only_in(old self, id)
  claim if (old @releases).row(id) is some(earlier) {
    @releases.row(id) == Release { ..earlier, pinned: none }
  }

  @releases.update(id, release => { release.pinned = none })
}
