// The changes that builds, deploys and visits make to the State.
part of state

// What became of an upload or a declaration. `taken` means that its name stands for something else.
pub type Outcome = created | repeated | taken

// The clock may have been set back, and that mustn't shorten a hold.
fn renewed(saved: Moment?, now: Moment) -> Moment { max(saved else now, now) }

// ## Files

fn hash_of(bytes: [u8]) -> Text { codec.hex(sha256.sha256(bytes)) }

pub fn State.upload(
  edit self,
  name: Str,
  bytes: [u8],
  references: References,
  now: Moment,
) -> Outcome {
  claim (result is :taken)
    == ((old self).files.contents().get(name) is some(known) and known.sha256 != hash_of(bytes))
  claim if result is :taken {
    identical(self, old self)
  } else {
    @stored.contents().get(name)?.uploaded_at
      == max((old @stored).contents().get(name)?.uploaded_at else now, now)
  }

  // The name then has these bytes, and no other file changes, even one that they were copied from.
  claim if result is not :taken and (old self).has_true_hashes() {
    @contents.row(name) is some(saved) and hash_of(saved) == hash_of(bytes)
  }

  claim @stored.differs_only_at(old @stored, name)
    and @files.differs_only_at(old @files, name)
    and @contents.differs_only_at(old @contents, name)

  claim if not (old self).files.contents().has(name) {
    @files.contents().get(name)?.references == references
  }

  // Whatever the scan found counts, even if the name is an old one.
  claim if result is not :taken {
    @files.contents().get(name) is some(file)
      and (every need in references.needs { file.references.needs.has(need) })
      and (every mention in references.mentions { file.references.mentions.has(mention) })
  }

  // Nothing else is added, which could block a deploy or keep a file for good.
  claim if (old self).files.contents().get(name) is some(known) {
    @files.contents().get(name) is some(file)
      and (every need in file.references.needs {
        known.references.needs.has(need) or references.needs.has(need)
      })
      and (every mention in file.references.mentions {
        known.references.mentions.has(mention) or references.mentions.has(mention)
      })
  }

  hash = hash_of(bytes)
  match @files.get(name) {
    some(known) => {
      if known.sha256 != hash { return :taken }
      if not known.references.includes(references) {
        @files.put(name, File { ..known, references: known.references.joined_with(references) })
      }
    }
    none => @files.insert(name, File { sha256: hash, size: bytes.size, references })
  }

  earlier = @stored.get(name)
  @stored.put(name, StoredFile {
    size: bytes.size,
    uploaded_at: renewed(earlier?.uploaded_at, now),
    sha256: hash,
  })

  if earlier is not none { return :repeated }

  @contents.put(name, copy bytes)
  :created
}

// ## Releases

spec fn has_same_names(a: [Text], b: [Text]) -> Bool {
  every name: Text { a.has(name) == b.has(name) }
}

pub fn State.declare(edit self, id: Str, names: [Text], now: Moment) -> Outcome {
  claim (result is :taken)
    == ((old self).entries.contents().get(id) is some(saved) and not has_same_names(saved, names))
  claim (result is :created) == not (old self).entries.contents().has(id)
  claim if result is :taken {
    identical(self, old self)
  } else {
    @entries.contents().get(id) is some(saved) and has_same_names(saved, names)
  }

  // It starts the grace period, or starts it again, so the build has all of that to finish in.
  claim if result is not :taken {
    @releases.row(id)?.declared_at == max((old @releases).row(id)?.declared_at else now, now)
  }

  claim every later: Moment {
    if result is not :taken and later < now + Duration.from_seconds(@policy.build_grace_seconds) {
      @is_held(id, later) or (old self).is_withdrawn(id)
    }
  }

  known = @entries.get(id)
  match known {
    some(entries) => if Set.of(entries) != Set.of(names) { return :taken }
    none => {
      var entries = names.sorted()
      entries.dedup()
      @entries.insert(id, entries)
    }
  }

  earlier = @releases.get(id) else Release { declared_at: now }
  @releases.put(id, Release { ..earlier, declared_at: renewed(earlier.declared_at, now) })
  if known is none { :created } else { :repeated }
}

pub fn State.entries_of(self, id: Str) -> List<Text> {
  claim @entries.row(id) == result

  @entries.get(id) else panic("a declared release has entries")
}

spec fn State.release_reaches(self, id: Str, name: Str) -> Bool {
  @entries.contents().get(id) is some(entries)
    and any entry in entries { leads_to(@files, entry, name) }
}

spec fn State.is_whole(self, id: Str) -> Bool {
  every name: Text {
    if @release_reaches(id, name) { @stored.contents().has(name) }
  }
}

// `needed_by` is a file that refers to it, or none for an entry.
pub data Missing { name: Text, needed_by: Text? }
pub Missing is Json { writes_null = true }

pub fn State.missing_from(self, id: Str) -> List<Missing> {
  claim result.is_empty() == @is_whole(id)
  claim every file in result {
    @release_reaches(id, file.name) and not @stored.has(file.name)
  }

  var missing = List<Missing>()
  for name, trail in reachable(@files, @entries_of(id)) {
    if not @stored.has(name) { missing.push(Missing { name, needed_by: trail.via }) }
  }

  missing
}

pub type Deploy = done | unknown_release | withdrawn(Decision) | incomplete(List<Missing>)

// A rollback is the same as any other deploy.
pub fn State.go_live(edit self, id: Str, now: Moment) -> Deploy {
  claim (result is :done)
    == ((old @releases).has(id) and not (old self).is_withdrawn(id) and (old self).is_whole(id))
  claim if result is :done { @live == id } else { identical(self, old self) }
  claim if result is :done and old @live != id { @releases.get(id)?.went_live_at == now }

  // Whoever is on the outgoing release keeps their files, and it's the first choice for a rollback.
  claim if result is :done and old @live is some(outgoing) and outgoing != id {
    @replaced.first() == outgoing
      and (not @releases.has(outgoing) or @was_visited_since(outgoing, now))
  }

  // It costs at most the oldest rollback release its place, and a rollback costs none.
  claim every rank, other in old @replaced {
    if rank < @policy.rollback_releases
        and other != id
        and not (old self).is_pushed_out(other, id) {
      any new_rank in 0..@replaced.size {
        new_rank < @policy.rollback_releases and @replaced[new_rank] == other
      }
    }
  } by {
    moves_none_down(old @replaced, id, rank)
  }

  incoming = @releases.get(id) else return :unknown_release
  if incoming.withdrawn is some(withdrawal) { return :withdrawn(withdrawal) }
  missing = @missing_from(id)
  if not missing.is_empty() { return :incomplete(missing) }
  if @live == id { return :done }

  @last_deploy_number += 1
  @releases.put(id, Release { ..incoming, went_live_at: now, deploy_number: @last_deploy_number })
  @replaced.retain(other => other != id)
  if replace(edit @live, id) is some(outgoing) {
    // Shoppers have it open at this moment, whether or not a storefront has said so yet.
    _ = @record_visit(outgoing, now)
    @replaced.insert(0, outgoing)
  }

  @replaced.truncate(max_rollback_releases)
  :done
}

pub fn State.can_roll_back_to(self, id: Str) -> Bool {
  claim result
    == (@releases.get(id)?.went_live_at is not none
      and @live != id
      and not @is_withdrawn(id)
      and @is_whole(id))

  if @releases.get(id)?.went_live_at is none or @live == id or @is_withdrawn(id) { return false }

  // Most old releases have lost an entry, which saves a search.
  for entry in @entries_of(id) {
    proof reach.leads_to_itself(@files, entry)
    if not @stored.has(entry) { return false }
  }

  @missing_from(id).is_empty()
}

spec fn State.was_visited_since(self, id: Str, since: Moment) -> Bool {
  @releases.contents().get(id) is some(release) and release.visited_at is some(at) and at >= since
}

// Returns false if there's no such release.
fn State.record_visit(edit self, id: Str, now: Moment) -> Bool {
  claim result == (old @releases).has(id)
  claim if result { @was_visited_since(id, now) }

  @releases.update(id, release => { release.visited_at = renewed(release.visited_at, now) })
}

// Returns the ids that no release has.
pub fn State.record_visits(edit self, ids: [Text], now: Moment) -> List<Text> {
  claim every id: Text {
    result.has(id) == (ids.has(id) and not (old @releases).has(id))
  }

  claim every id in ids { result.has(id) or @was_visited_since(id, now) }

  // Otherwise a report could keep every old release for good.
  claim every id: Text { ids.has(id) or @releases.row(id) == (old @releases).row(id) }

  var unknown = List<Text>()
  for id in ids {
    if not @record_visit(id, now) { unknown.push(id) }
  }

  unknown
}

// Unlike a hold's time, this one follows a clock that's set back. If it stayed in the future, it
// would hide every silence until then.
pub fn State.record_storefront_report(edit self, now: Moment) { @last_report_at = now }
