// Works out which releases' tabs should reload. Every report asks, about releases that mostly share
// their files, so their searches share what they find, and each stops at its first missing file.
part of state

spec fn State.is_stale(self, id: Str) -> Bool {
  @releases.row(id) is some(release)
    and @live != id
    and (release.withdrawn is not none or not @is_whole(id))
}

// Returns each of these releases whose tabs should reload, once.
pub fn State.stale_releases(self, ids: [Text]) -> List<Text> {
  claim every id: Text { result.has(id) == (ids.has(id) and @is_stale(id)) }

  // A tab that reloads gets the live release, and mustn't be told to reload again.
  claim if @live is some(live) { not result.has(live) }

  var stale = List<Text>(), intact = Set<Text>(), was_uploaded = Map<Text, Bool>()
  distinct = Set.of(ids).keys()
  for done, id in distinct {
    invariant every other in stale { distinct.has(other) and @is_stale(other) }
    invariant every i in 0..done { stale.has(distinct[i]) or not @is_stale(distinct[i]) }

    if not @releases.has(id) or @live == id { continue }
    if @is_withdrawn(id) or not @has_every_file(id, edit intact, edit was_uploaded) {
      stale.push(id)
    }
  }

  stale
}

// Whether these files are all stored, and only refer to one another.
spec fn State.are_intact(self, names: Set<Text>) -> Bool {
  every name in names {
    @stored.contents().has(name) and every link: Text {
      if refers_to(@files, name, link) { names.has(link) }
    }
  }
}

fn State.has_every_file(
  self,
  id: Str,
  edit intact: Set<Text>,
  edit was_uploaded: Map<Text, Bool>,
) -> Bool {
  proved require @are_intact(intact) and is_true_cache(@files, was_uploaded)
  claim @are_intact(intact) and is_true_cache(@files, was_uploaded)
  claim result == @is_whole(id)

  var found = Set<Text>(), waiting = List<Text>(), names = @entries_of(id)
  spec entries = names
  proof reaches_entries_and_links(self, id)
  loop {
    invariant is_true_cache(@files, was_uploaded)
    invariant every name in names { @release_reaches(id, name) }
    invariant every name in waiting { @release_reaches(id, name) }
    invariant every name in found { @stored.contents().has(name) }
    invariant every entry in entries { intact.has(entry) or found.has(entry) or names.has(entry) }
    invariant every name in found {
      waiting.has(name) or every link: Text {
        if refers_to(@files, name, link) { intact.has(link) or found.has(link) or names.has(link) }
      }
    }

    spec found_before = found
    for done, name in names {
      invariant every other in waiting { @release_reaches(id, other) }
      invariant every other in found {
        @stored.contents().has(other) and (found_before.has(other) or waiting.has(other))
      }

      invariant every other in found_before { found.has(other) }
      invariant every i in 0..done { intact.has(names[i]) or found.has(names[i]) }

      if intact.has(name) or found.has(name) { continue }
      if not @stored.has(name) { return false }
      found.add(name)
      waiting.push(name)
    }

    next = waiting.pop() else break
    names = links_from(@files, next, edit was_uploaded)
  }

  // Nothing is waiting, so every link of what was found has been followed.
  prove every name in found {
    every link: Text {
      if refers_to(@files, name, link) { intact.has(link) or found.has(link) }
    }
  }

  intact.add_all(found)
  proof whole_if_entries_are_intact(self, id, intact)
  true
}
