// Works out which releases' tabs should reload. Every report asks, about releases that mostly share
// their files, so their searches share what they find, and each stops at its first missing file.
part of state

// Returns each of these releases whose tabs should reload, once.
pub fn State.stale_releases(self, ids: [Text]) -> List<Text> {
  var stale = List<Text>(), intact = Set<Text>(), was_uploaded = Map<Text, Bool>()
  for id in Set.of(ids) {
    if not @releases.has(id) or @live == id { continue }
    if @is_withdrawn(id) or not @has_every_file(id, edit intact, edit was_uploaded) {
      stale.push(id)
    }
  }

  stale
}

// `intact` has the names that are known to lead only to stored files.
fn State.has_every_file(
  self,
  id: Str,
  edit intact: Set<Text>,
  edit was_uploaded: Map<Text, Bool>,
) -> Bool {
  var found = Set<Text>(), waiting = List<Text>(), names = @entries_of(id)
  loop {
    for name in names {
      if intact.has(name) or found.has(name) { continue }
      if not @stored.has(name) { return false }
      found.add(name)
      waiting.push(name)
    }

    next = waiting.pop() else break
    names = reach.cached_links_from(@files, next, edit was_uploaded)
  }

  intact.add_all(found)
  true
}
