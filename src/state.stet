// The stored data, the changes that can be made to it, and the rules that they all have to follow.
import codec
import json { Json }
import sha256
import server/saved_state { Tx }
import server/store
import ./reach { File, Files, leads_to, reachable, Trail }
import ./references/finder { References }
import ./retention { default_policy, Hold, max_rollback_releases, Policy, timed_hold }

// Each time is the latest at which that happened.
pub data StoredFile { size: Size, uploaded_at: Moment }
pub data Release { declared_at: Moment, went_live_at: Moment? = none, visited_at: Moment? = none }

pub data ReleaseIndexes { declared_at: store.Index<Moment>, went_live_at: store.Index<Moment> }

pub ReleaseIndexes is store.Indexes<Text, Release> {
  fn add_keys(edit self, _id: Text, release: Release) {
    @declared_at.add(release.declared_at)
    if release.went_live_at is some(at) { @went_live_at.add(at) }
  }
}

pub type State {
  // Every name that was ever uploaded.
  pub readonly files: Files = store.Table(),

  // The files that are here now, and their bytes, by name.
  pub readonly stored: store.Table<Text, StoredFile> = store.Table(),
  pub readonly contents: store.Table<Text, List<u8>, store.OnDisk> = store.Table(),

  // Every release that was ever declared, and its entry files, by id.
  pub readonly releases: store.Table<Text, Release, store.InMemory, ReleaseIndexes> = store.Table(),
  entries: store.Table<Text, List<Text>, store.OnDisk> = store.Table(),

  pub readonly live: Text? = none,

  // The other releases that have been live, most recent first, and as many as a policy can keep.
  replaced: List<Text> = [],

  pub policy: Policy = default_policy,
}

pub State is store.Tables

pub const database = saved_state.Database<State>.new()

pub State is saved_state.Stored {
  fn rules(before: State, after: State, edit tx: Tx) {
    State { files, stored, contents, releases, entries, live, replaced: _, policy: _ } = after

    names_are_permanent = files.all_old_rows(before.files, _ => false)
    kept_names_are_permanent =
      tx.keeps_rule("a name is never given up or changed", names_are_permanent)
    proved require kept_names_are_permanent

    bytes_match = contents.all_changes(before.contents, (name, _, new_bytes) => {
      bytes = new_bytes else return true
      files.get(name)?.sha256 == hash_of(bytes)
    })

    kept_bytes_match = tx.keeps_rule("a name only holds the bytes that it stands for", bytes_match)
    proved require kept_bytes_match

    stored_means_bytes = stored.all_changes(before.stored, (name, old_file, new_file) => {
      (old_file is not none and new_file is not none) or stored.has(name) == contents.has(name)
    })
      and contents.all_changes(
        before.contents,
        (name, _, _) => stored.has(name) == contents.has(name),
      )
    kept_stored_means_bytes =
      tx.keeps_rule("a file counts as stored just when its bytes are here", stored_means_bytes)
    proved require kept_stored_means_bytes

    releases_are_permanent = entries.all_old_rows(before.entries, _ => false)
      and releases.all_changes(before.releases, (id, old_release, new_release) => {
        new_release is not none and (old_release is not none or entries.has(id))
      })

    kept_releases_are_permanent =
      tx.keeps_rule("a release is never forgotten or given other entries", releases_are_permanent)
    proved require kept_releases_are_permanent

    goes_live_whole = live == before.live
      or (live is some(id) and releases.has(id) and after.missing_from(id).is_empty())
    tx.guard_rule("a release only goes live with all of its files", goes_live_whole)
    proved require tx.skips_proof
      or live == before.live
      or (live is some(id) and releases.has(id) and after.is_whole(id))

    tx.guard_rule(
      "a file that's kept is never removed",
      after.has_lost_no_kept_file(before, tx.now),
    )
    proved require tx.skips_proof or every name, _ in before.stored.contents() {
      if before.is_kept(name, tx.now) { stored.contents().has(name) }
    }
  }
}

fn State.has_lost_no_kept_file(self, before: State, now: Moment) -> Bool {
  // Most changes remove nothing, and needn't search.
  if @stored.all_changes(before.stored, (_, _, file) => file is not none) { return true }

  kept = before.kept(now).trails
  @stored.all_changes(before.stored, (name, _, file) => file is not none or not kept.has(name))
}

// What became of an upload or a declaration. `taken` means that its name stands for something else.
pub type Outcome = created | repeated | taken

// ## Files

fn hash_of(bytes: [u8]) -> Text { codec.hex(sha256.sha256(bytes)) }

pub fn State.upload(
  edit self,
  name: Str,
  bytes: [u8],
  references: References,
  now: Moment,
) -> Outcome {
  hash = hash_of(bytes)
  match @files.get(name) {
    some(known) => if known.sha256 != hash { return :taken }
    none => @files.insert(name, File { sha256: hash, size: bytes.size, references })
  }

  earlier = @stored.get(name)
  @stored.put(name, StoredFile { size: bytes.size, uploaded_at: now })
  if earlier is not none { return :repeated }

  @contents.put(name, copy bytes)
  :created
}

// ## Releases

pub fn State.declare(edit self, id: Str, names: [Text], now: Moment) -> Outcome {
  var entries = names.sorted()
  entries.dedup()
  if @entries.get(id) is some(known) {
    if known != entries { return :taken }
    _ = @releases.update(id, release => { release.declared_at = now })
    return :repeated
  }

  @entries.insert(id, entries)
  @releases.insert(id, Release { declared_at: now })
  :created
}

pub fn State.entries_of(self, id: Str) -> List<Text> {
  claim @entries.row(id) == result

  @entries.get(id) else panic("a declared release has entries")
}

spec fn State.release_reaches(self, id: Str, name: Str) -> Bool {
  @entries.contents().get(id) is some(entries)
    and any entry in entries { leads_to(@files, entry, name) }
}

spec fn State.is_whole(self, id: Str) -> Bool {
  every name: Text {
    if @release_reaches(id, name) { @stored.contents().has(name) }
  }
}

// `needed_by` is a file that refers to it, or none for an entry.
pub data Missing { name: Text, needed_by: Text? }
pub Missing is Json { writes_null = true }

pub fn State.missing_from(self, id: Str) -> List<Missing> {
  claim result.is_empty() == @is_whole(id)
  claim every file in result {
    @release_reaches(id, file.name) and not @stored.has(file.name)
  }

  var missing = List<Missing>()
  for name, trail in reachable(@files, @entries_of(id)) {
    if not @stored.has(name) { missing.push(Missing { name, needed_by: trail.via }) }
  }

  missing
}

pub type Deploy = done | unknown_release | incomplete(List<Missing>)

// A rollback is the same as any other deploy.
pub fn State.go_live(edit self, id: Str, now: Moment) -> Deploy {
  claim (result is :done) == ((old @releases).has(id) and (old self).is_whole(id))
  claim if result is :done { @live == id } else { identical(self, old self) }

  if not @releases.has(id) { return :unknown_release }
  missing = @missing_from(id)
  if not missing.is_empty() { return :incomplete(missing) }
  if @live == id { return :done }

  _ = @releases.update(id, release => { release.went_live_at = now })
  @replaced.retain(other => other != id)
  if replace(edit @live, id) is some(outgoing) {
    // Shoppers have it open at this moment, whether or not a storefront has said so yet.
    _ = @record_visit(outgoing, now)
    @replaced.insert(0, outgoing)
    @replaced.truncate(max_rollback_releases)
  }

  :done
}

pub fn State.can_roll_back_to(self, id: Str) -> Bool {
  claim result == (@releases.get(id)?.went_live_at is not none and @live != id and @is_whole(id))

  if @releases.get(id)?.went_live_at is none or @live == id { return false }

  // Most old releases have lost an entry, which saves a search.
  for entry in @entries_of(id) {
    proof reach.leads_to_itself(@files, entry)
    if not @stored.has(entry) {
      prove @release_reaches(id, entry)
      return false
    }
  }

  @missing_from(id).is_empty()
}

// Returns false if there's no such release.
pub fn State.record_visit(edit self, id: Str, now: Moment) -> Bool {
  @releases.update(id, release => { release.visited_at = max(release.visited_at else now, now) })
}

// ## What's kept

spec fn State.is_held(self, id: Str, now: Moment) -> Bool {
  visit_window = Duration.from_seconds(@policy.visit_window_seconds)
  build_grace = Duration.from_seconds(@policy.build_grace_seconds)
  @releases.contents().get(id) is some(release)
    and ((@live is some(live) and live == id)
      or (any rank in 0..@replaced.size {
        rank < @policy.rollback_releases and @replaced[rank] == id
      })
      or (release.visited_at is some(at) and now < at + visit_window)
      or now < release.declared_at + build_grace)
}

spec fn State.is_recent_upload(self, name: Str, now: Moment) -> Bool {
  @stored.contents().get(name) is some(file)
    and now < file.uploaded_at + Duration.from_seconds(@policy.build_grace_seconds)
}

spec fn State.is_held_entry(self, name: Str, now: Moment) -> Bool {
  any id: Text {
    @is_held(id, now) and @entries.contents().get(id) is some(entries) and entries.has(name)
  }
}

spec fn State.is_root(self, name: Str, now: Moment) -> Bool {
  @is_held_entry(name, now) or @is_recent_upload(name, now)
}

spec fn State.is_kept(self, name: Str, now: Moment) -> Bool {
  any root: Text { @is_root(root, now) and leads_to(@files, root, name) }
}

pub fn State.holds_on(self, id: Str, release: Release, now: Moment) -> List<Hold> {
  claim if @releases.get(id) == release { result.is_empty() != @is_held(id, now) }

  var holds = List<Hold>()
  if @live == id { holds.push(Hold { reason: :live }) }
  if @replaced.first_items(@policy.rollback_releases).has(id) {
    holds.push(Hold { reason: :rollback })
  }

  if release.visited_at is some(at)
      and timed_hold(:visited, at, @policy.visit_window_seconds, now) is some(hold) {
    holds.push(hold)
  }

  if timed_hold(:declared, release.declared_at, @policy.build_grace_seconds, now) is some(hold) {
    holds.push(hold)
  }

  holds
}

// A release that has holds, with its entries as the roots, or else one recent upload.
pub data Keeper { release: Text?, holds: List<Hold>, roots: List<Text> }

spec fn has_root(keepers: [Keeper], name: Str) -> Bool {
  any keeper in keepers { keeper.roots.has(name) }
}

fn State.held_releases(self, now: Moment) -> List<Keeper> {
  claim every name: Text { has_root(result, name) == @is_held_entry(name, now) }

  var keepers = List<Keeper>()
  rows = @releases.all().to_list()
  for done, (id, release) in rows {
    invariant every keeper in keepers {
      every name in keeper.roots { @is_held_entry(name, now) }
    }

    invariant every i in 0..done {
      if @is_held(rows[i].0, now) {
        any keeper in keepers { @entries.row(rows[i].0) == keeper.roots }
      }
    }

    holds = @holds_on(id, release, now)
    if not holds.is_empty() {
      keepers.push(Keeper { release: id, holds, roots: @entries_of(id) })
    }
  }

  keepers
}

fn State.recent_uploads(self, now: Moment) -> List<Keeper> {
  claim every name: Text { has_root(result, name) == @is_recent_upload(name, now) }

  var keepers = List<Keeper>()
  rows = @stored.all().to_list()
  for done, (name, file) in rows {
    invariant every keeper in keepers {
      every root in keeper.roots { @is_recent_upload(root, now) }
    }

    invariant every i in 0..done {
      if @is_recent_upload(rows[i].0, now) { has_root(keepers, rows[i].0) }
    }

    hold = timed_hold(:uploaded, file.uploaded_at, @policy.build_grace_seconds, now) else continue
    keepers.push(Keeper { release: none, holds: [hold], roots: [name] })
  }

  keepers
}

// The keepers are in the order of their first reasons, and then have the longest hold first. Each
// name that has to stay has a trail, from the first keeper that leads to it.
pub data Kept { keepers: List<Keeper>, trails: Map<Text, Trail> }

pub fn State.kept(self, now: Moment) -> Kept {
  claim every name: Text { result.trails.has(name) == @is_kept(name, now) }

  var keepers = @held_releases(now) + @recent_uploads(now)
  prove every name: Text { has_root(keepers, name) == @is_root(name, now) }
  keepers.sort_by(keeper => (Int(keeper.holds[0].reason), now - (keeper.holds[0].until else now)))
  prove every name: Text { has_root(keepers, name) == @is_root(name, now) }
  roots = keepers.flat_map(keeper => copy keeper.roots)
  prove every name: Text { roots.has(name) == @is_root(name, now) }
  Kept { keepers, trails: reachable(@files, roots) }
}

pub data Tally { files: Int = 0, bytes: Int = 0 }
pub Tally is Json

pub data Batch { collected: Tally, is_last: Bool }

// Removes files that nothing keeps, and stops early once it has reached either part of `limit`.
pub fn State.collect(edit self, now: Moment, limit: Tally) -> Batch {
  claim every name, _ in (old @stored).contents() {
    if (old self).is_kept(name, now) { @stored.contents().has(name) }
  }

  claim if result.is_last {
    every name, _ in @stored.contents() { (old self).is_kept(name, now) }
  }

  kept = @kept(now).trails
  var collected = Tally {}
  rows = @stored.all().to_list()
  for done, (name, file) in rows {
    invariant every other, _ in (old @stored).contents() {
      if kept.has(other) { @stored.contents().has(other) }
    }

    invariant every other, _ in @stored.contents() { (old @stored).contents().has(other) }
    invariant every i in 0..done { kept.has(rows[i].0) or not @stored.has(rows[i].0) }

    if kept.has(name) { continue }
    if collected.files >= limit.files or collected.bytes >= limit.bytes {
      return Batch { collected, is_last: false }
    }

    @stored.remove(name)
    @contents.remove(name)
    collected.files += 1
    collected.bytes += file.size
  }

  Batch { collected, is_last: true }
}
