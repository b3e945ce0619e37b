// Works out which files have to stay, and removes the others. The spec functions at the top say
// the same in the words of SPEC.md, and only claims use them.
part of state

// Whether a release is live, pinned or recently visited.
spec fn State.is_in_use(self, id: Str, now: Moment) -> Bool {
  visit_window = Duration.from_seconds(@policy.visit_window_seconds)
  @releases.contents().get(id) is some(release)
    and ((@live is some(live) and live == id)
      or release.pinned is not none
      or (release.visited_at is some(at) and now < at + visit_window))
}

spec fn State.is_held(self, id: Str, now: Moment) -> Bool {
  build_grace = Duration.from_seconds(@policy.build_grace_seconds)
  @releases.contents().get(id) is some(release)
    and (@is_in_use(id, now)
      or (any rank in 0..@replaced.size {
        rank < @policy.rollback_releases and @replaced[rank] == id
      })
      or (release.withdrawn is none and now < release.declared_at + build_grace))
}

spec fn State.is_pinned(self, id: Str) -> Bool { @releases.row(id)?.pinned is not none }

// Whether `id` has the last place for rollback, and `incoming` doesn't have one yet. With no such
// places, it's the live release that has to give way.
spec fn State.is_pushed_out(self, id: Str, incoming: Text?) -> Bool {
  places = @policy.rollback_releases
  incoming != @live
    and (every rank in 0..@replaced.size { rank >= places or incoming != @replaced[rank] })
    and if places == 0 { @live == id } else { @replaced.get(places - 1) == id }
}

spec fn State.is_recent_upload(self, name: Str, now: Moment) -> Bool {
  @stored.contents().get(name) is some(file)
    and now < file.uploaded_at + Duration.from_seconds(@policy.build_grace_seconds)
}

spec fn State.is_held_entry(self, name: Str, now: Moment) -> Bool {
  any id: Text {
    @is_held(id, now) and @entries.contents().get(id) is some(entries) and entries.has(name)
  }
}

spec fn State.is_root(self, name: Str, now: Moment) -> Bool {
  @is_held_entry(name, now) or @is_recent_upload(name, now)
}

pub spec fn State.is_kept(self, name: Str, now: Moment) -> Bool {
  any root: Text { @is_root(root, now) and leads_to(@files, root, name) }
}

pub spec fn State.is_silent(self, now: Moment) -> Bool {
  allowed = Duration.from_seconds(@policy.report_silence_seconds)
  allowed > 0s and not (@last_report_at is some(at) and now < at + allowed)
}

pub fn State.holds_on(self, id: Str, release: Release, now: Moment) -> List<Hold> {
  claim if @releases.get(id) == release { result.is_empty() != @is_held(id, now) }

  var holds = List<Hold>()
  if @live == id { holds.push(Hold { reason: :live }) }
  if release.pinned is not none { holds.push(Hold { reason: :pinned }) }
  if @replaced.first_items(@policy.rollback_releases).has(id) {
    holds.push(Hold { reason: :rollback })
  }

  if release.visited_at is some(at)
      and timed_hold(:visited, at, @policy.visit_window_seconds, now) is some(hold) {
    holds.push(hold)
  }

  if release.withdrawn is none
      and timed_hold(:declared, release.declared_at, @policy.build_grace_seconds, now)
        is some(hold) {
    holds.push(hold)
  }

  holds
}

pub type Held = release(Text) | upload(Text)

// A release that has holds, or else one recent upload.
pub data Keeper { held: Held, holds: List<Hold> }

pub fn Keeper.release(self) -> Text? {
  if @held is :release(id) { id } else { none }
}

spec fn State.is_root_of(self, held: Held, name: Str) -> Bool {
  match held {
    :release(id) => @entries.contents().get(id) is some(entries) and entries.has(name)
    :upload(uploaded) => uploaded == name
  }
}

// Releases may each list all of a shop's files, so their entries are read one release at a time.
pub fn State.roots_of(self, held: Held) -> List<Text> {
  claim every name: Text { result.has(name) == @is_root_of(held, name) }

  match held {
    :release(id) => @entries_of(id)
    :upload(name) => [name]
  }
}

spec fn State.has_root(self, keepers: [Keeper], name: Str) -> Bool {
  any keeper in keepers { @is_root_of(keeper.held, name) }
}

fn State.held_releases(self, now: Moment) -> List<Keeper> {
  claim every name: Text { @has_root(result, name) == @is_held_entry(name, now) }

  var keepers = List<Keeper>()
  rows = @releases.all().to_list()
  for done, (id, release) in rows {
    invariant every keeper in keepers { keeper.held is :release(other) and @is_held(other, now) }
    invariant every i in 0..done {
      if @is_held(rows[i].0, now) {
        any keeper in keepers { keeper.held == :release(rows[i].0) }
      }
    }

    holds = @holds_on(id, release, now)
    if not holds.is_empty() { keepers.push(Keeper { held: :release(id), holds }) }
  }

  keepers
}

fn State.recent_uploads(self, now: Moment) -> List<Keeper> {
  claim every name: Text { @has_root(result, name) == @is_recent_upload(name, now) }

  var keepers = List<Keeper>()
  rows = @stored.all().to_list()
  for (name, file) in rows {
    hold = timed_hold(:uploaded, file.uploaded_at, @policy.build_grace_seconds, now) else continue
    keepers.push(Keeper { held: :upload(name), holds: [hold] })
  }

  keepers
}

// Returns each root in the keepers' order, with the position of the first one that has it.
fn State.first_keepers(self, keepers: [Keeper]) -> Map<Text, Int> {
  claim every name: Text { result.has(name) == @has_root(keepers, name) }

  var positions = Map<Text, Int>()
  for position, keeper in keepers {
    for root in @roots_of(keeper.held) { _ = positions.get_or_insert(root, position) }
  }

  positions
}

// The keepers are in the order of their first reasons, and then have the longest hold first. Each
// name that has to stay has a trail, from the first keeper that leads to it.
pub data Kept { keepers: List<Keeper>, first_keepers: Map<Text, Int>, trails: Map<Text, Trail> }

pub fn State.kept(self, now: Moment) -> Kept {
  claim every name: Text { result.trails.has(name) == @is_kept(name, now) }

  var keepers = @held_releases(now) + @recent_uploads(now)
  keepers.sort_by(keeper => (Int(keeper.holds[0].reason), now - (keeper.holds[0].until else now)))
  first_keepers = @first_keepers(keepers)
  roots = first_keepers.keys()
  prove every name: Text { roots.has(name) == @is_root(name, now) }
  Kept { keepers, first_keepers, trails: reachable(@files, roots) }
}

// Without recent reports, a release that seems to have no visitors may still have some.
pub fn State.is_cleanup_blocked(self, now: Moment) -> Bool {
  claim result == @is_silent(now)

  if @policy.report_silence_seconds == 0 { return false }

  reported_at = @last_report_at else return true
  now >= reported_at + Duration.from_seconds(@policy.report_silence_seconds)
}

pub data Tally { files: Int = 0, bytes: Int = 0 }
pub Tally is Json

pub data Batch { collected: Tally, is_last: Bool }
pub data StorefrontsSilent { last_report_at: Moment? }

// Removes files that nothing keeps, and stops early once it has reached either part of `limit`.
pub fn State.collect(edit self, now: Moment, limit: Tally) -> Batch {
  claim fails == (old self).is_silent(now)
  claim if fails { identical(self, old self) }

  claim every name, _ in (old @stored).contents() {
    if (old self).is_kept(name, now) { @stored.contents().has(name) }
  }

  claim if succeeds and result.is_last {
    every name, _ in @stored.contents() { (old self).is_kept(name, now) }
  }

  // Each batch but the last removes something, so a cleanup doesn't go round for good.
  claim if succeeds and not result.is_last and limit.files > 0 and limit.bytes > 0 {
    any name, _ in (old @stored).contents() { not @stored.contents().has(name) }
  }

  // No shopper and no rollback finds a hole that a cleanup made.
  claim every id: Text {
    if (old self).is_held(id, now) and (old self).is_whole(id) { @is_whole(id) }
  }

  // However long the reports stop for, the tabs that were open at the last one lose nothing, so
  // long as a silence begins before the visit window ends.
  claim if 0 < @policy.report_silence_seconds <= @policy.visit_window_seconds
      and @last_report_at is some(at) {
    every id: Text {
      if (old self).was_visited_since(id, at) and (old self).is_whole(id) { @is_whole(id) }
    }
  }

  if @is_cleanup_blocked(now) { fail StorefrontsSilent { last_report_at: @last_report_at } }

  kept = @kept(now).trails
  var collected = Tally {}
  rows = @stored.all().to_list()
  for done, (name, file) in rows {
    invariant every other, _ in (old @stored).contents() {
      if kept.has(other) { @stored.contents().has(other) }
    }

    invariant every other, _ in @stored.contents() { (old @stored).contents().has(other) }
    invariant every i in 0..done { kept.has(rows[i].0) or not @stored.has(rows[i].0) }
    invariant collected == Tally {} or any i in 0..done { not kept.has(rows[i].0) }

    if kept.has(name) { continue }
    if collected.files >= limit.files or collected.bytes >= limit.bytes {
      return Batch { collected, is_last: false }
    }

    @stored.remove(name)
    @contents.remove(name)
    collected.files += 1
    collected.bytes += file.size
  }

  Batch { collected, is_last: true }
}
