// Says what a cleanup would do, and what keeps each of the other files alive.
import json { Json }
import ./retention { Hold }
import ./state { Keeper, State, Tally }

pub type Action = keep | collect

// `root` is the release's entry that leads to the file, or the recent upload that does if `release`
// is none. `via` is the file that refers to it on the way from there, or none for the root itself.
pub data Cause { release: Text?, holds: List<Hold>, root: Text, via: Text? }

pub data Line { name: Text, size: Size, action: Action, kept_by: Cause? }

// The tallies cover every stored file, and `files` is one page of them.
pub data Plan { keep: Tally, collect: Tally, files: List<Line>, next: Text? }
pub Plan is Json { writes_null = true }
pub Line is Json { writes_null = true }
pub Cause is Json { writes_null = true }

pub fn make(state: State, now: Moment, only: Action?, cursor: Str, limit: Int) -> Plan {
  keepers = state.keepers(now)
  kept = state.kept_by(keepers)

  var keep = Tally {}, collect = Tally {}
  for row in state.stored.all() {
    edit tally = if kept.has(row.key()) { keep } else { collect }
    tally.files += 1
    tally.bytes += row.value().size
  }

  first_keepers = first_keeper_of_each_root(keepers)
  page = state.stored.all().page(cursor, limit, (name, file) => {
    action: Action = if kept.has(name) { :keep } else { :collect }
    if only is some(wanted) and action != wanted { return none }

    kept_by = kept.get(name).map(trail => {
      keeper = keepers[first_keepers[trail.root]]
      Cause { release: keeper.release, holds: keeper.holds, root: trail.root, via: trail.via }
    })

    some(Line { name, size: file.size, action, kept_by })
  })

  Plan { keep, collect, files: page.items, next: page.next }
}

// Returns positions in `keepers`.
fn first_keeper_of_each_root(keepers: [Keeper]) -> Map<Text, Int> {
  var positions = Map<Text, Int>()
  for position, keeper in keepers {
    for root in keeper.roots { _ = positions.get_or_insert(root, position) }
  }

  positions
}
