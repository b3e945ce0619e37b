// Says what a cleanup would do, and what keeps each of the other files alive.
import json { Json }
import ./reach { is_true_cache, links_from }
import ./retention { Hold }
import ./state { Kept, State, Tally }

pub type Action = keep | collect

// `root` is the release's entry that leads to the file, or the recent upload that does if `release`
// is none. `via` is the file that refers to it on the way from there, or none for the root itself.
pub data Cause { release: Text?, holds: List<Hold>, root: Text, via: Text? }

pub data Line { name: Text, size: Size, action: Action, kept_by: Cause? }

// The tallies cover every stored file, and `files` is one page of them. They're the same whether or
// not a cleanup is `blocked` by silent storefronts.
pub data Plan {
  keep: Tally,
  collect: Tally,
  files: List<Line>,
  next: Text?,
  last_report_at: Moment?,
  blocked: Bool,
}

pub Plan is Json { writes_null = true }
pub Line is Json { writes_null = true }
pub Cause is Json { writes_null = true }

pub fn make(state: State, now: Moment, only: Action?, cursor: Str, limit: Int) -> Plan {
  claim if succeeds {
    every line in result.files {
      state.stored.has(line.name)
        and (line.action is :keep) == state.is_kept(line.name, now)
        and (line.action is :keep) == (line.kept_by is not none)
    }
  }

  claim if succeeds {
    result.blocked == state.is_silent(now) and result.last_report_at == state.last_report_at
  }

  Kept { keepers, first_keepers, trails: kept } = state.kept(now)

  var keep = Tally {}, collect = Tally {}
  for row in state.stored.all() {
    edit tally = if kept.has(row.key()) { keep } else { collect }
    tally.files += 1
    tally.bytes += row.value().size
  }

  page = state.stored.all().page(cursor, limit, (name, file) => {
    action: Action = if kept.has(name) { :keep } else { :collect }
    if only is some(wanted) and action != wanted { return none }

    kept_by = kept.get(name).map(trail => {
      keeper = keepers[first_keepers[trail.root]]
      Cause { release: keeper.release(), holds: keeper.holds, root: trail.root, via: trail.via }
    })

    some(Line { name, size: file.size, action, kept_by })
  })

  Plan {
    keep,
    collect,
    files: page.items,
    next: page.next,
    last_report_at: state.last_report_at,
    blocked: state.is_cleanup_blocked(now),
  }
}

// ## One file

// `path` is a shortest chain of references from one of the keeper's roots to the file.
pub data Chain { release: Text?, holds: List<Hold>, path: List<Text> }
pub data Explanation { name: Text, size: Size, action: Action, kept_by: List<Chain> }
pub Chain is Json { writes_null = true }
pub Explanation is Json

// Lists every release that keeps a stored file, and the recent upload that keeps it longest.
pub fn explain(state: State, now: Moment, name: Str) -> Explanation? {
  file = try state.stored.get(name)
  Kept { keepers, trails, .. } = state.kept(now)
  steps = steps_toward(state, trails.keys(), name)

  var kept_by = List<Chain>()
  for keeper in keepers {
    roots = state.roots_of(keeper.held).filter(root => steps.has(root))
    nearest = roots.min_by(root => steps[root].distance) else continue
    var path: List<Text> = [nearest]
    while steps[path[path.size - 1]].next is some(next) { path.push(next) }
    kept_by.push(Chain { release: keeper.release(), holds: keeper.holds, path })
    if keeper.release() is none { break }
  }

  Explanation {
    name,
    size: file.size,
    action: if kept_by.is_empty() { :collect } else { :keep },
    kept_by,
  }
}

data Step { next: Text?, distance: Int }

// Searches backward from `goal`, and returns the way there from each of the names that has one.
fn steps_toward(state: State, names: [Text], goal: Str) -> Map<Text, Step> {
  var referrers = Map<Text, List<Int>>()  // as positions in `names`
  var was_uploaded = Map<Text, Bool>()
  for position, name in names {
    invariant is_true_cache(state.files, was_uploaded)

    for link in links_from(state.files, name, edit was_uploaded) {
      referrers.get_or_insert(link, []).push(position)
    }
  }

  var steps = Map<Text, Step>(), queue = Deque<Text>()
  steps[goal] = Step { next: none, distance: 0 }
  queue.push_back(goal)
  while queue.pop_front() is some(name) {
    positions = referrers.get(name) else continue
    for position in positions {
      if steps.has(names[position]) { continue }
      steps[names[position]] = Step { next: name, distance: steps[name].distance + 1 }
      queue.push_back(names[position])
    }
  }

  steps
}
