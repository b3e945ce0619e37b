// The reasons to keep a file, and how long each lasts.
import json { Json }

pub const max_rollback_releases = 100
const ten_years_in_seconds = 315_360_000

pub type Seconds = Int where 0 <= it <= ten_years_in_seconds
pub type RollbackCount = Int where 0 <= it <= max_rollback_releases

pub data Policy {
  visit_window_seconds: Seconds,
  rollback_releases: RollbackCount,
  build_grace_seconds: Seconds,
  report_silence_seconds: Seconds = 900,  // 0 lets a cleanup run without reports.
}

pub Policy is Json

pub const default_policy = Policy {
  visit_window_seconds: 24 * 3600,
  rollback_releases: 10,
  build_grace_seconds: 6 * 3600,
}

// A file that's kept for several reasons is explained by the one that comes first here.
pub type Reason = live | pinned | rollback | visited | declared | uploaded

// A reason to keep a release's entries or an uploaded file, and all that they lead to. `until` is
// none if it doesn't run out with time.
pub data Hold { reason: Reason, until: Moment? = none }
pub Hold is Json

// Returns the hold that something which happened `at` gives, unless it has run out.
pub fn timed_hold(reason: Reason, at: Moment, length: Seconds, now: Moment) -> Hold? {
  until = at + Duration.from_seconds(length)
  if now < until { Hold { reason, until } } else { none }
}

test "a hold ends at its last moment, and outlasts a clock that's set back" {
  at = Moment.from_seconds(1000)
  expect timed_hold(:visited, at, 60, at + 59s) == Hold { reason: :visited, until: at + 60s }
  expect timed_hold(:visited, at, 60, at + 60s) is none
  expect timed_hold(:visited, at, 60, at - 10m) is not none
}
