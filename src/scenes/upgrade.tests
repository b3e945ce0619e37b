// Starts the server on files that were stored before they were indexed by hash, and on releases
// that went live before deploys were numbered.
import server/rules
import server/saved_state
import server/saved_state_disk
import server/scenarios { power_loss, run_command, start }
import server/store
import ./clients { fetch, go_live, hash_of, operator, reuse, rollbacks, token_settings }
import ../main
import ../reach { File, Files }
import ../references/finder { References }

with scenarios

data OldStoredFile { size: Size, uploaded_at: Moment }
data OldRelease { declared_at: Moment, went_live_at: Moment? }

type OldState {
  files: Files = store.Table(),
  stored: store.Table<Text, OldStoredFile> = store.Table(),
  contents: store.Table<Text, List<u8>, store.OnDisk> = store.Table(),
  releases: store.Table<Text, OldRelease> = store.Table(),
  entries: store.Table<Text, List<Text>, store.OnDisk> = store.Table(),
  live: Text? = none,
  replaced: List<Text> = [],
}

OldState is store.Tables

OldState is saved_state.Stored {
  fn rules(_before: OldState, _after: OldState, edit _tx: saved_state.Tx) {}
}

const old_database = saved_state.Database<OldState>.new()
const old_files = 1001  // more than one batch

fn old_name(n: Int) -> Text { "{n.zero_pad(4)}.png" }

// Each file's bytes are its name, and its grace period is long over.
fn store_old_files() {
  with saved_state.Store = saved_state_disk.open(old_database) {
    old_database.change(rules.no_caller(), (state, _) => {
      for n in 0..old_files {
        name = old_name(n)
        size = name.size
        state.files.put(name, File { sha256: hash_of(name), size, references: References {} })
        state.stored.put(name, OldStoredFile { size, uploaded_at: Moment.epoch() })
        state.contents.put(name, copy name.bytes)
      }
    })
  }
}

// b, c, a and d went live in that order at one time. y and then x had, under a faster clock, and
// have dropped out of the replaced releases.
fn deploy_old_releases() {
  with saved_state.Store = saved_state_disk.open(old_database) {
    old_database.change(rules.no_caller(), (state, _) => {
      for (id, hour) in [("y", 1), ("x", 2), ("b", 0), ("c", 0), ("a", 0), ("d", 0)] {
        at = Moment.epoch() + 1h * hour
        state.releases.put(id, OldRelease { declared_at: at, went_live_at: at })
        state.entries.put(id, [old_name(0)])
      }

      state.live = "d"
      state.replaced = ["a", "c", "b"]
    })
  }
}

fn either_build() -> u8 {
  match Env.get("BUILD") {
    some("old") => store_old_files() catch _ { return 1 }
    some("old-deploys") => deploy_old_releases() catch _ { return 1 }
    else => return main.main()
  }

  0
}

fn with_old_files(scene: fn()) {
  settings = token_settings + ["BUILD=old", "DATA=data"]
  scenarios.run(either_build, autostart: false, settings: settings, () => {
    expect run_command("").exit_code == 0
    scene()
  })
}

test "whatever fails in an upgrade, the older files can be reused, and have gained no hold" {
  set_time_limit(120s)
  with_old_files(() => {
    simulate(() => start(["BUILD=new"]))

    power_loss()
    start([])
    for n in [0, old_files - 1] {
      expect reuse("new/{n}.png", hash_of(old_name(n))).status() == 201
      expect fetch("new/{n}.png").body == old_name(n)
    }

    expect operator().get("/cleanup?limit=1").int_at("collect.files") == old_files
  })
}

test "older deploys are listed in the order of the replaced releases, and then by their times" {
  with_old_files(() => {
    expect run_command("BUILD=old-deploys").exit_code == 0
    start(["BUILD=new"])
    expect rollbacks() == ["a", "c", "b", "x", "y"]
    expect go_live("y").status() == 200 and rollbacks() == ["d", "a", "c", "b", "x"]

    power_loss()
    start([])
    expect rollbacks() == ["d", "a", "c", "b", "x"]
  })
}
