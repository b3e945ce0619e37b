// Starts the server on files that were stored before they were indexed by hash.
import server/rules
import server/saved_state
import server/saved_state_disk
import server/scenarios { anonymous, power_loss, run_command, start }
import server/store
import ./clients { hash_of, operator, reuse, token_settings }
import ./main
import ./reach { File, Files }
import ./references/finder { References }

with scenarios

data OldStoredFile { size: Size, uploaded_at: Moment }

type OldState {
  files: Files = store.Table(),
  stored: store.Table<Text, OldStoredFile> = store.Table(),
  contents: store.Table<Text, List<u8>, store.OnDisk> = store.Table(),
}

OldState is store.Tables

OldState is saved_state.Stored {
  fn rules(_before: OldState, _after: OldState, edit _tx: saved_state.Tx) {}
}

const old_database = saved_state.Database<OldState>.new()
const old_files = 1001  // more than one batch

fn old_name(n: Int) -> Text { "{n.zero_pad(4)}.png" }

// Each file's bytes are its name, and its grace period is long over.
fn store_old_files() {
  with saved_state.Store = saved_state_disk.open(old_database) {
    old_database.change(rules.no_caller(), (state, _) => {
      for n in 0..old_files {
        name = old_name(n)
        size = name.size
        state.files.put(name, File { sha256: hash_of(name), size, references: References {} })
        state.stored.put(name, OldStoredFile { size, uploaded_at: Moment.epoch() })
        state.contents.put(name, copy name.bytes)
      }
    })
  }
}

fn either_build() -> u8 {
  if Env.get("BUILD") != "old" { return main.main() }

  store_old_files() catch _ { return 1 }
  0
}

fn with_old_files(scene: fn()) {
  settings = token_settings + ["BUILD=old", "DATA=data"]
  scenarios.run(either_build, autostart: false, settings: settings, () => {
    expect run_command("").exit_code == 0
    scene()
  })
}

test "whatever fails in an upgrade, the older files can be reused, and have gained no hold" {
  set_time_limit(120s)
  with_old_files(() => {
    simulate(() => start(["BUILD=new"]))

    power_loss()
    start([])
    for n in [0, old_files - 1] {
      expect reuse("new/{n}.png", hash_of(old_name(n))).status() == 201
      expect anonymous().get("/assets/new/{n}.png").body == old_name(n)
    }

    expect operator().get("/cleanup?limit=1").int_at("collect.files") == old_files
  })
}
