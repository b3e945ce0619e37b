// The stored data, and the rules that every change to it has to follow.
import server/saved_state { Tx }
import server/store

// What a name stands for. It's written once, and outlives the file's bytes.
pub data File { sha256: Text, size: Size }

pub type State {
  // Every name that was ever uploaded. It only grows, so it's on disk.
  pub readonly files: store.Table<Text, File, store.OnDisk> = store.Table(),
}

pub State is store.Tables

pub const database = saved_state.Database<State>.new()

pub State is saved_state.Stored {
  fn rules(before: State, after: State, edit tx: Tx) {
    State { files } = after

    names_are_permanent = files.all_old_rows(before.files, _ => false)
    tx.guard_rule("a name is never given up or changed", names_are_permanent)
  }
}

pub type Uploaded = stored | already_stored | name_taken

pub fn State.upload(edit self, name: Str, take file: File) -> Uploaded {
  if @files.get(name) is some(known) {
    return if known.sha256 == file.sha256 { :already_stored } else { :name_taken }
  }

  @files.insert(name, file)
  :stored
}
