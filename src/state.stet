// The stored data, and the rules that every change to it has to follow.
import codec
import sha256
import server/saved_state { Tx }
import server/store
import ./reach { File, Files }
import ./references/finder { References }

pub type State {
  // Every name that was ever uploaded. It only grows, so it's on disk.
  pub readonly files: Files = store.Table(),
  pub readonly contents: store.Table<Text, List<u8>, store.OnDisk> = store.Table(),
}

pub State is store.Tables

pub const database = saved_state.Database<State>.new()

pub State is saved_state.Stored {
  fn rules(before: State, after: State, edit tx: Tx) {
    State { files, contents } = after

    names_are_permanent = files.all_old_rows(before.files, _ => false)
    tx.guard_rule("a name is never given up or changed", names_are_permanent)

    bytes_match = contents.all_changes(before.contents, (name, _, new_bytes) => {
      bytes = new_bytes else return true
      files.get(name)?.sha256 == hash_of(bytes)
    })

    tx.guard_rule("a name only holds the bytes that it stands for", bytes_match)
  }
}

pub type Uploaded = stored | already_stored | name_taken

fn hash_of(bytes: [u8]) -> Text { codec.hex(sha256.sha256(bytes)) }

pub fn State.upload(edit self, name: Str, bytes: [u8], references: References) -> Uploaded {
  file = File { sha256: hash_of(bytes), size: bytes.size, references }
  if @files.get(name) is some(known) {
    return if known.sha256 == file.sha256 { :already_stored } else { :name_taken }
  }

  @files.insert(name, file)
  @contents.insert(name, copy bytes)
  :stored
}
