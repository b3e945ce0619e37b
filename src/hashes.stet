// Finds stored files by their hashes.
part of state

// Whether each stored file has its name's bytes, and isn't indexed by any other hash.
spec fn State.has_true_hashes(self) -> Bool {
  every name: Text {
    if @stored.row(name) is some(file) {
      @contents.row(name) is some(bytes)
        and @files.row(name)?.sha256 == hash_of(bytes)
        and (file.sha256 == not_indexed or file.sha256 == hash_of(bytes))
    }
  }
}

// So does data from before the index, by the rules that it was saved under.
pub proof fn new_store_has_true_hashes() { claim State {}.has_true_hashes() }

spec fn State.is_fully_indexed(self) -> Bool {
  every name: Text { @stored.row(name)?.sha256 != not_indexed }
}

spec fn State.stores_bytes_with(self, sha256: Str) -> Bool {
  any name: Text {
    @stored.row(name) is not none
      and @contents.row(name) is some(bytes)
      and hash_of(bytes) == sha256
  }
}

// Returns any one of the stored files that have a hash, and its name.
pub fn State.stored_with(self, sha256: Str) -> (Text, StoredFile)? {
  @stored.all_with_key(it => it.sha256, sha256).limit(1).to_list().first()
}

pub type Lookup = found(List<u8>) | taken | bytes_needed

// Looks for the bytes that a build wants `name` to have. The hash is in lower case.
pub fn State.bytes_for(self, name: Str, sha256: Str) -> Lookup {
  claim (result is :taken) == (@files.row(name) is some(known) and known.sha256 != sha256)
  claim if @has_true_hashes() and @is_fully_indexed() {
    match result {
      :found(bytes) => hash_of(bytes) == sha256 and @stores_bytes_with(sha256)
      :bytes_needed => not @stores_bytes_with(sha256)
      :taken => true
    }
  }

  if @files.get(name) is some(known) and known.sha256 != sha256 { return :taken }

  (source, _) = @stored_with(sha256) else return :bytes_needed
  :found(@contents.get(source) else panic("a stored file has its bytes"))
}

fn State.unindexed_names(self) -> List<Text> {
  @stored.all_with_key(it => it.sha256, not_indexed).keys()
}

fn State.index_files(edit self, names: [Text]) {
  for name in names {
    sha256 = @files.get(name)?.sha256 else panic("a stored file was once uploaded")
    _ = @stored.update(name, file => { file.sha256 = sha256 })
  }
}

const index_batch_size = 1000

// Indexes the files that were stored before there was an index. It has to finish before any request
// is served. If it's cut short, the next start does the rest.
pub fn index_old_files() {
  names = database.state().unindexed_names()
  for batch in names.chunks(index_batch_size) {
    database.change(rules.no_caller(), (state, tx) => {
      tx.allow_when_full()  // since the server has to start before anyone can clean up
      state.index_files(batch)
    })
  }
}
