// Finds stored files by their hashes.
part of state

// Whether each stored file has its name's bytes, and isn't indexed by any other hash.
spec fn State.has_true_hashes(self) -> Bool {
  every name: Text {
    if @stored.row(name) is some(file) {
      @contents.row(name) is some(bytes)
        and @files.row(name)?.sha256 == hash_of(bytes)
        and (file.sha256 == not_indexed or file.sha256 == hash_of(bytes))
    }
  }
}

// So does data from before the index, by the rules that it was saved under.
pub proof fn new_store_has_true_hashes() { claim State {}.has_true_hashes() }

spec fn State.is_fully_indexed(self) -> Bool {
  every name: Text { @stored.row(name)?.sha256 != not_indexed }
}

spec fn State.stores_bytes_with(self, sha256: Str) -> Bool {
  any name: Text {
    @stored.row(name) is not none
      and @contents.row(name) is some(bytes)
      and hash_of(bytes) == sha256
  }
}

// Returns any one of the stored files that have a hash, and its name.
pub fn State.stored_with(self, sha256: Str) -> (Text, StoredFile)? {
  @stored.all_with_key(it => it.sha256, sha256).limit(1).to_list().first()
}

pub type Lookup = found(List<u8>) | taken | bytes_needed

// Looks for the bytes that a build wants `name` to have. The hash is in lower case.
pub fn State.bytes_for(self, name: Str, sha256: Str) -> Lookup {
  claim (result is :taken) == (@files.row(name) is some(known) and known.sha256 != sha256)
  claim if @has_true_hashes() and @is_fully_indexed() {
    match result {
      :found(bytes) => hash_of(bytes) == sha256 and @stores_bytes_with(sha256)
      :bytes_needed => not @stores_bytes_with(sha256)
      :taken => true
    }
  }

  if @files.get(name) is some(known) and known.sha256 != sha256 { return :taken }

  (source, _) = @stored_with(sha256) else return :bytes_needed
  :found(@contents.get(source) else panic("a stored file has its bytes"))
}
