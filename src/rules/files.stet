// The rules on names, and the bytes that they stand for.
part of state

fn enforce_file_rules(before: State, after: State, edit tx: Tx) {
  names_rule = tx.keeps_rule(
    "a name keeps its bytes and its references for good",
    names_are_permanent(before, after),
  )
  proved require names_rule

  bytes_rule = tx.keeps_rule(
    "a name only holds the bytes that it stands for",
    bytes_match_names(before, after),
  )
  proved require bytes_rule

  storage_rule = tx.keeps_rule(
    "a file counts as stored just when its bytes are here",
    bytes_match_stored_files(before, after),
  )
  proved require storage_rule

  index_rule =
    tx.keeps_rule("a stored file is indexed by its own hash", index_matches_names(before, after))
  proved require index_rule

  // A reuse relies on these two.
  proved require tx.skips_proof or if before.has_true_hashes() { after.has_true_hashes() }
  proved require tx.skips_proof
    or if before.has_true_hashes() and before.is_fully_indexed() { after.is_fully_indexed() }
}

inline fn names_are_permanent(before: State, after: State) -> Bool {
  after.files.all_changes(before.files, (_, old_file, new_file) => {
    earlier = old_file else return true
    new_file is some(file)
      and file.sha256 == earlier.sha256
      and file.size == earlier.size
      and file.references.includes(earlier.references)
  })
}

inline fn bytes_match_names(before: State, after: State) -> Bool {
  after.contents.all_changes(before.contents, (name, _, new_bytes) => {
    bytes = new_bytes else return true
    after.files.get(name)?.sha256 == hash_of(bytes)
  })
}

inline fn bytes_match_stored_files(before: State, after: State) -> Bool {
  bytes_follow_files = after.stored.all_changes(before.stored, (name, old_file, new_file) => {
    (old_file is not none and new_file is not none)
      or (new_file is none) != after.contents.has(name)
  })

  files_follow_bytes = after.contents.all_changes(before.contents, (name, _, new_bytes) => {
    (new_bytes is none) != after.stored.has(name)
  })

  bytes_follow_files and files_follow_bytes
}

inline fn index_matches_names(before: State, after: State) -> Bool {
  after.stored.all_changes(before.stored, (name, _, new_file) => {
    file = new_file else return true
    after.files.get(name)?.sha256 == file.sha256
  })
}
