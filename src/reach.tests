fn add(edit files: Files, name: Str, needs: List<Text> = [], mentions: List<Text> = []) {
  files.put(name, File { sha256: name, size: 0, references: References { needs, mentions } })
}

test "a search goes round a cycle once, and includes names that have no file" {
  var files: Files = store.Table()
  add(edit files, "a", ["b"])
  add(edit files, "b", ["a", "lost"])
  add(edit files, "c", ["a"])
  found = reachable(files, ["a"])
  expect found.keys() == ["a", "b", "lost"]
  expect found["lost"] == Trail { root: "a", via: "b" }
}

test "a mention only counts once its name has been uploaded" {
  var files: Files = store.Table()
  add(edit files, "a", mentions: ["b"])
  expect reachable(files, ["a"]).keys() == ["a"]
  add(edit files, "b", ["c"])
  expect reachable(files, ["a"]).keys() == ["a", "b", "c"]
}

test "a file is credited to the first root that leads to it" {
  var files: Files = store.Table()
  add(edit files, "a", ["b"])
  add(edit files, "b", ["shared"])
  add(edit files, "c", ["shared"])
  expect reachable(files, ["a", "c", "shared"])["shared"].root == "a"
}

test "a search forgets its answers before they fill the memory, and still finds the rest" {
  var files: Files = store.Table(), was_uploaded = Map<Text, Bool>()
  add(edit files, "a", mentions: ["b"] + List.filled_by(max_references, i => "{i}"))
  add(edit files, "b", mentions: ["a", "lost"])
  expect links_from(files, "a", edit was_uploaded) == ["b"]
  expect links_from(files, "b", edit was_uploaded) == ["a"] and was_uploaded.size == 2
}
