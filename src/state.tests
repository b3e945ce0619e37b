// Each test breaks a rule in `State.rules` on purpose, so that it's noticed if the rule is
// weakened.

fn is_allowed(before: State, change: fn(edit State)) -> Bool {
  var after = copy before, tx = saved_state.fake_tx("", Moment.epoch())
  change(edit after)
  saved_state.run_rules(before, after, edit tx)
  tx.broken_rule is none
}

test "a name is never given up or changed" {
  var before = State {}
  _ = before.upload("a.js", "a", References {})
  expect is_allowed(before, state => state.files.put("b.js", File {
    sha256: "2",
    size: 1,
    references: References {},
  }))

  expect not is_allowed(before, state => state.files.put("a.js", File {
    sha256: "2",
    size: 1,
    references: References {},
  }))

  expect not is_allowed(before, state => state.files.remove("a.js"))
}

test "a name only holds the bytes that it stands for" {
  var before = State {}
  _ = before.upload("a.js", "a", References {})
  before.contents.remove("a.js")
  expect is_allowed(before, state => state.contents.put("a.js", ['a']))
  expect not is_allowed(before, state => state.contents.put("a.js", ['b']))
  expect not is_allowed(before, state => state.contents.put("b.js", ['a']))
}
