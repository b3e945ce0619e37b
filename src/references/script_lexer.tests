fn strings_in(source: Str) -> List<Text> {
  var lexer = Lexer(source), strings = List<Text>()
  while lexer.next() is some(token) {
    if token is :string(text) { strings.push(text) }
  }

  strings
}

test "a quote in a comment or a regular expression begins no string" {
  before = each(
    "// it's\n",
    `/* " */`,
    `x = /"/;`,
    `x = /[/"]\/'/g;`,
    `return /'/;`,
    `if (f(x)) /"/.test(y);`,
    `function f() {} /"/.test(y);`,
    `x = [.../"/.exec(y)];`,
    "x = 1 + \u{a0}/'/;",
  )

  expect strings_in("{before} 'a'") == ["a"]
}

test "a division begins no regular expression" {
  dividend = each("x", "2.5", "f(x)", "xs[0]", "i++", "x.return", "x.if(y)", "/a/", "`$\{x}`")
  expect strings_in("y = {dividend} / f('a') / 2") == ["a"]
}

test "code inside a template is read, and its text isn't" {
  expect strings_in("`it's $\{f(\{ k: 'a' }, `b`, `\"$\{'c'}`)} isn't` + 'd'")
    == ["a", "b", "c", "d"]
}

test "the escapes in a script's strings are decoded" {
  expect strings_in(`"\x41\u0042\u{43}\/\"\ud83d\ude00" '\'\\'`) == [`ABC/"😀`, `'\`]
  expect strings_in("'a\\\r\nb' '\\ud800'") == ["ab", "\u{fffd}"]
}

test "any text can be split into a script's tokens" (source: Text) {
  _ = strings_in("{source}'\\u{source}`$\{{source}")
}
