import system { FakeEnv }

test "no two roles may share a token" with Env = FakeEnv.new() {
  var tokens = Set<Text>()
  for role in ["STOREFRONT", "BUILDER", "OPERATOR"] {
    token = "token-for-tests-{each(1..=3)}"
    tokens.add(token)
    Env.vars["{role}_TOKENS"] = "ann:{token}"
  }

  if tokens.size == 3 {
    expect Callers.from_settings() succeeds
  } else {
    expect Callers.from_settings() fails _
  }
}
