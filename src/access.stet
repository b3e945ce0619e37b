// Who may call what. Each role may also do all that the ones before it may.
import settings
import server/auth
import server/config
import server/http
import server/verbs

pub const storefront_role = 1
const builder_role = 2
pub const operator_role = 3

pub type Storefront = verbs.HasRole<Text, storefront_role>
pub type Builder = verbs.HasRole<Text, builder_role>
pub type Operator = verbs.HasRole<Text, operator_role>

pub type Callers { storefronts: config.Tokens, builders: config.Tokens, operators: config.Tokens }

pub fn Callers.from_settings() -> Callers {
  storefronts = config.tokens_from_env("STOREFRONT_TOKENS")
  builders = config.tokens_from_env("BUILDER_TOKENS")
  operators = config.tokens_from_env("OPERATOR_TOKENS")
  if builders.overlaps(storefronts) {
    fail settings.invalid("BUILDER_TOKENS", "shares a token with another role")
  }

  if operators.overlaps(storefronts) or operators.overlaps(builders) {
    fail settings.invalid("OPERATOR_TOKENS", "shares a token with another role")
  }

  Callers { storefronts, builders, operators }
}

pub fn Callers.sign_in(self, request: http.SignInRequest) -> auth.SignIn<Text> {
  if auth.verify_token(request.bearer(), @storefronts) is some(proof) {
    return auth.by_proof(proof, storefront_role)
  }

  if auth.verify_token(request.bearer(), @builders) is some(proof) {
    return auth.by_proof(proof, builder_role)
  }

  auth.by_proof(auth.verify_token(request.bearer(), @operators), operator_role)
}
