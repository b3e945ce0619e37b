// Follows whether a glTF model's tokens are inside an `extras`, which holds free-form notes.
import ./script_lexer { Lexer, Token }

// `depth` is the lexer's where the outermost one began, or none outside all of them.
pub type Extras { depth: Int? = none }

pub fn Extras.new() -> Extras { Extras {} }

pub fn Extras.is_inside(self) -> Bool { @depth is not none }

// Reads one token, given the three before it.
pub fn Extras.read(edit self, token: Token, before: [Str; 3], lexer: Lexer) {
  if @depth is some(depth) {
    if lexer.depth() < depth { @depth = none }
  } else if before is [_, `"extras"`, ":"] and token is :mark("\{" | "[") {
    @depth = lexer.depth()
  }
}
