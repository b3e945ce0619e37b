// Splits JavaScript or JSON into tokens, exactly enough to tell its strings from its comments,
// regular expressions and templates.
import scan { Scanner }

// A `word` is a name, a keyword or a number. A template with no `${…}` is a `string`, and any
// other has a `template_start`, and then a `template_part` after each of those.
pub type Token =
  | word(Str)
  | mark(Str)
  | string(Text)
  | template_start(Text)
  | template_part(Text)
  | regular_expression

// What a `(`, a `[` or a `{` began.
type Bracket = condition | substitution | plain

pub type Lexer {
  scanner: Scanner,
  pub readonly token_start: Size = 0,
  open_brackets: List<Bracket> = [],
  slash_divides: Bool = false,  // If not, a slash here begins a regular expression.
  follows_dot: Bool = false,
  next_bracket: Bracket = :plain,  // what a `(` here would begin
}

pub fn Lexer.new(source: Str) -> Lexer {
  var scanner = scan.new(source, scan.Comments { open: "/*", close: "*/" })
  if scanner.eat("#!") { skip_line(edit scanner) }
  Lexer { scanner }
}

// A byte order mark counts, since files that are joined into one may each have had one.
fn is_space(char: Char) -> Bool { char.is_space() or char is '\u{b}' | '\u{feff}' }

fn skip_line(edit scanner: Scanner) {
  _ = scanner.eat_chars_while(char => char is not '\n' | '\r' | '\u{2028}' | '\u{2029}')
}

// Skips spaces and comments. JavaScript has more kinds of space and line break than a Scanner
// knows.
fn skip_blanks(edit scanner: Scanner) {
  // Minified code has hardly any.
  if scanner.peek_byte() is some(byte) and byte is '!'..='~' and byte != '/' { return }

  while scanner.skip_to_token() is some(byte) {
    if byte == '/' and scanner.eat("//") {
      skip_line(edit scanner)
    } else if byte is '!'..='~' or scanner.eat_chars_while(is_space) == "" {
      return
    }
  }
}

// Returns the latest token as it's written.
pub fn Lexer.token_source(self) -> Str { @scanner.text_since(@token_start) }

// Returns whether these words and marks come next.
pub fn Lexer.is_before(self, tokens: [Str]) -> Bool {
  var ahead = copy @scanner
  for token in tokens {
    skip_blanks(edit ahead)
    if not ahead.eat(token) { return false }
  }

  true
}

// Returns how many brackets are open, counting a template's `${`.
pub fn Lexer.depth(self) -> Int { @open_brackets.size }

fn is_word_char(char: Char) -> Bool {
  char is 'a'..='z' | 'A'..='Z' | '0'..='9' | '_' | '$' | '#'
    or (Int(char) >= 128 and not is_space(char))
}

fn is_whole_number(word: Str) -> Bool { word.bytes.all(byte => byte.is_digit() or byte == '_') }

fn expects_value(keyword: Str) -> Bool {
  keyword is "return" | "typeof" | "case" | "in" | "instanceof" | "new" | "delete" | "void"
    | "throw" | "do" | "else" | "yield" | "await" | "default"
}

pub fn Lexer.next(edit self) -> Token? {
  skip_blanks(edit @scanner)
  @token_start = @scanner.offset()
  is_property = replace(edit @follows_dot, false)
  bracket = replace(edit @next_bracket, :plain)

  word = @scanner.eat_chars_while(is_word_char)
  if word != "" {
    // The dot in `1.` is part of the number, so what follows it is no property.
    if word[0].is_digit() and not is_property and is_whole_number(word) and @scanner.eat(".") {
      _ = @scanner.eat_chars_while(is_word_char)
    }

    // Unless it follows a loop's variable, `of` is a name like any other, and minifiers use it.
    is_loops_of = word == "of" and @slash_divides
    @slash_divides = is_property or not (expects_value(word) or is_loops_of)
    @next_bracket = match word {
      "if" | "while" | "for" | "with" if not is_property => :condition
      "await" => bracket  // as in `for await (…)`
      else => :plain
    }

    return :word(@scanner.text_since(@token_start))
  }

  // `++` and `--` leave it as it was, since `i++` is a value and `++` alone expects one.
  if @scanner.eat("++") or @scanner.eat("--") { return :mark(@scanner.text_since(@token_start)) }
  is_division = replace(edit @slash_divides, false)
  if @scanner.eat("...") { return :mark("...") }

  match try @scanner.next() {
    '"' => return @read_string('"')
    '\'' => return @read_string('\'')
    '`' => return @read_template(is_start: true)
    '/' => if not is_division { return @skip_regular_expression() }
    '.' => @follows_dot = true
    '(' => @open_brackets.push(bracket)
    ')' => @slash_divides = @open_brackets.pop() != :condition
    ']' => {
      _ = @open_brackets.pop()
      @slash_divides = true
    }
    '|' => _ = @scanner.eat("|")
    '&' => _ = @scanner.eat("&")
    '?' => _ = @scanner.eat("?")
    '[' | '{' => @open_brackets.push(:plain)
    '}' => if @open_brackets.pop() == :substitution { return @read_template(is_start: false) }
    else => {}
  }

  :mark(@scanner.text_since(@token_start))
}

// A line break ends a string that was left open.
fn Lexer.read_string(edit self, quote: Char) -> Token {
  var text = ""
  while @scanner.next() is some(char) and char != quote and char != '\n' {
    if char == '\\' { @read_escape(edit text) } else { text.push_char(char) }
  }

  @slash_divides = true
  :string(text)
}

fn Lexer.read_template(edit self, is_start: Bool) -> Token {
  var text = ""
  while @scanner.next() is some(char) and char != '`' {
    if char == '$' and @scanner.eat("\{") {
      @open_brackets.push(:substitution)
      return if is_start { :template_start(text) } else { :template_part(text) }
    }

    if char == '\\' { @read_escape(edit text) } else { text.push_char(char) }
  }

  @slash_divides = true
  if is_start { :string(text) } else { :template_part(text) }
}

// Returns what `escaped` would stand for inside a string.
pub fn unescape(escaped: Str) -> Text {
  var lexer = Lexer { scanner: scan.new(escaped) }, text = ""
  loop {
    text.add(lexer.scanner.eat_until('\\'))
    if not lexer.scanner.eat("\\") { return text }
    lexer.read_escape(edit text)
  }
}

// Adds what the escape after a backslash stands for.
fn Lexer.read_escape(edit self, edit text: Text) {
  match @scanner.next() else return {
    '\n' => {}
    '\r' => _ = @scanner.eat("\n")
    'n' => text.push('\n')
    'r' => text.push('\r')
    't' => text.push('\t')
    'x' => text.push_char(Char.of(@read_hex(2)) else '\u{fffd}')
    'u' => text.push_char(Char.of(@read_code_point()) else '\u{fffd}')
    char => text.push_char(char)
  }
}

// Reads what follows `\u`, including the second half of a surrogate pair.
fn Lexer.read_code_point(edit self) -> u32 {
  if @scanner.eat("\{") {
    code = @read_hex(6)
    _ = @scanner.eat("}")
    return code
  }

  high = @read_hex(4)
  if not (0xd800 <= high < 0xdc00 and @scanner.eat("\\u")) { return high }
  0x10000 + ((high - 0xd800) << 10) + (@read_hex(4) & 0x3ff)
}

fn Lexer.read_hex(edit self, max_digits: Int) -> u32 {
  var code: u32 = 0
  for _ in 0..max_digits {
    code = code * 16 + u32(@scanner.peek()?.to_digit(16) else break)
    _ = @scanner.next()
  }

  code
}

fn Lexer.skip_regular_expression(edit self) -> Token {
  var is_in_class = false
  while @scanner.next() is some(char) and char != '\n' and (char != '/' or is_in_class) {
    if char == '\\' { _ = @scanner.next() }
    if char is '[' | ']' { is_in_class = char == '[' }
  }

  @slash_divides = true
  :regular_expression
}
