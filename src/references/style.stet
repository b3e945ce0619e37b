// Finds the URLs in CSS.
import scan { Scanner }
import ./finder { Finder, Role }
import ./source_map { find_source_maps }
import ./spans { Spans }
import ./urls { note_url }

const spaces = ascii_set(" \t\r\n\u{c}")

fn is_name_char(char: Char) -> Bool {
  char is 'a'..='z' | 'A'..='Z' | '0'..='9' | '-' | '_' or Int(char) >= 128
}

// Whether a string that's directly inside this function is a URL.
fn takes_urls(function: Str) -> Bool {
  function is "url" | "src" | "image-set" | "-webkit-image-set"
}

pub fn find_in_style(edit finder: Finder, css: Str) -> Spans {
  find_source_maps(edit finder, css)

  var spans = Spans()
  var scanner = scan.new(css, scan.Comments { open: "/*", close: "*/" })
  var open_functions = List<Bool>()  // whether each takes URLs, with the innermost last
  var follows_import = false
  while scanner.skip_to_token() is not none {
    is_at_rule = scanner.eat("@")
    word = read_name(edit scanner)
    if scanner.eat("(") {
      if word == "url" and not is_at_string(edit scanner) {
        start = scanner.offset()
        url = read_until(edit scanner, ')')
        note_url(edit finder, edit spans, url, :fetched, :bare(start, scanner.text_since(start)))
      } else {
        open_functions.push(takes_urls(word))
      }
    } else if word == "" {
      match scanner.next() {
        some(quote) if quote is '"' | '\'' => {
          start = scanner.offset()
          text = read_until(edit scanner, quote)
          is_url = follows_import or open_functions.last() == true
          role: Role = if is_url { :fetched } else { :guess }
          note_url(edit finder, edit spans, text, role, :string(start, scanner.text_since(start)))
        }
        some(')') => _ = open_functions.pop()
        else => {}
      }
    }

    follows_import = is_at_rule and word == "import"
  }

  spans
}

// Returns it in lower case. It may have escapes, as in the class name `w-1\/2` or `before\'`.
fn read_name(edit scanner: Scanner) -> Text {
  var name = scanner.eat_chars_while(is_name_char).lower_ascii()
  while scanner.eat("\\") {
    if read_escape(edit scanner) is some(char) { name.push_char(char.lower_ascii()) }
    name.add(scanner.eat_chars_while(is_name_char).lower_ascii())
  }

  name
}

fn is_line_break(char: Char) -> Bool { char is '\n' | '\r' | '\u{c}' }

fn is_at_string(edit scanner: Scanner) -> Bool {
  scanner.skip_while(spaces)
  scanner.peek_byte() is some('"' | '\'')
}

// Reads through `closer`, and returns what came before it, unescaped. A line break ends a string
// that was left open.
fn read_until(edit scanner: Scanner, closer: Char) -> Text {
  var text = ""
  while scanner.next() is some(char)
      and char != closer
      and (closer == ')' or not is_line_break(char)) {
    if char != '\\' {
      text.push_char(char)
    } else if read_escape(edit scanner) is some(escaped) {
      text.push_char(escaped)
    }
  }

  text
}

// Reads what follows a backslash. Returns none for a line break, which only continues the string.
fn read_escape(edit scanner: Scanner) -> Char? {
  for line_break in ["\r\n", "\n", "\r", "\u{c}"] {
    if scanner.eat(line_break) { return none }
  }

  var code: u32 = 0, digit_count = 0
  while digit_count < 6 and scanner.peek()?.to_digit(16) is some(digit) {
    code = code * 16 + u32(digit)
    digit_count += 1
    _ = scanner.next()
  }

  if digit_count == 0 { return scanner.next() }
  if not scanner.eat("\r\n") and scanner.peek_byte() is some(byte) and spaces.has(byte) {
    _ = scanner.next()
  }

  Char.of(code) else '\u{fffd}'
}
