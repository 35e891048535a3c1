// Splits a script into words, numbers, file names and symbols.
import scan
import unicode
import ./problem { Problem }

pub type Kind = word | number | quoted | symbol | end

// A number's text includes its unit, and a quoted text is without its quotes.
pub data Token { kind: Kind, text: Text, at: Size }

const number_bytes = ascii_set_where(c => c is '0'..='9' | 'a'..='z' | 'A'..='Z' | ':' | '.')
const quote_ends = ascii_set("\"\n")

// The last token is always an `end`.
pub fn split(script: Str) -> List<Token> {
  var input = scan.new(script), tokens = List<Token>()
  loop {
    skip_blanks(edit input)
    at = input.offset()
    (kind, text) = read_token(edit input)
    tokens.push(Token { kind, text, at })
    if kind is :end { return tokens }
  }
}

// French word processors add no-break spaces, so every kind of space is skipped.
fn skip_blanks(edit input: scan.Scanner) {
  loop {
    _ = input.eat_chars_while(c => c.is_space())
    if not input.eat("#") { return }
    _ = input.eat_until('\n')
  }
}

fn read_token(edit input: scan.Scanner) -> (Kind, Text) {
  first = input.peek() else return (:end, "")
  match first {
    '0'..='9' => (:number, read_number(edit input))
    '"' => (:quoted, read_quoted(edit input))
    '=' | '{' | '}' | '(' | ')' | ',' | '+' | '-' | '%' => {
      _ = input.next()
      (:symbol, "{first}")
    }
    // An é may be typed as one character or as two, and it's the same name either way.
    _ if unicode.is_letter(first) => (:word, unicode.nfc(input.eat_chars_while(continues_word)))
    else => {
      shown = if unicode.is_printable(first) { "`{first}`" } else { "U+{Int(first).hex(4)}" }
      fail Problem { at: input.offset(), message: "unexpected character {shown}" }
    }
  }
}

fn continues_word(c: Char) -> Bool {
  c is '0'..='9' | '_' | '-' | '\u{300}'..='\u{36f}' or unicode.is_letter(c)
}

// A comma that's followed by a digit is a decimal comma, as in 1,5s. Any other ends the number.
fn read_number(edit input: scan.Scanner) -> Text {
  start = input.offset()
  input.skip_while(number_bytes)
  if input.rest.bytes is [',', '0'..='9', ..] {
    _ = input.next()
    input.skip_while(number_bytes)
  }

  input.text_since(start)
}

// There are no escapes, so that a Windows path can be written as it is.
fn read_quoted(edit input: scan.Scanner) -> Text {
  at = input.offset()
  _ = input.next()
  text: Text = input.eat_until_one_of(quote_ends)
  if not input.eat("\"") { fail Problem { at, message: "this quote is never closed" } }
  text
}
