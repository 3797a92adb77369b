// Splits a line into tokens.
import scan
import unicode
import ./slips
import ./source { Mark }

pub type Kind = word | number | station | label | symbol | end

pub data Token { kind: Kind, text: Text, mark: Mark }

const blanks = ascii_set(" \t")
const digits = ascii_set("0123456789")
const digits_and_point = ascii_set("0123456789.")
const word_bytes = ascii_set_where(c => c is 'a'..='z' | 'A'..='Z' | '0'..='9' | '_')
const symbols = ascii_set("+-*/()=:,%")

// A plus with a digit on each side makes a station. Any other plus adds.
fn eat_number_or_station(edit input: scan.Scanner) -> Kind {
  input.skip_while(digits)
  is_station = input.rest.starts_with("+") and input.rest.get(1) is some(next) and next.is_digit()
  if is_station { _ = input.eat("+") }
  input.skip_while(digits_and_point)
  if is_station { :station } else { :number }
}

// Editors disagree on whether these characters end a line, so what follows one could be meant as a
// statement or as more of the comment. Between tokens, they're refused like any stray character.
fn check_comment(text: Str, line: Size, start: Size) {
  for (offset, char) in unicode.char_indices(text[start..]) {
    if char is '\u{b}' | '\u{c}' | '\u{85}' | '\u{2028}' | '\u{2029}' {
      at = start + offset
      fail Mark { line, start: at, end: at + char.utf8_size() }.mistake(
        "some programs end a line at this character, so the comment could hide a line: delete it, or start a new line"
      )
    }
  }
}

// The last token is always an `end`, which stands where the line or its comment-free part ends.
pub fn split(text: Str, line: Size) -> List<Token> {
  var input = scan.new(text), tokens = List<Token>()
  loop {
    input.skip_while(blanks)
    start = input.offset()
    if input.is_at_end() or input.rest.starts_with("#") {
      if tokens.last() is some(last) { slips.check_for_pounds(last, text, start) }
      check_comment(text, line, start)
      tokens.push(Token { kind: :end, text: "", mark: Mark { line, start, end: start } })
      return tokens
    }

    first = text[start]
    kind: Kind = if digits_and_point.has(first) {
      eat_number_or_station(edit input)
    } else if word_bytes.has(first) {
      input.skip_while(word_bytes)
      :word
    } else if input.eat("\"") {
      _ = input.eat_until('"')
      if not input.eat("\"") {
        fail Mark { line, start, end: text.size }.mistake("this label has no closing quote")
      }

      :label
    } else {
      _ = input.next()
      :symbol
    }

    token = Token {
      kind,
      text: input.text_since(start),
      mark: Mark { line, start, end: input.offset() },
    }

    if kind is :symbol and not symbols.has(first) {
      fail token.mark.mistake("the character `{token.text}` has no meaning here")
    }

    tokens.push(token)
  }
}
