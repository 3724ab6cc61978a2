// Reads names and punctuation, and skips the whitespace, comments and byte-order marks around them.
// `are_marks_ignored` has the rule for marks.

import scan { ParseError, Scanner }
import ./term { byte_order_mark, is_name_char }

const quote_or_backslash = ascii_set(`"\`)
const spaces = ascii_set(" \t\n\r\u{c}")

pub fn scanner_for(text: Str) -> Scanner { scan.new(text, scan.Comments { line: "#" }) }

// Whether the byte-order marks at this point are ignored. They are if a fact, a comment or the end
// of the text comes next, since that's where joining files can leave one. Any other mark is part of
// a name, because such names used to be saved without quotes.
//
// A fact looks like a thing or a quantity until its `(`, so this has to read ahead. It consumes
// nothing of the input.
fn are_marks_ignored(input: Scanner) -> Bool {
  var ahead = copy input
  skip_marks(edit ahead)
  if ahead.is_at_end() or ahead.rest.starts_with("#") { return true }

  if ahead.eat(`"`) {
    _ = parse_quoted(edit ahead) catch _ { return false }
  } else if ahead.eat_chars_while(is_name_char).is_empty() {
    return false
  }

  while ahead.eat_token(byte_order_mark) {}
  ahead.eat_token("(")
}

// Skips a run of marks and whitespace.
fn skip_marks(edit input: Scanner) {
  claim input.remaining() <= (old input).remaining()

  input.skip_while(spaces)
  while input.eat(byte_order_mark) { input.skip_while(spaces) }
}

// Skips all that's ignored before a token. Returns the next byte, or none at the end of the text.
pub fn skip_blanks(edit input: Scanner) -> u8? {
  claim input.remaining() <= (old input).remaining()

  loop {
    next = input.skip_to_token()
    if not (input.rest.starts_with(byte_order_mark) and are_marks_ignored(input)) { return next }
    skip_marks(edit input)
  }
}

pub fn eat_token(edit input: Scanner, token: Str) -> Bool {
  claim input.remaining() <= (old input).remaining() - if result { token.size } else { 0 }

  _ = skip_blanks(edit input)
  input.eat(token)
}

pub fn parse_name(edit input: Scanner) -> Text fails ParseError {
  claim if succeeds { input.remaining() < (old input).remaining() }

  if input.eat(`"`) { return parse_quoted(edit input) }
  var name = input.eat_chars_while(is_name_char)
  if name.is_empty() { fail input.error("expected a name") }

  // A mark can be in a name, so one that comes between a name and a comment was read with the name.
  if name.ends_with(byte_order_mark) and are_marks_ignored(input) {
    while name.strip_suffix(byte_order_mark) is some(shorter) { name = shorter }
  }

  name
}

// Reads the rest of a name whose opening quote has been read.
fn parse_quoted(edit input: Scanner) -> Text {
  claim input.remaining() <= (old input).remaining()

  start = input.offset()
  var name: Text = input.eat_until_one_of(quote_or_backslash)
  while input.eat(`\`) {
    if input.eat(`"`) {
      name.add(`"`)
    } else if input.eat(`\`) {
      name.add(`\`)
    } else {
      fail input.error("only a quote or a backslash can follow a backslash")
    }

    name.add(input.eat_until_one_of(quote_or_backslash))
  }

  if not input.eat(`"`) { fail input.error_at(start, "this name has no closing quote") }
  name
}
