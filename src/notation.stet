// Reads facts from the text that a Term prints as.

import scan { ParseError, Scanner }
import ./term { Term, byte_order_mark, is_name_char }

// Terms are walked by recursion, so their depth has to fit on the stack.
pub const max_nesting = 256

const quote_or_backslash = ascii_set(`"\`)

// Reads any number of facts, with whitespace and `#` comments between them.
pub fn parse_facts(text: Str) -> List<Term> fails ParseError {
  claim if succeeds {
    every fact in result { fact is :relation(_, _) | :symmetric(_, _) }
  }

  var input = scan.new(text, scan.Comments { line: "#" }), facts = List<Term>()
  while skip_blanks(edit input) is not none {
    start = input.offset()
    fact = parse_term(edit input) catch TooDeep(_) {
      fail input.error_at(start, "a fact can't be nested more than {max_nesting} deep")
    }

    if fact is not (:relation(_, _) | :symmetric(_, _)) {
      fail input.error_at(start, "expected a relation, such as flow(a, b)")
    }

    facts.push(fact)
  }

  facts
}

pub fn parse_term(edit input: Scanner) -> Term {
  max_depth max_nesting
  claim if succeeds { input.remaining() < (old input).remaining() }

  _ = skip_blanks(edit input)
  name = parse_name(edit input)
  is_quantity = eat_token(edit input, "[")
  if not is_quantity and not eat_token(edit input, "(") { return :thing(name) }

  close = if is_quantity { "]" } else { ")" }
  var arguments = List<Term>(), is_symmetric = false
  while not eat_token(edit input, close) {
    // The first separator decides which one the rest have to be.
    if arguments.size == 1 and not is_quantity { is_symmetric = skip_blanks(edit input) == '&' }
    separator = if is_symmetric { "&" } else { "," }
    if not arguments.is_empty() and not eat_token(edit input, separator) {
      fail input.error("expected '{separator}' or '{close}'")
    }

    arguments.push(parse_term(edit input))
  }

  if is_quantity { return :quantity(name, arguments) }
  if is_symmetric { :symmetric(name, arguments) } else { :relation(name, arguments) }
}

fn parse_name(edit input: Scanner) -> Text {
  claim if succeeds { input.remaining() < (old input).remaining() }

  if input.eat(`"`) { return parse_quoted(edit input) }
  name = input.eat_chars_while(is_name_char)
  if name.is_empty() { fail input.error("expected a name") }
  if name.ends_with(byte_order_mark) and after_marks(input.rest).starts_with("#") {
    return without_last_marks(name)
  }

  name
}

fn without_last_marks(name: Str) -> Str {
  var rest = name
  while rest.strip_suffix(byte_order_mark) is some(shorter) { rest = shorter }
  rest
}

// Reads the rest of a name whose opening quote has been read.
fn parse_quoted(edit input: Scanner) -> Text {
  claim input.remaining() <= (old input).remaining()

  start = input.offset()
  var name: Text = input.eat_until_one_of(quote_or_backslash)
  while input.eat(`\`) {
    if input.eat(`"`) {
      name.add(`"`)
    } else if input.eat(`\`) {
      name.add(`\`)
    } else {
      fail input.error("only a quote or a backslash can follow a backslash")
    }

    name.add(input.eat_until_one_of(quote_or_backslash))
  }

  if not input.eat(`"`) { fail input.error_at(start, "this name has no closing quote") }
  name
}

fn eat_token(edit input: Scanner, token: Str) -> Bool {
  claim input.remaining() <= (old input).remaining() - if result { token.size } else { 0 }

  _ = skip_blanks(edit input)
  input.eat(token)
}

// Skips whitespace, comments and the byte-order marks that aren't part of a name. Returns the next
// byte, or none at the end of the text.
pub fn skip_blanks(edit input: Scanner) -> u8? {
  claim input.remaining() <= (old input).remaining()

  loop {
    next = input.skip_to_token()
    if not input.rest.starts_with(byte_order_mark) { return next }
    rest = after_marks(input.rest)
    if not (rest.is_empty() or rest.starts_with("#") or begins_a_fact(rest)) { return next }
    _ = input.eat(input.rest[..input.rest.size - rest.size])
  }
}

// Returns what follows any marks and whitespace.
fn after_marks(text: Str) -> Str {
  var rest = text.trim_start()
  while rest.strip_prefix(byte_order_mark) is some(shorter) { rest = shorter.trim_start() }
  rest
}

fn begins_a_fact(text: Str) -> Bool {
  var input = scan.new(text, scan.Comments { line: "#" })
  _ = parse_name(edit input) catch _ { return false }
  while input.eat_token(byte_order_mark) {}
  input.eat_token("(")
}
