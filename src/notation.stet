// Reads facts from the text that a Term prints as.

import scan { ParseError, Scanner }
import ./term { Term, is_name_char }

// Terms are walked by recursion, so their depth has to fit on the stack.
pub const max_nesting = 256

const quote_or_backslash = ascii_set(`"\`)

// Reads any number of facts, with whitespace and `#` comments between them.
pub fn parse_facts(text: Str) -> List<Term> fails ParseError {
  claim if succeeds {
    every fact in result { fact is :relation(_, _) | :symmetric(_, _) }
  }

  var input = scan.new(text, scan.Comments { line: "#" }), facts = List<Term>()
  while input.skip_to_token() is not none {
    start = input.offset()
    fact = parse_term(edit input) catch TooDeep(_) {
      fail input.error_at(start, "a fact can't be nested more than {max_nesting} deep")
    }

    if fact is not (:relation(_, _) | :symmetric(_, _)) {
      fail input.error_at(start, "expected a relation, such as flow(a, b)")
    }

    facts.push(fact)
  }

  facts
}

pub fn parse_term(edit input: Scanner) -> Term {
  max_depth max_nesting
  claim if succeeds { input.remaining() < (old input).remaining() }

  name = parse_name(edit input)
  is_quantity = input.eat_token("[")
  if not is_quantity and not input.eat_token("(") { return :thing(name) }

  close = if is_quantity { "]" } else { ")" }
  var arguments = List<Term>(), is_symmetric = false
  while not input.eat_token(close) {
    // The first separator decides which one the rest have to be.
    if arguments.size == 1 and not is_quantity { is_symmetric = input.skip_to_token() == '&' }
    separator = if is_symmetric { "&" } else { "," }
    if not arguments.is_empty() and not input.eat_token(separator) {
      fail input.error("expected '{separator}' or '{close}'")
    }

    arguments.push(parse_term(edit input))
  }

  if is_quantity { return :quantity(name, arguments) }
  if is_symmetric { :symmetric(name, arguments) } else { :relation(name, arguments) }
}

fn parse_name(edit input: Scanner) -> Text {
  claim if succeeds { input.remaining() < (old input).remaining() }

  if input.eat_token(`"`) { return parse_quoted(edit input) }
  name = input.eat_chars_while(is_name_char)
  if name.is_empty() { fail input.error("expected a name") }
  name
}

// Reads the rest of a name whose opening quote has been read.
fn parse_quoted(edit input: Scanner) -> Text {
  claim input.remaining() <= (old input).remaining()

  start = input.offset()
  var name: Text = input.eat_until_one_of(quote_or_backslash)
  while input.eat(`\`) {
    if input.eat(`"`) {
      name.add(`"`)
    } else if input.eat(`\`) {
      name.add(`\`)
    } else {
      fail input.error("only a quote or a backslash can follow a backslash")
    }

    name.add(input.eat_until_one_of(quote_or_backslash))
  }

  if not input.eat(`"`) { fail input.error_at(start, "this name has no closing quote") }
  name
}
