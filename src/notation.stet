// Reads facts from the text that a Term prints as.

import scan { ParseError, Scanner }
import ./term { Term }
import ./tokens { eat_token, parse_name, scanner_for, skip_blanks }

// Terms are walked by recursion, so their depth has to fit on the stack.
pub const max_nesting = 256

// Reads any number of facts, with whitespace and `#` comments between them.
pub fn parse_facts(text: Str) -> List<Term> fails ParseError {
  claim if succeeds {
    every fact in result { fact is :relation(_, _) | :symmetric(_, _) }
  }

  var input = scanner_for(text), facts = List<Term>()
  while skip_blanks(edit input) is not none {
    start = input.offset()
    fact = parse_term(edit input) catch TooDeep(_) {
      fail input.error_at(start, "a fact can't be nested more than {max_nesting} deep")
    }

    if fact is not (:relation(_, _) | :symmetric(_, _)) {
      fail input.error_at(start, "expected a relation, such as flow(a, b)")
    }

    facts.push(fact)
  }

  facts
}

pub fn parse_term(edit input: Scanner) -> Term {
  max_depth max_nesting
  claim if succeeds { input.remaining() < (old input).remaining() }

  _ = skip_blanks(edit input)
  name = parse_name(edit input)
  is_quantity = eat_token(edit input, "[")
  if not is_quantity and not eat_token(edit input, "(") { return :thing(name) }

  close = if is_quantity { "]" } else { ")" }
  var arguments = List<Term>(), is_symmetric = false
  while not eat_token(edit input, close) {
    // The first separator decides which one the rest have to be.
    if arguments.size == 1 and not is_quantity { is_symmetric = skip_blanks(edit input) == '&' }
    separator = if is_symmetric { "&" } else { "," }
    if not arguments.is_empty() and not eat_token(edit input, separator) {
      fail input.error("expected '{separator}' or '{close}'")
    }

    arguments.push(parse_term(edit input))
  }

  if is_quantity { return :quantity(name, arguments) }
  if is_symmetric { :symmetric(name, arguments) } else { :relation(name, arguments) }
}
