// Reading and printing a vocabulary.

import analogy { Term, Vocabulary }
import json
import random
import ../helpers/classics { everyday, everyday_rules }
import ../helpers/vocabulary_model { Rule, are_consistent, random_rule, vocabulary_of }

fn refusal(text: Str) -> Text {
  _ = Vocabulary.parse(text) catch e { return "{e}" }
  "accepted"
}

test "a vocabulary prints as its rules, without comments or blank lines" {
  expect "{everyday()}" == everyday_rules
  expect Vocabulary.parse("\n  # nothing yet\n") == Vocabulary.new()

  odd = Vocabulary.parse("# odd\r\n\r\n\"a #\"(x,\"y z\")= =(\"y z\",x) # why\r\nrain()=wet()")
  expect "{odd}" == "\"a #\"(x, \"y z\") = =(\"y z\", x)\nrain() = wet()"
  expect Vocabulary.parse("{odd}") == odd and odd != everyday()
  expect json.decode<Vocabulary>(json.encode(odd)) == odd
}

test "any text is refused, or prints as text that reads back the same" (text: Text, name: Text) {
  tried = each(text, "{name}(a, b) = p(b, a)", "p(a) = \"{name}\"(a)", "p({name}) = q({name})")
  vocabulary = Vocabulary.parse(tried) catch _ { return }
  expect Vocabulary.parse("{vocabulary}") == vocabulary
}

test "a bad rule is refused, with its line and the reason" {
  (rule, reason) = each(
    ("p(a, b) = q(a)", "the same arguments"),
    ("p(a, b) = q(a, c)", "the same arguments"),
    ("p(a & b) = q(a & b & c)", "the same arguments"),
    ("p(a, a) = q(a, a)", "p(a, a) has a more than once"),
    ("p(a & b) = q(a, b)", "symmetric, or neither"),
    ("p(a, b) = q(a & b)", "symmetric, or neither"),
    ("unsafe(a) = not(safe(a))", "plain names"),
    ("p(m[a]) = q(m[a])", "plain names"),
    ("p(".repeat(300), "plain names"),
    ("m[a] = n[a]", "has to be a relation"),
    ("a = b", "has to be a relation"),
    ("p(a, b) = p(b, a)", "p(a, b) with itself in another order"),
    ("less(a, b) = higher(a, b)", "less(a, b) with itself in another order"),
    ("flow(a, b, c) = conducts(c, a, b)", "in another order"),
    ("p(a)", "expected"),
    ("p(a) =\nq(a)", "expected a name"),
    ("p(a)==q(a)", "just one '='"),
    ("p(a) = q(a) = r(a)", "the line to end"),
    ("p(a) = q(a) r(a) = s(a)", "the line to end"),
  )

  message = refusal("{everyday_rules}\n{rule}")
  expect message.contains("line 8") and message.contains(reason)
}

test "blank lines and comments count toward an error's position" {
  expect refusal("# é\r\n\r\np(a) = m[a]").ends_with("on line 3, column 8")
}

test "a rule that only repeats what's known is accepted" {
  rule = each(
    "less(a, b) = higher(b, a)",
    "less(a, b) = greater(b, a)",
    "flow(a, b, c) = conducts(b, c, a)",
    "p(a, b) = p(a, b)",
    "joined(a & b & c) = touch(c & b & a)",
    "touch(a & b) = touch(b & a)",
  )

  expect refusal("{everyday_rules}\n{rule}") == "accepted"
}

test "rules about another number of arguments, or about symmetric facts, don't clash" {
  more = "less(a, b, c) = higher(a, b, c)\nless(a & b) = higher(a & b)"
  expect refusal("{everyday_rules}\n{more}") == "accepted"
}

test "a clash is found at the end of a long chain" {
  chain = List.filled_by(1000, n => "r{9999 - n}(a, b, c) = r{9998 - n}(b, c, a)").join("\n")
  expect refusal("{chain}\nr9999(a, b, c) = r8999(b, c, a)") == "accepted"
  expect refusal("{chain}\nr9999(a, b, c) = r8999(a, b, c)").contains("on line 1001,")
}

test "a rule is refused just if it would equate a relation with itself in another order" (
  seed: u64,
) {
  var rng = random.new(seed), rules = List<Rule>()
  names = List.filled_by(rng.below(5), at => Term.thing("t{at}"))
  facts = ["a", "b", "c", "o", "p", "q", "z"].map(name => Term.relation(name, names))
  for _ in 0..20 {
    rules.push(random_rule(edit rng, facts))
    line = {
      _ = vocabulary_of(rules)
      0
    } catch e {
      e.line
    }

    expect line == if are_consistent(rules) { 0 } else { rules.size }
    if line > 0 { _ = rules.pop() }
  }
}
