test "each kind of term is read" {
  expect parse_facts("high(pressure[tank])  # a comment\n touch( a & b ) rain()") == [
    :relation("high", [:quantity("pressure", [:thing("tank")])]),
    :symmetric("touch", [:thing("a"), :thing("b")]),
    :relation("rain", []),
  ]

  expect parse_facts(" # nothing\n").is_empty()
}

test "a fact prints as it was written" {
  text = each(
    "cause(>(distance[a, b], 3.5), and(p(a) & q(b) & r()))",
    `in("hot coffee", café, "", "say \"\\\"")`,
  )

  expect parse_facts(text).map(fact => "{fact}") == [text]
}

test "any name reads back" (relation: Text, quantity: Text, thing: Text) {
  fact = Term.symmetric(relation, [:quantity(quantity, [:thing(thing)]), :thing(thing)])
  expect parse_facts("{fact}") == [fact]
}

test "an unknown can't be mistaken for a thing" {
  fact = Term.relation("p", [:unknown_quantity("q", [:unknown_thing("a")]), :thing("?a")])
  expect "{fact}" == `p(?q[?a], "?a")`
}

fn error_in(text: Str) -> Text {
  _ = parse_facts(text) catch e { return "{e.line}:{e.column} {e.message}" }
  "no error"
}

test "an error says where and why" {
  expect error_in("p(a)\n  tank") == "2:3 expected a relation, such as flow(a, b)"
  expect error_in("size[a]") == "1:1 expected a relation, such as flow(a, b)"
  expect error_in("p(a") == "1:4 expected ',' or ')'"
  expect error_in("p(a & b, c)") == "1:8 expected '&' or ')'"
  expect error_in("p(a, b & c)") == "1:8 expected ',' or ')'"
  expect error_in("p(q[a & b])") == "1:7 expected ',' or ']'"
  expect error_in("p(a,)") == "1:5 expected a name"
  expect error_in("p(?a)") == "1:3 expected a name"
  expect error_in(`p("a)`) == "1:4 this name has no closing quote"
  expect error_in(`p("\n")`) == "1:5 only a quote or a backslash can follow a backslash"
}

test "nesting is refused just past its limit" {
  expect error_in("p(".repeat(255) + "a" + ")".repeat(255)) == "no error"
  expect error_in("p(".repeat(each(256, 100_000)) + "a")
    == "1:1 a fact can't be nested more than 256 deep"
}

const pieces = ["p(", "q[", "a", ")", "]", ",", "&", " ", `"`, `\`, "#", "\n", "é"]

test "any text is refused or reads back" (picks: List<u8>) {
  text = picks.map(pick => pieces[Int(pick) % pieces.size]).join("")
  facts = parse_facts("p({text})") catch _ { return }
  expect parse_facts(facts.map(fact => "{fact}").join("\n")) == facts
}
