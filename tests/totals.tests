// Symmetric facts of many quantities, which can be paired in very many wrong orders.

import analogy { CaseLibrary, Mapping, Situation, best_mapping }

// Lists a quantity of each of the things.
fn each_of(measure: Str, things: Str) -> Text {
  things.words().map(thing => "{measure}[{thing}]").join(" & ")
}

fn bill() -> Text {
  "total({each_of("cost", "a b c d e f g")} & {each_of("mass", "h i j k l m")})"
}

fn order() -> Text {
  "total({each_of("weight", "n o p q r s")} & {each_of("price", "t u v w x y z")}) {heavy_van}"
}

const heavy_van = "high(weight[van])"
const big_things = "high(size[box]) high(size[bag])"

fn best(base: Str, target: Str) -> Mapping {
  best_mapping(Situation.parse(base), Situation.parse(target)) else panic("no mapping")
}

fn measures(mapping: Mapping) -> Text {
  mapping.measures.map(pair => "{pair.base}={pair.target}").join(" ")
}

test "a bill is matched with an order, whatever else they say" {
  mapping = best(bill() + each("", big_things), order())
  expect mapping.score == 56 and measures(mapping) == "cost=price mass=weight"
  expect mapping.conjectures.is_empty()
}

test "a bill outranks a box" {
  var library = CaseLibrary.new()
  library.add("box", Situation.parse("high(size[box])"))
  library.add("bill", Situation.parse(bill()))
  expect library.rank(Situation.parse(order()), 9).map(each => "{each.name} {each.mapping.score}")
    == ["bill 56", "box 8"]
}

fn many(measure: Str, count: Size) -> Text {
  List.filled_by(count, n => "{measure}[{measure}{n}]").join(" & ")
}

test "a bill of 59 quantities is matched" {
  base = "total({many("cost", 30)} & {many("mass", 29)}) {big_things}"
  mapping = best(base, "total({many("weight", 29)} & {many("price", 30)}) {heavy_van}")
  expect mapping.score == 240 and measures(mapping) == "cost=price mass=weight"
}

test "totals are matched where a thing has several quantities" {
  mapping = best(
    "total({each_of("cost", "a b c f g h i")} & mass[e] & mass[i] & size[a])",
    "total({each_of("price", "i g c f h")} & bulk[a] & price[a] & weight[e] & weight[i] & price[b])",
  )

  expect mapping.score == 44 and mapping.coverage == 1.0
  expect measures(mapping) == "cost=price mass=weight size=bulk"
  expect mapping.things.all(pair => pair.base == pair.target)
}
