// Some editors begin each file with a byte-order mark, and joining files spreads those around.

import analogy { Mapping, Situation, Vocabulary, best_mapping }
import json
import ./classics { tanks }

const mark = "\u{feff}"

fn mapped(base: Str, target: Str, rules: Str = "") -> Mapping {
  vocabulary = Vocabulary.parse(rules)
  best_mapping(Situation.parse(base), Situation.parse(target), vocabulary: vocabulary)
    else panic("no mapping")
}

test "a mark before a fact changes no score" {
  heat = "{mark}greater(temperature[oven], temperature[room])\n{mark}flow(heat, oven, room)"
  mapping = mapped(tanks, heat)
  expect mapping.score == 13
  expect mapping.conjectures.map(each => "{each.proposal}")
    == ["cause(greater(temperature[oven], temperature[room]), flow(heat, oven, room))"]
}

test "a fact that's stated after a mark isn't proposed" {
  mapping = mapped(tanks, mark + tanks)
  expect mapping.score == 31 and mapping.coverage == 1.0 and mapping.conjectures.is_empty()
}

test "a rule after a mark applies" {
  heading = each("", "{mark}# My rules\n")
  mapping = mapped("less(a, b)", "greater(y, x)", "{heading}{mark}less(a, b) = greater(b, a)")
  expect "{mapping}" == "score 1\na -> x\nb -> y"
}

test "a quoted name keeps its mark, also once it's printed or saved" {
  marked = Situation.parse("\"{mark}p\"(a)")
  saved = json.decode<Situation>(json.encode(marked))
  for base in [marked, Situation.parse("{marked}"), saved] {
    expect base == marked and best_mapping(base, Situation.parse("p(x)")) is none
  }
}
