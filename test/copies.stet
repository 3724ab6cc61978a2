// Checks that the largest copies are matched whole in under a second each, rivals and all,
// whether or not they're in other words, or in another measure and beside a further fact.

import analogy { Situation, Vocabulary, mappings }
import random { Rng }
import ./helpers/timing { is_right_in_time }

// Makes symmetric facts, each about `width` things that are drawn from a crowd.
fn groups(edit rng: Rng, count: Size, width: Size, crowd: Size) -> List<Text> {
  List.filled_by(count, _ => {
    var members = Set<Text>()
    while members.size < width { members.add("t{rng.below(crowd)}_") }
    "group({members.keys().join(" & ")})"
  })
}

fn is_quick(edit rng: Rng, title: Str, take facts: List<Text>, is_one_fact: Bool = false) -> Bool {
  texts = List.filled_by(2, _ => {
    rng.shuffle(edit facts)
    if is_one_fact { "all({facts.join(" & ")})" } else { facts.join(" ") }
  })

  reworded = texts[1].replace("group", "crew").replace("manages", "leads")
  is_matched(title, texts[0], texts[1], Vocabulary.new())
    and is_matched("{title}, reworded", texts[0], reworded, thousand_rules())
    and is_matched(
      "{title}, remeasured",
      measured(texts[0], "size"),
      measured(texts[1], "mass") + further_fact,
      Vocabulary.new(),
    )
}

const further_fact = " new(flo)"

// Turns each thing such as `t7_` into a quantity such as `size[t7]`.
fn measured(text: Str, measure: Str) -> Text {
  text.replace("(t", "({measure}[t").replace(" t", " {measure}[t").replace("_", "]")
}

fn thousand_rules() -> Vocabulary {
  chain = List.filled_by(997, n => "r{n}(a, b) = r{n + 1}(b, a)").join("\n")
  Vocabulary.parse("""
    group(a & b) = crew(a & b)
    manages(a, b) = r0(a, b)
    {chain}
    r997(a, b) = leads(b, a)
    """)
}

fn is_matched(title: Str, base_text: Str, target_text: Str, vocabulary: Vocabulary) -> Bool {
  (base, target) = (Situation.parse(base_text), Situation.parse(target_text))
  is_remeasured = target_text.ends_with(further_fact)
  is_right_in_time(
    title,
    1s,
    () => mappings(base, target, 5, vocabulary: vocabulary)[0],
    best => {
      // Against itself, the target would earn 1 more for its measure, and 1 for the further fact.
      best.coverage == if is_remeasured { F64(best.score + 1) / F64(best.score + 2) } else { 1.0 }
    },
  )
}

fn main() -> u8 {
  var rng = random.new(1)
  tree = List.filled_by(300, n => "manages(t{rng.below(n + 1)}_, t{n + 1}_)")
  passed = [
    is_quick(edit rng, "an org chart", tree),
    is_quick(edit rng, "a network", groups(edit rng, 300, 2, 200)),
    is_quick(edit rng, "a network in pieces", groups(edit rng, 300, 2, 2000)),
    is_quick(edit rng, "overlapping teams", groups(edit rng, 300, 20, 900)),
    is_quick(edit rng, "teams that seldom overlap", groups(edit rng, 300, 5, 25_000)),
    is_quick(edit rng, "links in one fact", groups(edit rng, 60, 2, 60), is_one_fact: true),
  ]

  if passed.has(false) { 1 } else { 0 }
}
