// Checks that a copy of many symmetric facts about links or quantities takes seconds at most,
// whether it's the best mapping, the rivals or a ranking that's asked for.

import analogy { CaseLibrary, Mapping, Situation, best_mapping, mappings }

type Call = best | rivals | ranking

fn Call.first(self, base: Situation, target: Situation) -> Mapping {
  var library = CaseLibrary.new()
  match self {
    :best => best_mapping(base, target) else panic("no mapping")
    :rivals => mappings(base, target, 99)[0]
    :ranking => {
      library.add("base", base)
      library.rank(target, 1)[0].mapping
    }
  }
}

fn is_quick(title: Str, texts: (Text, Text), call: Call, score: Int, limit: Duration) -> Bool {
  (base, target) = (Situation.parse(texts.0), Situation.parse(texts.1))

  // A busy machine can hold up one call, so it gets three tries.
  for _ in 0..3 {
    start = Clock.monotonic()
    mapping = call.first(base, target)
    elapsed = Clock.monotonic() - start
    Console.print("{title}, {call}: {elapsed.ms()} ms, score {mapping.score}")
    if mapping.score == score and mapping.coverage == 1.0 and elapsed < limit { return true }
  }

  false
}

fn molecules(count: Size, atom: Str) -> Text {
  facts = List.filled_by(count, i => {
    bonds = List.filled_by(10, j => "bond({atom}{i}_{j + 1} & {atom}{i}_{i % (j + 1)})")
    "molecule({bonds.join(" & ")})"
  })

  facts.join("\n")
}

fn main() -> u8 {
  passed = Call.all.all(call => {
    is_quick("100 molecules", (molecules(100, "a"), molecules(100, "b")), call, 4400, 2s)
      and is_quick("300 molecules", (molecules(300, "a"), molecules(300, "b")), call, 13_200, 6s)
  })

  if passed { 0 } else { 1 }
}
