// Checks that a copy of many symmetric facts about links or quantities takes seconds at most,
// whether it's the best mapping, the rivals or a ranking that's asked for.

import analogy { CaseLibrary, Mapping, Situation, best_mapping, mappings }
import random { Rng }
import ./helpers/timing { is_right_in_time }

type Call = best | rivals | ranking

fn Call.first(self, base: Situation, target: Situation) -> Mapping {
  var library = CaseLibrary.new()
  match self {
    :best => best_mapping(base, target) else panic("no mapping")
    :rivals => mappings(base, target, 99)[0]
    :ranking => {
      library.add("base", base)
      library.rank(target, 1)[0].mapping
    }
  }
}

fn is_quick(title: Str, texts: (Text, Text), call: Call, score: Int?, limit: Duration) -> Bool {
  (base, target) = (Situation.parse(texts.0), Situation.parse(texts.1))
  is_right_in_time(
    "{title}, {call}",
    limit,
    () => call.first(base, target),
    mapping => {
      mapping.coverage == 1.0 and mapping.score == (score else mapping.score)
    },
  )
}

fn molecules(count: Size, atom: Str) -> Text {
  facts = List.filled_by(count, i => {
    bonds = List.filled_by(10, j => "bond({atom}{i}_{j + 1} & {atom}{i}_{i % (j + 1)})")
    "molecule({bonds.join(" & ")})"
  })

  facts.join("\n")
}

type Kind = trees | identical | explained | rings | cages | elements | totals

// Returns the pairs of atoms that a molecule's bonds are between.
fn Kind.bonds(self, edit rng: Rng) -> List<(Int, Int)> {
  match self {
    :trees | :elements | :totals => List.filled_by(10, j => (j + 1, rng.below(j + 1)))
    :identical | :explained => List.filled_by(10, j => (j + 1, j / 3))
    :rings => {
      cut = [3, 4, 5, 10][rng.below(4)]
      List.filled_by(10, j => (j, if j == cut - 1 { 0 } else if j == 9 { cut } else { j + 1 }))
    }
    :cages => {
      var atoms = List.filled_by(8, j => j)
      rng.shuffle(edit atoms)
      List.filled_by(8, j => (j, (j + 1) % 8)) + atoms.chunks(2).map(two => (two[0], two[1]))
    }
  }
}

// Draws 300 molecules, and their copy in another order and with other measures.
fn Kind.draw(self, edit rng: Rng) -> (Text, Text) {
  var drawn = List.filled_by(300, i => {
    atoms = List.filled_by(11, j => {
      if self is :elements | :totals { "element{rng.below(4)}[a{i}_{j}]" } else { "a{i}_{j}" }
    })

    if self is :totals { return atoms }
    @bonds(edit rng).map(((j, k)) => "bond({atoms[j]} & {atoms[k]})")
  })

  base = shuffled(edit rng, edit drawn)
    .map(fact => if self is :explained { "toxic({fact})" } else { fact })

  target = shuffled(edit rng, edit drawn).join("\n").replace("element", "isotope")
  (base.join("\n"), target)
}

fn shuffled(edit rng: Rng, edit drawn: List<List<Text>>) -> List<Text> {
  rng.shuffle(edit drawn)
  for edit parts in drawn { rng.shuffle(edit parts) }
  drawn.map(parts => "molecule({parts.join(" & ")})")
}

fn main() -> u8 {
  var rng = random.new(1)
  passed = Call.all.flat_map(call => [
    is_quick("100 molecules", (molecules(100, "a"), molecules(100, "b")), call, 4400, 2s),
    is_quick("300 molecules", (molecules(300, "a"), molecules(300, "b")), call, 13_200, 6s),
  ])

  drawn = Kind.all.map(kind => is_quick("300 {kind}", kind.draw(edit rng), :rivals, none, 6s))
  if (passed + drawn).has(false) { 1 } else { 0 }
}
