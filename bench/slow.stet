// Times the loads that README.md lists as slow.

import analogy { CaseLibrary, Situation, best_mapping }
import random { Rng }

fn timed<E>(title: Str, call: fn() fails E) fails E {
  start = Clock.monotonic()
  call()
  Console.print("{title}: {(Clock.monotonic() - start).ms()} ms")
}

fn time_mapping(title: Str, base_text: Str, target_text: Str) {
  (base, target) = (Situation.parse(base_text), Situation.parse(target_text))
  timed(title, () => { _ = best_mapping(base, target) else panic("no mapping") })
}

fn facts(count: Size, fact: fn(Int) -> Text) -> Text { List.filled_by(count, fact).join(" ") }

// Makes symmetric facts. Each member is named after its position among those of all the teams.
fn teams(count: Size, width: Size, member: fn(Int) -> Text) -> Text {
  facts(count, team => "team({List.filled_by(width, at => member(team * width + at)).join(" & ")})")
}

fn molecule(atom: Str) -> Text {
  "molecule({List.filled_by(10, j => "bond({atom}_{j + 1} & {atom}_{j / 3})").join(" & ")})"
}

fn links(edit rng: Rng) -> Situation {
  Situation.parse(List.filled_by(40, _ => "joined(t{rng.below(20)} & t{rng.below(20)})").join(" "))
}

fn time_copies(edit rng: Rng) {
  time_mapping(
    "a copy of 300 separate teams of 20",
    teams(300, 20, n => "a{n}"),
    teams(300, 20, n => "b{n}"),
  )

  measures = List.filled_by(6000, _ => rng.below(300))
  time_mapping(
    "  of quantities in 300 renamed measures",
    teams(300, 20, n => "size{measures[n]}[a{n}]"),
    teams(300, 20, n => "mass{measures[n]}[b{n}]"),
  )

  time_mapping(
    "a copy of 300 like molecules, with a further fact about each",
    facts(300, n => molecule("a{n}")),
    facts(300, n => "toxic({molecule("b{n}")})"),
  )
}

fn time_libraries(edit rng: Rng) {
  var plain = CaseLibrary.new(), linked = CaseLibrary.new()
  case = Situation.parse("p(a)")
  for number in 0..30_000 { plain.add("{number}", case) }
  timed("replacing each of 30,000 cases", () => {
    for number in 0..30_000 {
      _ = plain.remove("{number}")
      plain.add("{number}", case)
    }
  })

  for number in 0..10_000 { linked.add("{number}", links(edit rng)) }
  target = links(edit rng)
  timed("ranking 10,000 cases of 40 links", () => { _ = linked.rank(target, 5) })
}

fn main() {
  var rng = random.new(1)
  time_copies(edit rng)
  for width in [2, 8] {
    drawn = List.filled_by(2000 * width, _ => rng.below(4000 * width))
    time_mapping(
      "1,000 teams of {width} that seldom overlap, onto as many others",
      teams(1000, width, n => "a{drawn[n]}"),
      teams(1000, width, n => "b{drawn[1000 * width + n]}"),
    )
  }

  time_mapping(
    "10,000 facts in different relations about one thing",
    facts(10_000, n => "gene{n}(ann)"),
    facts(10_000, n => "gene{n}(bo)"),
  )

  time_libraries(edit rng)
}
