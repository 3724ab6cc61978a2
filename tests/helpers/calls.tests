// Maps one text onto another, and shows the answers in a form that's short enough to compare.

import analogy {
  Correspondence, Effort, Mapping, Match, Situation, Vocabulary, best_mapping, mappings,
}

pub fn mapped(
  base: Str,
  target: Str,
  vocabulary: Vocabulary = Vocabulary.new(),
  effort: Effort = Effort {},
) -> Mapping? {
  best_mapping(Situation.parse(base), Situation.parse(target), effort, vocabulary)
}

// This is for texts that must have a mapping.
pub fn best(
  base: Str,
  target: Str,
  vocabulary: Vocabulary = Vocabulary.new(),
  effort: Effort = Effort {},
) -> Mapping {
  mapped(base, target, vocabulary, effort) else panic("no mapping")
}

// Returns all the rivals, and checks that the first is the best mapping.
pub fn rivals(
  base: Str,
  target: Str,
  vocabulary: Vocabulary = Vocabulary.new(),
  effort: Effort = Effort {},
) -> List<Mapping> {
  found = mappings(Situation.parse(base), Situation.parse(target), 999, effort, vocabulary)
  expect best(base, target, vocabulary, effort) == found[0]
  found
}

// Shows paired things or measures, as in "a=x b=y".
pub fn paired(pairs: [Correspondence<Text>]) -> Text {
  pairs.map(pair => "{pair.base}={pair.target}").join(" ")
}

pub fn names(mapping: Mapping) -> Text { paired(mapping.things + mapping.measures) }

pub fn proposals(mapping: Mapping) -> List<Text> {
  mapping.conjectures.map(each => "{each.proposal}")
}

// Shows a mapping as its score, its things and its proposals.
pub fn shown(mapping: Mapping) -> Text {
  (["{mapping.score}:", paired(mapping.things)] + proposals(mapping)).join(" ")
}

// Shows each case of a ranking as its name and its score.
pub fn standings(ranking: [Match]) -> List<Text> {
  ranking.map(each => "{each.name} {each.mapping.score}")
}

// Returns what each paired thing and measure stands for, as the plain model takes it.
pub fn counterparts(mapping: Mapping) -> Map<Text, Text> {
  Map.of(mapping.things + mapping.measures, pair => (pair.base, pair.target))
}
