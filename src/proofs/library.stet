// What holds of the leading cases while a ranking is worked out.

part of library

spec fn is_in_order(leaders: [(Standing, Found)]) -> Bool {
  every j in 0..leaders.size {
    every i in 0..j { leaders[i].0 < leaders[j].0 }
  }
}

spec fn CaseLibrary.score_at(self, position: Int, target: Structure, effort: Effort) -> Int? {
  if not 0 <= position < @cases.size { return none }
  top_score(Sides { base: @cases.value_at(position).structure, target }, effort)
}

spec fn CaseLibrary.is_right(
  self,
  standing: Standing,
  found: Found,
  target: Structure,
  effort: Effort,
) -> Bool {
  0 <= standing.position < @cases.size
    and found.is_valid(Sides { base: @cases.value_at(standing.position).structure, target })
    and found.score == -standing.minus_score
    and found.score == @score_at(standing.position, target, effort)
}

// A case that has a score is among the leaders, or they're all ahead of it and there's no room.
spec fn is_placed(leaders: [(Standing, Found)], limit: Int, position: Int, score: Int?) -> Bool {
  points = score else return true
  any leader in leaders {
    leader.0.position == position and leader.0.minus_score == -points
  }
    or (leaders.size == limit and every leader in leaders {
      (leader.0.minus_score, leader.0.position) < (-points, position)
    })
}
