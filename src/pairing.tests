type Few = Int where 0 <= it < 4
type Step = add(Few, Few) | truncate(Few)

test "a pairing agrees with a plain list" (steps: List<Step>) {
  var pairing = Pairing.new(4, 4), model = List<Pair>()
  for step in steps {
    match step {
      :add(base, target) => {
        pair = Pair { base, target }
        if model.all(other => other.base != base and other.target != target) { model.push(pair) }
        was_added = pairing.add(pair)
        expect was_added == model.has(pair)
      }
      :truncate(size) => {
        model.truncate(size)
        pairing.truncate(model.size)
      }
    }

    expect pairing.pairs == model
    for id in 0..4 {
      expect pairing.target_of(id) == model.first_where(pair => pair.base == id)?.target
      expect pairing.has_target(id) == model.any(pair => pair.target == id)
    }
  }
}
