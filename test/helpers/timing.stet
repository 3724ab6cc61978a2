// Times a call for the scripts in test/.

import analogy { Mapping }

// Whether a call gives the right mapping within the limit. A busy machine can hold up one call, so
// it gets three tries.
pub fn is_right_in_time<E>(
  title: Str,
  limit: Duration,
  call: fn() -> Mapping fails E,
  is_right: fn(Mapping) -> Bool,
) -> Bool fails E {
  for _ in 0..3 {
    start = Clock.monotonic()
    mapping = call()
    elapsed = Clock.monotonic() - start
    Console.print("{title}: {elapsed.ms()} ms, score {mapping.score}, coverage {mapping.coverage}")
    if is_right(mapping) and elapsed < limit { return true }
  }

  false
}
