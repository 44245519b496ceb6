import ./sketch { sketch }

// The total goes from 0 dB to 2 dB.
fn check_writes(writes: Str) {
  check(sketch("a\nb < a"), sketch(writes), sketch("a\nb < a"), sketch("a:9\nb < a:-7"), ["a", "b"])
}

test "a path may be from 3 dB below its lower total up to its higher one" {
  expect check_writes("a:2\nb < a:-3") succeeds
  expect check_writes("b:-1 < a:-2.01") fails Stray { total: -3.01, .. }
  expect check_writes("a:2.01") fails Stray { total: 2.01, .. }
}

test "a write doesn't make up for another until it has landed" {
  expect check_writes("a:9\nb < a:-7") fails Stray { total: -7, .. }
}
