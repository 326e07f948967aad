import random
import ./units { metre }

test "rounding widens the stated margin" {
  expect Estimate {}.stated() == Stated { value: 0, margin: 0 }
  expect Estimate { value: 1_240_000, margin: 100_000 }.stated() == Stated { value: 12, margin: 2 }
  expect Estimate { value: -1_260_000, margin: 1 }.stated() == Stated { value: -13, margin: 1 }
}

test "a survey removes four fifths of new doubt, and a quarter of old" (seed: u32) {
  var rng = random.new(seed)
  truth = each(-10, 0, 3, 10) * metre
  first = Estimate { margin: 10 * metre }.surveyed(truth, edit rng)
  second = first.surveyed(truth, edit rng)
  expect first.margin == 2 * metre
  expect second.margin == 1_500_000
  expect (second.value - truth).abs() <= second.margin
}

test "a survey doesn't give away where in its bounds the truth is" {
  var rng = random.new(1), errors = List<Int>()
  for _ in 0..200 {
    errors.push(Estimate { margin: 10 * metre }.surveyed(0, edit rng).value)
  }

  from = each(-2, -1, 0, 1) * metre
  expect errors.count(error => from <= error < from + metre) >= 30
}
