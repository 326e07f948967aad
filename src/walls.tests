import random

fn Walls.open(edit self, rock: Rock, metres: Int) {
  for _ in 0..metres { @expose(rock) }
}

test "shale stands for as long as promised, and falls in the end" (seed: u32) {
  var rng = random.new(seed), walls = Walls()
  walls.open(:shale, 10)
  for promised in [4, 3, 2, 1] {
    expect walls.safe_weeks() == promised
    expect not walls.weather(edit rng)
  }

  expect not walls.weather(edit rng, is_propped: true)
  for _ in 0..60 { _ = walls.weather(edit rng) }
  expect walls.has_fallen()
}

test "sound rock and lined rock never fall" (seed: u32) {
  var rng = random.new(seed), walls = Walls()
  walls.open(:granite, 100)
  walls.open(:shale, 100)
  expect walls.line() == 100
  for _ in 0..60 { expect not walls.weather(edit rng) }
}

test "the ground that will fall soonest is lined first" {
  var walls = Walls()
  walls.open(:shale, 150)
  walls.open(:fault, 30)
  expect walls.safe_weeks() == 2
  expect walls.line() == 150
  expect walls.safe_weeks() == 4 and walls.weak_metres() == 30
}
