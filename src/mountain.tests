import random

test "every fault lies where the geologist suspects one" (seed: u32) {
  var rng = random.new(seed)
  mountain = Mountain(edit rng)
  for at, rock in mountain.rocks {
    if rock == :fault {
      expect mountain.suspected_faults.any(stretch => stretch.from <= at < stretch.to)
    }
  }
}

test "every mountain has all four ordinary rocks" (seed: u32) {
  var rng = random.new(seed)
  mountain = Mountain(edit rng)
  expect Rock.all.all(rock => rock == :fault or mountain.rocks.has(rock))
}

test "the crews meet the same rocks in opposite orders" {
  var rng = random.new(1)
  mountain = Mountain(edit rng)
  from_west = List.filled_by(length, depth => mountain.rock_at(:west, depth))
  from_east = List.filled_by(length, depth => mountain.rock_at(:east, depth))
  expect from_west == mountain.rocks
  expect from_east == from_west.reversed()
}
