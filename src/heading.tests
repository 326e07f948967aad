import random

// A west heading by itself, in a mountain of one rock.
data Works { mountain: Mountain, heading: Heading }

fn Works.new(rock: Rock, is_downhill: Bool = false, seed: u32 = 1) -> Works {
  high_portal: Side = if is_downhill { :west } else { :east }
  mountain = Mountain { rocks: List.filled(length, rock), high_portal }
  Works { heading: Heading(:west, mountain, random.new(seed)), mountain }
}

fn Works.week(edit self, order: Order) -> List<Event> { @heading.work(order, @mountain, []) }

test "the rock sets the pace" {
  (rock, metres) = each((Rock.granite, 24), (:limestone, 40), (:sandstone, 48), (:shale, 60))
  var works = Works(rock)
  expect works.week(:dig) == [:dug(metres), :entered(rock)]
}

test "the pace changes where the band does" {
  var works = Works(:sandstone)
  for at in 0..12 { works.mountain.rocks[at] = :granite }
  expect works.week(:dig) == [:dug(12 + 24), :entered(:granite), :entered(:sandstone)]
}

test "a long haul fills the siding and stops the digging, until a quiet week clears it" {
  var works = Works(:sandstone)
  while not works.week(:dig).has(:siding_filled) {}
  expect works.heading.rubble == 30

  wagons = works.heading.haulage()
  expect wagons < 48
  expect works.week(:dig) == [:dug(wagons), :siding_filled]

  _ = works.week(each(:survey, :rest))
  expect works.heading.rubble == 0
  expect works.week(:dig) == [:dug(48)]
}

test "digging stops on touching the other passage" {
  var works = Works(:sandstone)
  _ = works.heading.work(:dig, works.mountain, List.filled(length - 7, 0))
  expect works.heading.depth() == 7
}

test "digging stops at the far side of the mountain" {
  var works = Works(:granite)
  for _ in 0..75 { _ = works.week(:dig) }
  expect works.week(:dig) == [:dug(0), :reached_daylight]
}
