import random
import ./samples { mountain_of }

// A west heading by itself, in a mountain of one rock.
data Works { mountain: Mountain, heading: Heading }

fn Works.new(rock: Rock, is_downhill: Bool = false, seed: u32 = 1) -> Works {
  mountain = mountain_of(rock, high_portal: if is_downhill { :west } else { :east })
  Works { heading: Heading(:west, mountain, random.new(seed)), mountain }
}

fn Works.week(edit self, order: Order, other: [Micrometres] = []) -> List<Event> {
  if @heading.refusal(order) is some(reason) { fail reason }
  @heading.work(order, @mountain, Known { west: @heading.known_depth(), east: other.size }, other)
}

fn Works.install(edit self, machine: Machine) { @heading.machines.set(machine, :delivered) }

test "the rock sets the pace" {
  (rock, metres) = each((Rock.granite, 24), (:limestone, 40), (:sandstone, 48), (:shale, 60))
  var works = Works(rock)
  expect works.week(:dig) == [:dug(metres), :entered(rock)]
}

test "the pace changes where the band does" {
  var works = Works(:sandstone)
  for at in 0..12 { works.mountain.rocks[at] = :granite }
  expect works.week(:dig) == [:dug(12 + 24), :entered(:granite), :entered(:sandstone)]
}

test "a long haul fills the siding and stops the digging, until a quiet week clears it" {
  var works = Works(:sandstone)
  while not works.week(:dig).has(:siding_filled) {}
  expect works.heading.rubble == 30

  wagons = works.heading.haulage()
  expect wagons < 48
  expect works.week(:dig) == [:dug(wagons), :siding_filled]

  _ = works.week(each(:survey, :rest))
  expect works.heading.rubble == 0
  expect works.week(:dig) == [:dug(48)]
}

test "digging stops on touching the other passage" {
  var works = Works(:sandstone)
  _ = works.week(:dig, List.filled(length - 7, 0))
  expect works.heading.depth() == 7
}

test "digging stops at the far side of the mountain" {
  var works = Works(:granite)
  for _ in 0..75 { _ = works.week(:dig) }
  expect works.week(:dig) == [:dug(0), :reached_daylight]
}

test "a fall stops the wagons and the digging, until three weeks of lining clear it" (seed: u32) {
  var works = Works(:shale, seed: seed)
  while not works.week(:dig).has(:roof_fell) {}
  hauled = works.heading.hauled
  for _ in 0..2 {
    expect works.week(:line) == [:worked_at_fall]
    expect works.week(:dig) fails :fallen
  }

  expect works.week(:line).has(:cleared_fall)
  expect works.heading.hauled == hauled
  expect works.week(:dig) succeeds
}

test "water runs to a downhill face, and away from an uphill one" {
  var downhill = Works(:limestone, true), uphill = Works(:limestone)
  for barrels in [0, 40, 120] {
    expect downhill.week(:dig) == uphill.week(:dig)
    expect downhill.heading.water == barrels and uphill.heading.water == 0
  }

  expect downhill.week(:dig) == [:dug(27), :waded]
  expect uphill.week(:pump) fails :nothing_to_pump
}

test "a flood stops the digging until it's pumped out, and lining keeps it out" {
  var works = Works(:limestone, true)
  while not works.week(:dig).has(:flooded) {}
  expect works.heading.haulage() == 0
  expect works.week(each(:dig, :survey)) fails :still_flooding

  while works.heading.walls.needs_work() { _ = works.week(:line) }
  expect works.week(:dig) fails :flooded
  _ = works.week(:pump)
  _ = works.week(:rest)
  expect works.heading.water == 0
  expect works.week(:dig) == [:dug(40)]
}

test "a week at the pumps is news of its own" {
  var works = Works(:sandstone, true)
  works.heading.water = 1
  expect works.week(:pump) == [:pumped]
}

fn works_with_fault(from: Int) -> Works {
  var works = Works(:sandstone, true)
  for at in from..from + 30 { works.mountain.rocks[at] = :fault }
  works
}

test "an unprobed fault brings down the roof, and floods a low face" {
  var works = works_with_fault(10)
  expect works.week(:dig) == [:dug(11), :entered(:sandstone), :entered(:fault), :burst, :flooded]
  expect works.week(each(:dig, :probe)) fails :fallen
}

test "a probe shows the bands ahead" {
  var works = works_with_fault(10)
  core: List<Band> = [
    Band { rock: :sandstone, metres: 10 },
    Band { rock: :fault, metres: 30 },
    Band { rock: :sandstone, metres: 210 },
  ]
  expect works.week(:probe) == [:probed(core)]
}

test "a probe tames a fault only if it reaches it" {
  (from, bursts) = each((249, false), (250, true))
  var works = works_with_fault(from), events = works.week(:probe)
  while not events.has(:entered(:fault)) { events = works.week(:dig) }
  expect events.has(:burst) == bursts
}

test "a probe finds the other passage only when it's alongside" {
  var works = Works(:granite)
  expect works.week(:probe, List.filled(length - 1, -7_000_000)).size == 1
  expect works.week(:probe, List.filled(length, -7_000_000)).has(:found_passage(-7_000_000))
}

test "no roof falls after the breakthrough" (seed: u32) {
  var works = Works(:shale, seed: seed)
  for order in [Order.dig, :rest, :rest, :rest] { _ = works.week(order) }
  expect works.heading.walls.safe_weeks() == 0
  expect works.week(:dig, List.filled(length - 70, 0)) == [:dug(10)]
}

test "wagons take less from further in, and less when they have to climb" {
  (is_downhill, at_portal, further_in) = each((false, 83, 41), (true, 70, 35))
  var works = Works(:granite, is_downhill)
  expect works.heading.haulage() == at_portal
  for _ in 0..25 { _ = works.week(:dig) }
  expect works.heading.haulage() == further_in
}

test "100 barrels slow the digging, and 99 don't" {
  (water, metres) = each((99, 48), (100, 32))
  var works = Works(:sandstone, true)
  works.heading.water = water
  expect works.week(:dig).has(:dug(metres))
}

test "a flood is news only in the week that it reaches 250 barrels" {
  (water, is_news) = each((209, false), (210, true), (250, false))
  var works = Works(:limestone, true)
  for _ in 0..2 { _ = works.week(:dig) }
  works.heading.water = water
  expect works.week(:rest).has(:flooded) == is_news
  expect works.heading.water == water + 40
}

test "an overdue roof has an even chance of falling, under any order but line" {
  order = each(Order.all)
  var falls = 0
  for seed in 0..200 {
    var works = Works(:shale, true, u32(seed))
    for earlier in [Order.dig, :rest, :rest, :rest] { _ = works.week(earlier) }
    works.heading.water = 1
    if works.week(order).has(:roof_fell) { falls += 1 }
  }

  expect if order == :line { falls == 0 } else { 80 <= falls <= 120 }
}

test "nothing is delivered after the breakthrough" {
  var works = Works(:sandstone)
  works.heading.hire(:engine)
  expect works.week(:dig, List.filled(length - 7, 0)) == [:dug(7), :entered(:sandstone)]
}

test "pumps work under any order, even behind a fall and a flood" {
  (order, lifted) = each((Order.rest, 160), (:line, 160), (:pump, 520))
  var works = Works(:sandstone, true)
  works.install(:pumps)
  works.heading.walls.fall()
  works.heading.water = 1000
  _ = works.week(order)
  expect works.heading.water == 1000 - lifted
}

test "an engine keeps a long haul from filling the siding" {
  var works = Works(:sandstone)
  while not works.week(:dig).has(:siding_filled) {}
  wagons = works.heading.haulage()
  works.heading.hire(:engine)
  expect works.week(:dig) == [:dug(wagons), :siding_filled, :delivered([:engine])]
  expect works.heading.haulage() == 70
  expect works.week(:dig) == [:dug(48)] and works.heading.rubble == 30 + 48 - 70
}

test "drills speed three kinds of rock, and shake the sights in all five" {
  (rock, metres) =
    each((Rock.granite, 48), (:limestone, 54), (:sandstone, 60), (:shale, 60), (:fault, 30))
  var works = Works(rock)
  works.install(:drills)
  _ = works.week(:probe)
  expect works.week(:dig) == [:dug(metres), :entered(rock)]
  expect works.heading.passage.fix.offset.margin == 180 * metres * (metres + 1) / 2
}
