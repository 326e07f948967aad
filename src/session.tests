// Whole games, with what's printed checked against the real passages.
import random
import ./haphazard { haphazard_orders, hire_haphazardly }
import ./heading { Order }
import ./mountain { Stretch }
import ./samples { game_in, game_near_breakthrough, mountain_of }
import ./transcript { conditions_of, news_of, position_of, read_figure, read_offset, type_lines }

fn expect_true_bounds(printed: [Text], side: Side, course: [Int]) {
  line = position_of(printed, side)
  words = line.words().list()
  expect (read_figure(words[1]) - course.size * 1_000_000).abs() <= read_figure(words[3])

  believed = read_offset(words[5..])
  expect (believed - (course.last() else 0)).abs() <= read_figure(words[words.size - 1])
}

test "under any orders, the printed reports tell the truth" (seed: u32) {
  hires = each(false, true)
  var game = Game(seed), rng = random.new(seed)
  orders = Order.all.map(order => order.name) + List.filled(20, Order.dig.name)
  loop {
    if hires { hire_haphazardly(edit game, edit rng) }
    line: Text = if rng.below(30) == 0 {
      "steer {Side.all[rng.below(2)].name} {rng.below(8)} {["north", "south"][rng.below(2)]}"
    } else {
      "{orders[rng.below(orders.size)]} {orders[rng.below(orders.size)]}"
    }

    if answer(edit game, line).is_last { break }

    printed = answer(edit game, "report").lines
    for side in Side.all {
      expect_true_bounds(printed, side, game.heading(side).passage.course)
    }

    expect printed.any(text => text.contains("HAVE PASSED")) == (game.overlap() > 0)

    gap = printed.first_where(text => text.starts_with("Left to dig")) else panic("no gap")
    words = gap.words().list()
    expect (read_figure(words[3]) + game.overlap() * 1_000_000).abs() <= read_figure(words[5])
  }

  expect game.weeks_worked <= game.deadline
}

test "mountain 7 plays as the README shows" {
  var game = Game(7)
  expect type_lines(edit game, "dig, dig survey").join("\n") == """
    West: Dug about 60 m.
    East: Surveyed. The face is on the line (±0.1). The doubt was ±0.1.

    == Week 3 of 35 ==
        W ===>..???????................???????.......??????.........<~ E
    West  120.1 m (±1.1) in, on the line (±0.7)
          In shale, 60 m a week. Wagons take 69 loads, siding has 0 of 30.
          Roof: 120 m is weak and unlined. It's safe for 2 weeks.
    East  40.0 m (±0.1) in, on the line (±0.1)
          In limestone, 40 m a week. Wagons take 65 loads, siding has 0 of 30.
          Water: 0 barrels at the face, 40 a week coming in. Slows at 100.
    Left to dig: 1639.9 m (±1.1).
    Purse: £2,000. Rent: £0 a week.
    Orders for west and east?
    """
}

test "the commission names the high portal, and places each suspect stretch from both ends" {
  high_portal = each(Side.all)
  mountain = mountain_of(:limestone, high_portal, [Stretch { from: 150, to: 350 }])
  told = opening(Game.under(mountain, 1), 1)
  expect told.has(
    "The {high_portal.name} portal is 36 m higher, so water will run down to that crew's face."
  )
  expect told.has("  150 to 350 m from the west (1450 to 1650 m from the east)")
}

test "a flooded crew is told to line only while water is still coming in" {
  var game = game_in(:limestone)
  expect type_lines(edit game, "r d, ".repeat(5) + "r d")[0]
    == "East: Water covers the rails. Order pump, or line to stop it coming in."
  expect type_lines(edit game, "r l, r l, r d")[0] == "East: Water covers the rails. Order pump."
}

test "the purse comes between what's left to dig and the hammers" {
  var game = game_near_breakthrough()
  [gap, purse, hammers, _] = type_lines(edit game, "report").last_items(4) else panic("no report")
  expect gap.starts_with("Left to dig")
    and purse.starts_with("Purse")
    and hammers.starts_with("HAMMERS")
}

test "the opening mentions the purse and hire, and help gives each machine's rent" {
  var game = Game(12)
  expect opening(game, 12)
    .has(`You have a purse of £2,000 for machines, out of your fee: "hire west drills".`)
  printed = type_lines(edit game, "help")
  for machine in Machine.all {
    expect printed.any(line => line.starts_with("  {machine.name.pad_end(8)}£{machine.rent}. "))
  }
}

test "help explains the count, what stops a run, and what a roof's safe weeks cover" {
  var game = Game(12)
  printed = type_lines(edit game, "help")
  expect printed.any(line => line.starts_with("Add a count of 1 to 99"))
  for words in [
    "- the geologist has a warning",
    "- hammers are heard",
    "- a roof may fall",
    "covers only ground that's already open",
    "digging into weaker rock can shorten it",
  ] {
    expect printed.any(line => line.contains(words))
  }
}

test "one barrel running out of the portal is singular, and none at the face is plural" {
  var game = Game(155), first_week = Game(306)
  printed = type_lines(edit game, "d, d, d, d l, d, d, d, d pr, d, d, d")
  expect news_of(printed, :east) == [
    "Dug about 46 m.",
    "Struck granite.",
    "Digging stopped early. The wagons and the siding were full.",
  ]
  one_barrel = "Water: 1 barrel a week, all running out of the portal."
  expect conditions_of(printed, :west).has(one_barrel)
  expect conditions_of(printed, :east)
    .has("Water: 0 barrels at the face, 20 a week coming in. Slows at 100.")
  expect conditions_of(type_lines(edit first_week, "d"), :east).has(one_barrel)
}

test "one barrel at the face is singular" {
  var game = Game(552)
  expect conditions_of(type_lines(edit game, "d, d"), :east)
    .has("Water: 1 barrel at the face, 41 a week coming in. Slows at 100.")
  expect news_of(type_lines(edit game, "r pu"), :east) == ["All hands worked the pumps."]
}

test "a thousand barrels are written with no comma" {
  var game = game_in(:limestone)
  printed = type_lines(edit game, "d 5, r 5")
  expect conditions_of(printed, :east)
    .has("Water: 1031 barrels at the face, 174 a week coming in. FLOODED.")
}

// A noun is singular exactly when it follows the number 1.
fn expect_agreement(line: Str) {
  words = line.words().list()
  for at in 1..words.size {
    count = words[at - 1].to_int() else continue
    noun = words[at].trim_chars(ascii_set(".,"))
    if count == 1 { expect not noun.ends_with("s") }
    if noun is "barrel" | "load" | "week" { expect count == 1 }
  }
}

test "every count that's printed agrees with its noun" {
  seed = u32(each(0..200))
  var game = Game(seed), rng = random.new(seed)
  while game.outcome() is none {
    orders = haphazard_orders(game, edit rng)
    printed = type_lines(edit game, "{orders.west.name} {orders.east.name}")
    for line in printed { expect_agreement(line) }
  }
}
