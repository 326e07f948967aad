// Whole games, with what's printed checked against the real passages.
import random
import ./haphazard { haphazard_orders, hire_haphazardly }
import ./heading { Order }
import ./mountain { Stretch }
import ./samples { game_in, game_just_out_of_earshot, game_near_breakthrough, mountain_of }
import ./transcript {
  before_report, burst, conditions_of, fault_warning, hire_everything, hires_ended, news_of,
  outlook_of, position_of, read_figure, read_offset, roof_of, type_lines,
}

fn expect_true_bounds(printed: [Text], side: Side, course: [Int]) {
  line = position_of(printed, side)
  words = line.words().list()
  expect (read_figure(words[1]) - course.size * 1_000_000).abs() <= read_figure(words[3])

  believed = read_offset(words[5..])
  expect (believed - (course.last() else 0)).abs() <= read_figure(words[words.size - 1])
}

test "under any orders, the printed reports tell the truth" (seed: u32) {
  hires = each(false, true)
  var game = Game(seed), rng = random.new(seed)
  orders = Order.all.map(order => order.name) + List.filled(20, Order.dig.name)
  loop {
    if hires { hire_haphazardly(edit game, edit rng) }
    line: Text = if rng.below(30) == 0 {
      "steer {Side.all[rng.below(2)].name} {rng.below(8)} {["north", "south"][rng.below(2)]}"
    } else {
      "{orders[rng.below(orders.size)]} {orders[rng.below(orders.size)]}"
    }

    if answer(edit game, line).is_last { break }

    printed = answer(edit game, "report").lines
    for side in Side.all {
      expect_true_bounds(printed, side, game.heading(side).passage.course)
    }

    expect printed.any(text => text.contains("HAVE PASSED")) == (game.overlap() > 0)

    gap = printed.first_where(text => text.starts_with("Left to dig")) else panic("no gap")
    words = gap.words().list()
    expect (read_figure(words[3]) + game.overlap() * 1_000_000).abs() <= read_figure(words[5])
  }

  expect game.weeks_worked <= game.deadline
}

test "mountain 7 plays as the README shows" {
  var game = Game(7)
  expect type_lines(edit game, "dig, dig survey").join("\n") == """
    West: Dug about 60 m.
    East: Surveyed. The face is on the line (±0.1). The doubt was ±0.1.

    == Week 3 of 35 ==
        W ===>..???????................???????.......??????.........<~ E
    West  120.1 m (±1.1) in, on the line (±0.7)
          In shale, 60 m a week. Wagons take 69 loads, siding has 0 of 30.
          Roof: 120 m is weak and unlined. It's safe for 2 weeks.
    East  40.0 m (±0.1) in, on the line (±0.1)
          In limestone, 40 m a week. Wagons take 65 loads, siding has 0 of 30.
          Water: 0 barrels at the face, 40 a week coming in. Slows at 100.
    Left to dig: 1639.9 m (±1.1).
    Purse: £2,000. Rent: £0 a week.
    Orders for west and east?
    """
}

test "the commission names the high portal, and places each suspect stretch from both ends" {
  high_portal = each(Side.all)
  mountain = mountain_of(:limestone, high_portal, [Stretch { from: 150, to: 350 }])
  told = opening(Game.under(mountain, 1), 1)
  expect told.has(
    "The {high_portal.name} portal is 36 m higher, so water will run down to that crew's face."
  )
  expect told.has("  150 to 350 m from the west (1450 to 1650 m from the east)")
}

test "a flooded crew is told to line only while water is still coming in" {
  var game = game_in(:limestone)
  expect type_lines(edit game, "r d, ".repeat(5) + "r d")[0]
    == "East: Water covers the rails. Order pump, or line to stop it coming in."
  expect type_lines(edit game, "r l, r l, r d")[0] == "East: Water covers the rails. Order pump."
}

test "the purse comes between what's left to dig and the hammers" {
  var game = game_near_breakthrough()
  [gap, purse, hammers, _] = type_lines(edit game, "report").last_items(4) else panic("no report")
  expect gap.starts_with("Left to dig")
    and purse.starts_with("Purse")
    and hammers.starts_with("HAMMERS")
}

test "the opening mentions the purse and hire, and help gives each machine's rent" {
  var game = Game(12)
  expect opening(game, 12)
    .has(`You have a purse of £2,000 for machines, out of your fee: "hire west drills".`)
  printed = type_lines(edit game, "help")
  for machine in Machine.all {
    expect printed.any(line => line.starts_with("  {machine.name.pad_end(8)}£{machine.rent}. "))
  }
}

test "a run gives each week's news under its number, and then one report" {
  var game = Game(12)
  printed = type_lines(edit game, "dig 3")
  expect before_report(printed, game).join("\n") == """
    -- Week 1 --
    West: Dug about 24 m.
    West: Struck granite.
    East: Dug about 37 m.
    East: Struck limestone.
    East: Struck granite.
    -- Week 2 --
    West: Dug about 24 m.
    East: Dug about 24 m.
    -- Week 3 --
    West: Dug about 24 m.
    East: Dug about 24 m.
    """
  expect printed.has("== Week 4 of 37 ==") and printed.has("Left to dig: 1642.5 m (±1.4).")
  expect position_of(printed, :west) == "West  72.2 m (±0.6) in, on the line (±0.3)"
}

test "drills that are delivered in a run work for the rest of it" {
  var game = Game(12)
  printed = type_lines(edit game, "hire w d, d r 3")
  expect news_of(printed, :west) == [
    "Dug about 24 m.", "Struck granite.", "Delivered: drills.", "Dug about 48 m.",
    "Dug about 48 m.",
  ]
  expect news_of(printed, :east) == ["Rested.", "Rested.", "Rested."]
  expect printed.has("Purse: £1,640. Rent: £120 a week.")
}

test "a run that's stopped by a refusal gives its first line" {
  var game = Game(7)
  printed = type_lines(edit game, "d, l r 3")
  expect printed.has("== Week 3 of 35 ==")
  expect before_report(printed, game) == [
    "-- Week 2 --",
    "West: Lined 60 m.",
    "East: Rested.",
    "West: There's no bad ground to line.",
    "Stopped after 1 of 3 weeks.",
  ]
}

test "the end of every hire stops a run, unless that was its last week anyway" {
  var game = Game(12), exact = Game(12)
  stopped = "Stopped after 8 of 10 weeks."
  printed = type_lines(edit game, "hire w d, hire e d, r 10")
  expect before_report(printed, game).last_items(5)
    == ["-- Week 8 --", "West: Rested.", "East: Rested.", hires_ended, stopped]
  expect printed.has("== Week 9 of 37 ==") and printed.has("Purse: £80. Rent: £0 a week.")
  expect type_lines(edit exact, "hire w d, hire e d, r 8")
    == printed.filter(line => line != stopped)
}

test "a run that can't begin changes nothing, and a count of 1 is the same as none" {
  var game = Game(12), plain = Game(12)
  expect type_lines(edit game, "pump 3")
    == ["West: There's no water at the face.", "Give both orders again."]
  for line in ["d 0", "d d 100", "d 99999999999999999999"] {
    expect type_lines(edit game, line) == ["Give a count of 1 to 99 weeks."]
  }

  expect type_lines(edit game, "p d 3") == ["Type pr to probe, or pu to pump."]
  for line in ["d -1", "3"] {
    expect type_lines(edit game, line)
      == [`Give an order for each crew, west first, as in "dig survey", or type help.`]
  }

  printed = type_lines(edit game, "d 1")
  expect printed == type_lines(edit plain, "d") and printed[0] == "West: Dug about 24 m."
}

test "the deadline ends a run, with no report and no word of stopping" {
  var game = Game(12)
  reply = answer(edit game, "r 99")
  news = List.filled_by(37, at => "-- Week {at + 1} --\nWest: Rested.\nEast: Rested.\n").join("")
  printed = reply.lines.join("\n")
  expect reply.is_last and printed.starts_with("{news}\n== OUT OF TIME ==")
  expect printed.contains("Your faces were 1800 m short")
  expect not printed.contains("Stopped") and not printed.contains("== Week")
}

test "a breakthrough ends a run, with no word of stopping" {
  var game = game_near_breakthrough()
  ending = type_lines(edit game, "d 5")
  expect ending[..4]
    == ["-- Week 33 --", "West: Dug about 16 m.", "", "== BREAKTHROUGH in week 33 of 37 =="]
  expect ending.has("  Your fee, in pounds      11,400")
  expect not ending.any(line => line.contains("Stopped"))
}

test "a run stops to show the geologist's warning, so no fault bursts without one" {
  var game = Game(78)
  for played in [4, 1] {
    printed = type_lines(edit game, "d 6")
    expect before_report(printed, game).last_items(2)
      == ["East: Dug about 24 m.", "Stopped after {played} of 6 weeks."]
    expect outlook_of(printed, :west) == [fault_warning] and not printed.has("West: {burst}")
  }

  // The week after the burst is both refused and warned of.
  last = type_lines(edit game, "d 6")
  expect last.has("West: {burst}") and outlook_of(last, :west) == [fault_warning]
  expect before_report(last, game).last_items(2) == [
    "West: A roof fall blocks the rails. Order line to clear it.",
    "Stopped after 1 of 6 weeks.",
  ]
}

test "a run that's stopped by the end of every hire doesn't try the next week" {
  var game = Game(7)
  printed = type_lines(edit game, "{hire_everything}, r 3, d r, l r 3")
  expect before_report(printed, game).last_items(2) == [hires_ended, "Stopped after 1 of 3 weeks."]
  expect type_lines(edit game, "l r")[0] == "West: There's no bad ground to line."
}

test "help explains the count, what stops a run, and what a roof's safe weeks cover" {
  var game = Game(12)
  printed = type_lines(edit game, "help")
  expect printed.any(line => line.starts_with("Add a count of 1 to 99"))
  for words in [
    "- the geologist has a warning",
    "- hammers are heard",
    "- a roof may fall",
    "covers only ground that's already open",
    "digging into weaker rock can shorten it",
  ] {
    expect printed.any(line => line.contains(words))
  }
}

test "a run stops at each report of hammers, so the crews can steer by them" {
  var game = game_just_out_of_earshot()
  faint = type_lines(edit game, "d 9")
  expect faint.has("== Week 31 of 34 ==")
  expect before_report(faint, game) == [
    "-- Week 30 --",
    "West: Dug about 24 m.",
    "East: Dug about 40 m.",
    "Stopped after 1 of 9 weeks.",
  ]
  expect faint.has("HAMMERS, faint. West hears them to the south, East to the north.")

  loud = type_lines(edit game, "steer west 1.5 south, steer east 1.5 north, d 9")
  expect loud[0] == "-- Week 31 --"
  expect before_report(loud, game).last() == "Stopped after 1 of 9 weeks."
  expect loud.has("HAMMERS, loud. Straight ahead, as near as the ear can tell.")

  ending = type_lines(edit game, "d 9")
  expect ending.has("== BREAKTHROUGH in week 32 of 34 ==")
  expect ending.has("  Your fee, in pounds       8,800")
  expect not ending.any(line => line.contains("Stopped"))
}

test "hammers don't stop a run in which neither crew digs" {
  var game = game_just_out_of_earshot()
  printed = type_lines(edit game, "d, s 2")
  for side in Side.all {
    expect news_of(printed, side).count(news => news.starts_with("Surveyed.")) == 2
  }

  expect printed.has("== Week 33 of 34 ==") and not printed.any(line => line.contains("Stopped"))
}

test "hammers stop a run in which either crew digs" {
  (orders, dug) = each(("r d", "East: Dug about 30 m."), ("d r", "West: Dug about 24 m."))
  var game = game_just_out_of_earshot()
  printed = type_lines(edit game, "d, {orders} 2")
  expect printed.has(dug) and printed.has("== Week 32 of 34 ==")
  expect before_report(printed, game).last() == "Stopped after 1 of 2 weeks."
  expect printed.any(line => line.starts_with("HAMMERS, clear."))
}

test "a run stops to show that a roof may fall, and only the next run can bring it down" {
  var game = Game(4), exact = Game(4)
  stopped = "Stopped after 4 of 9 weeks."
  warned = type_lines(edit game, "d r 9")
  expect news_of(warned, :west).filter(news => not news.starts_with("Struck"))
    == ["Dug about 60 m.", "Dug about 60 m.", "Dug about 60 m.", "Dug about 35 m."]
  expect before_report(warned, game).last() == stopped and warned.has("== Week 5 of 33 ==")
  expect roof_of(warned, :west) == "Roof: 198 m is weak and unlined. IT MAY FALL THIS WEEK."
  expect type_lines(edit exact, "d r 4") == warned.filter(line => line != stopped)

  fallen = type_lines(edit game, "d r 9")
  expect before_report(fallen, game) == [
    "-- Week 5 --",
    "West: Dug about 24 m.",
    "West: THE ROOF HAS FALLEN. The crew got out, but no wagon can get in.",
    "East: Rested.",
    "West: A roof fall blocks the rails. Order line to clear it.",
    "Stopped after 1 of 9 weeks.",
  ]
  expect type_lines(edit exact, "d r 9") == fallen
  expect type_lines(edit game, "l r")[0] == "West: Timbered part of the way through the fall."
}

test "a roof that may fall stops a resting crew's run, after any refusal" {
  var game = Game(7), refused = Game(7)
  printed = type_lines(edit game, "d, r 8")
  for side in Side.all {
    expect news_of(printed, side) == ["Rested.", "Rested.", "Rested."]
  }

  expect before_report(printed, game).last() == "Stopped after 3 of 8 weeks."
  expect printed.has("== Week 5 of 35 ==")
  expect roof_of(printed, :west) == "Roof: 60 m is weak and unlined. IT MAY FALL THIS WEEK."

  last = type_lines(edit refused, "d, r 2, r l 8")
  expect before_report(last, refused).last_items(2)
    == ["East: There's no bad ground to line.", "Stopped after 1 of 8 weeks."]
  expect last.has("== Week 5 of 35 ==") and roof_of(last, :west) == roof_of(printed, :west)
}

test "a roof that may fall doesn't stop the crew that's lining it" {
  var game = Game(27), by_hand = Game(27)
  printed = type_lines(edit game, "d r 4, r, l r 2")
  expect before_report(printed, game) == [
    "-- Week 6 --",
    "West: Lined 150 m.",
    "East: Rested.",
    "-- Week 7 --",
    "West: Lined 15 m.",
    "East: Rested.",
  ]
  expect roof_of(type_lines(edit by_hand, "d r 4, r, l r"), :west)
    == "Roof: 15 m is weak and unlined. IT MAY FALL THIS WEEK."
}

test "a roof that has already fallen doesn't stop a run" {
  var game = Game(4)
  printed = type_lines(edit game, "d r 4, d r, r 5")
  expect game.west.walls.has_fallen() and news_of(printed, :west).size == 5
}

test "a run stops when weaker rock cuts short the weeks that a roof was safe for" {
  var game = Game(37)
  expect roof_of(type_lines(edit game, "d, d, pr d, d pr, l d"), :east)
    == "Roof: 45 m is weak and unlined. It's safe for 3 weeks."

  printed = type_lines(edit game, "r d 3")
  expect news_of(printed, :east).filter(news => not news.starts_with("Struck"))
    == ["Dug about 38 m.", "Dug about 42 m."]
  expect before_report(printed, game).last() == "Stopped after 2 of 3 weeks."
  expect printed.has("== Week 8 of 34 ==")
  expect roof_of(printed, :east) == "Roof: 125 m is weak and unlined. IT MAY FALL THIS WEEK."
}

test "one barrel running out of the portal is singular, and none at the face is plural" {
  var game = Game(155), first_week = Game(306)
  printed = type_lines(edit game, "d, d, d, d l, d, d, d, d pr, d, d, d")
  expect news_of(printed, :east) == [
    "Dug about 46 m.",
    "Struck granite.",
    "Digging stopped early. The wagons and the siding were full.",
  ]
  one_barrel = "Water: 1 barrel a week, all running out of the portal."
  expect conditions_of(printed, :west).has(one_barrel)
  expect conditions_of(printed, :east)
    .has("Water: 0 barrels at the face, 20 a week coming in. Slows at 100.")
  expect conditions_of(type_lines(edit first_week, "d"), :east).has(one_barrel)
}

test "one barrel at the face is singular" {
  var game = Game(552)
  expect conditions_of(type_lines(edit game, "d, d"), :east)
    .has("Water: 1 barrel at the face, 41 a week coming in. Slows at 100.")
  expect news_of(type_lines(edit game, "r pu"), :east) == ["All hands worked the pumps."]
}

test "a thousand barrels are written with no comma" {
  var game = game_in(:limestone)
  printed = type_lines(edit game, "d 5, r 5")
  expect conditions_of(printed, :east)
    .has("Water: 1031 barrels at the face, 174 a week coming in. FLOODED.")
}

// A noun is singular exactly when it follows the number 1.
fn expect_agreement(line: Str) {
  words = line.words().list()
  for at in 1..words.size {
    count = words[at - 1].to_int() else continue
    noun = words[at].trim_chars(ascii_set(".,"))
    if count == 1 { expect not noun.ends_with("s") }
    if noun is "barrel" | "load" | "week" { expect count == 1 }
  }
}

test "every count that's printed agrees with its noun" {
  seed = u32(each(0..200))
  var game = Game(seed), rng = random.new(seed)
  while game.outcome() is none {
    orders = haphazard_orders(game, edit rng)
    printed = type_lines(edit game, "{orders.west.name} {orders.east.name}")
    for line in printed { expect_agreement(line) }
  }
}
