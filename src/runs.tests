// What a run plays and prints, and how a refusal, the purse or the ending stops it. The warnings
// that stop one are in run_warnings.tests.
import ./samples { game_near_breakthrough }
import ./session { answer }
import ./transcript {
  before_report, hire_everything, hires_ended, news_of, position_of, type_lines,
}

const both_rest = Orders { west: :rest, east: :rest }

test "a run plays the weeks that were asked for, as far as the deadline" {
  (count, played) = each((1, 1), (2, 2), (37, 37), (38, 37), (99, 37))
  var game = Game(12)
  run = play(edit game, both_rest, count)
  expect run.weeks.size == played and game.weeks_worked == played and run.refused is none
}

test "a run gives each week's news under its number, and then one report" {
  var game = Game(12)
  printed = type_lines(edit game, "dig 3")
  expect before_report(printed, game).join("\n") == """
    -- Week 1 --
    West: Dug about 24 m.
    West: Struck granite.
    East: Dug about 37 m.
    East: Struck limestone.
    East: Struck granite.
    -- Week 2 --
    West: Dug about 24 m.
    East: Dug about 24 m.
    -- Week 3 --
    West: Dug about 24 m.
    East: Dug about 24 m.
    """
  expect printed.has("== Week 4 of 37 ==") and printed.has("Left to dig: 1642.5 m (±1.4).")
  expect position_of(printed, :west) == "West  72.2 m (±0.6) in, on the line (±0.3)"
}

test "drills that are delivered in a run work for the rest of it" {
  var game = Game(12)
  printed = type_lines(edit game, "hire w d, d r 3")
  expect news_of(printed, :west) == [
    "Dug about 24 m.", "Struck granite.", "Delivered: drills.", "Dug about 48 m.",
    "Dug about 48 m.",
  ]
  expect news_of(printed, :east) == ["Rested.", "Rested.", "Rested."]
  expect printed.has("Purse: £1,640. Rent: £120 a week.")
}

test "a run that can't begin changes nothing, and a count of 1 is the same as none" {
  var game = Game(12), plain = Game(12)
  expect type_lines(edit game, "pump 3")
    == ["West: There's no water at the face.", "Give both orders again."]
  for line in ["d 0", "d d 100", "d 99999999999999999999"] {
    expect type_lines(edit game, line) == ["Give a count of 1 to 99 weeks."]
  }

  expect type_lines(edit game, "p d 3") == ["Type pr to probe, or pu to pump."]
  for line in ["d -1", "3"] {
    expect type_lines(edit game, line)
      == [`Give an order for each crew, west first, as in "dig survey", or type help.`]
  }

  printed = type_lines(edit game, "d 1")
  expect printed == type_lines(edit plain, "d") and printed[0] == "West: Dug about 24 m."
}

test "a refusal fails a run in its first week, and stops it in a later one" {
  var game = Game(7)
  orders = Orders { west: :line, east: :rest }
  expect play(edit game, orders, 3) fails Refused { side: :west, reason: :nothing_to_line }

  _ = game.play_week(Orders { west: :dig, east: :dig })
  run = play(edit game, orders, 3)
  expect run.first_week == 2 and run.weeks.size == 1
  expect run.refused == Refused { side: :west, reason: :nothing_to_line }
}

test "a run that's stopped by a refusal gives its first line" {
  var game = Game(7)
  printed = type_lines(edit game, "d, l r 3")
  expect printed.has("== Week 3 of 35 ==")
  expect before_report(printed, game) == [
    "-- Week 2 --",
    "West: Lined 60 m.",
    "East: Rested.",
    "West: There's no bad ground to line.",
    "Stopped after 1 of 3 weeks.",
  ]
}

test "a run stops after the week that ends every hire" {
  var game = Game(12)
  for side in Side.all { game.hire(side, :drills) }
  expect play(edit game, both_rest, 10).weeks.size == 8 and game.purse == 80
}

test "the end of every hire stops a run, unless that was its last week anyway" {
  var game = Game(12), exact = Game(12)
  stopped = "Stopped after 8 of 10 weeks."
  printed = type_lines(edit game, "hire w d, hire e d, r 10")
  expect before_report(printed, game).last_items(5)
    == ["-- Week 8 --", "West: Rested.", "East: Rested.", hires_ended, stopped]
  expect printed.has("== Week 9 of 37 ==") and printed.has("Purse: £80. Rent: £0 a week.")
  expect type_lines(edit exact, "hire w d, hire e d, r 8")
    == printed.filter(line => line != stopped)
}

test "a run that's stopped by the end of every hire doesn't try the next week" {
  var game = Game(7)
  printed = type_lines(edit game, "{hire_everything}, r 3, d r, l r 3")
  expect before_report(printed, game).last_items(2) == [hires_ended, "Stopped after 1 of 3 weeks."]
  expect type_lines(edit game, "l r")[0] == "West: There's no bad ground to line."
}

test "the deadline ends a run, with no report and no word of stopping" {
  var game = Game(12)
  reply = answer(edit game, "r 99")
  news = List.filled_by(37, at => "-- Week {at + 1} --\nWest: Rested.\nEast: Rested.\n").join("")
  printed = reply.lines.join("\n")
  expect reply.is_last and printed.starts_with("{news}\n== OUT OF TIME ==")
  expect printed.contains("Your faces were 1800 m short")
  expect not printed.contains("Stopped") and not printed.contains("== Week")
}

test "a breakthrough ends a run, with no word of stopping" {
  var game = game_near_breakthrough()
  ending = type_lines(edit game, "d 5")
  expect ending[..4]
    == ["-- Week 33 --", "West: Dug about 16 m.", "", "== BREAKTHROUGH in week 33 of 37 =="]
  expect ending.has("  Your fee, in pounds      11,400")
  expect not ending.any(line => line.contains("Stopped"))
}
