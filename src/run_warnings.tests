// The three warnings that stop a run: the geologist's, the hammers and a roof that may fall.
import ./game { Game, Orders }
import ./mountain { Side, Stretch, length }
import ./runs { play }
import ./samples { game_just_out_of_earshot, mountain_of }
import ./transcript {
  before_report, burst, fault_warning, news_of, outlook_of, roof_of, type_lines,
}

const both_dig = Orders { west: :dig, east: :dig }

// All granite, with a false alarm that one crew is warned of after two weeks of digging.
fn game_with_suspect_rock(side: Side) -> Game {
  from = if side == :west { 100 } else { length - 300 }
  Game.under(mountain_of(:granite, suspected_faults: [Stretch { from, to: from + 200 }]), 1)
}

test "a crew digs under the geologist's warning only in a run's first week" {
  var game = game_with_suspect_rock(each(Side.all))
  expect play(edit game, both_dig, 9).weeks.size == 2
  expect play(edit game, both_dig, 9).weeks.size == 1

  _ = game.play_week(Orders { west: :probe, east: :probe })
  expect play(edit game, both_dig, 9).weeks.size == 9
}

test "a warning to a crew that isn't digging doesn't stop a run" {
  (side, orders) = each(
    (Side.west, Orders { west: :survey, east: :dig }),
    (Side.east, Orders { west: :dig, east: :rest }),
  )
  var game = game_with_suspect_rock(side)
  _ = play(edit game, both_dig, 2)
  expect play(edit game, orders, 9).weeks.size == 9
}

test "a run stops to show the geologist's warning, so no fault bursts without one" {
  var game = Game(78)
  for played in [4, 1] {
    printed = type_lines(edit game, "d 6")
    expect before_report(printed, game).last_items(2)
      == ["East: Dug about 24 m.", "Stopped after {played} of 6 weeks."]
    expect outlook_of(printed, :west) == [fault_warning] and not printed.has("West: {burst}")
  }

  // The week after the burst is both refused and warned of.
  last = type_lines(edit game, "d 6")
  expect last.has("West: {burst}") and outlook_of(last, :west) == [fault_warning]
  expect before_report(last, game).last_items(2) == [
    "West: A roof fall blocks the rails. Order line to clear it.",
    "Stopped after 1 of 6 weeks.",
  ]
}

test "a run stops at each report of hammers, so the crews can steer by them" {
  var game = game_just_out_of_earshot()
  faint = type_lines(edit game, "d 9")
  expect faint.has("== Week 31 of 34 ==")
  expect before_report(faint, game) == [
    "-- Week 30 --",
    "West: Dug about 24 m.",
    "East: Dug about 40 m.",
    "Stopped after 1 of 9 weeks.",
  ]
  expect faint.has("HAMMERS, faint. West hears them to the south, East to the north.")

  loud = type_lines(edit game, "steer west 1.5 south, steer east 1.5 north, d 9")
  expect loud[0] == "-- Week 31 --"
  expect before_report(loud, game).last() == "Stopped after 1 of 9 weeks."
  expect loud.has("HAMMERS, loud. Straight ahead, as near as the ear can tell.")

  ending = type_lines(edit game, "d 9")
  expect ending.has("== BREAKTHROUGH in week 32 of 34 ==")
  expect ending.has("  Your fee, in pounds       8,800")
  expect not ending.any(line => line.contains("Stopped"))
}

test "hammers don't stop a run in which neither crew digs" {
  var game = game_just_out_of_earshot()
  printed = type_lines(edit game, "d, s 2")
  for side in Side.all {
    expect news_of(printed, side).count(news => news.starts_with("Surveyed.")) == 2
  }

  expect printed.has("== Week 33 of 34 ==") and not printed.any(line => line.contains("Stopped"))
}

test "hammers stop a run in which either crew digs" {
  (orders, dug) = each(("r d", "East: Dug about 30 m."), ("d r", "West: Dug about 24 m."))
  var game = game_just_out_of_earshot()
  printed = type_lines(edit game, "d, {orders} 2")
  expect printed.has(dug) and printed.has("== Week 32 of 34 ==")
  expect before_report(printed, game).last() == "Stopped after 1 of 2 weeks."
  expect printed.any(line => line.starts_with("HAMMERS, clear."))
}

test "a run stops to show that a roof may fall, and only the next run can bring it down" {
  var game = Game(4), exact = Game(4)
  stopped = "Stopped after 4 of 9 weeks."
  warned = type_lines(edit game, "d r 9")
  expect news_of(warned, :west).filter(news => not news.starts_with("Struck"))
    == ["Dug about 60 m.", "Dug about 60 m.", "Dug about 60 m.", "Dug about 35 m."]
  expect before_report(warned, game).last() == stopped and warned.has("== Week 5 of 33 ==")
  expect roof_of(warned, :west) == "Roof: 198 m is weak and unlined. IT MAY FALL THIS WEEK."
  expect type_lines(edit exact, "d r 4") == warned.filter(line => line != stopped)

  fallen = type_lines(edit game, "d r 9")
  expect before_report(fallen, game) == [
    "-- Week 5 --",
    "West: Dug about 24 m.",
    "West: THE ROOF HAS FALLEN. The crew got out, but no wagon can get in.",
    "East: Rested.",
    "West: A roof fall blocks the rails. Order line to clear it.",
    "Stopped after 1 of 9 weeks.",
  ]
  expect type_lines(edit exact, "d r 9") == fallen
  expect type_lines(edit game, "l r")[0] == "West: Timbered part of the way through the fall."
}

test "a roof that may fall stops a resting crew's run, after any refusal" {
  var game = Game(7), refused = Game(7)
  printed = type_lines(edit game, "d, r 8")
  for side in Side.all {
    expect news_of(printed, side) == ["Rested.", "Rested.", "Rested."]
  }

  expect before_report(printed, game).last() == "Stopped after 3 of 8 weeks."
  expect printed.has("== Week 5 of 35 ==")
  expect roof_of(printed, :west) == "Roof: 60 m is weak and unlined. IT MAY FALL THIS WEEK."

  last = type_lines(edit refused, "d, r 2, r l 8")
  expect before_report(last, refused).last_items(2)
    == ["East: There's no bad ground to line.", "Stopped after 1 of 8 weeks."]
  expect last.has("== Week 5 of 35 ==") and roof_of(last, :west) == roof_of(printed, :west)
}

test "a roof that may fall doesn't stop the crew that's lining it" {
  var game = Game(27), by_hand = Game(27)
  printed = type_lines(edit game, "d r 4, r, l r 2")
  expect before_report(printed, game) == [
    "-- Week 6 --",
    "West: Lined 150 m.",
    "East: Rested.",
    "-- Week 7 --",
    "West: Lined 15 m.",
    "East: Rested.",
  ]
  expect roof_of(type_lines(edit by_hand, "d r 4, r, l r"), :west)
    == "Roof: 15 m is weak and unlined. IT MAY FALL THIS WEEK."
}

test "a roof that has already fallen doesn't stop a run" {
  var game = Game(4)
  printed = type_lines(edit game, "d r 4, d r, r 5")
  expect game.west.walls.has_fallen() and news_of(printed, :west).size == 5
}

test "a run stops when weaker rock cuts short the weeks that a roof was safe for" {
  var game = Game(37)
  expect roof_of(type_lines(edit game, "d, d, pr d, d pr, l d"), :east)
    == "Roof: 45 m is weak and unlined. It's safe for 3 weeks."

  printed = type_lines(edit game, "r d 3")
  expect news_of(printed, :east).filter(news => not news.starts_with("Struck"))
    == ["Dug about 38 m.", "Dug about 42 m."]
  expect before_report(printed, game).last() == "Stopped after 2 of 3 weeks."
  expect printed.has("== Week 8 of 34 ==")
  expect roof_of(printed, :east) == "Roof: 125 m is weak and unlined. IT MAY FALL THIS WEEK."
}
