// Hiring, delivering and returning machines, and what each does. Their rent is in purse.tests.
import ./game { Game }
import ./samples { game_in }
import ./transcript { burst, conditions_of, flood, machines_of, news_of, position_of, type_lines }

test "hires, returns and their refusals get one line each, and take no time" {
  var game = Game(12)
  form = `Name a side and drills, engine or pumps: "hire west drills" or "return w d".`
  expect type_lines(edit game, "hire w d") == ["West: Hired the drills."]
  expect type_lines(edit game, "hire w d") == ["West: Already hired."]
  expect type_lines(edit game, "return e d") == ["East: Not hired."]
  expect type_lines(edit game, "hire west") == [form]
  expect type_lines(edit game, "hire west horses") == [form]
  expect type_lines(edit game, "pump")
    == ["West: There's no water at the face.", "Give both orders again."]
  expect type_lines(edit game, "return w d") == ["West: Returned the drills."]

  printed = type_lines(edit game, "d")
  expect news_of(printed, :west) == ["Dug about 24 m.", "Struck granite."]
  expect game.weeks_worked == 1 and machines_of(printed, :west) is none
  expect printed.has("Purse: £2,000. Rent: £0 a week.")
}

test "a crew's last line lists its machines in the table's order" {
  var game = Game(12)
  printed = type_lines(edit game, "hire e p, hire e d, steer east 1 north, report")
  expect machines_of(printed, :east) == "drills (on the way), pumps (on the way)."
  expect machines_of(printed, :west) is none
}

test "a delivery ends its crew's news, and is only made once" {
  var game = Game(12)
  printed = type_lines(edit game, "hire w p, hire w d, r")
  expect printed[..3] == ["West: Rested.", "West: Delivered: drills, pumps.", "East: Rested."]
  expect machines_of(printed, :west) == "drills, pumps."
  expect news_of(type_lines(edit game, "r"), :west) == ["Rested."]
}

test "a machine that's returned and hired again has to be delivered again" {
  var game = Game(12)
  printed = type_lines(edit game, "hire w d, r, return w d, hire w d, report")
  expect machines_of(printed, :west) == "drills (on the way)."
}

test "no machine gets in or out past a fall or a flood" {
  var game = Game(78)
  fallen = type_lines(edit game, "d, d, d, d, hire w e, d, hire w p, d")
  expect news_of(fallen, :west).last_items(2) == [burst, flood]
  expect conditions_of(fallen, :west)[0].contains("Wagons take 0 loads") and game.west.water == 341
  expect machines_of(fallen, :west) == "engine, pumps (on the way)."
  expect type_lines(edit game, "return w e") == ["West: The rails are blocked."]

  flooded = type_lines(edit game, "l r, l r, l r")
  expect flooded.has("West: The fall is cleared.") and game.west.water == 383
  expect machines_of(flooded, :west) == "engine, pumps (on the way)."
  expect type_lines(edit game, "return w e") == ["West: The rails are blocked."]

  clear = type_lines(edit game, "pu r")
  expect news_of(clear, :west).last() == "Delivered: pumps."
  expect conditions_of(clear, :west)[0].contains("Wagons take 96 loads")
  expect clear.has("Purse: £1,680. Rent: £60 a week.")
  expect type_lines(edit game, "return w e") == ["West: Returned the engine."]
}

test "behind blocked rails, a machine can be hired, and returned while it's on its way" {
  var game = Game(78)
  expect type_lines(edit game, "d, d, d, d, d, d, return w p") == ["West: Not hired."]
  expect game.west.is_blocked()
  expect type_lines(edit game, "hire w p") == ["West: Hired the pumps."]
  expect type_lines(edit game, "l r, return w p") == ["West: Returned the pumps."]
}

test "the crew that breaks through gets no delivery that week" {
  (orders, deliveries) = each(("d r", ""), ("r d", "West: Delivered: engine."))
  var game = game_in(:sandstone)
  ending = type_lines(edit game, "d, d, d, s, ".repeat(6) + "d, hire w e, hire e e, {orders}")
  expect game.outcome() is some(:breakthrough(_))
  expect ending.filter(line => line.contains("Delivered")).join("\n") == deliveries
}

test "an engine doubles the wagons' loads" {
  (lines, wagons, purse) = each(
    ("d, d, d, hire e e, d, d", "Wagons take 96 loads, siding has 0 of 30.", 1960),
    ("d, d, d, d, d", "Wagons take 48 loads, siding has 12 of 30.", 2000),
  )
  var game = Game(92)
  printed = type_lines(edit game, lines)
  expect printed.has("East: Dug about 60 m.") and conditions_of(printed, :east)[0].ends_with(wagons)
  expect game.purse == purse
}

test "pumps lift nothing in the week of their delivery, and 120 barrels in the next" {
  var game = Game(7), by_hand = Game(7)
  third = type_lines(edit game, "d, d, hire east pumps, d")
  expect third.has("East: Delivered: pumps.") and game.east.water == 120

  fourth = type_lines(edit game, "d")
  expect news_of(fourth, :east)[..2] == ["Dug about 27 m.", "Wading cost a third of the week."]
  expect game.east.water == 107 and game.purse == 1920

  _ = type_lines(edit by_hand, "d, d, d, d")
  expect by_hand.east.water == 227
}

test "the crew that digs uphill may hire pumps, and pays for them with nothing to lift" {
  var game = Game(7)
  expect not game.west.is_downhill
  expect type_lines(edit game, "hire w p") == ["West: Hired the pumps."]
  expect type_lines(edit game, "r").has("West: Delivered: pumps.")

  printed = type_lines(edit game, "d r")
  expect machines_of(printed, :west) == "pumps."
  expect not conditions_of(printed, :west).any(line => line.starts_with("Water:"))
  expect printed.has("Purse: £1,920. Rent: £40 a week.")
}

test "drills double granite's pace, and leave more doubt even once they're returned" {
  var game = Game(12), by_hand = Game(12)
  first = type_lines(edit game, "hire west drills, r")
  expect news_of(first, :west) == ["Rested.", "Delivered: drills."]
  expect conditions_of(first, :west)[0].starts_with("In granite, 48 m a week.")
  expect machines_of(first, :west) == "drills." and first.has("Purse: £1,880. Rent: £120 a week.")

  expect type_lines(edit game, "d").has("West: Dug about 48 m.")
  third = type_lines(edit game, "d")
  expect third.has("West: Dug about 48 m.")
    and position_of(third, :west).ends_with("on the line (±0.9)")
  expect position_of(type_lines(edit by_hand, "d, d, d, d"), :west).ends_with("on the line (±0.5)")

  last = type_lines(edit game, "return w d, d")
  expect last.has("West: Dug about 24 m.")
    and position_of(last, :west).ends_with("on the line (±1.3)")
  expect machines_of(last, :west) is none and last.has("Purse: £1,640. Rent: £0 a week.")
}
