// The rent that each week takes, and what happens when the purse runs short.
import ./game { Game }
import ./samples { game_in, game_near_breakthrough }
import ./transcript { hire_everything, hires_ended, machines_of, news_of, type_lines }

test "every hire ends when the purse runs short, and what's left can be spent to the last pound" {
  var game = Game(12)
  expect type_lines(edit game, "{hire_everything}, r, r, r, r")
    .has("Purse: £560. Rent: £360 a week.")
  fifth = type_lines(edit game, "r")
  expect fifth.has(hires_ended) and fifth.has("Purse: £200. Rent: £0 a week.")

  expect type_lines(edit game, "hire w d") == ["West: Hired the drills."]
  expect type_lines(edit game, "hire e d") == ["East: The purse can't pay for that."]
  expect type_lines(edit game, "hire w p") == ["West: Hired the pumps."]
  expect type_lines(edit game, "hire e p") == ["East: Hired the pumps."]
  expect type_lines(edit game, "hire w e") == ["West: The purse can't pay for that."]
  expect type_lines(edit game, "hire w d") == ["West: Already hired."]

  last = type_lines(edit game, "r")
  expect last[..6] == [
    "West: Rested.",
    "West: Delivered: drills, pumps.",
    "East: Rested.",
    "East: Delivered: pumps.",
    hires_ended,
    "",
  ]
  expect last.has("Purse: £0. Rent: £0 a week.")
  expect not type_lines(edit game, "r").has(hires_ended)
}

test "the hires go on while the purse holds exactly the rent" {
  var game = Game(12)
  printed = type_lines(edit game, "hire w d, hire w p, hire e p" + ", r".repeat(9))
  expect printed.has("Purse: £200. Rent: £200 a week.") and not printed.has(hires_ended)
}

test "a short purse ends a hire even behind blocked rails" {
  var game = Game(78)
  printed = type_lines(edit game, "d, d, d, d, {hire_everything}, d, d, r, r, r")
  expect game.west.is_blocked() and printed.has(hires_ended)
  expect machines_of(printed, :west) is none
}

test "a short purse isn't news once time has run out" {
  var game = Game(12)
  ending =
    type_lines(edit game, "r, ".repeat(game.deadline - 5) + "{hire_everything}, r, r, r, r, r")
  expect game.purse == 200 and ending.has("== OUT OF TIME ==") and not ending.has(hires_ended)
}

test "a short purse isn't news after the breakthrough, whichever crew makes it" {
  var game = game_in(:sandstone)
  _ = type_lines(edit game, "d, hire w p, hire e p, d, d, s, " + "d, d, d, s, ".repeat(5) + "d")
  ending = type_lines(edit game, each("d r", "r d"))
  expect ending.has("  Machines hired           -2,000") and not ending.has(hires_ended)
}

test "the week of the breakthrough is charged to both crews, and the fee is docked" {
  (last_lines, rent, fee) = each(("hire east drills, d", "-120", "11,280"), ("d", "   0", "11,400"))
  var game = game_near_breakthrough()
  ending = type_lines(edit game, last_lines)
  expect game.weeks_worked == 33 and news_of(ending, :east) == []
  expect ending.join("\n")
    .contains("  Machines hired             {rent}\n  Your fee, in pounds      {fee}\n")
}
