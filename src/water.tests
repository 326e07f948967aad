// What the player is told of a flood. How the water rises and falls is in heading.tests.
import ./game { Game }
import ./samples { game_in }
import ./transcript { conditions_of, type_lines }

test "a flooded crew is told to line only while water is still coming in" {
  var game = game_in(:limestone)
  expect type_lines(edit game, "r d, ".repeat(5) + "r d")[0]
    == "East: Water covers the rails. Order pump, or line to stop it coming in."
  expect type_lines(edit game, "r l, r l, r d")[0] == "East: Water covers the rails. Order pump."
}

test "behind both a fall and a flood, the refusal names the fall, and each needs its own order" {
  var game = Game(78)
  three_weeks = "BLOCKED by a fall, which needs 3 weeks of lining."
  expect conditions_of(type_lines(edit game, "d 4, d, d"), :west).last_items(2)
    == [three_weeks, "Water: 341 barrels at the face, 81 a week coming in. FLOODED."]
  expect type_lines(edit game, "d r")[0]
    == "West: A roof fall blocks the rails. Order line to clear it."

  expect conditions_of(type_lines(edit game, "pu r"), :west).last_items(2)
    == [three_weeks, "Water: 22 barrels at the face, 81 a week coming in. Slows at 100."]
  expect conditions_of(type_lines(edit game, "l r, l r"), :west).last_items(2) == [
    "BLOCKED by a fall, which needs 1 week of lining.",
    "Water: 104 barrels at the face, 81 a week coming in. Floods at 250.",
  ]
}
