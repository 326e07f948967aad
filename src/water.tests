// What the player is told of a flood. How the water rises and falls is in heading.tests.
import ./samples { game_in }
import ./transcript { type_lines }

test "a flooded crew is told to line only while water is still coming in" {
  var game = game_in(:limestone)
  expect type_lines(edit game, "r d, ".repeat(5) + "r d")[0]
    == "East: Water covers the rails. Order pump, or line to stop it coming in."
  expect type_lines(edit game, "r l, r l, r d")[0] == "East: Water covers the rails. Order pump."
}
