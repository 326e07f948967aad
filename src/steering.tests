// What the player is told of a crew's aim.
import ./game { Game }
import ./samples { game_in }
import ./transcript { conditions_of, position_of, read_offset, type_lines }

test "a steer is answered with that crew's new aim" {
  var game = game_in(:granite)
  expect type_lines(edit game, "steer west 2.5 north")
    == ["West: Steering for 2.5 m north of the line."]
  expect type_lines(edit game, "steer east 1 south")
    == ["East: Steering for 1.0 m south of the line."]
  expect type_lines(edit game, "steer east plan") == ["East: Steering for the planned line."]
}

test "a crew that has reached its aim is given the same figure for both" {
  var game = game_in(:granite)
  printed = type_lines(edit game, "steer west 0.29 north, dig").join("\n")
  expect printed.contains(" in, 0.3 m north of the line")
  expect printed.contains("Steering for 0.3 m north of the line.")
}

test "the aim that's printed is the position that's printed, plus the steer" (
  seed: u32,
  tenths: u8,
) {
  (bearing, sign) = each(("north", 1), ("south", -1))
  var game = game_in(:sandstone, seed)
  printed = type_lines(edit game, "dig, ".repeat(6) + "survey")
  position = position_of(printed, :west)
  steered = type_lines(edit game, "steer west {tenths / 10}.{tenths % 10} {bearing}")
  expect read_offset(steered[0].words().list()[3..])
    == read_offset(position.words().list()[5..]) + sign * Int(tenths) * 100_000
  expect not steered[0].contains(" 0.0 m")
}

test "a survey leaves the aim as it was, and the crew digs on to it" {
  var game = Game(12)
  surveyed = type_lines(edit game, "steer west 2 north, d r, s r")
  expect position_of(surveyed, :west).ends_with(" in, 1.2 m north of the line (±0.1)")
  expect conditions_of(surveyed, :west).has("Steering for 2.0 m north of the line.")
  expect position_of(type_lines(edit game, "d r"), :west)
    == "West  48.0 m (±0.3) in, 2.0 m north of the line (±0.1)"
}
