import ./game { Orders }
import ./mountain { Stretch }
import ./samples { mountain_of }

test "the section shows only rock that's been dug or probed" {
  mountain = mountain_of(:shale, suspected_faults: [Stretch { from: 180, to: 360 }])
  var game = Game.under(mountain, 1)
  expect section(game) == "    W >.....??????...............................................< E"
  _ = game.play_week(Orders { west: :probe, east: :dig })
  expect section(game) == "    W >=======????..............................................<= E"
}

test "the plan shows passages that missed" {
  expect true_plan([], []).is_empty()
  expect true_plan(List.filled(960, 2 * metre), List.filled(900, -2 * metre))[2..].join("\n") == """
      2 N >>>>>>>>>>>>>>>>>>>>>>>>>>>>>>>>
      1 N
      0   ------------------------------------------------------------
      1 S
      2 S                               <<<<<<<<<<<<<<<<<<<<<<<<<<<<<<
    """
}
