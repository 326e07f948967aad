import ./mountain { Stretch, length }
import ./samples { mountain_of }

const both_dig = Orders { west: :dig, east: :dig }
const both_rest = Orders { west: :rest, east: :rest }

test "a run plays the weeks that were asked for, as far as the deadline" {
  (count, played) = each((1, 1), (2, 2), (37, 37), (38, 37), (99, 37))
  var game = Game(12)
  run = play(edit game, both_rest, count)
  expect run.weeks.size == played and game.weeks_worked == played and run.refused is none
}

test "a refusal fails a run in its first week, and stops it in a later one" {
  var game = Game(7)
  orders = Orders { west: :line, east: :rest }
  expect play(edit game, orders, 3) fails Refused { side: :west, reason: :nothing_to_line }

  _ = game.play_week(both_dig)
  run = play(edit game, orders, 3)
  expect run.first_week == 2 and run.weeks.size == 1
  expect run.refused == Refused { side: :west, reason: :nothing_to_line }
}

test "a run stops after the week that ends every hire" {
  var game = Game(12)
  for side in Side.all { game.hire(side, :drills) }
  expect play(edit game, both_rest, 10).weeks.size == 8 and game.purse == 80
}

// All granite, with a false alarm that one crew is warned of after two weeks of digging.
fn game_with_suspect_rock(side: Side) -> Game {
  from = if side == :west { 100 } else { length - 300 }
  Game.under(mountain_of(:granite, suspected_faults: [Stretch { from, to: from + 200 }]), 1)
}

test "a crew digs under the geologist's warning only in a run's first week" {
  var game = game_with_suspect_rock(each(Side.all))
  expect play(edit game, both_dig, 9).weeks.size == 2
  expect play(edit game, both_dig, 9).weeks.size == 1

  _ = game.play_week(Orders { west: :probe, east: :probe })
  expect play(edit game, both_dig, 9).weeks.size == 9
}

test "a warning to a crew that isn't digging doesn't stop a run" {
  (side, orders) = each(
    (Side.west, Orders { west: :survey, east: :dig }),
    (Side.east, Orders { west: :dig, east: :rest }),
  )
  var game = game_with_suspect_rock(side)
  _ = play(edit game, both_dig, 2)
  expect play(edit game, orders, 9).weeks.size == 9
}
