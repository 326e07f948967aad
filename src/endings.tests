// How a game ends: the breakthrough and its fee, or the miss when time runs out.
import ./engineer { Engineer }
import ./game { Game, Orders }
import ./meeting { Joint }
import ./mountain { length }
import ./samples { game_in }
import ./story
import ./transcript { read_figure, type_lines }

test "a breakthrough in the last week counts, and is paid for" {
  var game = game_in(:sandstone)
  ending = type_lines(edit game, "r, ".repeat(3) + "d, d, d, s, ".repeat(6) + "d, d")
  expect ending[..12].join("\n") == """
    West: Dug about 16 m.

    == BREAKTHROUGH in week 29 of 29 ==
    A drill slips into empty air, 922 m from the west portal, and every lamp
    leans in the draught. You can hardly find the seam.

      Contract                 10,000
      0 weeks early                 0
      Centres 0.4 m apart        -800
      0 m dug in vain               0
      Machines hired                0
      Your fee, in pounds       9,200
    """
}

test "the fee rewards spare weeks, and charges for a step and for overlap" {
  var game = game_in(:sandstone)
  while game.overlap() <= 0 { _ = game.play_week(Orders { west: :dig, east: :dig }) }
  spare = game.deadline - game.weeks_worked
  fee = game.fee(Joint { at: 900, step: 1_250_000 })
  expect spare > 0 and fee.total() == 10_000 + 1000 * spare - 2400 - 3 * game.overlap()
}

test "the ending says that the faces had passed only if they had" {
  (last_orders, along) =
    each(("rest", "were 24 m short"), ("dig rest", "were level"), ("dig", "had passed by 24 m"))
  var game = game_in(:granite)
  ending = type_lines(edit game, "rest, ".repeat(10) + "dig, ".repeat(37) + last_orders)
  expect ending.join("\n").contains("\nYour faces {along}, and stood ")
}

test "the hammers, both side probes and the ending agree on a miss" {
  var game = game_in(:granite)
  printed = type_lines(edit game, "dig, ".repeat(37) + "dig rest, probe")
  (west, east) = (game.west.passage.course, game.east.passage.course)
  expect (west[west.size - 1] - east[east.size - 1]) / 100_000 == 272

  found = "A side hole finds the other passage! Its centre is 27.2 m"
  expect printed.has("West: {found} south of ours.") and printed.has("East: {found} north of ours.")
  expect printed.has("HAMMERS, loud. West hears them to the south, East to the north.")

  ending = type_lines(edit game, "rest, ".repeat(8) + "rest")
  expect ending.has("Your faces were level, and stood 27.2 m out of line with each other.")
}

// The last figure in the ending's line about the faces.
fn stated_miss(game: Game) -> Int {
  ending = story.ending(game, :out_of_time)
  line = ending.first_where(line => line.starts_with("Your faces")) else panic("no faces")
  read_figure(line.words().list().last_where(word => word[0].is_digit()) else panic("no figure"))
}

test "crews that passed aren't told that they missed by less than a passage's width" {
  game = Engineer { surveys: false }.play(20)
  expect game.outcome() == :out_of_time and game.overlap() > 0
  expect stated_miss(game) >= 3_000_000
}

test "the ending's miss is the shorter of the holes from each face to the other passage" (
  seed: u32,
) {
  game = Engineer { surveys: false, listens: each(true, false) }.play(seed)
  if game.outcome() != :out_of_time { return }

  // While there's rock between the faces, it's measured to the other face.
  (west, east) = (game.west.passage.course, game.east.passage.course)
  from_west = west[west.size - 1] - east[min(length - west.size, east.size) - 1]
  from_east = east[east.size - 1] - west[min(length - east.size, west.size) - 1]
  expect stated_miss(game) == min(from_west.abs(), from_east.abs()) / 100_000 * 100_000
  if game.overlap() >= 0 { expect stated_miss(game) >= 3_000_000 }
}
