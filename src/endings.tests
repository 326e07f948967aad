// How a game ends: the breakthrough and its fee, or the miss when time runs out.
import ./engineer { Engineer }
import ./game { Game, Orders }
import ./meeting { Joint }
import ./mountain { length }
import ./samples { game_in }
import ./story
import ./transcript { read_figure, type_lines }

test "a breakthrough in the last week counts, and is paid for" {
  var game = game_in(:sandstone)
  ending = type_lines(edit game, "r, ".repeat(3) + "d, d, d, s, ".repeat(6) + "d, d")
  expect ending[..12].join("\n") == """
    West: Dug about 16 m.

    == BREAKTHROUGH in week 29 of 29 ==
    A drill slips into empty air, 922 m from the west portal, and every lamp
    leans in the draught. You can hardly find the seam.

      Contract                 10,000
      0 weeks early                 0
      Centres 0.4 m apart        -800
      0 m dug in vain               0
      Machines hired                0
      Your fee, in pounds       9,200
    """
}

test "a meeting a week early earns a bonus, and the last chart is scaled to fit the passages" {
  var game = Game(32)
  ending = type_lines(
    edit game,
    "d 4, l, pr d, d 3, d l, d pu, d pr, d 5, s l, d pu, d s, d 2, pr l, d 4, l d, s, d l, d, d",
  )
  expect ending.has("== BREAKTHROUGH in week 32 of 33 ==")
  expect ending.has("leans in the draught. A little trimming, and the rails will run true.")
  expect ending.has("  1 week early              1,000")
  expect ending.has("  Centres 0.6 m apart      -1,200")
  expect ending.has("  Your fee, in pounds       9,800")

  chart = ending.last_items(8)
  expect chart[0].starts_with("Where the passages really ran")
  expect chart[1..].map(row => "{row[..5].trim()}")
    == ["2 N", "0", "2 S", "4 S", "6 S", "8 S", "10 S"]
}

test "crews that break in from the side pay for the kink and for the overlap" {
  var game = Game(54)
  ending = type_lines(
    edit game,
    "d 4, pr l, d, d l, l d, d pr, d, l d, d 9, l pr, pu d, d 5, l d, pu d, d",
  )
  expect ending.join("\n").contains("""
    == BREAKTHROUGH in week 30 of 34 ==
    A drill slips into empty air, 871 m from the west portal, and every lamp
    leans in the draught. The trains will always slow for the kink.

      Contract                 10,000
      4 weeks early             4,000
      Centres 2.9 m apart      -5,800
      14 m dug in vain            -42
      Machines hired                0
      Your fee, in pounds       8,158
    """)
}

test "the fee rewards spare weeks, and charges for a step and for overlap" {
  var game = game_in(:sandstone)
  while game.overlap() <= 0 { _ = game.play_week(Orders { west: :dig, east: :dig }) }
  spare = game.deadline - game.weeks_worked
  fee = game.fee(Joint { at: 900, step: 1_250_000 })
  expect spare > 0 and fee.total() == 10_000 + 1000 * spare - 2400 - 3 * game.overlap()
}

test "the ending says that the faces had passed only if they had" {
  (last_orders, along) =
    each(("rest", "were 24 m short"), ("dig rest", "were level"), ("dig", "had passed by 24 m"))
  var game = game_in(:granite)
  ending = type_lines(edit game, "rest, ".repeat(10) + "dig, ".repeat(37) + last_orders)
  expect ending.join("\n").contains("\nYour faces {along}, and stood ")
}

test "crews that passed and ran out of time are told how far they passed and missed" {
  var game = Game(227)
  ending = type_lines(
    edit game,
    "d 5, l d, d 3, pr, l, d, d l, d 3, l, s d, d s, d, l d, d 4, l pr, pu d, d 5, s l, l s, d",
  )
  expect ending.has("== OUT OF TIME ==")
  expect ending.has(
    "Your faces had passed by 58 m, and stood at least 5.1 m off each other's course."
  )
}

test "the hammers, both side probes and the ending agree on a miss" {
  var game = game_in(:granite)
  printed = type_lines(edit game, "dig, ".repeat(37) + "dig rest, probe")
  (west, east) = (game.west.passage.course, game.east.passage.course)
  expect (west[west.size - 1] - east[east.size - 1]) / 100_000 == 272

  found = "A side hole finds the other passage! Its centre is 27.2 m"
  expect printed.has("West: {found} south of ours.") and printed.has("East: {found} north of ours.")
  expect printed.has("HAMMERS, loud. West hears them to the south, East to the north.")

  ending = type_lines(edit game, "rest, ".repeat(8) + "rest")
  expect ending.has("Your faces were level, and stood 27.2 m out of line with each other.")
}

// The last figure in the ending's line about the faces.
fn stated_miss(game: Game) -> Int {
  ending = story.ending(game, :out_of_time)
  line = ending.first_where(line => line.starts_with("Your faces")) else panic("no faces")
  read_figure(line.words().list().last_where(word => word[0].is_digit()) else panic("no figure"))
}

test "crews that passed aren't told that they missed by less than a passage's width" {
  game = Engineer { surveys: false }.play(20)
  expect game.outcome() == :out_of_time and game.overlap() > 0
  expect stated_miss(game) >= 3_000_000
}

test "the ending's miss is the shorter of the holes from each face to the other passage" (
  seed: u32,
) {
  game = Engineer { surveys: false, listens: each(true, false) }.play(seed)
  if game.outcome() != :out_of_time { return }

  // While there's rock between the faces, it's measured to the other face.
  (west, east) = (game.west.passage.course, game.east.passage.course)
  from_west = west[west.size - 1] - east[min(length - west.size, east.size) - 1]
  from_east = east[east.size - 1] - west[min(length - east.size, west.size) - 1]
  expect stated_miss(game) == min(from_west.abs(), from_east.abs()) / 100_000 * 100_000
  if game.overlap() >= 0 { expect stated_miss(game) >= 3_000_000 }
}
