import ./engineer { Engineer }
import ./game { Game }
import ./report
import ./transcript { type_lines }

// The east passage runs `north` metres north of the west one, with `gap` metres still to dig.
fn heard(gap: Int, north: Int) -> Hammers? {
  listen(List.filled(900, 0), List.filled(900 - gap, north * metre))
}

test heard {
  121, 0  => none
  120, 1  => none
  120, 0  => Hammers { loudness: :faint, bearing: none, have_passed: false }
  100, 3  => Hammers { loudness: :faint, bearing: none, have_passed: false }
  60, 3   => Hammers { loudness: :clear, bearing: :north, have_passed: false }
  0, -4   => Hammers { loudness: :loud, bearing: :south, have_passed: false }
  -1, -4  => Hammers { loudness: :loud, bearing: :south, have_passed: true }
  -500, 9 => Hammers { loudness: :loud, bearing: :north, have_passed: true }
}

test "hammers are loud within 40 m, and clear within 80" {
  (gap, expected) = each((39, Loudness.loud), (40, :clear), (79, :clear), (80, :faint))
  expect heard(gap, 0)?.loudness == expected
}

test "the crews learn that they've passed when only East's face is in earshot" {
  player = Engineer { surveys: false }
  var game = Game(226)
  _ = type_lines(edit game, "steer west 100 north, steer east 100 south")
  for _ in 0..33 { _ = game.play_week(player.orders(game)) }

  (west, east) = (game.west.passage.course, game.east.passage.course)
  expect (west[length - east.size] - east[east.size - 1]) / 1_000_000 == 96
  expect report.weekly(game).any(line => line.contains("HAVE PASSED"))
}

test "crews that have just passed share a mark in the chart, and hear each other through the wall" {
  var game = Game(120)
  printed =
    type_lines(edit game, "d 5, pr l, d, l, d pr, d 4, d l, d pu, d 5, d pr, d 5, d l, pr d, d")
  expect printed.has("== Week 30 of 34 ==") and printed.has("Left to dig: -2.3 m (±14.5).")
  expect printed.has("HAMMERS, loud. West hears them to the north, East to the south.")
  expect printed.has("The sound comes through the side wall. THE CREWS HAVE PASSED EACH OTHER.")

  chart = printed.first_where(line => line.starts_with("    W ")) else panic("no chart")
  expect chart.count("*") == 1 and not chart.has('>') and not chart.has('<')
}
