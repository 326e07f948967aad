import random
import ./engineer { Engineer }
import ./game { Orders }
import ./haphazard { hire_haphazardly }
import ./heading { Order }
import ./samples { game_near_breakthrough }
import ./session { answer }
import ./transcript { conditions_of, position_of, read_figure, read_offset, type_lines }

test "no fault bursts and no roof falls without a warning in that week's report" {
  player = Engineer { probes: false, lines: false, hires: each(false, true) }
  var game = Game(u32(each(0..10)))
  while game.outcome() is none {
    told =
      Side.all.map(side => conditions(game.heading(side), game.mountain, game.known()).join("\n"))
    news = game.play_week(player.orders(game))
    for (warnings, events) in [(told[0], news.west), (told[1], news.east)] {
      if events.has(:burst) { expect warnings.contains("suspects a fault") }
      if events.has(:roof_fell) { expect warnings.contains("MAY FALL") }
    }
  }
}

test water_outlook {
  99  => "Slows at 100."
  100 => "Floods at 250."
  249 => "Floods at 250."
  250 => "FLOODED."
}

test "mountain 7 plays as the README shows" {
  var game = Game(7)
  expect type_lines(edit game, "dig, dig survey").join("\n") == """
    West: Dug about 60 m.
    East: Surveyed. The face is on the line (±0.1). The doubt was ±0.1.

    == Week 3 of 35 ==
        W ===>..???????................???????.......??????.........<~ E
    West  120.1 m (±1.1) in, on the line (±0.7)
          In shale, 60 m a week. Wagons take 69 loads, siding has 0 of 30.
          Roof: 120 m is weak and unlined. It's safe for 2 weeks.
    East  40.0 m (±0.1) in, on the line (±0.1)
          In limestone, 40 m a week. Wagons take 65 loads, siding has 0 of 30.
          Water: 0 barrels at the face, 40 a week coming in. Slows at 100.
    Left to dig: 1639.9 m (±1.1).
    Purse: £2,000. Rent: £0 a week.
    Orders for west and east?
    """
}

test "a crew's lines come in order: rock, ground ahead, roof, water, aim and machines" {
  var game = Game(78)
  printed = type_lines(edit game, "d 4, d, d, steer west 1 north, hire w p, report")
  expect conditions_of(printed, :west).map(line => "{line.cut(' ').0}")
    == ["In", "The", "BLOCKED", "Water:", "Steering", "Machines:"]
}

test "the purse comes between what's left to dig and the hammers" {
  var game = game_near_breakthrough()
  [gap, purse, hammers, _] = type_lines(edit game, "report").last_items(4) else panic("no report")
  expect gap.starts_with("Left to dig")
    and purse.starts_with("Purse")
    and hammers.starts_with("HAMMERS")
}

fn expect_true_bounds(printed: [Text], side: Side, course: [Int]) {
  line = position_of(printed, side)
  words = line.words().list()
  expect (read_figure(words[1]) - course.size * 1_000_000).abs() <= read_figure(words[3])

  believed = read_offset(words[5..])
  expect (believed - (course.last() else 0)).abs() <= read_figure(words[words.size - 1])
}

test "under any orders, the printed reports tell the truth" (seed: u32) {
  hires = each(false, true)
  var game = Game(seed), rng = random.new(seed)
  orders = Order.all.map(order => order.name) + List.filled(20, Order.dig.name)
  loop {
    if hires { hire_haphazardly(edit game, edit rng) }
    line: Text = if rng.below(30) == 0 {
      "steer {Side.all[rng.below(2)].name} {rng.below(8)} {["north", "south"][rng.below(2)]}"
    } else {
      "{orders[rng.below(orders.size)]} {orders[rng.below(orders.size)]}"
    }

    if answer(edit game, line).is_last { break }

    printed = answer(edit game, "report").lines
    for side in Side.all {
      expect_true_bounds(printed, side, game.heading(side).passage.course)
    }

    expect printed.any(text => text.contains("HAVE PASSED")) == (game.overlap() > 0)

    gap = printed.first_where(text => text.starts_with("Left to dig")) else panic("no gap")
    words = gap.words().list()
    expect (read_figure(words[3]) + game.overlap() * 1_000_000).abs() <= read_figure(words[5])
  }

  expect game.weeks_worked <= game.deadline
}
