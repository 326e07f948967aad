// Whole games, with what's printed checked against the real passages.
import random
import ./heading { Order }
import ./mountain { Side }

// Reads a printed figure, such as "(±1.5)", as micrometres.
fn figure(word: Str) -> Int {
  digits = word.replace("(±", "").replace(")", "").replace(".", "")
  (digits.to_int() else panic("not a figure")) * 100_000
}

fn expect_true_bounds(printed: [Text], side: Side, course: [Int]) {
  line = printed.first_where(line => line.starts_with("{side.title}  ")) else panic("no position")
  words = line.words().list()
  expect (figure(words[1]) - course.size * 1_000_000).abs() <= figure(words[3])

  believed = match words[5..] {
    ["on", ..] => 0
    [amount, "m", "north", ..] => figure(amount)
    [amount, "m", "south", ..] => -figure(amount)
    else => panic("no offset")
  }

  expect (believed - (course.last() else 0)).abs() <= figure(words[words.size - 1])
}

test "under any orders, the printed reports tell the truth" (seed: u32) {
  var game = Game(seed), rng = random.new(seed)
  orders = Order.all.map(order => order.name) + List.filled(20, Order.dig.name)
  loop {
    line: Text = if rng.below(30) == 0 {
      "steer {Side.all[rng.below(2)].name} {rng.below(8)} {["north", "south"][rng.below(2)]}"
    } else {
      "{orders[rng.below(orders.size)]} {orders[rng.below(orders.size)]}"
    }

    if answer(edit game, line).is_last { break }

    printed = answer(edit game, "report").lines
    for side in Side.all {
      expect_true_bounds(printed, side, game.heading(side).passage.course)
    }

    expect printed.any(text => text.contains("HAVE PASSED")) == (game.overlap() > 0)

    gap = printed.first_where(text => text.starts_with("Left to dig")) else panic("no gap")
    words = gap.words().list()
    expect (figure(words[3]) + game.overlap() * 1_000_000).abs() <= figure(words[5])
  }

  expect game.weeks_worked <= game.deadline
}
