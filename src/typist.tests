// A slow model of a run, which types its orders once a week and goes only by what's printed.
import random
import ./engineer { Engineer }
import ./game { Game, Orders }
import ./haphazard { hire_haphazardly }
import ./heading { Order }
import ./session { Reply }

// Where a week's news gives way to the report or the ending.
fn news_size(reply: Reply) -> Int { reply.lines.find("") else panic("no report or ending") }

fn gives_pause(report: [Text], orders: Orders) -> Bool {
  text = report.join("\n")
  (west, some(east)) = text.cut_text("\nEast  ") else panic("no report")
  [(west, orders.west), (east, orders.east)].any(((crew, order)) => {
    (order == :dig and (crew.contains("geologist") or text.contains("HAMMERS")))
      or (order != :line and crew.contains("IT MAY FALL THIS WEEK"))
  })
}

fn type_week_by_week(edit game: Game, orders: Orders, count: Int) -> Reply {
  var news = List<Text>(), report = List<Text>(), played = 0
  while played < count and not news.any(line => line.contains("Every hire has ended")) {
    var next = copy game
    reply = session.answer(edit next, "{orders.west.name} {orders.east.name}")
    if reply.lines.has("Give both orders again.") {
      if played == 0 { return reply }
      news.push(reply.lines[0])
      break
    }

    if played > 0 and gives_pause(report, orders) { break }

    game = next
    played += 1
    if count > 1 { news.push("-- Week {game.weeks_worked} --") }
    if reply.is_last { return Reply { lines: news + reply.lines, is_last: true } }
    news.extend(reply.lines[..news_size(reply)])
    report = reply.lines[news_size(reply)..]
  }

  if played < count { news.push("Stopped after {played} of {count} weeks.") }
  Reply { lines: news + report }
}

test "any run gives the game and the news of its orders typed week by week" (seed: u32) {
  hires = each(false, true)
  var game = Game(seed), by_hand = Game(seed), rng = random.new(seed)
  while game.outcome() is none {
    if hires {
      var same_rng = copy rng
      hire_haphazardly(edit game, edit rng)
      hire_haphazardly(edit by_hand, edit same_rng)
    }

    var orders = Engineer {}.orders(game)
    if rng.below(12) == 0 { orders.west = Order.all[rng.below(6)] }
    if rng.below(12) == 0 { orders.east = Order.all[rng.below(6)] }
    count = 1 + rng.below(if rng.below(12) == 0 { 99 } else { 3 })
    expect session.answer(edit game, "{orders.west.name} {orders.east.name} {count}")
      == type_week_by_week(edit by_hand, orders, count)
    expect (game.weeks_worked, game.purse) == (by_hand.weeks_worked, by_hand.purse)
    expect game.west.passage == by_hand.west.passage and game.east.passage == by_hand.east.passage
  }
}
