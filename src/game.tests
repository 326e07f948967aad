import ./engineer { Engineer }
import ./logbook { Logbook, haphazard_orders }
import ./units { metre }

const both_dig = Orders { west: :dig, east: :dig }

fn sandstone_game(seed: u32) -> Game {
  Game.under(Mountain { rocks: List.filled(length, :sandstone), high_portal: :east }, seed)
}

test "idle crews run out of time in the last week, and no sooner" {
  var game = sandstone_game(1)
  for _ in 0..game.deadline {
    expect game.outcome() is none
    _ = game.play_week(Orders { west: :rest, east: :rest })
  }

  expect game.outcome() == :out_of_time
}

test "each crew follows its own order" {
  var game = sandstone_game(1)
  news = game.play_week(Orders { west: :rest, east: :dig })
  expect news == News { west: [:rested], east: [:dug(48), :entered(:sandstone)] }
}

test "crews that survey often meet face to face" (seed: u32) {
  var game = sandstone_game(seed)
  while game.outcome() is none {
    order: Order = if game.weeks_worked % 4 == 3 { :survey } else { :dig }
    _ = game.play_week(Orders { west: order, east: order })
  }

  expect game.outcome() is some(:breakthrough(_))
  expect game.overlap() == 0
}

test "crews that never survey can pass without touching" {
  var game = sandstone_game(1)
  while game.outcome() is none { _ = game.play_week(both_dig) }
  expect game.outcome() == :out_of_time
  expect game.overlap() > 0
}

test "if one crew refuses its order, the other doesn't work either" {
  var game = sandstone_game(1)
  expect game.play_week(Orders { west: :dig, east: :line }) fails Refused {
    side: :east,
    reason: :nothing_to_line,
  }

  expect game.weeks_worked == 0 and game.west.depth() == 0
}

// Out of the first 40 mountains.
fn wins(player: Engineer) -> Int {
  games = List.filled_by(40, seed => player.play(u32(seed)))
  games.count(game => game.outcome() is some(:breakthrough(_)))
}

test "a careful engineer nearly always wins" { expect wins(Engineer {}) >= 38 }

test "neglecting any job, or surveying all the time, usually loses" {
  player = each(
    Engineer { doubt_allowed: 1000 * metre },
    Engineer { doubt_allowed: metre },
    Engineer { probes: false },
    Engineer { lines: false },
  )
  expect wins(player) < 20
}

test "the fee rewards spare weeks, and charges for a step and for overlap" {
  var game = sandstone_game(1)
  while game.overlap() <= 0 { _ = game.play_week(both_dig) }
  spare = game.deadline - game.weeks_worked
  fee = game.fee(Joint { at: 900, step: 1_250_000 })
  expect spare > 0 and fee.total() == 10_000 + 1000 * spare - 2400 - 3 * game.overlap()
}

test "a fault bursts exactly when it's struck with no metre of it known" (seed: u32) {
  var game = Game(seed), logbook = Logbook(game.mountain), rng = random.new(seed)
  while game.weeks_worked < 2 * game.deadline and game.joint() is none {
    news = game.play_week(haphazard_orders(game, edit rng))
    for (side, events) in [(Side.west, news.west), (Side.east, news.east)] {
      match logbook.record(side, events) {
        some(metres) => expect events.has(:burst) and events.has(:dug(metres))
        none => expect not events.has(:burst)
      }
    }
  }
}
