import ./engineer { Engineer }
import ./haphazard { haphazard_orders, hire_haphazardly }
import ./mountain { Rock }
import ./samples { game_in }
import ./session
import ./units { metre }

const both_dig = Orders { west: :dig, east: :dig }

test "idle crews run out of time in the last week, and no sooner" {
  var game = game_in(:sandstone)
  for _ in 0..game.deadline {
    expect game.outcome() is none
    _ = game.play_week(Orders { west: :rest, east: :rest })
  }

  expect game.outcome() == :out_of_time
}

test "rock that takes two crews just over 23 weeks gets a deadline of 34" {
  expect Game(3).deadline == 34
}

test "every deadline leaves 10 weeks to spare, and less than 11" (seed: u32) {
  game = Game(seed)

  // Every pace divides a week of this many ticks, so nothing here is rounded.
  var week = 1
  for rock in Rock.all { week *= 2 * rock.pace }
  spare = game.deadline * week - game.mountain.rocks.sum(rock => week / (2 * rock.pace))
  expect 10 * week <= spare < 11 * week
}

// If one could, its probe would find a passage that the other crew might never have begun.
test "no crew can dig the whole mountain by the longest deadline" {
  var game = game_in(:sandstone)
  for _ in 0..game_in(:granite).deadline { _ = game.play_week(Orders { west: :dig, east: :rest }) }

  expect game.west.depth() < length - 120
}

test "nor can a crew with machines dig a whole mountain by its deadline" (seed: u32) {
  player = Engineer { surveys: false, hires: true }
  var game = Game(seed)
  while game.outcome() is none {
    player.equip(edit game, :west)
    _ = game.play_week(Orders { west: player.orders(game).west, east: :rest })
  }

  expect game.west.depth() < length - 120
}

test "each crew follows its own order" {
  var game = game_in(:sandstone)
  news = game.play_week(Orders { west: :rest, east: :dig })
  expect news == News { west: [:rested], east: [:dug(48), :entered(:sandstone)] }
}

test "crews that survey often meet face to face" (seed: u32) {
  var game = game_in(:sandstone, seed)
  while game.outcome() is none {
    order: Order = if game.weeks_worked % 4 == 3 { :survey } else { :dig }
    _ = game.play_week(Orders { west: order, east: order })
  }

  expect game.outcome() is some(:breakthrough(_))
  expect game.overlap() == 0
}

test "crews that never survey can pass without touching" {
  var game = game_in(:sandstone)
  while game.outcome() is none { _ = game.play_week(both_dig) }
  expect game.outcome() == :out_of_time
  expect game.overlap() > 0
}

test "if one crew refuses its order, the other doesn't work either" {
  var game = game_in(:sandstone)
  expect game.play_week(Orders { west: :dig, east: :line }) fails Refused {
    side: :east,
    reason: :nothing_to_line,
  }

  expect game.weeks_worked == 0 and game.west.depth() == 0
}

test "if both crews refuse, West's reason is given" {
  var game = game_in(:sandstone)
  expect game.play_week(Orders { west: :pump, east: :line }) fails Refused {
    side: :west,
    reason: :nothing_to_pump,
  }
}

// Out of the first 40 mountains.
fn wins(player: Engineer) -> Int {
  games = List.filled_by(40, seed => player.play(u32(seed)))
  games.count(game => game.outcome() is some(:breakthrough(_)))
}

test "a careful engineer nearly always wins" { expect wins(Engineer {}) >= 38 }

test "neglecting surveys or lining, or surveying all the time, usually loses" {
  player =
    each(Engineer { surveys: false }, Engineer { doubt_allowed: metre }, Engineer { lines: false })
  expect wins(player) < 20
}

test "never probing loses two games in five" { expect wins(Engineer { probes: false }) <= 24 }

// Over the first 40 mountains.
fn earnings(player: Engineer) -> Int {
  games = List.filled_by(40, seed => player.play(u32(seed)))
  games.sum(game => if game.joint() is some(joint) { game.fee(joint).total() } else { 0 })
}

test "machines that are hired at the right time repay over £1,000 a mountain" {
  expect earnings(Engineer { hires: true }) > earnings(Engineer {}) + 40 * 1000
}

// The same game, with another kind of rock in every metre that isn't `known`. Faults vanish, and
// the rest of each suspect stretch becomes one. The metre at each portal stays, since it can be
// seen.
fn Game.with_other_rock(self, known: Known) -> Game {
  var rocks = copy @mountain.rocks
  (from, to) = (max(known.west, 1), length - max(known.east, 1))

  // A stretch hides one fault at most, so one that's been reached from both sides has no secrets.
  if from < to and rocks[from - 1..to + 1].all(rock => rock == :fault) { return self }

  for at in from..to {
    rocks[at] = if rocks[at] != :fault and @mountain.is_suspect(:west, at) {
      :fault
    } else if rocks[at] == :granite {
      :shale
    } else {
      :granite
    }
  }

  Game { ..self, mountain: Mountain { ..@mountain, rocks } }
}

test "no reply depends on rock that's still unknown" (seed: u32) {
  (hires, count) = (each(false, true), each("", " 5"))
  var game = Game(seed), rng = random.new(seed)
  expect session.opening(game, seed) == session.opening(game.with_other_rock(game.known()), seed)
  while game.outcome() is none {
    if hires { hire_haphazardly(edit game, edit rng) }
    orders = haphazard_orders(game, edit rng)
    line: Text = if rng.below(8) == 0 {
      ["report", "help", "steer east 1 north", "line", "pump", "survey"][rng.below(6)]
    } else {
      "{orders.west.name} {orders.east.name}{count}"
    }

    before = copy game
    reply = session.answer(edit game, line)
    var twin = before.with_other_rock(game.known())
    expect session.answer(edit twin, line) == reply
  }
}

// Each crew's chain has its own error, so the believed distances differ from game to game.
fn without_distances(lines: [Text]) -> List<Text> {
  lines
    .filter(line => not line.starts_with("Left to dig"))
    .map(line => "{line.cut_text(") in, ").1 else line}")
}

test "until a survey or the hammers, no reply depends on where the passages really run" (
  seed: u32,
) {
  var game = game_in(:sandstone, seed)
  var twin = game_in(:sandstone, seed +% 1)
  var rng = random.new(seed)
  var lines: List<Text> = [
    "dig", "dig", "dig probe", "probe dig", "steer west 2 north", "steer east 1 south", "pump",
    "dig 3",
  ]
  if each(false, true) {
    lines.append(["hire w d", "return w d", "hire e d", "hire e e"])
  }

  loop {
    line = lines[rng.below(lines.size)]
    (reply, twin_reply) = (session.answer(edit game, line), session.answer(edit twin, line))
    if game.overlap() >= -120 or reply.is_last { break }
    expect without_distances(reply.lines) == without_distances(twin_reply.lines)
  }
}

test "the first 40 mountains play and pay as they always have, if nothing is hired" {
  var weeks = 0, fees = 0, offsets = 0
  for seed in 0..40 {
    game = Engineer {}.play(u32(seed))
    weeks += game.weeks_worked
    offsets += game.west.passage.course.sum() + game.east.passage.course.sum()
    if game.joint() is some(joint) { fees += game.fee(joint).total() }
  }

  expect (weeks, fees, offsets) == (1304, 373_600, -1_267_335_325)
}
