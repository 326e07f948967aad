// A careful player for the tests. It reads the game directly, but uses no secret: only what the
// crews know or believe. The totals that game.tests pins come from its choices, so changing any of
// them changes those.
import ./game { Game, Orders }
import ./heading { Heading, Order }
import ./hearing { listen }
import ./machines { Machine }
import ./mountain { Side, length }
import ./units { metre }

pub data Engineer {
  doubt_allowed: Int = 10 * metre,  // How much the error bound may grow between surveys.
  surveys: Bool = true,
  probes: Bool = true,
  lines: Bool = true,
  listens: Bool = true,
  hires: Bool = false,
}

pub fn Engineer.play(self, seed: u32) -> Game {
  var game = Game(seed)
  while game.outcome() is none {
    if @listens { follow_hammers(edit game) }
    for side in Side.all { @equip(edit game, side) }
    _ = game.play_week(@orders(game))
  }

  game
}

pub fn Engineer.orders(self, game: Game) -> Orders {
  Orders { west: @order(game, game.west), east: @order(game, game.east) }
}

fn Engineer.order(self, game: Game, heading: Heading) -> Order {
  walls = heading.walls
  offset = heading.passage.fix.offset
  if walls.has_fallen() or (@lines and walls.safe_weeks() == 0) { return :line }
  if heading.water >= 100 {
    return if @lines and walls.inflow() > 40 { :line } else { :pump }
  }

  if @probes and nears_suspected_fault(game, heading) { return :probe }

  // A last survey has to come while there's still room to turn.
  dug = game.west.passage.fix.distance.value + game.east.passage.fix.distance.value
  allowed = if length - dug / metre < 300 { @doubt_allowed / 3 } else { @doubt_allowed }
  if @surveys and offset.margin - offset.settled > allowed { :survey } else { :dig }
}

// Hires what a crew could use and returns the rest, unless that's refused.
pub fn Engineer.equip(self, edit game: Game, side: Side) {
  if not @hires { return }
  for machine in Machine.all {
    if is_useful(machine, game, game.heading(side)) {
      game.hire(side, machine) catch _ {}
    } else {
      game.send_back(side, machine) catch _ {}
    }
  }
}

fn is_useful(machine: Machine, game: Game, heading: Heading) -> Bool {
  match machine {
    :drills => game.mountain.rock_at(heading.side, max(heading.depth() - 1, 0)) == :granite
    :engine => heading.rubble > 0 or heading.machines.is_hired(:engine)
    :pumps => heading.is_downhill and heading.walls.inflow() > 40
  }
}

// No fault is thinner than 30 m, so one that reaches the last 25 m of its stretch begins before
// them, and a crew that has dug or probed that far has already found it. The other 5 m allow for
// error in the believed depth.
const ignored_tail = 25

// Whether the next 60 m have suspect rock that's worth a probe. This is the player's own judgment
// and not the geologist's warning. It goes by the believed depth and skips the tail of a stretch.
// It also overlooks what the other crew has probed or dug, which at worst wastes a week.
fn nears_suspected_fault(game: Game, heading: Heading) -> Bool {
  depth = heading.passage.fix.distance.value / metre
  game.mountain.suspected_faults.any(stretch => {
    from = if heading.side == :west { stretch.from } else { length - stretch.to }
    to = from + stretch.to - stretch.from
    max(max(depth, heading.probed_to), from) < min(depth + 60, to - ignored_tail)
  })
}

fn follow_hammers(edit game: Game) {
  heard = listen(game.west.passage.course, game.east.passage.course) else return
  north = match heard.bearing {
    some(:north) => metre
    some(:south) => -metre
    none => 0
  }

  game.steer(:west, north)
  game.steer(:east, -north)
}
