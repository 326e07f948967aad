// A player for the tests. It goes only by what the reports tell.
import ./game { Game, Orders }
import ./heading { Heading, Order }
import ./hearing { listen }
import ./machines { Machine }
import ./mountain { Side, length }
import ./units { metre }

pub data Engineer {
  doubt_allowed: Int = 10 * metre,  // How much the error bound may grow between surveys.
  probes: Bool = true,
  lines: Bool = true,
  listens: Bool = true,
  hires: Bool = false,
}

pub fn Engineer.play(self, seed: u32) -> Game {
  var game = Game(seed)
  while game.outcome() is none {
    if @listens { follow_hammers(edit game) }
    for side in Side.all { @equip(edit game, side) }
    _ = game.play_week(@orders(game))
  }

  game
}

pub fn Engineer.orders(self, game: Game) -> Orders {
  Orders { west: @order(game, game.west), east: @order(game, game.east) }
}

fn Engineer.order(self, game: Game, heading: Heading) -> Order {
  walls = heading.walls
  offset = heading.passage.fix.offset
  if walls.has_fallen() or (@lines and walls.safe_weeks() == 0) { return :line }
  if heading.water >= 100 {
    return if @lines and walls.inflow() > 40 { :line } else { :pump }
  }

  if @probes and nears_suspected_fault(game, heading) { return :probe }

  // A last survey has to come while there's still room to turn.
  dug = game.west.passage.fix.distance.value + game.east.passage.fix.distance.value
  allowed = if length - dug / metre < 300 { @doubt_allowed / 3 } else { @doubt_allowed }
  if offset.margin - offset.settled > allowed { :survey } else { :dig }
}

// Hires what a crew could use and returns the rest, unless that's refused.
pub fn Engineer.equip(self, edit game: Game, side: Side) {
  if not @hires { return }
  for machine in Machine.all {
    if is_useful(machine, game, game.heading(side)) {
      game.hire(side, machine) catch _ {}
    } else {
      game.send_back(side, machine) catch _ {}
    }
  }
}

fn is_useful(machine: Machine, game: Game, heading: Heading) -> Bool {
  match machine {
    :drills => game.mountain.rock_at(heading.side, max(heading.depth() - 1, 0)) == :granite
    :engine => heading.rubble > 0 or heading.machines.is_hired(:engine)
    :pumps => heading.is_downhill and heading.walls.inflow() > 40
  }
}

fn nears_suspected_fault(game: Game, heading: Heading) -> Bool {
  depth = heading.passage.fix.distance.value / metre
  game.mountain.suspected_faults.any(stretch => {
    from = if heading.side == :west { stretch.from } else { length - stretch.to }
    to = from + stretch.to - stretch.from
    max(max(depth, heading.probed_to), from) < min(depth + 60, to - 25)
  })
}

fn follow_hammers(edit game: Game) {
  heard = listen(game.west.passage.course, game.east.passage.course) else return
  north = match heard.bearing {
    some(:north) => metre
    some(:south) => -metre
    none => 0
  }

  game.steer(:west, north)
  game.steer(:east, -north)
}
