// A careless player, for tests that have to reach odd corners of the game.
import random { Rng }
import ./engineer { Engineer }
import ./game { Game, Orders }
import ./machines { Machine }
import ./mountain { Side }

// Orders that keep both crews moving, but probe at random and never survey. Given time, the crews
// usually pass, and each comes to rock that the other has dug.
pub fn haphazard_orders(game: Game, edit rng: Rng) -> Orders {
  player = Engineer { probes: false, surveys: false }
  var orders = player.orders(game)
  if orders.west == :dig and rng.below(8) == 0 { orders.west = :probe }
  if orders.east == :dig and rng.below(8) == 0 { orders.east = :probe }
  orders
}

// Hires or returns one machine, unless that's refused. It returns more often, so the purse lasts.
pub fn hire_haphazardly(edit game: Game, edit rng: Rng) {
  (side, machine) = (Side.all[rng.below(2)], Machine.all[rng.below(3)])
  if rng.below(3) == 0 {
    game.hire(side, machine) catch _ {}
  } else {
    game.send_back(side, machine) catch _ {}
  }
}

// Some tests play on past the deadline, where a short purse no longer ends the hires.
pub fn can_play_on(game: Game) -> Bool {
  game.weeks_worked < 2 * game.deadline
    and game.outcome() is not some(:breakthrough(_))
    and game.rent() <= game.purse
}
