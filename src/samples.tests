// Mountains and games for tests to start from.
import ./game { Game }
import ./mountain { Mountain, Rock, Side, Stretch, length }
import ./transcript { type_lines }

// It's this rock all the way through.
pub fn mountain_of(
  rock: Rock,
  high_portal: Side = :east,
  suspected_faults: [Stretch] = [],
) -> Mountain {
  Mountain { rocks: List.filled(length, rock), high_portal, suspected_faults }
}

pub fn game_in(rock: Rock, seed: u32 = 1) -> Game { Game.under(mountain_of(rock), seed) }

// Mountain 12, in week 33 of 37, with West one week's digging from the breakthrough.
pub fn game_near_breakthrough() -> Game {
  var game = Game(12)
  _ = type_lines(
    edit game,
    "d, d, d, d, d, d, d, d, d, d, pr d, d l, l pr, d, d, d, s, d, d, d, d, d, d, "
      + "d l, d pr, d, d, s l, d pu, d s, d, d",
  )
  game
}

// Mountain 299, in week 30 of 34, with 146 m left to dig.
pub fn game_just_out_of_earshot() -> Game {
  var game = Game(299)
  _ = type_lines(
    edit game,
    "d 4, d l, d pr, pr d, l d, d 3, l, d, s d, d, pr d, l, d s, d 7, pr d, s, d l, d",
  )
  game
}
