// Mountains and games for tests to start from.
import ./game { Game }
import ./mountain { Mountain, Rock, Side, Stretch, length }

// It's this rock all the way through.
pub fn mountain_of(
  rock: Rock,
  high_portal: Side = :east,
  suspected_faults: [Stretch] = [],
) -> Mountain {
  Mountain { rocks: List.filled(length, rock), high_portal, suspected_faults }
}

pub fn game_in(rock: Rock, seed: u32 = 1) -> Game { Game.under(mountain_of(rock), seed) }
