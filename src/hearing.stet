// What the crews hear when they hammer signals to each other at the end of a week.
import ./meeting { miss, separation, spec_separation }
import ./mountain { length }
import ./units { Micrometres, metre }

const earshot = 120 * metre

pub type Loudness = faint | clear | loud
pub type Bearing = north | south

pub data Hammers {
  loudness: Loudness,
  bearing: Bearing?,  // Where the west crew hears the east. None if the ear can't tell.
  have_passed: Bool,
}

pub fn listen(west: [Micrometres], east: [Micrometres]) -> Hammers? {
  spec rock_between = max(length - west.size - east.size, 0) * metre
  spec aside = spec_separation(west, east)
  claim (result is not none) == (is_in_earshot(west, east) or is_in_earshot(east, west))
  claim if result is some(heard) {
    heard.have_passed == (west.size + east.size > length)
      and (heard.bearing != :north or aside > 0)
      and (heard.bearing != :south or aside < 0)
  }

  // A side is given exactly when it's off by more than a metre and a fortieth of the rock between.
  claim if result is some(heard) {
    (heard.bearing is not none) == (aside.abs() > 1_000_000 + rock_between / 40)
  }

  gap = length - west.size - east.size
  ahead = max(gap, 0) * metre
  north = separation(west, east)
  across = miss(west, east)
  range_squared = ahead * ahead + across * across
  if range_squared > earshot * earshot { return none }

  // The more rock there is ahead, the harder it is to tell which side a sound is on.
  blur = metre + ahead / 40
  Hammers {
    loudness: loudness(range_squared.isqrt() / metre),
    bearing: if north > blur { :north } else if north < -blur { :south } else { none },
    have_passed: gap < 0,
  }
}

// This passage's face is within 120 m of the other's, or once they've passed, of what's beside it.
spec fn is_in_earshot(course: [Micrometres], other: [Micrometres]) -> Bool {
  ahead = max(length - course.size - other.size, 0) * metre
  aside = spec_separation(course, other)
  ahead * ahead + aside * aside <= 120 * metre * 120 * metre
}

// Neither crew has better ears than the other.
pub proof fn hearing_is_mutual(west: [Micrometres], east: [Micrometres]) {
  require west.size <= length, east.size <= length
  claim listen(west, east)?.loudness == listen(east, west)?.loudness
}

table loudness(metres: Int) -> Loudness {
  0..=39  => :loud
  40..=79 => :clear
  else    => :faint
}

pub fn Bearing.opposite(self) -> Bearing {
  if self == :north { :south } else { :north }
}
