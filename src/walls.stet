// The weak or wet ground that a heading has opened and not yet lined.
import random { Rng }
import ./mountain { Rock }

const lining_pace = 150  // Metres a week.
pub const weeks_to_clear_fall = 3

data BareMetre { rock: Rock, weeks_open: Int = 0 }

pub type Walls {
  bare: List<BareMetre> = [],
  pub readonly fall_weeks: Size = 0,  // The work left to clear a roof fall.
}

pub fn Walls.new() -> Walls { Walls {} }

pub fn Walls.expose(edit self, rock: Rock) {
  // No rock falls in the week that it's dug.
  claim @spec_may_fall() == (old self).spec_may_fall()

  if rock.stands is not none or rock.leaks > 0 { @bare.push(BareMetre { rock }) }
}

pub fn Walls.has_fallen(self) -> Bool { @fall_weeks > 0 }

pub fn Walls.needs_work(self) -> Bool { @has_fallen() or not @bare.is_empty() }

pub spec fn Walls.bare_metres(self) -> Int { @bare.size }

pub fn Walls.weak_metres(self) -> Int { @bare.count(metre => metre.rock.stands is not none) }

// Barrels a week.
pub fn Walls.inflow(self) -> Int {
  claim result == @spec_inflow()

  @bare.sum(metre => metre.rock.leaks)
}

// The same total for claims, where it can't overflow.
pub spec fn Walls.spec_inflow(self) -> Int { @bare.sum(metre => metre.rock.leaks) }

// How many more weeks the roof is sure to stand, or none if it always will.
pub fn Walls.safe_weeks(self) -> Int? {
  claim if not @has_fallen() { (result == 0) == @spec_may_fall() }

  @bare.filter_map(metre => metre.safe_weeks()).min()
}

fn BareMetre.safe_weeks(self) -> Int? { @rock.stands.map(weeks => max(weeks - @weeks_open, 0)) }

pub fn Walls.may_fall(self) -> Bool {
  claim result == @spec_may_fall()

  not @has_fallen() and @safe_weeks() == 0
}

// The roof is still up, and some weak rock has been bare for as long as it's sure to stand.
pub spec fn Walls.spec_may_fall(self) -> Bool {
  opaque

  @fall_weeks == 0 and any metre in @bare {
    metre.rock.stands is some(weeks) and metre.weeks_open >= weeks
  }
}

// Lets a week go by, and returns whether the roof came down in it. It never does while a crew is
// there to prop it.
pub fn Walls.weather(edit self, edit rng: Rng, is_propped: Bool = false) -> Bool {
  claim if result { not is_propped and (old self).spec_may_fall() }
  claim @fall_weeks == if result { 3 } else { old @fall_weeks }

  falls = not is_propped and @may_fall() and rng.below(2) == 0
  if falls { @fall() }
  for edit metre in @bare { metre.weeks_open += 1 }
  falls
}

pub fn Walls.fall(edit self) { @fall_weeks = weeks_to_clear_fall }

// Does a week's lining, the most urgent first, and returns the metres lined. Behind a fall, that
// has to wait for the last week of clearing.
pub fn Walls.line(edit self) -> Int {
  if @has_fallen() { @fall_weeks -= 1 }
  if @has_fallen() { return 0 }

  @bare.sort_by(metre => metre.safe_weeks() else Int.max_value())
  metres = min(@bare.size, lining_pace)
  @bare.remove_range(0, metres)
  metres
}
