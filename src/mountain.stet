// The rock between the portals, and what the geologist can tell of it from outside.
import random { Rng }

pub const length = 1800
const gradient = 50  // The floor falls one metre in this many, from the high portal to the low.
const warning_metres = 60  // The most that a crew can dig in a week.

pub table Side | title: Str {
  west         | "West"
  east         | "East"
}

// `pace` is the metres that a crew digs in a week by hand, and `drilled` with drills. Weak rock
// `stands` unlined for so many weeks. Each unlined metre `leaks` so many barrels of water a week.
pub table Rock | title: Str       | mark: Str | pace: Int | drilled: Int | stands: Int? | leaks: Int {
  granite      | "granite"        | "#"       | 24        | 48           | none         | 0
  limestone    | "limestone"      | "~"       | 40        | 54           | none         | 1
  sandstone    | "sandstone"      | ":"       | 48        | 60           | none         | 0
  shale        | "shale"          | "="       | 60        | 60           | 4            | 0
  fault        | "shattered rock" | "X"       | 30        | 30           | 2            | 3
}

pub data Band { rock: Rock, metres: Int }

// Metres from the west portal.
pub data Stretch { from: Int, to: Int }

// The rock that the crews have dug or probed, on whatever line: so many metres from each portal.
pub data Known { west: Int, east: Int }

pub fn Known.has(self, side: Side, depth: Int) -> Bool {
  at = side.from_west(depth)
  at < @west or at >= length - @east
}

pub data Mountain {
  rocks: List<Rock>,  // One for each metre, from the west.
  high_portal: Side,
  suspected_faults: List<Stretch> = [],
} where rocks.size == length

// Every fault lies in a suspected stretch, but one suspicion in three is a false alarm.
pub fn Mountain.new(edit rng: Rng) -> Mountain {
  claim result.suspects_every_fault()

  var rocks = bands(edit rng), suspected_faults = List<Stretch>()
  for earliest in [150, 670, 1190] {
    from = earliest + 10 * rng.between(0, 25)
    to = from + 200
    suspected_faults.push(Stretch { from, to })
    if rng.below(3) == 0 { continue }

    thickness = rng.between(30, 45)
    start = rng.between(from, to - thickness)
    for at in start..start + thickness { rocks[at] = :fault }
  }

  Mountain { rocks, high_portal: Side.all[rng.below(2)], suspected_faults }
}

// The kinds of rock are dealt like cards, so that no mountain is all granite or all shale.
fn bands(edit rng: Rng) -> List<Rock> {
  claim not result.has(:fault)

  var rocks = List<Rock>()
  while rocks.size < length {
    var kinds = [Rock.granite, :limestone, :sandstone, :shale]
    rng.shuffle(edit kinds)
    for kind in kinds { rocks.grow_by(rng.between(70, 200), kind) }
  }

  rocks.truncate(length)
  rocks
}

// The rock that a crew meets when it has dug `depth` metres from its portal.
pub fn Mountain.rock_at(self, side: Side, depth: Int) -> Rock { @rocks[side.from_west(depth)] }

pub spec fn Mountain.leaks_at(self, side: Side, depth: Int) -> Int {
  at = if side == :west { depth } else { length - 1 - depth }
  if 0 <= at < length { @rocks[at].leaks } else { 0 }
}

// The minutes that a metre takes to dig. A week has 8,640.
pub spec fn Mountain.minutes_at(self, side: Side, depth: Int, has_drills: Bool) -> Int {
  at = if side == :west { depth } else { length - 1 - depth }
  if not 0 <= at < length { return 0 }
  match @rocks[at] {
    :granite => if has_drills { 8640 / 48 } else { 8640 / 24 }
    :limestone => if has_drills { 8640 / 54 } else { 8640 / 40 }
    :sandstone => if has_drills { 8640 / 60 } else { 8640 / 48 }
    :shale => 8640 / 60
    :fault => 8640 / 30
  }
}

pub fn Mountain.is_suspect(self, side: Side, depth: Int) -> Bool {
  @suspected_faults.any(stretch => stretch.from <= side.from_west(depth) < stretch.to)
}

// Whether the geologist warns a crew whose face is at `depth`.
pub fn Mountain.calls_for_warning(self, side: Side, depth: Int, known: Known) -> Bool {
  claim result == @spec_calls_for_warning(side, depth, known)

  for ahead in depth..depth + warning_metres {
    if @is_suspect(side, ahead) and not known.has(side, ahead) { return true }
  }

  false
}

// One of the 60 metres ahead of a face is both suspect and unknown.
pub spec fn Mountain.spec_calls_for_warning(self, side: Side, depth: Int, known: Known) -> Bool {
  any ahead in depth..depth + 60 { @is_suspect_and_unknown(side, ahead, known) }
}

pub spec fn Mountain.is_suspect_and_unknown(self, side: Side, depth: Int, known: Known) -> Bool {
  at = if side == :west { depth } else { length - 1 - depth }
  any_covers(@suspected_faults, at) and known.west <= at < length - known.east
}

// `at` counts from the west.
spec fn any_covers(stretches: [Stretch], at: Int) -> Bool {
  any stretch in stretches { stretch.from <= at < stretch.to }
}

spec fn covers_faults(stretches: [Stretch], rocks: [Rock]) -> Bool {
  every at, rock in rocks { rock != :fault or any_covers(stretches, at) }
}

pub spec fn Mountain.suspects_every_fault(self) -> Bool { covers_faults(@suspected_faults, @rocks) }

// Whether any metre is known of the fault that a crew strikes at `depth`.
pub fn Mountain.is_tamed(self, side: Side, depth: Int, known: Known) -> Bool {
  claim if not result and @fault_begins(side, depth) { @is_unknown_fault(side, depth, known) }

  for ahead in depth..length {
    invariant every at in 0..length {
      if depth <= side.from_west(at) < ahead { known.west <= at < length - known.east }
    }

    if @rock_at(side, ahead) != :fault { break }
    if known.has(side, ahead) { return true }
  }

  false
}

spec fn Mountain.fault_begins(self, side: Side, depth: Int) -> Bool {
  0 <= depth < length
    and @rock_at(side, depth) == :fault
    and (depth == 0 or @rock_at(side, depth - 1) != :fault)
}

// The metre at `depth` lies in a fault, and no metre of that fault is known.
pub spec fn Mountain.is_unknown_fault(self, side: Side, depth: Int, known: Known) -> Bool {
  at = if side == :west { depth } else { length - 1 - depth }
  @is_one_fault(at, at) and every other in 0..length {
    if @is_one_fault(min(at, other), max(at, other)) { known.west <= other < length - known.east }
  }
}

// Every metre from `first` to `last`, counted from the west, is shattered rock.
spec fn Mountain.is_one_fault(self, first: Int, last: Int) -> Bool {
  0 <= first and last < length and every at in first..=last { @rocks[at] == :fault }
}

fn Side.from_west(self, depth: Int) -> Int {
  match self {
    :west => depth
    :east => length - 1 - depth
  }
}

// The bands that lie between two depths from a portal, nearest first.
pub fn Mountain.core(self, side: Side, from: Int, to: Int) -> List<Band> {
  var core = List<Band>()
  for depth in from..to {
    rock = @rock_at(side, depth)
    if core.last()?.rock != rock { core.push(Band { rock, metres: 0 }) }
    core[core.size - 1].metres += 1
  }

  core
}

// Metres above the low portal.
pub fn Mountain.portal_height(self, side: Side) -> Int {
  if side == @high_portal { length / gradient } else { 0 }
}
