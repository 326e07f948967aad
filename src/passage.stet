// One half of the tunnel: where it really runs, and where its crew believes that it does.
// Distances count from the passage's own portal, and offsets count north from the planned line.
import random { Rng }
import ./estimate { Estimate }
import ./meeting { is_unbroken }
import ./mountain { length }
import ./units { Micrometres, metre, millimetre }

// These are for each metre dug.
const max_turn = 50 * millimetre
const max_chain_error = 8 * millimetre
const max_drift: Micrometres = 90

// Where the survey books put a face.
pub data Fix { distance: Estimate = Estimate {}, offset: Estimate = Estimate {} }

// The unseen faults of the sights and the measuring chain. They last until the next survey.
data Sights {
  skew: Micrometres,         // How far north of its aim each metre lands.
  skew_margin: Micrometres,  // What the books allow for that.
  drift: Micrometres,        // How much each metre adds to the skew.
  chain_error: Micrometres,
}
  where -skew_margin <= skew <= skew_margin
    and -max_drift <= drift <= max_drift
    and -max_chain_error <= chain_error <= max_chain_error

fn Sights.new(skew_margin: Micrometres, edit rng: Rng) -> Sights {
  Sights {
    skew: rng.between(-skew_margin, skew_margin),
    skew_margin,
    drift: rng.between(-max_drift, max_drift),
    chain_error: rng.between(-max_chain_error, max_chain_error),
  }
}

pub type Passage {
  pub readonly course: List<Micrometres> = [],  // The true offset of each metre, from the portal.
  pub readonly fix: Fix = Fix {},
  pub readonly aim: Micrometres = 0,  // The offset that the crew is steering for.
  sights: Sights,
}
  // The face is where the books say that it may be.
  claim @fix.distance.covers(@course.size * metre) and @fix.offset.covers(face_offset(@course))
  // A passage bends, and never jumps aside.
  claim @sights.skew_margin <= 2 * max_drift * @course.size
  claim @course.size > length or is_unbroken(@course)
  // Nothing moves tunnel that's already dug.
  claim every method { continues(@course, old @course) }

pub spec fn continues(course: [Micrometres], earlier: [Micrometres]) -> Bool {
  earlier.size <= course.size and course[..earlier.size] == earlier
}

// Before any digging, the face is the portal, which is on the planned line.
pub fn face_offset(course: [Micrometres]) -> Micrometres {
  if course.is_empty() { 0 } else { course[course.size - 1] }
}

pub fn Passage.new(edit rng: Rng) -> Passage {
  claim result.course.is_empty()

  Passage { sights: Sights(0, edit rng) }
}

// How far to the side of its aim a metre may land.
pub spec fn Passage.direction_doubt(self) -> Int { @sights.skew_margin }

// Digs one metre. The crew steers by where it believes itself to be. Sights that are shaken drift
// twice as far.
pub fn Passage.advance(edit self, is_shaken: Bool) {
  claim @course.size == (old @course).size + 1
  claim @direction_doubt() == (old self).direction_doubt() + if is_shaken { 180 } else { 90 }

  // The believed offset follows the aim alone, so it gives no hint of the real one.
  claim @fix.offset.value
    == @aim.clamp(old @fix.offset.value - 50_000, old @fix.offset.value + 50_000)

  shake = if is_shaken { 2 } else { 1 }
  @sights = Sights {
    ..@sights,
    skew: @sights.skew + shake * @sights.drift,
    skew_margin: @sights.skew_margin + shake * max_drift,
  }

  turn = (@aim - @fix.offset.value).clamp(-max_turn, max_turn)
  @course.push(face_offset(@course) + turn + @sights.skew)
  @fix = Fix {
    distance: @fix.distance.moved(metre + @sights.chain_error, max_chain_error),
    offset: @fix.offset.moved(turn, @sights.skew_margin),
  }
}

// Aims for a line that's this far north of where the face is believed to be, or with none, for the
// planned line.
pub fn Passage.steer(edit self, north: Micrometres?) {
  // The aim is printed, so it mustn't depend on the real offset.
  claim @aim == if north is some(shift) { old @fix.offset.value + shift } else { 0 }

  @aim = if north is some(shift) { @fix.offset.value + shift } else { 0 }
}

pub spec fn Passage.is_same_but_for_aim(self, other: Passage) -> Bool {
  @course == other.course and @fix == other.fix and @sights == other.sights
}

// Measures where the face is, and sets new sights for the digging to come.
pub fn Passage.survey(edit self, edit rng: Rng) {
  claim @course == old @course
  claim @fix.improves_on(old @fix)

  @fix = Fix {
    distance: @fix.distance.surveyed(@course.size * metre, edit rng),
    offset: @fix.offset.surveyed(face_offset(@course), edit rng),
  }

  @sights = Sights(@sights.skew_margin / 20, edit rng)
}

// Both bounds lie inside the earlier ones, and are narrower unless those were exact.
pub spec fn Fix.improves_on(self, earlier: Fix) -> Bool {
  @distance.refines(earlier.distance)
    and @offset.refines(earlier.offset)
    and (earlier.distance.margin == 0 or @distance.margin < earlier.distance.margin)
    and (earlier.offset.margin == 0 or @offset.margin < earlier.offset.margin)
}

// The bounds still hold once they've been rounded for a report.
pub proof fn stated_bounds_hold(passage: Passage) {
  claim passage.fix.distance.stated().covers(passage.course.size * metre)
  claim passage.fix.offset.stated().covers(face_offset(passage.course))
}
