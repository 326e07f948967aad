// How the two real passages lie to each other. Each is given as its course, from its own portal.
import ./mountain { length }
import ./passage { face_offset }
import ./units { Micrometres, metre }

pub const width = 3 * metre

pub data Joint {
  at: Int,            // Metres from the west portal.
  step: Micrometres,  // How far apart the two centre lines are.
}

pub fn touch(west: [Micrometres], east: [Micrometres]) -> Bool {
  claim result == spec_touch(west, east)

  find_joint(west, east) is not none
}

// Some metre of one passage shares ground, or an edge, with some metre of the other. Measured from
// the west, its metre i runs from i to i + 1, and the east's metre j from length - j - 1 to
// length - j. Each reaches a metre and a half to either side of its centre.
pub spec fn spec_touch(west: [Micrometres], east: [Micrometres]) -> Bool {
  any i in 0..west.size {
    any j in 0..east.size {
      spans_meet(i, i + 1, length - j - 1, length - j)
        and spans_meet(
          west[i] - 1_500_000,
          west[i] + 1_500_000,
          east[j] - 1_500_000,
          east[j] + 1_500_000,
        )
    }
  }
}

spec fn spans_meet(from: Int, to: Int, other_from: Int, other_to: Int) -> Bool {
  from <= other_to and other_from <= to
}

// A metre of each passage reaches this place, and their centres are its step apart, 3 m at most.
spec fn Joint.joins(self, west: [Micrometres], east: [Micrometres]) -> Bool {
  any i in 0..west.size {
    any j in 0..east.size {
      i <= @at <= i + 1
        and length - j - 1 <= @at <= length - j
        and @step == (west[i] - east[j]).abs()
        and @step <= 3_000_000
    }
  }
}

// Each metre that's been added to `earlier` was begun while the passages were still apart.
pub spec fn stops_at_first_touch(
  course: [Micrometres],
  earlier: [Micrometres],
  other: [Micrometres],
) -> Bool {
  every depth in earlier.size..course.size { not spec_touch(course[..depth], other) }
}

// So either crew can put its own passage first.
pub proof fn touch_is_mutual(west: [Micrometres], east: [Micrometres]) {
  claim spec_touch(west, east) == spec_touch(east, west)
}

pub fn find_joint(west: [Micrometres], east: [Micrometres]) -> Joint? {
  claim (result is not none) == spec_touch(west, east)
  claim if result is some(joint) { joint.joins(west, east) }

  for i in max(length - 1 - east.size, 0)..west.size {
    if joint_at(i, west[i], east) is some(joint) { return joint }
  }

  none
}

// Only the east metre that's abreast of this west one, and its two neighbours, are within reach.
fn joint_at(depth: Int, offset: Micrometres, east: [Micrometres]) -> Joint? {
  abreast = length - 1 - depth
  for j in max(abreast - 1, 0)..min(abreast + 2, east.size) {
    step = (offset - east[j]).abs()
    if step <= width { return Joint { at: min(depth + 1, length - j), step } }
  }

  none
}

// How far north of this passage's face the other passage is: its face if that's still ahead, and
// otherwise the part of it that's abreast.
pub fn separation(course: [Micrometres], other: [Micrometres]) -> Micrometres {
  claim result == spec_separation(course, other)

  reach = min(other.size, length - course.size)
  face_offset(other[..reach]) - face_offset(course)
}

// The separation, by where things are on the ground. The other's metre j runs from length - j - 1
// to length - j, so this is the metre that begins level with the face, or else the last one dug.
pub spec fn spec_separation(course: [Micrometres], other: [Micrometres]) -> Int {
  level = length - 1 - course.size
  nearest = if level < other.size { level } else { other.size - 1 }
  offset_at(other, nearest) - offset_at(course, course.size - 1)
}

// Behind a passage's first metre is its portal, which is on the planned line.
spec fn offset_at(course: [Micrometres], depth: Int) -> Int {
  if 0 <= depth < course.size { course[depth] } else { 0 }
}

// How far to one side the passages are. Once the faces have passed, each has its own distance to
// the other passage, and this is the shorter.
pub fn miss(west: [Micrometres], east: [Micrometres]) -> Micrometres {
  min(separation(west, east).abs(), separation(east, west).abs())
}

// No metre lies more than three eighths of a metre to the side of the one before.
pub spec fn is_unbroken(course: [Micrometres]) -> Bool {
  every depth in 0..course.size {
    -375_000 <= course[depth] - offset_at(course, depth - 1) <= 375_000
  }
}

// Passages can't cross without touching. So until they touch, if one crew has the other's passage
// to its north, the other has this one's to its south, however far they've passed.
pub proof fn sides_are_opposite(west: [Micrometres], east: [Micrometres]) {
  require west.size <= length, east.size <= length
  require is_unbroken(west), is_unbroken(east), not spec_touch(west, east)
  claim (spec_separation(west, east) > 0) == (spec_separation(east, west) < 0)
  claim (spec_separation(west, east) < 0) == (spec_separation(east, west) > 0)

  if west.size + east.size > length { stays_on_one_side(west, east, west.size - 1) }
}

// From East's face to West's metre at `depth`, there's a wall between them, on the same side.
proof fn stays_on_one_side(west: [Micrometres], east: [Micrometres], depth: Int) {
  require 0 <= length - east.size <= depth < west.size <= length
  require is_unbroken(west), is_unbroken(east), not spec_touch(west, east)

  spec first = east[east.size - 1] - west[length - east.size]
  spec here = east[length - 1 - depth] - west[depth]
  claim (first > width and here > width) or (first < -width and here < -width)

  decreases depth

  if depth > length - east.size { stays_on_one_side(west, east, depth - 1) }
}
