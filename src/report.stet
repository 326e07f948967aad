// The report that opens each week. It gives only what the crews could know.
part secrets

import ./charts
import ./estimate { Estimate, Stated }
import ./game { Game }
import ./heading { Heading, siding_loads }
import ./hearing { Hammers, listen }
import ./machines { Machine, Machines }
import ./meeting { sides_are_opposite, spec_separation }
import ./mountain { Known, Mountain, Side, length }
import ./passage { Fix }
import ./units { Micrometres, decimetre, metre, nearest_decimetres }
import ./walls { Walls }
import ./water { flood_level, wading_level }
import ./wording { announces_breakthrough, spec_distance, spec_offset }

const fault_warning = "The geologist suspects a fault in the unprobed rock just ahead."
const passed_warning = "The sound comes through the side wall. THE CREWS HAVE PASSED EACH OTHER."

pub fn weekly(game: Game) -> List<Text> {
  claim not announces_breakthrough(result)
  claim any line in result { bounds_face(line, game.west) }
  claim any line in result { bounds_face(line, game.east) }
  claim any line in result { bounds_gap(line, game) }
  claim any line in result { states_money(line, game) }
  claim warns_of_fault(result, :west) == game.nears_suspect_rock(:west)
  claim warns_of_fault(result, :east) == game.nears_suspect_rock(:east)
  claim warns_of_roof(result, :west) == game.west.walls.spec_may_fall()
  claim warns_of_roof(result, :east) == game.east.walls.spec_may_fall()
  claim tells_of_hammers(result, listen(game.west.passage.course, game.east.passage.course))

  // No crew is sent the wrong way, or told that it has passed when it hasn't.
  claim if not game.is_through() {
    west_hears = spec_separation(game.west.passage.course, game.east.passage.course)
    east_hears = spec_separation(game.east.passage.course, game.west.passage.course)
    (not hammers_say(result, west_hears_north) or east_hears < 0 < west_hears)
      and (not hammers_say(result, west_hears_south) or west_hears < 0 < east_hears)
  } by {
    sides_are_opposite(game.west.passage.course, game.east.passage.course)
  }

  claim if result.has(passed_warning) { game.west.depth() + game.east.depth() > length }

  var lines: List<Text> = ["", "== Week {game.weeks_worked + 1} of {game.deadline} =="]
  lines.push(charts.section(game))
  lines.append(crew(game, :west))
  lines.append(crew(game, :east))
  lines.push(gap(game))
  lines.push(money(game))
  prove not hammers_say(lines, "") and not lines.has(passed_warning)
  if listen(game.west.passage.course, game.east.passage.course) is some(heard) {
    lines.append(hammers(heard))
  }

  lines + ["Orders for west and east?"]
}

// The warning comes two lines below the crew's name.
spec fn warns_of_fault(lines: [Text], side: Side) -> Bool {
  any at in 0..lines.size - 2 {
    lines[at].starts_with(side.title) and lines[at + 2] == "      {fault_warning}"
  }
}

// The warning comes two or three lines below the crew's name.
spec fn warns_of_roof(lines: [Text], side: Side) -> Bool {
  any at in 0..lines.size {
    lines[at].starts_with(side.title) and (warns_at(lines, at + 2) or warns_at(lines, at + 3))
  }
}

spec fn warns_at(lines: [Text], at: Int) -> Bool {
  0 <= at < lines.size and says_may_fall(lines[at], "      Roof: ")
}

spec fn says_may_fall(line: Str, start: Str) -> Bool {
  opaque

  claim if result { line.starts_with(start) }

  line.starts_with(start) and line.ends_with("IT MAY FALL THIS WEEK.")
}

fn crew(game: Game, side: Side) -> List<Text> {
  claim result.size >= 2 and result[0].starts_with(side.title)
  claim bounds_face(result[0], game.heading(side))
  claim every at in 1..result.size { result[at].starts_with(" ") }
  claim warns_of_fault(result, side) == game.nears_suspect_rock(side)
  claim not warns_at(result, 1)
  claim (warns_at(result, 2) or warns_at(result, 3)) == game.heading(side).walls.spec_may_fall()

  heading = game.heading(side)
  details = conditions(heading, game.mountain, game.known())
  lines = paragraph(position(side, heading.passage.fix), details)

  // Only the first line names the crew, so the warning can only be its second detail.
  prove every at in 1..lines.size { not lines[at].starts_with(side.title) }

  // That detail is the line that `warns_of_fault` reads.
  prove warns_of_fault(lines, side) == (details.get(1) == fault_warning)

  // And `conditions` says when it's the warning.
  prove (details.get(1) == fault_warning) == game.nears_suspect_rock(side)
  lines
}

fn paragraph(first: Str, rest: [Text]) -> List<Text> {
  claim result.size == 1 + rest.size and result[0] == first
  claim every at, line in rest { result[1 + at] == "      {line}" }

  var lines: List<Text> = [first]
  for line in rest { lines.push("      {line}") }
  lines
}

fn position(side: Side, fix: Fix) -> Text {
  "{side.title}  {wording.distance(fix.distance)} in, {wording.offset(fix.offset)}"
}

fn conditions(heading: Heading, mountain: Mountain, known: Known) -> List<Text> {
  claim result.size > 0
  claim (result.get(1) == fault_warning)
    == mountain.spec_calls_for_warning(heading.side, heading.depth(), known)
  claim every at, line in result { not says_may_fall(line, "Roof: ") or 1 <= at <= 2 }
  claim (any line in result { says_may_fall(line, "Roof: ") }) == heading.walls.spec_may_fall()

  var lines: List<Text> = [digging(heading, mountain)]
  if ground_ahead(heading, mountain, known) is some(warning) { lines.push(warning) }
  if roof(heading.walls) is some(warning) { lines.push(warning) }
  if seepage(heading) is some(warning) { lines.push(warning) }
  if heading.passage.aim != 0 { lines.push(steering(heading.passage.aim)) }
  if machinery(heading.machines) is some(line) { lines.push(line) }
  lines
}

fn machinery(machines: Machines) -> Text? {
  var listed = List<Text>()
  for machine in Machine.all {
    match machines.status(machine) {
      :not_hired => {}
      :on_the_way => listed.push("{machine.name} (on the way)")
      :delivered => listed.push(machine.name)
    }
  }

  if listed.is_empty() { return none }
  "Machines: {listed.join(", ")}."
}

pub fn steering(aim: Micrometres) -> Text {
  north = nearest_decimetres(aim) * decimetre  // It's rounded as the face's position is.
  if north == 0 { return "Steering for the planned line." }
  "Steering for {wording.sideways(north)} of the line."
}

fn digging(heading: Heading, mountain: Mountain) -> Text {
  rock = mountain.rock_at(heading.side, max(heading.depth() - 1, 0))
  "In {rock.title}, {heading.pace(rock)} m a week. Wagons take {heading.haulage()} loads, "
    + "siding has {heading.rubble} of {siding_loads}."
}

fn ground_ahead(heading: Heading, mountain: Mountain, known: Known) -> Text? {
  claim (result == fault_warning)
    == mountain.spec_calls_for_warning(heading.side, heading.depth(), known)
  spec probed = heading.probed_to - heading.depth()
  claim result == fault_warning
    or if probed > 0 { result == "Probed for {probed} m ahead." } else { result is none }

  depth = heading.depth()
  if mountain.calls_for_warning(heading.side, depth, known) { return fault_warning }
  if heading.probed_to <= depth { return none }
  "Probed for {heading.probed_to - depth} m ahead."
}

fn roof(walls: Walls) -> Text? {
  claim (result is some(line) and says_may_fall(line, "Roof: ")) == walls.spec_may_fall()

  if walls.has_fallen() {
    return "BLOCKED by a fall, which needs {wording.weeks(walls.fall_weeks)} of lining."
  }

  weeks = try walls.safe_weeks()
  outlook: Text = if weeks == 0 {
    "IT MAY FALL THIS WEEK"
  } else {
    "It's safe for {wording.weeks(weeks)}"
  }

  "Roof: {walls.weak_metres()} m is weak and unlined. {outlook}."
}

fn seepage(heading: Heading) -> Text? {
  claim if result is some(line) { line.starts_with("Water") }

  inflow = heading.walls.inflow()
  if inflow == 0 and heading.water == 0 { return none }
  if not heading.is_downhill {
    return "Water: {wording.barrels(inflow)} a week, all running out of the portal."
  }

  outlook = water_outlook(heading.water)
  "Water: {wording.barrels(heading.water)} at the face, {inflow} a week coming in. {outlook}"
}

fn water_outlook(barrels: Int) -> Text {
  if barrels >= flood_level { return "FLOODED." }
  if barrels >= wading_level { "Floods at {flood_level}." } else { "Slows at {wading_level}." }
}

fn gap(game: Game) -> Text {
  claim result.starts_with("Left") and bounds_gap(result, game)

  west = game.west.passage.fix.distance
  east = game.east.passage.fix.distance
  left = Estimate {
    value: length * metre - west.value - east.value,
    margin: west.margin + east.margin,
  }

  "Left to dig: {wording.distance(left)}."
}

fn money(game: Game) -> Text {
  claim result.starts_with("Purse") and states_money(result, game)

  "Purse: {wording.pounds(game.purse)}. Rent: {wording.pounds(game.rent())} a week."
}

fn hammers(heard: Hammers) -> List<Text> {
  claim tells_of_hammers(result, heard)
  claim every line in result { line.starts_with("HAMMERS") or line == passed_warning }

  direction: Text = match heard.bearing {
    some(bearing) => "West hears them to the {bearing.name}, East to the {bearing.opposite().name}."
    none => "Straight ahead, as near as the ear can tell."
  }

  sound = "HAMMERS, {heard.loudness.name}. {direction}"
  if not heard.have_passed { return [sound] }
  [sound, passed_warning]
}

// The rest of this file is for the claims, and says what a report's lines mean.
const west_hears_north = "West hears them to the north, East to the south."
const west_hears_south = "West hears them to the south, East to the north."

spec fn tells_of_hammers(lines: [Text], heard: Hammers?) -> Bool {
  hammers_say(lines, "") == (heard is not none)
    and hammers_say(lines, west_hears_north) == (heard?.bearing == :north)
    and hammers_say(lines, west_hears_south) == (heard?.bearing == :south)
    and lines.has(passed_warning) == (heard?.have_passed == true)
}

spec fn hammers_say(lines: [Text], ending: Str) -> Bool {
  any line in lines { line.starts_with("HAMMERS") and line.ends_with(ending) }
}

// The line gives the books' figures for a face, and the real face is within them.
spec fn bounds_face(line: Str, heading: Heading) -> Bool {
  opaque

  course = heading.passage.course
  along = heading.passage.fix.distance.stated()
  across = heading.passage.fix.offset.stated()
  line == heading.side.title + "  " + spec_distance(along) + " in, " + spec_offset(across)
    and along.covers(course.size * 1_000_000)
    and across.covers(course.last() else 0)
}

// The rock that's really left is within the line's bounds. Apart from rounding, those are no wider
// than the two crews' together.
spec fn bounds_gap(line: Str, game: Game) -> Bool {
  opaque

  (west, east) = (game.west.passage, game.east.passage)
  any left: Stated {
    line == "Left to dig: " + spec_distance(left) + "."
      and left.covers((length - west.course.size - east.course.size) * 1_000_000)
      and left.margin * 100_000 < west.fix.distance.margin + east.fix.distance.margin + 150_000
  }
}

spec fn states_money(line: Str, game: Game) -> Bool {
  opaque

  (purse, rent) = (decimal_with_commas(game.purse), decimal_with_commas(game.spec_rent()))
  line == "Purse: £" + purse + ". Rent: £" + rent + " a week."
}
