// The report that opens each week. It gives only what the crews could know. The terms that its
// claims use are defined in report_proof.stet.
part report_proof, secrets

import ./charts
import ./estimate { Estimate, Stated }
import ./game { Game }
import ./heading { Heading, siding_loads }
import ./hearing { Hammers, listen }
import ./machines { Machine, Machines }
import ./meeting { sides_are_opposite, spec_separation }
import ./mountain { Known, Mountain, Side, length }
import ./passage { Fix }
import ./units { Micrometres, decimetre, metre, nearest_decimetres }
import ./walls { Walls }
import ./water { flood_level, wading_level }
import ./wording { announces_breakthrough, spec_distance, spec_offset }

const fault_warning = "The geologist suspects a fault in the unprobed rock just ahead."
const passed_warning = "The sound comes through the side wall. THE CREWS HAVE PASSED EACH OTHER."

pub fn weekly(game: Game) -> List<Text> {
  claim not announces_breakthrough(result)
  claim is_true_report(result, game)

  (top, west, east) = (banner(game), crew(game, :west), crew(game, :east))
  end = summary(game, listen(game.west.passage.course, game.east.passage.course))
  proof parts_make_true_report(top, west, east, end, game)
  top + west + east + end
}

fn banner(game: Game) -> List<Text> {
  claim is_banner(result)

  ["", "== Week {game.weeks_worked + 1} of {game.deadline} ==", charts.section(game)]
}

fn crew(game: Game, side: Side) -> List<Text> {
  claim is_true_paragraph(result, game, side)

  heading = game.heading(side)
  details = conditions(heading, game.mountain, game.known())
  lines = paragraph(position(side, heading.passage.fix), details)
  proof details_give_warnings(lines, details, side)
  lines
}

// What concerns both crews.
fn summary(game: Game, heard: Hammers?) -> List<Text> {
  claim is_true_summary(result, game, heard)

  var lines: List<Text> = [gap(game), money(game)]
  if heard is some(sound) { lines.append(hammers(sound)) }
  lines.push("Orders for west and east?")
  lines
}

fn paragraph(first: Str, rest: [Text]) -> List<Text> {
  claim result.size == 1 + rest.size and result[0] == first
  claim every at, line in rest { result[1 + at] == "      {line}" }

  var lines: List<Text> = [first]
  for line in rest { lines.push("      {line}") }
  lines
}

fn position(side: Side, fix: Fix) -> Text {
  "{side.title}  {wording.distance(fix.distance)} in, {wording.offset(fix.offset)}"
}

fn conditions(heading: Heading, mountain: Mountain, known: Known) -> List<Text> {
  claim result.size > 0
  claim result.has(fault_warning)
    == mountain.spec_calls_for_warning(heading.side, heading.depth(), known)
  claim (any line in result { says_may_fall(line, "Roof: ") }) == heading.walls.spec_may_fall()

  // The order matters to the player: both warnings come straight after the line on the rock.
  claim every at, line in result { line != fault_warning or at == 1 }
  claim every at, line in result { not says_may_fall(line, "Roof: ") or 1 <= at <= 2 }

  var lines: List<Text> = [digging(heading, mountain)]
  if ground_ahead(heading, mountain, known) is some(warning) { lines.push(warning) }
  if roof(heading.walls) is some(warning) { lines.push(warning) }
  add_other_conditions(edit lines, heading)
  lines
}

fn add_other_conditions(edit lines: List<Text>, heading: Heading) {
  // None of the new lines could be taken for either warning.
  claim (old lines).is_prefix_of(lines)
  claim every at in (old lines).size..lines.size {
    lines[at] != fault_warning and not lines[at].starts_with("Roof: ")
  }

  if seepage(heading) is some(warning) { lines.push(warning) }
  if heading.passage.aim != 0 { lines.push(steering(heading.passage.aim)) }
  if machinery(heading.machines) is some(line) { lines.push(line) }
}

fn machinery(machines: Machines) -> Text? {
  var listed = List<Text>()
  for machine in Machine.all {
    match machines.status(machine) {
      :not_hired => {}
      :on_the_way => listed.push("{machine.name} (on the way)")
      :delivered => listed.push(machine.name)
    }
  }

  if listed.is_empty() { return none }
  "Machines: {listed.join(", ")}."
}

pub fn steering(aim: Micrometres) -> Text {
  north = nearest_decimetres(aim) * decimetre  // It's rounded as the face's position is.
  if north == 0 { return "Steering for the planned line." }
  "Steering for {wording.sideways(north)} of the line."
}

fn digging(heading: Heading, mountain: Mountain) -> Text {
  rock = mountain.rock_at(heading.side, max(heading.depth() - 1, 0))
  "In {rock.title}, {heading.pace(rock)} m a week. Wagons take {heading.haulage()} loads, "
    + "siding has {heading.rubble} of {siding_loads}."
}

fn ground_ahead(heading: Heading, mountain: Mountain, known: Known) -> Text? {
  claim (result == fault_warning)
    == mountain.spec_calls_for_warning(heading.side, heading.depth(), known)
  spec probed = heading.probed_to - heading.depth()
  claim result == fault_warning
    or if probed > 0 { result == "Probed for {probed} m ahead." } else { result is none }

  depth = heading.depth()
  if mountain.calls_for_warning(heading.side, depth, known) { return fault_warning }
  if heading.probed_to <= depth { return none }
  "Probed for {heading.probed_to - depth} m ahead."
}

fn roof(walls: Walls) -> Text? {
  claim (result is some(line) and says_may_fall(line, "Roof: ")) == walls.spec_may_fall()

  if walls.has_fallen() {
    return "BLOCKED by a fall, which needs {wording.weeks(walls.fall_weeks)} of lining."
  }

  weeks = try walls.safe_weeks()
  outlook: Text = if weeks == 0 {
    "IT MAY FALL THIS WEEK"
  } else {
    "It's safe for {wording.weeks(weeks)}"
  }

  "Roof: {walls.weak_metres()} m is weak and unlined. {outlook}."
}

fn seepage(heading: Heading) -> Text? {
  claim if result is some(line) { line.starts_with("Water") }

  inflow = heading.walls.inflow()
  if inflow == 0 and heading.water == 0 { return none }
  if not heading.is_downhill {
    return "Water: {wording.barrels(inflow)} a week, all running out of the portal."
  }

  outlook = water_outlook(heading.water)
  "Water: {wording.barrels(heading.water)} at the face, {inflow} a week coming in. {outlook}"
}

fn water_outlook(barrels: Int) -> Text {
  if barrels >= flood_level { return "FLOODED." }
  if barrels >= wading_level { "Floods at {flood_level}." } else { "Slows at {wading_level}." }
}

fn gap(game: Game) -> Text {
  claim result.starts_with("Left") and bounds_gap(result, game)

  west = game.west.passage.fix.distance
  east = game.east.passage.fix.distance
  left = Estimate {
    value: length * metre - west.value - east.value,
    margin: west.margin + east.margin,
  }

  "Left to dig: {wording.distance(left)}."
}

fn money(game: Game) -> Text {
  claim result.starts_with("Purse") and states_money(result, game)

  "Purse: {wording.pounds(game.purse)}. Rent: {wording.pounds(game.rent())} a week."
}

fn hammers(heard: Hammers) -> List<Text> {
  claim tells_of_hammers(result, heard)
  claim every line in result { line.starts_with("HAMMERS") or line == passed_warning }

  direction: Text = match heard.bearing {
    some(bearing) => "West hears them to the {bearing.name}, East to the {bearing.opposite().name}."
    none => "Straight ahead, as near as the ear can tell."
  }

  sound = "HAMMERS, {heard.loudness.name}. {direction}"
  if not heard.have_passed { return [sound] }
  [sound, passed_warning]
}
