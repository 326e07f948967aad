// The report that opens each week. It gives only what the crews could know.
import ./estimate { Estimate }
import ./game { Game }
import ./heading { Heading, siding_loads }
import ./mountain { Mountain, Side, length }
import ./units { metre }
import ./wording

pub fn weekly(game: Game) -> List<Text> {
  var lines: List<Text> = ["", "== Week {game.weeks_worked + 1} of {game.deadline} =="]
  for side in Side.all {
    heading = game.heading(side)
    fix = heading.passage.fix
    lines.push("{side.title}  {wording.distance(fix.distance)} in, {wording.offset(fix.offset)}")
    for condition in conditions(heading, game.mountain) { lines.push("      {condition}") }
  }

  lines + [gap(game), "Orders for west and east?"]
}

fn conditions(heading: Heading, mountain: Mountain) -> List<Text> { [digging(heading, mountain)] }

fn digging(heading: Heading, mountain: Mountain) -> Text {
  rock = mountain.rock_at(heading.side, max(heading.depth() - 1, 0))
  "In {rock.title}, {rock.pace} m a week. Wagons take {heading.haulage()} loads, "
    + "siding holds {heading.rubble} of {siding_loads}."
}

fn gap(game: Game) -> Text {
  west = game.west.passage.fix.distance
  east = game.east.passage.fix.distance
  left = Estimate {
    value: length * metre - west.value - east.value,
    margin: west.margin + east.margin,
  }

  "Left to dig: {wording.distance(left)}."
}
