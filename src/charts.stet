// The pictures. Each has the west portal on the left, and a column for every 30 m.
import ./game { Game }
import ./mountain { Rock, length }
import ./units { Micrometres, metre }
import ./wording { announces_breakthrough }

const column_metres = 30
const columns = length / column_metres
const max_rows = 12

// The rock that the crews have dug or probed, with a mark at each face.
pub fn section(game: Game) -> Text {
  claim result.starts_with(" ")

  var marks = List.filled_by(columns, column => known_rock(game, middle(column)))
  west = column_at(game.west.depth() - 1)
  east = column_at(length - game.east.depth())
  marks[west] = ">"
  marks[east] = if east == west { "*" } else { "<" }
  "    W {marks.join("")} E"
}

pub fn section_key() -> List<Text> {
  [
    "Chart: {Rock.all.map(rock => "{rock.mark} {rock.title}").join("  ")}",
    "       . unknown  ? suspected fault  > < the faces",
  ]
}

fn known_rock(game: Game, at: Int) -> Text {
  if game.known().has(:west, at) { return game.mountain.rocks[at].mark }
  if game.mountain.is_suspect(:west, at) { "?" } else { "." }
}

fn middle(column: Int) -> Int { column * column_metres + column_metres / 2 }

// A crew that hasn't begun is drawn in the column beside its portal.
fn column_at(at: Int) -> Int { (at / column_metres).clamp(0, columns - 1) }

data Point { column: Int, north: Micrometres, mark: Text }

// Where the passages really ran, seen from above. This is only for when the game is over.
pub fn true_plan(west: [Micrometres], east: [Micrometres]) -> List<Text> {
  claim not announces_breakthrough(result)

  points = plot(west, east)
  top = max(points.map(point => point.north).max() else return [], 0)
  bottom = min(points.map(point => point.north).min() else return [], 0)
  row_metres = 1 + (top - bottom) / (max_rows * metre)

  var lines: List<Text> = [
    "",
    "Where the passages really ran, in metres north and south of the line:",
  ]
  for row in reverse row_at(bottom, row_metres)..row_at(top, row_metres) + 1 {
    invariant not announces_breakthrough(lines)

    var marks: List<Text> = List.filled(columns, if row == 0 { "-" } else { " " })
    for point in points.filter(point => row_at(point.north, row_metres) == row) {
      marks[point.column] = if marks[point.column] == ">" { "*" } else { point.mark }
    }

    lines.push("{row_label(row * row_metres).pad_start(5)} {marks.join("")}".trim_end())
  }

  lines
}

fn plot(west: [Micrometres], east: [Micrometres]) -> List<Point> {
  var points = List<Point>()
  for column in 0..columns {
    at = middle(column)
    if west.get(at) is some(north) { points.push(Point { column, north, mark: ">" }) }
    if east.get(length - 1 - at) is some(north) { points.push(Point { column, north, mark: "<" }) }
  }

  points
}

fn row_at(north: Micrometres, row_metres: Int) -> Int {
  height = row_metres * metre
  (north + height / 2).floor_div(height)
}

fn row_label(north: Int) -> Text {
  if north > 0 { "{north} N" } else if north < 0 { "{-north} S" } else { "0  " }
}
