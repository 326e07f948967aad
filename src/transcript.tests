// Helpers for tests that type lines, as a player does, and read what's printed.
import ./game { Game }
import ./mountain { Side }
import ./report
import ./session

// These are written out again, so that a slip in the game's own words is noticed.
pub const fault_warning = "The geologist suspects a fault in the unprobed rock just ahead."
pub const struck = "Struck shattered rock."
pub const burst = "THE FAULT BURSTS IN, with mud and water. The crew got out just in time."
pub const flood = "THE WATER IS OVER THE RAILS. No wagon can reach the face."
pub const hires_ended = "The purse can't pay the rent. Every hire has ended."

pub const hire_everything = "hire w d, hire w e, hire w p, hire e d, hire e e, hire e p"

// Types lines that have commas between them, and returns the reply to the last.
pub fn type_lines(edit game: Game, lines: Str) -> List<Text> {
  var printed = List<Text>()
  for line in lines.split(',') { printed = session.answer(edit game, line).lines }
  printed
}

pub fn news_of(printed: [Text], side: Side) -> List<Text> {
  printed.filter_map(line => line.strip_prefix("{side.title}: ").map(news => "{news}"))
}

// What a reply says before the report that it ends with.
pub fn before_report(printed: [Text], game: Game) -> List<Text> {
  last = report.weekly(game)
  expect printed.last_items(last.size) == last
  printed[..printed.size - last.size]
}

pub fn position_of(printed: [Text], side: Side) -> Text {
  printed.first_where(line => line.starts_with("{side.title}  ")) else panic("no position")
}

// The indented lines of a report that come below one crew's position, without their indent.
pub fn conditions_below(printed: [Text], crew: Str) -> List<Text> {
  position = printed.find_where(line => line.starts_with("{crew}  ")) else panic("no position")
  below = printed[position + 1..]
  end = below.find_where(line => not line.starts_with(" ")) else panic("no end")
  below[..end].map(line => "{line.strip_prefix("      ") else panic("wrong indent")}")
}

pub fn conditions_of(printed: [Text], side: Side) -> List<Text> {
  conditions_below(printed, side.title)
}

// The lines of a report that say what lies ahead of one crew.
pub fn outlook_of(printed: [Text], side: Side) -> List<Text> {
  conditions_of(printed, side).filter(line => line == fault_warning or line.starts_with("Probed"))
}

pub fn roof_of(printed: [Text], side: Side) -> Text? {
  conditions_of(printed, side).first_where(line => line.starts_with("Roof: "))
}

// What a crew's last line lists, if it's the line of machines.
pub fn machines_of(printed: [Text], side: Side) -> Text? {
  conditions = conditions_of(printed, side)
  "{try conditions[conditions.size - 1].strip_prefix("Machines: ")}"
}

// Reads a printed figure, such as "(±1.5)", as micrometres.
pub fn read_figure(word: Str) -> Int {
  digits = word.replace("(±", "").replace(")", "").replace(".", "")
  (digits.to_int() else panic("not a figure")) * 100_000
}

// Reads the offset that these words begin with, such as "1.5 m south of the line".
pub fn read_offset(words: [Str]) -> Int {
  match words {
    ["on", ..] | ["the", "planned", ..] => 0
    [amount, "m", "north", ..] => read_figure(amount)
    [amount, "m", "south", ..] => -read_figure(amount)
    else => panic("no offset")
  }
}
