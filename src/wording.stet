// How measurements are written.
import ./estimate { Estimate }
import ./units { Micrometres, decimetre }

fn tenths(count: Int) -> Text {
  sign = if count < 0 { "-" } else { "" }
  "{sign}{count.abs() / 10}.{count.abs() % 10}"
}

// Drops what's less than a tenth of a metre.
pub fn metres(size: Micrometres) -> Text { "{tenths(size / decimetre)} m" }

pub fn sideways(north: Micrometres) -> Text { "{metres(north.abs())} {direction(north)}" }

fn direction(north: Int) -> Str {
  if north < 0 { "south" } else { "north" }
}

pub fn margin(estimate: Estimate) -> Text { "±{tenths(estimate.stated().margin)}" }

pub fn distance(estimate: Estimate) -> Text {
  "{tenths(estimate.stated().value)} m ({margin(estimate)})"
}

pub fn offset(estimate: Estimate) -> Text {
  north = estimate.stated().value
  if north == 0 { return "on the line ({margin(estimate)})" }
  "{tenths(north.abs())} m {direction(north)} of the line ({margin(estimate)})"
}

pub fn weeks(count: Int) -> Text { count.with_noun("week", "weeks") }

pub spec fn announces_breakthrough(lines: [Text]) -> Bool {
  any line in lines { line.starts_with("== BREAKTHROUGH") }
}
