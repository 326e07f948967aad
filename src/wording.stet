// How measurements are written.
import ./estimate { Estimate, Stated }
import ./units { Micrometres, decimetre }

fn tenths(count: Int) -> Text {
  claim result == figure(count)

  sign = if count < 0 { "-" } else { "" }
  "{sign}{count.abs() / 10}.{count.abs() % 10}"
}

// Drops what's less than a tenth of a metre.
pub fn metres(size: Micrometres) -> Text { "{tenths(size / decimetre)} m" }

pub fn sideways(north: Micrometres) -> Text {
  claim result == spelled_sideways(north)

  "{metres(north.abs())} {direction(north)}"
}

fn direction(north: Int) -> Str {
  if north < 0 { "south" } else { "north" }
}

pub fn margin(estimate: Estimate) -> Text { "±{tenths(estimate.stated().margin)}" }

pub fn distance(estimate: Estimate) -> Text {
  claim result == spelled_distance(estimate.stated())

  "{tenths(estimate.stated().value)} m ({margin(estimate)})"
}

pub fn offset(estimate: Estimate) -> Text {
  claim result == spelled_offset(estimate.stated())

  north = estimate.stated().value
  if north == 0 { return "on the line ({margin(estimate)})" }
  "{tenths(north.abs())} m {direction(north)} of the line ({margin(estimate)})"
}

pub fn weeks(count: Int) -> Text { count.with_noun("week", "weeks") }

// Not `with_noun`, which would put a comma in 1000.
pub fn barrels(count: Int) -> Text {
  if count == 1 { "1 barrel" } else { "{count} barrels" }
}

pub fn pounds(amount: Int) -> Text { "£{amount.with_commas()}" }

// What the claims expect a player to read.
pub spec fn figure(count: Int) -> [u8] {
  digits = signed_decimal(count.abs() / 10) + "." + signed_decimal(count.abs() % 10)
  if count < 0 { "-" + digits } else { digits }
}

pub spec fn spelled_sideways(north: Int) -> [u8] {
  if north >= 0 {
    figure(north / 100_000) + " m north"
  } else {
    figure(-north / 100_000) + " m south"
  }
}

pub spec fn spelled_distance(stated: Stated) -> [u8] {
  figure(stated.value) + " m (±" + figure(stated.margin) + ")"
}

pub spec fn spelled_offset(stated: Stated) -> [u8] {
  doubt = " the line (±" + figure(stated.margin) + ")"
  if stated.value > 0 { return figure(stated.value) + " m north of" + doubt }
  if stated.value < 0 { return figure(-stated.value) + " m south of" + doubt }
  "on" + doubt
}

pub spec fn announces_breakthrough(lines: [Text]) -> Bool {
  any line in lines { line.starts_with("== BREAKTHROUGH") }
}
