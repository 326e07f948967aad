// How measurements are written.
import ./estimate { Estimate, Stated }
import ./units { Micrometres, decimetre }

fn tenths(count: Int) -> Text {
  claim result == spec_tenths(count)

  sign = if count < 0 { "-" } else { "" }
  "{sign}{count.abs() / 10}.{count.abs() % 10}"
}

// Drops what's less than a tenth of a metre.
pub fn metres(size: Micrometres) -> Text { "{tenths(size / decimetre)} m" }

pub fn sideways(north: Micrometres) -> Text {
  claim result == spec_sideways(north)

  "{metres(north.abs())} {direction(north)}"
}

fn direction(north: Int) -> Str {
  if north < 0 { "south" } else { "north" }
}

pub fn margin(estimate: Estimate) -> Text { "±{tenths(estimate.stated().margin)}" }

pub fn distance(estimate: Estimate) -> Text {
  claim result == spec_distance(estimate.stated())

  "{tenths(estimate.stated().value)} m ({margin(estimate)})"
}

pub fn offset(estimate: Estimate) -> Text {
  claim result == spec_offset(estimate.stated())

  north = estimate.stated().value
  if north == 0 { return "on the line ({margin(estimate)})" }
  "{tenths(north.abs())} m {direction(north)} of the line ({margin(estimate)})"
}

pub fn weeks(count: Int) -> Text { count.with_noun("week", "weeks") }

// Not `with_noun`, which would put a comma in 1000.
pub fn barrels(count: Int) -> Text {
  if count == 1 { "1 barrel" } else { "{count} barrels" }
}

pub fn pounds(amount: Int) -> Text { "£{amount.with_commas()}" }

// What the claims expect a player to read.
pub spec fn spec_tenths(count: Int) -> [u8] {
  digits = signed_decimal(count.abs() / 10) + "." + signed_decimal(count.abs() % 10)
  if count < 0 { "-" + digits } else { digits }
}

pub spec fn spec_sideways(north: Int) -> [u8] {
  if north >= 0 {
    spec_tenths(north / 100_000) + " m north"
  } else {
    spec_tenths(-north / 100_000) + " m south"
  }
}

pub spec fn spec_distance(stated: Stated) -> [u8] {
  spec_tenths(stated.value) + " m (±" + spec_tenths(stated.margin) + ")"
}

pub spec fn spec_offset(stated: Stated) -> [u8] {
  doubt = " the line (±" + spec_tenths(stated.margin) + ")"
  if stated.value > 0 { return spec_tenths(stated.value) + " m north of" + doubt }
  if stated.value < 0 { return spec_tenths(-stated.value) + " m south of" + doubt }
  "on" + doubt
}

pub spec fn announces_breakthrough(lines: [Text]) -> Bool {
  any line in lines { line.starts_with("== BREAKTHROUGH") }
}
