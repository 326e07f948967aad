// The water that stands at a face, in barrels.
pub const wading_level = 100
pub const flood_level = 250  // This covers the rails.

const standing_pump = 40  // Barrels a week, under any order.
const all_hands_pump = 400
const hired_pumps = 120

// The most barrels that a crew can lift in a week.
pub fn lift(is_pumping: Bool, has_pumps: Bool) -> Size {
  by_hand = if is_pumping { all_hands_pump } else { standing_pump }
  if has_pumps { by_hand + hired_pumps } else { by_hand }
}

// The water at a face after a week's `inflow`. All of it runs downhill, which is toward the face
// or else out of the portal.
pub fn after_week(standing: Size, inflow: Size, is_downhill: Bool, pumped: Size) -> Size {
  if not is_downhill { return 0 }
  max(standing + inflow - pumped, 0)
}
