// Positions are whole micrometres, so that a tiny error of direction adds up exactly and no
// rounding can carry a face outside its bounds. Lengths of tunnel and of rock are whole metres.
pub type Micrometres = Int

pub const millimetre = 1000
pub const decimetre = 100 * millimetre
pub const metre = 1000 * millimetre

pub fn nearest_decimetres(position: Micrometres) -> Int {
  (position + decimetre / 2).floor_div(decimetre)
}
