// The east passage runs `north` metres north of the west one, with `gap` metres still to dig.
fn heard(gap: Int, north: Int) -> Hammers? {
  listen(List.filled(900, 0), List.filled(900 - gap, north * metre))
}

test heard {
  121, 0  => none
  120, 1  => none
  120, 0  => Hammers { loudness: :faint, bearing: none, have_passed: false }
  100, 3  => Hammers { loudness: :faint, bearing: none, have_passed: false }
  60, 3   => Hammers { loudness: :clear, bearing: :north, have_passed: false }
  0, -4   => Hammers { loudness: :loud, bearing: :south, have_passed: false }
  -1, -4  => Hammers { loudness: :loud, bearing: :south, have_passed: true }
  -500, 9 => Hammers { loudness: :loud, bearing: :north, have_passed: true }
}

test "hammers are loud within 40 m, and clear within 80" {
  (gap, expected) = each((39, Loudness.loud), (40, :clear), (79, :clear), (80, :faint))
  expect heard(gap, 0)?.loudness == expected
}
