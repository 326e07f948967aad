fn straight(metres: Size, offset: Micrometres = 0) -> List<Micrometres> {
  List.filled(metres, offset)
}

test "faces in line touch once the last metre is gone" {
  expect find_joint([], []) is none
  expect find_joint(straight(1000), straight(799)) is none
  expect find_joint(straight(1000), straight(800)) == Joint { at: 1000, step: 0 }
}

test "the thinnest wall keeps passages apart, however far they overlap" {
  sign = each(-1, 1)
  west = straight(each(900, 901, 1800))
  expect find_joint(west, straight(900, sign * 3_000_001)) is none
  expect find_joint(west, straight(900, sign * 3_000_000)) == Joint { at: 900, step: 3 * metre }
}

test "a face can break into the side of the other passage" {
  west = straight(999, 5 * metre) + [3 * metre]
  expect find_joint(west, straight(1000)) == Joint { at: 1000, step: 3 * metre }
}

test "passages that touch at a corner are joined at that corner" {
  // West's last metre runs from 1,000 to 1,001, and East's from 999 to 1,000.
  west = straight(1000, 3_040_000) + [3_020_000]
  east = straight(800) + [30_000]
  expect find_joint(west, east) == Joint { at: 1000, step: 2_990_000 }
}

test "once the faces have passed, separation is from the passage alongside" {
  east = straight(850, 5 * metre) + straight(50, 9 * metre)
  expect separation(straight(800, metre), east) == 8 * metre
  expect separation(straight(1000, metre), east) == 4 * metre
}
