import random

fn Passage.dig(edit self, metres: Int, is_shaken: Bool = false) {
  for _ in 0..metres { @advance(is_shaken) }
}

test "errors grow unseen, and faster than the tunnel does" {
  var passage = Passage { sights: Sights { skew: 0, skew_margin: 0, drift: 30, chain_error: 0 } }
  passage.dig(400)
  expect face_offset(passage.course) == 2_406_000
  passage.dig(400)
  expect face_offset(passage.course) == 9_612_000
  expect passage.fix.offset == Estimate { value: 0, margin: 28_836_000 }
}

test "after a survey, new digging eases back to the planned line" (seed: u32) {
  var rng = random.new(seed)
  var passage = Passage { sights: Sights { skew: 0, skew_margin: 0, drift: 90, chain_error: 0 } }
  passage.dig(410)
  passage.survey(edit rng)
  passage.dig(10)
  expect face_offset(passage.course) > 6 * metre
  passage.dig(140)
  expect passage.fix.offset.value == 0
  expect face_offset(passage.course).abs() < 3 * metre
}

test "surveys along the way leave less doubt than as many at the end" {
  var rng = random.new(1)
  var steady = Passage(edit rng), late = Passage(edit rng)
  late.dig(900)
  for _ in 0..3 {
    steady.dig(300)
    steady.survey(edit rng)
    late.survey(edit rng)
  }

  expect steady.fix.offset.margin < late.fix.offset.margin * 2 / 3
}

test "steering bends new digging by one metre in twenty" {
  var passage = Passage { sights: Sights { skew: 0, skew_margin: 0, drift: 0, chain_error: 0 } }
  passage.steer(-3 * metre)
  passage.dig(20)
  expect face_offset(passage.course) == -metre
  passage.steer(-3 * metre)
  passage.dig(100)
  expect face_offset(passage.course) == -4 * metre
  passage.steer(none)
  passage.dig(80)
  expect face_offset(passage.course) == 0
}

test "shaken sights gather twice the error of direction, and it outlasts the shaking" {
  var passage = Passage { sights: Sights { skew: 0, skew_margin: 0, drift: 30, chain_error: 0 } }
  passage.dig(400, is_shaken: true)
  expect face_offset(passage.course) == 2 * 2_406_000
  passage.dig(400)
  expect passage.sights
    == Sights { skew: 1200 * 30, skew_margin: 1200 * 90, drift: 30, chain_error: 0 }
  expect passage.fix.distance.margin == 800 * 8 * millimetre
}
