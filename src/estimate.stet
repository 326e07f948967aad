// A believed measurement, and how far from the truth it may be.
import random { Rng }
import ./units { Micrometres, decimetre, nearest_decimetres }

pub data Estimate {
  value: Micrometres = 0,
  margin: Micrometres = 0,
  settled: Micrometres = 0,  // The part of the margin that the last survey left.
} where 0 <= settled <= margin

// An estimate as a report gives it, in tenths of a metre.
pub data Stated { value: Int, margin: Int }

pub spec fn Estimate.covers(self, truth: Int) -> Bool {
  @value - @margin <= truth <= @value + @margin
}

// Whether this rules out everything that `earlier` did.
pub spec fn Estimate.refines(self, earlier: Estimate) -> Bool {
  earlier.covers(@value - @margin) and earlier.covers(@value + @margin)
}

pub spec fn Stated.covers(self, truth: Int) -> Bool {
  (@value - @margin) * 100_000 <= truth <= (@value + @margin) * 100_000
}

// Adds a step that may be wrong by as much as `doubt`.
pub fn Estimate.moved(self, step: Micrometres, doubt: Micrometres) -> Estimate {
  require doubt >= 0

  Estimate { ..self, value: @value + step, margin: @margin + doubt }
}

// Measures again. A survey builds on the marks of the one before, so it removes most of the new
// doubt and little of the old. That's why surveys can't all be put off until the end.
pub fn Estimate.surveyed(self, truth: Micrometres, edit rng: Rng) -> Estimate {
  proved require @covers(truth)
  claim result.covers(truth) and result.refines(self)
  claim if @margin > 0 { result.margin < @margin }

  margin = @settled * 3 / 4 + (@margin - @settled) / 5
  reading = truth + rng.between(-margin, margin)

  // The surveyor discounts as much of a reading as the earlier bounds rule out.
  slack = @margin - margin
  Estimate { value: reading.clamp(@value - slack, @value + slack), margin, settled: margin }
}

// Rounds the value to the nearest tenth of a metre, and widens the margin to make up for that.
pub fn Estimate.stated(self) -> Stated {
  claim result.covers(@value - @margin) and result.covers(@value + @margin)
  claim result.margin * 100_000 < @margin + 150_000

  value = nearest_decimetres(@value)
  rounding = (@value - value * decimetre).abs()
  Stated { value, margin: (@margin + rounding).ceil_div(decimetre) }
}

// Even after rounding, a survey never makes the stated doubt grow.
pub proof fn stated_doubt_never_grows(before: Estimate, after: Estimate) {
  require after.refines(before)
  claim after.stated().margin <= before.stated().margin
}
