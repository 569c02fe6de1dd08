// Where things go on the chart. Positions are percentages, from its left and from its top, so the
// same drawing fits any screen. Rates are on a logarithmic axis.
import ../rules/rates { is_round, next_rate }
import ../rules/units { Rate, Score, max_rate, max_score, min_rate }

pub const rate_ticks: List<Int> = [25, 50, 100, 200, 500, 1000, 2000, 5000]

const axis_span = (F64(max_rate) / F64(min_rate)).ln()

// A speed that's off the axis goes at its end.
pub fn x_of(kbps: Int) -> F64 {
  100.0 * (F64(kbps.clamp(min_rate, max_rate)) / F64(min_rate)).ln() / axis_span
}

pub fn y_of(score: Int) -> F64 { 100.0 - 100.0 * F64(score) / F64(max_score) }

pub fn rate_at(x: F64) -> Rate {
  (F64(min_rate) * stretch_by(x)).round().to_int_clamped(min_rate, max_rate)
}

pub fn score_at(y: F64) -> Score {
  ((100.0 - y) / 100.0 * F64(max_score)).round().to_int_clamped(0, max_score)
}

pub fn round_rate_at(x: F64) -> Rate {
  rate = rate_at(x)
  if is_round(rate) { return rate }
  (below, above) = (next_rate(rate, -1), next_rate(rate, 1))
  if rate - below < above - rate { below } else { above }
}

// What a move to the right multiplies a rate by.
pub fn stretch_by(right: F64) -> F64 { (right / 100.0 * axis_span).exp() }

pub fn score_change(down: F64) -> Int {
  (-down / 100.0 * F64(max_score)).round().to_int_clamped(-max_score, max_score)
}

expect x_of(0) == 0.0 and x_of(8000) == 100.0 and y_of(750) == 25.0

test "a position reads back as the same point" (rate: Rate, score: Score) {
  expect rate_at(x_of(rate)) == rate and score_at(y_of(score)) == score
}
