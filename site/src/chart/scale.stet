// Where things go on the chart. Positions are percentages, from its left and from its top, so the
// same drawing fits any screen. Rates are on a logarithmic axis.
import ../rules/planner { is_round }
import ../rules/units { Rate, Score, max_rate, max_score, min_rate }

pub const rate_ticks: List<Int> = [25, 50, 100, 200, 500, 1000, 2000, 5000]

const axis_span = (F64(max_rate) / F64(min_rate)).ln()

// A speed that's off the axis goes at its end.
pub fn x_of(kbps: Int) -> F64 {
  100.0 * (F64(kbps.clamp(min_rate, max_rate)) / F64(min_rate)).ln() / axis_span
}

pub fn y_of(score: Int) -> F64 { 100.0 - 100.0 * F64(score) / F64(max_score) }

pub fn rate_at(x: F64) -> Rate {
  (F64(min_rate) * stretch_by(x)).round().to_int_clamped(min_rate, max_rate)
}

pub fn score_at(y: F64) -> Score {
  ((100.0 - y) / 100.0 * F64(max_score)).round().to_int_clamped(0, max_score)
}

pub fn round_rate_at(x: F64) -> Rate {
  rate = rate_at(x)
  if is_round(rate) { return rate }
  (below, above) = (next_rate(rate, -1), next_rate(rate, 1))
  if rate - below < above - rate { below } else { above }
}

// What a move to the right multiplies a rate by.
pub fn stretch_by(right: F64) -> F64 { (right / 100.0 * axis_span).exp() }

pub fn score_change(down: F64) -> Int {
  (-down / 100.0 * F64(max_score)).round().to_int_clamped(-max_score, max_score)
}

// The round rate that's this many to the right, or to the left if `count` is negative.
pub fn next_rate(from: Rate, count: Int) -> Rate {
  var rate: Int = from, left = count.abs()
  while left > 0 {
    next = Rate.of(rate + count.clamp(-1, 1)) else break
    rate = next
    if is_round(next) { left -= 1 }
  }

  rate
}

// Where a step that's moved toward `wanted` stops. It goes on past any rate that's pinned, and
// stays where it was if there's no room there.
pub fn landing_rate(from: Rate, wanted: Rate, lowest: Rate, pins: [Rate]) -> Rate {
  claim result == from or not pins.has(result)

  // A pin with no step may already be below `lowest`, and a move to the left mustn't take it right.
  if wanted <= from < lowest { return from }
  var rate = max(wanted, lowest)
  while rate != from and pins.has(rate) {
    next = next_rate(rate, if rate < from { -1 } else { 1 })
    if next == rate or next < lowest { return from }
    rate = next
  }

  rate
}

expect landing_rate(500, 400, 100, [390, 400, 500]) == 380 and landing_rate(500, 30, 100, []) == 100
expect landing_rate(500, 30, 100, [100]) == 500 and landing_rate(500, 8000, 100, [8000]) == 500
expect next_rate(99, 2) == 110 and next_rate(1000, -1) == 990 and next_rate(437, 1) == 440
expect next_rate(26, -5) == 25 and next_rate(8000, 1) == 8000
expect x_of(0) == 0.0 and x_of(8000) == 100.0 and y_of(750) == 25.0

test "a position reads back as the same point" (rate: Rate, score: Score) {
  expect rate_at(x_of(rate)) == rate and score_at(y_of(score)) == score
}
