// Why a piece of a curve never dips, even by a rounding error.
part of easing

// The prover can't see inside `ln`, so the build tries it at every rate but the last.
const lower_rates: List<Rate> = List.filled_by(max_rate - min_rate, at => min_rate + at)
const logs_are_spread: Bool = lower_rates.all(rate => is_clear_of_the_next(rate))

fn is_clear_of_the_next(rate: Rate) -> Bool {
  rate < max_rate
    and log_of(rate) >= 3.0
    and log_of(rate + 1) - log_of(rate) >= 1e-4
    and log_of(rate + 1) <= 9.0
}

pub proof fn logs_rise(low: Rate, high: Rate) {
  require low < high
  claim log_of(low) >= 3.0 and log_of(high) - log_of(low) >= 1e-4 and log_of(high) <= 9.0

  prove logs_are_spread
  prove lower_rates[high - 1 - min_rate] == high - 1
  prove is_clear_of_the_next(high - 1)

  if low + 1 < high { logs_rise(low, high - 1) }
}

pub proof fn piece_rises(piece: Piece, x: F64, y: F64, low: Int, high: Int) {
  require piece.is_gentle() and 0 <= low <= high <= 1_000_000
  require 3.0 <= piece.left <= x <= y <= piece.right <= 9.0 and y - x >= 1e-4
  claim piece.height_at(x).round().to_int_clamped(low, high)
    <= piece.height_at(y).round().to_int_clamped(low, high)

  cubic_rises(piece.share_at(x), piece.share_at(y), piece.leaving, piece.arriving)
  rounding_keeps_order(piece.height_at(x), piece.height_at(y), low, high)
}

proof fn rounding_keeps_order(x: F64, y: F64, low: Int, high: Int) {
  require -1e7 <= x <= y <= 1e7 and 0 <= low <= high <= 1_000_000
  claim x.round().to_int_clamped(low, high) <= y.round().to_int_clamped(low, high)
}

// Over a step as long as that between two rates, the cubic gains more than rounding can take away.
proof fn cubic_rises(s: F64, t: F64, leaving: F64, arriving: F64) {
  require 0.0 <= s <= 1.0, 0.0 <= t <= 1.0, t - s >= 1e-5
  require 0.0 <= leaving <= 2.0, 0.0 <= arriving <= 2.0
  claim -2.0 <= cubic(s, leaving, arriving) <= cubic(t, leaving, arriving) <= 4.0

  // The average slope from s to t is a blend of three slopes, with these weights.
  spec first = ((1.0 - s) * (1.0 - s) + (1.0 - s) * (1.0 - t) + (1.0 - t) * (1.0 - t)) / 3.0
  spec middle = (2.0 * s * (1.0 - s) + 2.0 * t * (1.0 - t) + s * (1.0 - t) + t * (1.0 - s)) / 3.0
  spec last = (s * s + s * t + t * t) / 3.0
  spec slope = leaving * first + (3.0 - leaving - arriving) * middle + arriving * last
  prove (cubic(t, leaving, arriving) - cubic(s, leaving, arriving) - (t - s) * slope).abs() <= 1e-13
  prove 0.0 <= first <= 1.0 and 0.0 <= last <= 1.0
  prove (first + middle + last - 1.0).abs() <= 1e-13
  prove middle >= 3e-6

  // Only the middle slope can be negative, and its weight is a half less some squares.
  spec squares = (s - 0.5) * (s - 0.5) + (t - 0.5) * (t - 0.5) + (s + t - 1.0) * (s + t - 1.0)
  prove (middle - 0.5 + squares / 3.0).abs() <= 1e-13
  prove middle <= 0.51
  blend_is_positive(first, middle, last, leaving, arriving)
  prove (t - s) * slope >= 1e-12
}

proof fn blend_is_positive(first: F64, middle: F64, last: F64, leaving: F64, arriving: F64) {
  require 0.0 <= first <= 1.0, 3e-6 <= middle <= 0.51, 0.0 <= last <= 1.0
  require (first + middle + last - 1.0).abs() <= 1e-13
  require 0.0 <= leaving <= 2.0, 0.0 <= arriving <= 2.0
  claim leaving * first + (3.0 - leaving - arriving) * middle + arriving * last >= 1e-6
}
