// The shape of a curve from one handle to the next: a cubic over the logarithm of the rate.
import ./units { Rate, max_rate, max_score, min_rate }

part proofs/easing

// How far along the chart's axis a rate is.
pub fn log_of(rate: Rate) -> F64 { F64(rate).ln() }

// The curve from one handle to the next. `left` and `right` are the logarithms of their rates, and
// `low` and `rise` are heights. The slopes at its ends are multiples of a straight line's.
pub data Piece { left: F64, right: F64, low: F64, rise: F64, leaving: F64, arriving: F64 }

pub spec fn Piece.is_gentle(self) -> Bool {
  0.0 <= @low <= 1e6 and 0.0 <= @rise <= 1e6 and 0.0 <= @leaving <= 2.0 and 0.0 <= @arriving <= 2.0
}

fn Piece.share_at(self, log: F64) -> F64 { (log - @left) / (@right - @left) }

pub fn Piece.height_at(self, log: F64) -> F64 {
  @low + @rise * cubic(@share_at(log), @leaving, @arriving)
}

// The share of the climb that's done at `t`, which runs from 0 to 1.
fn cubic(t: F64, leaving: F64, arriving: F64) -> F64 {
  t * t * (3.0 - 2.0 * t) + t * (1.0 - t) * (leaving * (1.0 - t) - arriving * t)
}

pub fn slope(rise: Int, left: F64, right: F64) -> F64 {
  proved require 0 <= rise <= max_score and left >= 3.0 and right - left >= 1e-4 and right <= 9.0
  claim 0.0 <= result <= 1e9 and (rise == 0 or result >= 0.1)

  F64(rise) / (right - left)
}

// The slope at a handle is the harmonic mean of those on either side. This gives it as a multiple
// of `own`, and it's never more than twice that, which is gentle enough that the cubic never dips.
pub fn tangent(neighbor: F64, own: F64) -> F64 {
  claim if 0.0 <= neighbor <= 1e9 and 0.1 <= own <= 1e9 { 0.0 <= result <= 2.0 }

  2.0 * (neighbor / (neighbor + own))
}
