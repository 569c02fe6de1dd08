// A curve of readability against data rate, which is shaped by a few handles.
import json { Json }
import ./easing { Piece, log_of, logs_rise, piece_rises, slope, tangent }
import ./units { Rate, Score, max_rate, max_score, min_rate }

// Heights are a thousand times finer than scores, so that two curves cross at one clear rate and
// don't trade the lead back and forth as each is rounded.
pub const heights_per_score = 1000

pub type Height = Int where 0 <= it <= max_score * heights_per_score

pub data Point is Json { rate: Rate, score: Score }

// Handles run from left to right, and more data never makes the picture worse.
pub type Curve { pub readonly handles: List<Point> }
  claim not @handles.is_empty()
  claim climbs(@handles)

pub Curve is Json

fn climbs(points: [Point]) -> Bool {
  every i in 1..points.size {
    points[i - 1].rate < points[i].rate and points[i - 1].score <= points[i].score
  }
}

// Makes a curve through points that are given from left to right. A point that would make it
// double back is skipped, and one that would make it dip is raised.
pub fn Curve.through(points: [Point]) -> Curve {
  require not points.is_empty()

  var handles: List<Point> = [points[0]]
  for point in points[1..] {
    last = handles[handles.size - 1]
    if point.rate > last.rate {
      handles.push(Point { rate: point.rate, score: max(point.score, last.score) })
    }
  }

  Curve { handles }
}

// The setting can't be sent at less than this rate.
pub fn Curve.start(self) -> Rate { @handles[0].rate }

// There's no height before the first handle, and the curve stays level after the last.
pub fn Curve.height_at(self, rate: Rate) -> Height? {
  claim (result is none) == (rate < @start())
  claim every handle in @handles {
    if handle.rate == rate { result == some(handle.score * heights_per_score) }
  }

  at = try @handles.find_last_where(handle => handle.rate <= rate)
  low = @handles[at].score * heights_per_score
  if at == @handles.size - 1 or @handles[at].rate == rate { return low }
  high = @handles[at + 1].score * heights_per_score
  if high == low { return low }
  @piece(at).height_at(log_of(rate)).round().to_int_clamped(low, high)
}

// A score is rounded down, so that a picture is never called more readable than its curve says.
pub fn Curve.score_at(self, rate: Rate) -> Score? {
  claim (result is none) == (rate < @start())
  claim if result is some(score) and @height_at(rate) is some(height) {
    score * heights_per_score <= height < (score + 1) * heights_per_score
  }

  (try @height_at(rate)) / heights_per_score
}

// The piece after handle `at`. At the curve's two ends, its slope is a straight line's.
fn Curve.piece(self, at: Size) -> Piece {
  proved require at + 1 < @handles.size and @handles[at].score < @handles[at + 1].score
  claim result.left == log_of(@handles[at].rate) and result.right == log_of(@handles[at + 1].rate)
  claim result.is_gentle()

  (from, to) = (@handles[at], @handles[at + 1])
  (left, right) = (log_of(from.rate), log_of(to.rate))
  proof logs_rise(from.rate, to.rate)
  own = slope(to.score - from.score, left, right)
  var leaving = 1.0, arriving = 1.0
  if at > 0 {
    before = @handles[at - 1]
    proof logs_rise(before.rate, from.rate)
    leaving = tangent(slope(from.score - before.score, log_of(before.rate), left), own)
  }

  if @handles.get(at + 2) is some(after) {
    proof logs_rise(to.rate, after.rate)
    arriving = tangent(slope(after.score - to.score, right, log_of(after.rate)), own)
  }

  low = F64(from.score * heights_per_score)
  Piece {
    left,
    right,
    low,
    rise: F64((to.score - from.score) * heights_per_score),
    leaving,
    arriving,
  }
}

// More data never makes the picture worse, at any two rates.
pub proof fn never_dips(curve: Curve, lower: Rate, higher: Rate) {
  require curve.start() <= lower <= higher
  claim curve.height_at(lower) is some(low)
    and curve.height_at(higher) is some(high)
    and low <= high
  claim curve.score_at(lower) is some(low) and curve.score_at(higher) is some(high) and low <= high

  if lower < higher {
    never_dips(curve, lower, higher - 1)
    rises_by_the_next_rate(curve, higher - 1)
  }
}

proof fn rises_by_the_next_rate(curve: Curve, rate: Rate) {
  require curve.start() <= rate < max_rate
  claim curve.height_at(rate) is some(low)
    and curve.height_at(rate + 1) is some(high)
    and low <= high

  if curve.handles.find_last_where(handle => handle.rate <= rate) is some(at)
      and at + 1 < curve.handles.size {
    spec from = curve.handles[at]
    spec to = curve.handles[at + 1]
    if from.rate < rate and rate + 1 < to.rate and from.score < to.score {
      logs_rise(from.rate, rate)
      logs_rise(rate, rate + 1)
      logs_rise(rate + 1, to.rate)
      piece_rises(
        curve.piece(at),
        log_of(rate),
        log_of(rate + 1),
        from.score * heights_per_score,
        to.score * heights_per_score,
      )
    }
  }
}

fn distance(from: Rate, to: Rate) -> F64 { (F64(to) / F64(from)).ln() }

// A handle can't pass its neighbors sideways, but it pushes them up or down.
pub fn Curve.move_handle(edit self, at: Size, to: Point) {
  require at < @handles.size
  claim @handles.size == (old @handles).size and @handles[at].score == to.score
  claim every other, before in old @handles { other == at or @handles[other].rate == before.rate }

  lowest = if at == 0 { min_rate } else { @handles[at - 1].rate + 1 }
  highest = if at == @handles.size - 1 { max_rate } else { @handles[at + 1].rate - 1 }
  moved = Point { rate: to.rate.clamp(lowest, highest), score: to.score }
  @handles = List.filled_by(@handles.size, i => {
    handle = @handles[i]
    if i < at {
      Point { ..handle, score: min(handle.score, to.score) }
    } else if i > at {
      Point { ..handle, score: max(handle.score, to.score) }
    } else {
      moved
    }
  })
}

// Puts a handle at this point, or moves the one that's at its rate, and returns its position.
pub fn Curve.add_handle(edit self, point: Point) -> Size {
  claim result < @handles.size and @handles[result] == point
  claim every before in old @handles {
    any handle in @handles { handle.rate == before.rate }
  }

  at = @handles.find_where(handle => handle.rate >= point.rate) else @handles.size
  if at == @handles.size or @handles[at].rate != point.rate {
    @handles.insert(at, Point { ..point, score: @handles[max(at - 1, 0)].score })
  }

  @move_handle(at, point)
  at
}

// The point on the curve that's in the middle of the widest stretch with no handle.
pub fn Curve.widest_gap(self) -> Point {
  rates = @handles.map(handle => handle.rate) + if @handles.size == 1 { [max_rate] } else { [] }
  var widest = 0
  for at in 1..rates.size - 1 {
    if distance(rates[at], rates[at + 1]) > distance(rates[widest], rates[widest + 1]) {
      widest = at
    }
  }

  (from, to) = (rates[widest], rates[widest + 1])
  rate = (F64(from) * F64(to)).sqrt().round().to_int_clamped(from, to)
  Point { rate, score: @score_at(rate) else panic("the rate is past the curve's start") }
}

// The last handle can't be removed.
pub fn Curve.remove_handle(edit self, at: Size) {
  if at < @handles.size and @handles.size > 1 { _ = @handles.remove(at) }
}

// Multiplies every rate by `stretch`, as far as the chart allows, and adds `lift` to every score.
pub fn Curve.shifted(self, stretch: F64, lift: Int) -> Curve {
  // No handle is lost on the way.
  claim result.handles.size == @handles.size
  claim every at, handle in @handles {
    result.handles[at].score == (handle.score + lift).clamp(0, max_score)
  }

  end = @handles[@handles.size - 1].rate
  factor = stretch.clamp(F64(min_rate) / F64(@start()), F64(max_rate) / F64(end))
  var handles = List<Point>()
  for handle in @handles {
    // Handles that would round to the same rate stay 1 kbps apart.
    lowest = (handles.last()?.rate else min_rate - 1) + 1
    handles.push(Point {
      rate: (F64(handle.rate) * factor).round().to_int_clamped(lowest, max_rate),
      score: (handle.score + lift).clamp(0, max_score),
    })
  }

  Curve { handles }
}
