fn curve_of(points: [(Rate, Score)]) -> Curve {
  Curve.through(points.map(((rate, score)) => Point { rate, score }))
}

fn pairs(curve: Curve) -> List<(Int, Int)> {
  curve.handles.map(handle => (Int(handle.rate), Int(handle.score)))
}

test "two handles make a straight line on the chart's logarithmic axis" {
  curve = curve_of([(100, 200), (400, 800)])
  expect curve.score_at(99) is none
  expect curve.score_at(100) == 200 and curve.score_at(200) == 500
  expect curve.score_at(400) == 800 and curve.score_at(max_rate) == 800
}

test "three handles make a curve that bends" {
  // The slopes are 300 and 100 for each doubling, so the middle tangent is 150. Halfway along the
  // first piece, that adds 2 × (300 - 150) / 8 to the straight line's 400.
  expect curve_of([(100, 100), (400, 700), (1600, 900)]).score_at(200) == 437
}

test "a curve never falls between its handles" (first: Point, others: List<Point>) {
  curve = Curve.through(([first] + others).sorted_by(point => point.rate))
  for rate in curve.start()..max_rate by 3 {
    expect (curve.height_at(rate) else -1) <= (curve.height_at(rate + 1) else -1)
  }
}

// A cubic Hermite spline as a textbook gives it, which shares nothing with the curve's own code.
fn textbook_height(points: [Point], rate: Rate) -> F64 {
  (xs, ys) = (points.map(it => F64(it.rate).log2()), points.map(it => F64(it.score) * 1000.0))
  at = points.count(it => it.rate <= rate) - 1
  if at == points.size - 1 { return ys[at] }
  slopes = List.filled_by(points.size - 1, i => (ys[i + 1] - ys[i]) / (xs[i + 1] - xs[i]))
  tangents = List.filled_by(points.size, i => {
    (before, after) = (slopes[max(i - 1, 0)], slopes[min(i, slopes.size - 1)])
    if before == 0.0 or after == 0.0 { 0.0 } else { 2.0 / (1.0 / before + 1.0 / after) }
  })

  width = xs[at + 1] - xs[at]
  t = (F64(rate).log2() - xs[at]) / width
  (squared, cubed) = (t * t, t * t * t)
  (2.0 * cubed - 3.0 * squared + 1.0) * ys[at]
    + (cubed - 2.0 * squared + t) * width * tangents[at]
    + (3.0 * squared - 2.0 * cubed) * ys[at + 1]
    + (cubed - squared) * width * tangents[at + 1]
}

// A staircase would never dip either, so this says which curve it is.
test "a curve is the textbook spline, to the nearest height" (
  rates: [Rate; 5],
  scores: [Score; 5],
) {
  (across, up) = (rates.sorted(), scores.sorted())
  curve = Curve.through(List.filled_by(5, at => Point { rate: across[at], score: up[at] }))
  for rate in curve.start()..max_rate by 7 {
    expect (F64(curve.height_at(rate) else -1) - textbook_height(curve.handles, rate)).abs() < 0.501
  }
}

test "a handle stops short of its neighbor, and pushes it up or down" {
  var curve = curve_of([(100, 200), (200, 500), (400, 800)])
  curve.move_handle(1, Point { rate: 900, score: 900 })
  expect pairs(curve) == [(100, 200), (399, 900), (400, 900)]
  curve.move_handle(1, Point { rate: 30, score: 100 })
  expect pairs(curve) == [(100, 100), (101, 100), (400, 900)]
}

test "handles are added in order, and the last one stays" {
  var curve = curve_of([(200, 500)])
  expect curve.add_handle(Point { rate: 400, score: 700 }) == 1
  expect curve.add_handle(Point { rate: 100, score: 100 }) == 0
  expect curve.add_handle(Point { rate: 200, score: 600 }) == 1
  expect pairs(curve) == [(100, 100), (200, 600), (400, 700)]
  for _ in 0..3 { curve.remove_handle(0) }
  expect pairs(curve) == [(400, 700)]
}

test "a whole curve slides as far as the chart's edge" {
  curve = curve_of([(100, 200), (400, 950)])
  expect pairs(curve.shifted(2.0, 100)) == [(200, 300), (800, 1000)]
  expect pairs(curve.shifted(0.01, -300)) == [(25, 0), (100, 650)]
}

test "handles that slide onto the same rate are both kept" {
  curve = curve_of([(100, 200), (399, 300), (400, 900)])
  expect pairs(curve.shifted(0.3, 0)) == [(30, 200), (120, 300), (121, 900)]
}

test "a crowded curve can slide to either end of the chart" (start: Rate, stretch: u8) {
  curve =
    Curve.through(List.filled_by(5, at => Point { rate: min(start + at, max_rate), score: at }))
  for factor in [0.0, F64(stretch) / 100.0, 1000.0] {
    expect curve.shifted(factor, 0).handles.size == curve.handles.size
  }
}

test "a saved curve that dips isn't read" {
  saved = json.encode(curve_of([(100, 200), (400, 800)]))
  expect json.try_decode<Curve>(saved) is not none
  expect json.try_decode<Curve>(saved.replace("800", "150")) is none
}
