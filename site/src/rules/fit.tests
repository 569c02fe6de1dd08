fn points(pairs: [(Rate, Int)]) -> List<Point> {
  pairs.map(((rate, score)) => Point { rate, score })
}

test "the curve goes through the average rating at each rate" {
  ratings = points([(400, 900), (100, 200), (400, 700), (100, 300)])
  expect fit(ratings)?.handles == points([(100, 250), (400, 800)])
  expect average_miss(Curve.through(points([(100, 250), (400, 800)])), ratings) == 75
}

test "ratings that dip are split down the middle" {
  expect fit(points([(100, 200), (200, 700), (400, 600)]))?.handles
    == points([(100, 200), (200, 650), (400, 650)])
}

test "many rates get five handles, which reach both ends" {
  ratings = List.filled_by(8, at => Point { rate: 25 << at, score: 100 * (at + 1) })
  curve = fit(ratings) else panic("there are ratings")
  expect curve.handles.map(handle => Int(handle.rate)) == [25, 50, 200, 800, 3200]
  expect (average_miss(curve, ratings) else 99) <= 1
}

test "one rating makes a level curve, and none makes none" {
  expect fit(points([(300, 1000)]))?.handles == points([(300, 1000)])
  expect fit([]) is none
}
