import ./curve { Curve }

test "ratings are gathered by setting, however they're written" {
  ratings = read_ratings(
    "Size,FPS,Rate,Rating\n360p,25,400,72\n640x360\t25 FPS\t1.2 Mbps\t90.5%\n240 15 100 40"
  )
  expect ratings.problems == [] and ratings.by_format.size == 2
  expect ratings.by_format.get(Format { size: 360, fps: 25 })
    == [Point { rate: 400, score: 720 }, Point { rate: 1200, score: 905 }]
  expect ratings.by_format.get(Format { size: 240, fps: 15 }) == [Point { rate: 100, score: 400 }]
}

test "each bad line says which column is wrong" {
  text = "360p, 25, 400\nHD, 25, 400, 70\n360p, 0, 400, 70\n360p, 25, 9000, 70\n360p, 25, 400, 101"
  expect read_ratings(text).problems.map(problem => problem.reason)
    == [Unread.columns, :size, :fps, :rate, :score].map(unread => unread.reason())
}

test "ratings read back as they were written" (format: Format, first: Point, others: List<Point>) {
  setting = Setting { id: 0, format, ratings: [first] + others, curve: Curve.through([first]) }
  expect read_ratings(ratings_text([setting])).by_format.get(format) == setting.ratings
}
