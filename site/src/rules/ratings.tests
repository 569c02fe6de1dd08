import ./curve { Curve }
import ./paste/helpers { Divider, expect_ratings, ratings_in, reported_ratings }

test "ratings are gathered by setting, however they're written" {
  ratings = read_ratings(
    "Size,FPS,Rate,Rating\n360p,25,400,72\n640x360\t25 FPS\t1.2 Mbps\t90.5%\n240 15 100 40"
  )
  expect ratings.problems == [] and ratings.by_format.size == 2
  expect ratings.by_format.get(Format { size: 360, fps: 25 })
    == [Point { rate: 400, score: 720 }, Point { rate: 1200, score: 905 }]
  expect ratings.by_format.get(Format { size: 240, fps: 15 }) == [Point { rate: 100, score: 400 }]
}

test "each bad line says which column is wrong" {
  text = "360p, 25, 400\nHD, 25, 400, 70\n360p, 0, 400, 70\n360p, 25, 9000, 70\n360p, 25, 400, 101"
  expect read_ratings(text).problems.map(problem => problem.reason)
    == [Unread.columns, :size, :fps, :rate, :score].map(unread => unread.reason())
}

test "the four columns are found by their headings, and others are ignored" {
  for (text, rating) in [
    ("Size,kbps,FPS,Rating\n360p,100,30,78", "360p 30 100 78.0"),
    (
      "Viewer\tResolution\tFrame rate\tBitrate (Mbps)\tScore (0-100)\n7\t640x360\t25\t0.4\t78",
      "360p 25 400 78.0",
    ),
    ("Viewer\tSize\tFPS\tRate\tRating\n\t360p\t25\t400\t78", "360p 25 400 78.0"),
    ("size kbps fps rating\n360p 100 30 78", "360p 30 100 78.0"),
    ("Size,FPS,Mbps,Rating\n360p,25,400 kbps,78", "360p 25 400 78.0"),
    ("Size,FPS,Rate (bps),Rating\n360p,25,400000,78", "360p 25 400 78.0"),
  ] {
    expect_ratings(text, [rating])
  }
}

test "a viewer's number doesn't stand in for a blank rating" {
  headed = "Size,FPS,kbps,Rating,Viewer\n360p,25,400,78,7\n360p,25,400,,8"
  expect_ratings(headed, ["360p 25 400 78.0"], reported: [3])
  bare = "360p,25,400,,8\n360p,25,400,78"
  expect_ratings(bare, ["360p 25 400 78.0"], reported: [1])
  expect reported_ratings("\t360\t25\t400\t78") == [1]
  expect reported_ratings("Size FPS kbps Rating Viewer\n360p 25 400 78 7\n360p 25 400 8") == [3]
}

test "a row that's wider than its heading is reported" {
  expect read_ratings("Size,FPS,kbps,Rating\n360p,25,400,78,5").problems.map(it => it.reason)
    == ["has more columns than the heading"]
}

test "margins and spare dividers lose no ratings" {
  for heading in ["", "Size,FPS,kbps,Rating\n"] {
    for row in ["360p,25,400,78,,", "\t360p, 25, 400, 78\t", "360p\t25\t400\t78\t"] {
      expect ratings_in("{heading}{row}") == ["360p 25 400 78.0"]
    }
  }
}

test "data rates in Gbps or bytes are reported" {
  expect read_ratings("Size,FPS,Rate (kB/s),Rating\n360p,25,50,78").problems.map(it => it.reason)
    == ["is under a heading in Gbps or bytes, so convert the data rates to kbps or Mbps"]
}

test "a data rate's comma or point is read as usual, whatever the other rows have" {
  expect reported_ratings("Size;FPS;Mbps;Rating\n360p;25;1,250;78\n360p;25;0,750;70") == [2]
}

test "ratings read back as they were written" (format: Format, first: Point, others: List<Point>) {
  setting = Setting { id: 0, format, ratings: [first] + others, curve: Curve.through([first]) }
  expect read_ratings(ratings_text([setting])).by_format.get(format) == setting.ratings
}

// The next test draws a sheet whose columns are in any order. Each cell could be read as any of the
// four, so one that's taken from the wrong column can't go unnoticed.
type Value = Int where 48 <= it <= 100

table Header | first: Str | second: Str {
  size       | "Size"     | "Resolution"
  fps        | "FPS"      | "Frame rate"
  rate       | "Bit rate" | "video_kbps"
  score      | "Rating"   | "Score (0-100)"
  viewer     | "Viewer"   | ""
}

test "each rating comes from the columns that its heading names, or its row is reported" (
  places: [u8; 5],
  is_reworded: [Bool; 5],
  rows: List<[Value?; 5]>,
) {
  order = Header.all.sorted_by(it => places[Int(it)])
  titles = order.map(it => Text(if is_reworded[Int(it)] { it.second } else { it.first }))
  for divider in Divider.all {
    var lines: List<Text> = [titles.join(divider.mark)]
    var expected = List<Text>(), reported = List<Int>()
    for row in rows {
      if row.all(value => value is none) { continue }
      lines.push(order.map(it => row[Int(it)].map(value => "{value}") else "").join(divider.mark))
      if row is [some(size), some(fps), some(rate), some(score), _] {
        expected.push("{size}p {fps} {rate} {score}.0")
      } else {
        reported.push(lines.size)
      }
    }

    text = lines.join("\n")
    expect ratings_in(text).sorted() == expected.sorted() and reported_ratings(text) == reported
  }
}

test "with no heading, a row is only a rating if it has just its first four cells" (
  row: [Value?; 6],
) {
  for divider in Divider.all {
    text = row.map(cell => cell.map(value => "{value}") else "").join(divider.mark)
    if row is [some(size), some(fps), some(rate), some(score), none, none] {
      expect ratings_in(text) == ["{size}p {fps} {rate} {score}.0"]
    } else {
      expect ratings_in(text) == []
    }
  }
}
