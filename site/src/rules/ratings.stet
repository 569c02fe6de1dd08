// Reads pasted viewer ratings. Each line has a picture size, a frame rate, a data rate and a
// rating.
import ./curve { Point }
import ./pasted {
  Problem, columns_of, is_heading, numbered_lines, read_scaled, read_speed, without_blanks,
}
import ./setting { Format, FrameRate, PictureSize, Setting }
import ./units { Rate, Score, max_rate, min_rate, rate_text, score_text }

pub data Ratings { by_format: Map<Format, List<Point>> = Map(), problems: List<Problem> = [] }

type Unread = columns | size | fps | rate | score

fn Unread.reason(self) -> Text {
  match self {
    :columns => "needs four columns: size, frame rate, data rate and rating"
    :size => "needs a picture size such as 360p or 640x360"
    :fps => "needs a whole frame rate from 1 to 120"
    :rate => "needs a data rate from {min_rate} to {rate_text(max_rate)}"
    :score => "needs a rating from 0 to 100"
  }
}

pub fn read_ratings(text: Str) -> Ratings {
  var ratings = Ratings {}
  for at, line in numbered_lines(text) {
    if at == 0 and is_heading(line.text) { continue }
    (format, point) = read_line(line.text) catch unread {
      ratings.problems.push(Problem { line: line.number, text: line.text, reason: unread.reason() })
      continue
    }

    ratings.by_format.get_or_insert(format, []).push(point)
  }

  ratings
}

fn read_line(line: Str) -> (Format, Point) fails Unread {
  var cells = without_blanks(columns_of(line, true))
  if cells.size == 1 { cells = line.words().map(word => Text(word)) }
  [size, fps, rate, score] = cells else fail Unread.columns
  format = Format {
    size: read_size(size) else fail Unread.size,
    fps: read_fps(fps) else fail Unread.fps,
  }

  point = Point {
    rate: Rate.of(read_speed(rate, :kbps) else 0) else fail Unread.rate,
    score: Score.of(read_scaled(without(score, "%"), 1) else -1) else fail Unread.score,
  }

  (format, point)
}

fn read_size(cell: Str) -> PictureSize? {
  plain = cell.lower_ascii().replace("×", "x")
  height = plain.cut('x').1 else plain
  PictureSize.of(try without(height, "p").to_int())
}

fn read_fps(cell: Str) -> FrameRate? {
  FrameRate.of(try without(cell.lower_ascii(), "fps").to_int())
}

fn without(cell: Str, unit: Str) -> Str { (cell.strip_suffix(unit) else cell).trim() }

// Writes the ratings so that `read_ratings` reads them back.
pub fn ratings_text(settings: [Setting]) -> Text {
  var text = ""
  for setting in settings {
    for rating in setting.ratings {
      text.add(
        "{setting.format.size}p, {setting.format.fps}, {rating.rate}, {score_text(rating.score)}\n"
      )
    }
  }

  text
}
