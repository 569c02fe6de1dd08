// Reads pasted viewer ratings. Each line has a picture size, a frame rate, a data rate and a
// rating, in that order unless a heading gives another.
import ./curve { Point }
import ./paste/dividing { RawRow, Row, rows_of }
import ./paste/numbers { Unit, read_scaled, read_speed }
import ./paste/problem { Problem, two_dividers_reason }
import ./paste/words { names_a_column, needs_converting, unit_in, words_of }
import ./setting { Format, FrameRate, PictureSize, Setting }
import ./units { Rate, Score, max_rate, min_rate, rate_text, score_text }

// `refusals` says what's wrong with the heading. If anything is, no row is read.
pub data Ratings {
  by_format: Map<Format, List<Point>> = Map(),
  problems: List<Problem> = [],
  refusals: List<Text> = [],
}

table Column | meaning: Str   | usual_headings: Str {
  size       | "picture size" | "“Size” or “Resolution”"
  fps        | "frame rate"   | "“FPS” or “Frame rate”"
  rate       | "data rate"    | "“Bitrate”, “kbps” or “Mbps”"
  score      | "rating"       | "“Rating” or “Score”"
}

fn Column.is_named_by(self, cell: Str) -> Bool {
  words = words_of(cell)
  is_size = words.has("size") or words.has("resolution")
  is_fps = words.has("fps") or words.has("frame")
  is_score = words.has("rating") or words.has("score")
  is_rate = words.has("rate") or words.has("bitrate") or unit_in(cell) is not none
  match self {
    :size => is_size
    :fps => is_fps
    :score => is_score
    :rate => is_rate and not (is_size or is_fps or is_score)
  }
}

// `places` has the position of each of the four columns, in the order of `Column.all`.
data Layout {
  places: List<Size> = [0, 1, 2, 3],
  heading: Row? = none,
  unit: Unit = :kbps,
  needs_converting: Bool = false,
}

type Refused { reasons: List<Text> }

type Unread =
  | two_dividers
  | columns
  | too_wide
  | undivided
  | unconverted
  | size
  | fps
  | rate
  | score

fn Unread.reason(self) -> Text {
  match self {
    :two_dividers => two_dividers_reason
    :columns => "needs four columns: size, frame rate, data rate and rating"
    :too_wide => "has more columns than the heading"
    :undivided => "needs commas or tabs to show which of the heading's columns it has"
    :unconverted => "is under a heading in Gbps or bytes, so convert the data rates to kbps or Mbps"
    :size => "needs a picture size such as 360p or 640x360"
    :fps => "needs a whole frame rate from 1 to 120"
    :rate => "needs a data rate from {min_rate} to {rate_text(max_rate)}"
    :score => "needs a rating from 0 to 100"
  }
}

pub fn read_ratings(text: Str) -> Ratings {
  read_rows(text) catch refused { Ratings { refusals: refused.reasons } }
}

fn read_rows(text: Str) -> Ratings fails Refused {
  raws = rows_of(text, found => Layout.of(found).heading)
  layout = Layout.of(raws)
  body = if layout.heading is none { raws[..] } else { raws[1..] }

  var ratings = Ratings {}
  for raw in body {
    (format, point) = read_row(raw, layout) catch unread {
      ratings.problems.push(Problem { line: raw.line, text: raw.text, reason: unread.reason() })
      continue
    }

    ratings.by_format.get_or_insert(format, []).push(point)
  }

  ratings
}

// Only the first row can be the heading.
fn Layout.of(raws: [RawRow]) -> Layout fails Refused {
  first = raws.first() else return Layout {}
  is_heading = names_a_column(first.text) or Column.score.is_named_by(first.text)
  if is_heading { Layout.under(first.divide_by_anything()) } else { Layout {} }
}

fn Layout.under(heading: Row) -> Layout fails Refused {
  var places = List<Size>(), reasons = List<Text>()
  for column in Column.all {
    named = heading.columns.filter(cell => column.is_named_by(cell))
    if named.size > 1 {
      reasons.push("More than one column is the {column.meaning}: “{named.join("”, “")}”.")
    } else if heading.columns.find_where(cell => column.is_named_by(cell)) is some(at)
        and not places.has(at) {
      places.push(at)
    } else {
      reasons.push("No column is the {column.meaning}. Head one {column.usual_headings}.")
    }
  }

  if not reasons.is_empty() { fail Refused { reasons } }
  rate = heading.columns[places[Int(Column.rate)]]
  Layout {
    places,
    heading,
    unit: unit_in(rate) else :kbps,
    needs_converting: needs_converting(rate),
  }
}

fn Layout.cell(self, row: Row, column: Column) -> Text {
  row.columns.get(@places[Int(column)]) else ""
}

fn read_row(raw: RawRow, layout: Layout) -> (Format, Point) fails Unread {
  if layout.needs_converting { fail Unread.unconverted }
  if raw.has_two_dividers { fail Unread.two_dividers }

  row = raw.divide_by_anything()
  width = row.width()
  if layout.heading is some(heading) {
    if width > heading.columns.size { fail Unread.too_wide }
    if row.is_spaced and width < heading.filled.size { fail Unread.undivided }
  } else if width != Column.all.size {
    fail Unread.columns
  }

  format = Format {
    size: read_size(layout.cell(row, :size)) else fail Unread.size,
    fps: read_fps(layout.cell(row, :fps)) else fail Unread.fps,
  }

  kbps = read_speed(layout.cell(row, :rate), layout.unit)
  tenths = read_scaled(without(layout.cell(row, :score), "%"), 1)
  point = Point {
    rate: Rate.of(kbps else 0) else fail Unread.rate,
    score: Score.of(tenths else -1) else fail Unread.score,
  }

  (format, point)
}

fn read_size(cell: Str) -> PictureSize? {
  plain = cell.lower_ascii().replace("×", "x")
  height = plain.cut('x').1 else plain
  PictureSize.of(try without(height, "p").to_int())
}

fn read_fps(cell: Str) -> FrameRate? {
  FrameRate.of(try without(cell.lower_ascii(), "fps").to_int())
}

fn without(cell: Str, unit: Str) -> Str { (cell.strip_suffix(unit) else cell).trim() }

// Writes the ratings so that `read_ratings` reads them back.
pub fn ratings_text(settings: [Setting]) -> Text {
  var text = ""
  for setting in settings {
    for rating in setting.ratings {
      text.add(
        "{setting.format.size}p, {setting.format.fps}, {rating.rate}, {score_text(rating.score)}\n"
      )
    }
  }

  text
}
