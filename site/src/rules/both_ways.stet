// Reads callers under a heading with a download and an upload. Signing goes both ways, so a row's
// connection is the slower of the two.
import ./callers { Listing, Unread, name_from, unless_withheld }
import ./grid { Directions, Grid, Heading, Row, SpeedColumn }
import ./headcount { Mention }
import ./pasted { Mark, Problem, Speed, Unit, read_callers_speed }

pub data Pair { download: Speed, upload: Speed }

pub fn listing_of(rows: [Row], heading: Heading, directions: Directions, chosen: Unit) -> Listing {
  outcomes = rows.map(row => outcome_of(row, heading, directions, chosen))
  decimals = Decimals.shown_by(outcomes)

  var listing = Listing {
    heading: heading.line,
    heading_unit: if directions is :found(download, _) { download.unit } else { none },
    told_apart_by: heading.label_headings(),
    directions,
  }

  for at, row in rows {
    pair = settled(outcomes[at], decimals) catch unread {
      listing.problems.push(unread.problem(row.line))
      continue
    }

    listing.mentions.push(mention_of(row, heading, min(pair.download.kbps, pair.upload.kbps)))
  }

  listing
}

// What a row says by itself, before the other rows settle any mark that's unclear.
type Outcome = read(Pair) | unread(Unread)

fn outcome_of(row: Row, heading: Heading, directions: Directions, chosen: Unit) -> Outcome {
  if row.line.number < heading.line.number { return :unread(:above_heading) }
  match directions {
    :repeated => :unread(:repeated_direction)
    :unconverted => :unread(:unconverted)
    :found(down, up) => {
      if row.width() > heading.titles.size and not heading.covers(row) {
        return :unread(:shifted_speeds)
      }

      download = speed_in(row, down, chosen) else return :unread(:no_download)
      upload = speed_in(row, up, chosen) else return :unread(:no_upload)
      :read(Pair { download, upload })
    }
  }
}

fn speed_in(row: Row, column: SpeedColumn, chosen: Unit) -> Speed? {
  read_callers_speed(try row.columns.get(column.at), column.unit else chosen)
}

// Which marks one column is known to use as decimal points.
data Signs { comma: Bool = false, point: Bool = false }

fn Signs.settle(self, mark: Mark) -> Bool {
  match mark {
    :unclear(:comma) => @comma
    :unclear(:point) => @point
    else => true
  }
}

data Decimals { download: Signs = Signs {}, upload: Signs = Signs {} }

fn Decimals.settle(self, pair: Pair) -> Bool {
  @download.settle(pair.download.mark) and @upload.settle(pair.upload.mark)
}

// A row that's settled in one column is counted, and may then settle others in the other column. So
// this goes round until it learns nothing new, which is five times at most.
fn Decimals.shown_by(outcomes: [Outcome]) -> Decimals {
  var known = Decimals {}
  loop {
    shown = Decimals {
      download: Signs {
        comma: known.counts_any(outcomes, it => it.download.mark == :decimal(:comma)),
        point: known.counts_any(outcomes, it => it.download.mark == :decimal(:point)),
      },
      upload: Signs {
        comma: known.counts_any(outcomes, it => it.upload.mark == :decimal(:comma)),
        point: known.counts_any(outcomes, it => it.upload.mark == :decimal(:point)),
      },
    }

    if shown == known { return known }
    known = shown
  }
}

fn Decimals.counts_any(self, outcomes: [Outcome], test: fn(Pair) -> Bool) -> Bool {
  outcomes.any(outcome => outcome is :read(pair) and @settle(pair) and test(pair))
}

fn settled(outcome: Outcome, decimals: Decimals) -> Pair fails Unread {
  match outcome {
    :read(pair) if decimals.settle(pair) => pair
    :read(_) => fail Unread.two_readings
    :unread(unread) => fail unread
  }
}

fn mention_of(row: Row, heading: Heading, speed: Int) -> Mention {
  line = row.line.number
  if heading.label_columns is some(columns) and not columns.is_empty() {
    labels = columns.map(at => unless_withheld(row.columns.get(at) else ""))
    return Mention { line, name: name_from(labels), labels, speed }
  }

  // With no name or id to go by, the rest of the row is shown, but matches no other row.
  var rest = List<Text>()
  for at, cell in row.columns {
    if not heading.is_direction(at) { rest.push(cell) }
  }

  Mention { line, name: name_from(rest), labels: [], speed }
}
