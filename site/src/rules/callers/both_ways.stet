// Reads callers under a heading with a download and an upload. Signing goes both ways, so a row's
// connection is the slower of the two.
import ../paste/dividing { Row }
import ../paste/numbers { Unit }
import ./grid { Grid }
import ./headcount { Mention }
import ./heading { Directions, Heading, SpeedColumn }
import ./identity { is_rightly_named, mention_of, name_from }
import ./listing { Finding, Listing }
import ./marks { Mark, Sign, Speed, read_callers_speed }
import ./unread { Unread }

part proofs/both_ways

data Pair { download: Speed, upload: Speed }

pub fn listing_of(
  take grid: Grid,
  heading: Heading,
  directions: Directions,
  chosen: Unit,
) -> Listing {
  proved require grid.heading == some(heading) and heading.directions == some(directions)
  claim never panics
  claim identical(result.grid, old grid)
  claim result.names_each_rightly()
  claim takes_the_slower(result, heading, chosen)
  claim counts_just_the_clear(result, heading, chosen)

  // The slower speed has no mark left to settle.
  claim every mention in result.mentions { mention.mark == :plain }

  var pairs = grid.rows.map(row => read_pair(row, heading, directions, chosen))
  decimals = DecimalColumns.shown_by(pairs)
  spec unsettled = pairs
  for edit pair in pairs { pair.report_unless(it => decimals.settle(it)) }
  findings = List.filled_by(pairs.size, at => as_mentions(pairs[at], grid.rows[at], heading))

  spec settled = findings
  listing = Listing.of(grid, findings)
  proof counts_the_settled_pairs(listing, heading, chosen, unsettled, settled, decimals)
  listing
}

// A row's two speeds, if it's below a heading that has one column for each, isn't wider than
// it, and can only be divided one way.
spec fn pair_in(row: Row, heading: Heading, chosen: Unit) -> Pair? {
  some(:found(down, up)) = heading.directions else return none
  fits = row.width() <= heading.titles.size or row.columns.size <= heading.columns.size
  if not fits or row.raw.has_two_dividers or row.raw.line < heading.raw.line { return none }
  some(Pair {
    download: try read_callers_speed(try row.columns.get(down.at), down.unit else chosen),
    upload: try read_callers_speed(try row.columns.get(up.at), up.unit else chosen),
  })
}

// Each speed is one of its own row's two, and is no faster than either.
pub spec fn takes_the_slower(listing: Listing, heading: Heading, chosen: Unit) -> Bool {
  every mention in listing.mentions {
    any row in listing.grid.rows {
      row.raw.line == mention.line
        and pair_in(row, heading, chosen) is some(pair)
        and mention.speed <= pair.download.kbps
        and mention.speed <= pair.upload.kbps
        and (mention.speed == pair.download.kbps or mention.speed == pair.upload.kbps)
    }
  }
}

// A row is counted just if it has both speeds, and a counted row settles each in its own column.
pub spec fn counts_just_the_clear(listing: Listing, heading: Heading, chosen: Unit) -> Bool {
  every row in listing.grid.rows {
    listing.counts(row.raw.line)
      == (pair_in(row, heading, chosen) is some(pair)
        and (if pair.download.mark is :unclear(sign) {
          any other in listing.grid.rows {
            listing.counts(other.raw.line)
              and pair_in(other, heading, chosen)?.download.mark == :decimal(sign)
          }
        })
        and (if pair.upload.mark is :unclear(sign) {
          any other in listing.grid.rows {
            listing.counts(other.raw.line)
              and pair_in(other, heading, chosen)?.upload.mark == :decimal(sign)
          }
        }))
  }
}

spec fn pair_of(finding: Finding<Pair>) -> Pair? {
  if finding is :read(pair) { some(pair) } else { none }
}

fn read_pair(row: Row, heading: Heading, directions: Directions, chosen: Unit) -> Finding<Pair> {
  proved require heading.directions == some(directions)
  claim pair_of(result) == pair_in(row, heading, chosen)
  claim if result is :read(_) { row.columns.size > 1 }

  if row.raw.line < heading.raw.line { return :unread(:above_heading) }
  match directions {
    :repeated => :unread(:repeated_direction)
    :unconverted => :unread(:unconverted)
    :found(down, up) => {
      if row.raw.has_two_dividers { return :unread(:two_dividers) }
      if row.width() > heading.titles.size and not heading.covers(row) {
        return :unread(:shifted_speeds)
      }

      download = speed_in(row, down, chosen) else return :unread(:no_download)
      upload = speed_in(row, up, chosen) else return :unread(:no_upload)
      :read(Pair { download, upload })
    }
  }
}

fn speed_in(row: Row, column: SpeedColumn, chosen: Unit) -> Speed? {
  read_callers_speed(try row.columns.get(column.at), column.unit else chosen)
}

fn as_mentions(finding: Finding<Pair>, row: Row, heading: Heading) -> Finding<List<Mention>> {
  proved require heading.directions is not none
  claim gives_the_slower(result, pair_of(finding), row, heading)

  match finding {
    :unread(unread) => :unread(unread)
    :read(pair) => :read([slower_of(pair, row, heading) catch unread { return :unread(unread) }])
  }
}

fn slower_of(pair: Pair, row: Row, heading: Heading) -> Mention fails Unread {
  speed = Speed { kbps: min(pair.download.kbps, pair.upload.kbps), mark: :plain }
  mention_of(row, heading, speed, () => name_from(other_columns(row, heading)))
}

fn other_columns(row: Row, heading: Heading) -> List<Text> {
  var others = List<Text>()
  for at, cell in row.columns {
    if not heading.is_direction(at) { others.push(cell) }
  }

  others
}

// Which marks one column is known to use as decimal points.
data Signs { comma: Bool = false, point: Bool = false }

fn Signs.settle(self, mark: Mark) -> Bool {
  match mark {
    :unclear(:comma) => @comma
    :unclear(:point) => @point
    else => true
  }
}

spec fn Signs.unknown(self) -> Int { Int(not @comma) + Int(not @point) }

// A download's marks say nothing of an upload's, so each column has its own. No lines are kept, as
// they are for one speed, since a row has just one speed in each column.
data DecimalColumns { download: Signs = Signs {}, upload: Signs = Signs {} }

fn DecimalColumns.settle(self, pair: Pair) -> Bool {
  @download.settle(pair.download.mark) and @upload.settle(pair.upload.mark)
}

spec fn DecimalColumns.accept(self, finding: Finding<Pair>) -> Bool {
  finding is :read(pair) and @settle(pair)
}

// A row that's settled in one column is counted, and may then settle others in the other column. So
// this goes round until it learns nothing new, which is five times at most.
fn DecimalColumns.shown_by(findings: [Finding<Pair>]) -> DecimalColumns {
  claim terminates
  claim every sign: Sign {
    result.download.settle(:unclear(sign)) == any finding in findings {
      result.accept(finding) and pair_of(finding)?.download.mark == :decimal(sign)
    }
  }

  claim every sign: Sign {
    result.upload.settle(:unclear(sign)) == any finding in findings {
      result.accept(finding) and pair_of(finding)?.upload.mark == :decimal(sign)
    }
  }

  var known = DecimalColumns {}
  loop {
    // What's known stays known, since the row that showed it is still counted.
    invariant every sign: Sign {
      if known.download.settle(:unclear(sign)) {
        any finding in findings {
          known.accept(finding) and pair_of(finding)?.download.mark == :decimal(sign)
        }
      }
    }

    invariant every sign: Sign {
      if known.upload.settle(:unclear(sign)) {
        any finding in findings {
          known.accept(finding) and pair_of(finding)?.upload.mark == :decimal(sign)
        }
      }
    }

    decreases known.download.unknown() + known.upload.unknown()

    shown = DecimalColumns {
      download: Signs {
        comma: known.counts_any(findings, it => it.download.mark == :decimal(:comma)),
        point: known.counts_any(findings, it => it.download.mark == :decimal(:point)),
      },
      upload: Signs {
        comma: known.counts_any(findings, it => it.upload.mark == :decimal(:comma)),
        point: known.counts_any(findings, it => it.upload.mark == :decimal(:point)),
      },
    }

    if shown == known { return known }
    known = shown
  }
}

fn DecimalColumns.counts_any(self, findings: [Finding<Pair>], test: fn(Pair) -> Bool) -> Bool {
  findings.any(finding => finding is :read(pair) and @settle(pair) and test(pair))
}
