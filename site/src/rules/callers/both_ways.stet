// Reads callers under a heading with a download and an upload. Signing goes both ways, so a row's
// connection is the slower of the two.
import ../callers { Listing }
import ../paste/dividing { Row }
import ../paste/numbers { Unit }
import ./headcount { Mention }
import ./heading { Directions, Heading, SpeedColumn }
import ./identity { is_anonymous_if_withheld, is_named_by_its_columns, mention_of, name_from }
import ./marks { Mark, Sign, Speed, read_callers_speed }
import ./unread { Unread }

pub data Pair { download: Speed, upload: Speed }

pub fn listing_of(rows: [Row], heading: Heading, directions: Directions, chosen: Unit) -> Listing {
  proved require heading.directions == some(directions)
  proved require every later in 0..rows.size {
    every earlier in 0..later { rows[earlier].raw.line < rows[later].raw.line }
  }

  claim never panics
  claim result.heading == some(heading)
  claim takes_the_slower(result, rows, heading, chosen)
  claim counts_just_the_clear(result, rows, heading, chosen)
  claim every row in rows { result.counts(row.raw.line) != result.reports(row.raw.line) }

  claim every problem in result.problems {
    any row in rows { row.raw.line == problem.line }
  }

  claim every at in 1..result.problems.size {
    result.problems[at - 1].line < result.problems[at].line
  }

  claim every at in 1..result.mentions.size {
    result.mentions[at - 1].line < result.mentions[at].line
  }

  claim every mention in result.mentions {
    mention.mark == :plain and is_anonymous_if_withheld(mention) and any row in rows {
      row.raw.line == mention.line and is_named_by_its_columns(mention, row, heading)
    }
  }

  outcomes = rows.map(row => outcome_of(row, heading, directions, chosen))
  decimals = Decimals.shown_by(outcomes)

  var listing = Listing { heading }

  for at, row in rows {
    // Each row so far is counted if it's accepted, and is otherwise reported.
    invariant every done in 0..at {
      listing.counts(rows[done].raw.line) == decimals.accept(outcomes[done])
        and listing.reports(rows[done].raw.line) != decimals.accept(outcomes[done])
    }

    invariant every mention in listing.mentions {
      any done in rows[..at] { done.raw.line == mention.line }
    }

    invariant takes_the_slower(listing, rows, heading, chosen)

    prove every mention in listing.mentions { mention.line < row.raw.line }
    prove every problem in listing.problems { problem.line < row.raw.line }
    mention = slower_of(settled(outcomes[at], decimals), row, heading) catch unread {
      listing.problems.push(unread.problem(row.raw))
      continue
    }

    listing.mentions.push(mention)
  }

  prove every at, row in rows {
    listing.counts(row.raw.line) == decimals.accept(outcomes[at])
      and outcomes[at].pair() == pair_in(row, heading, chosen)
  }

  // So `decimals` has just the marks that a counted row shows in each column.
  prove every sign: Sign {
    decimals.download.settle(:unclear(sign)) == any at in 0..rows.size {
      listing.counts(rows[at].raw.line)
        and pair_in(rows[at], heading, chosen)?.download.mark == :decimal(sign)
    }
  }

  prove every sign: Sign {
    decimals.upload.settle(:unclear(sign)) == any at in 0..rows.size {
      listing.counts(rows[at].raw.line)
        and pair_in(rows[at], heading, chosen)?.upload.mark == :decimal(sign)
    }
  }

  listing
}

// A row's two speeds, if it's below a heading that has one column for each, isn't wider than
// it, and can only be divided one way.
pub spec fn pair_in(row: Row, heading: Heading, chosen: Unit) -> Pair? {
  some(:found(down, up)) = heading.directions else return none
  fits = row.width() <= heading.titles.size or row.columns.size <= heading.columns.size
  if not fits or row.raw.has_two_dividers or row.raw.line < heading.raw.line { return none }
  some(Pair {
    download: try read_callers_speed(try row.columns.get(down.at), down.unit else chosen),
    upload: try read_callers_speed(try row.columns.get(up.at), up.unit else chosen),
  })
}

// Each speed is one of its own row's two, and is no faster than either.
pub spec fn takes_the_slower(
  listing: Listing,
  rows: [Row],
  heading: Heading,
  chosen: Unit,
) -> Bool {
  every mention in listing.mentions {
    any row in rows {
      row.raw.line == mention.line
        and pair_in(row, heading, chosen) is some(pair)
        and mention.speed <= pair.download.kbps
        and mention.speed <= pair.upload.kbps
        and (mention.speed == pair.download.kbps or mention.speed == pair.upload.kbps)
    }
  }
}

// A row is counted just if it has both speeds, and a counted row settles each in its own column.
pub spec fn counts_just_the_clear(
  listing: Listing,
  rows: [Row],
  heading: Heading,
  chosen: Unit,
) -> Bool {
  every row in rows {
    listing.counts(row.raw.line)
      == (pair_in(row, heading, chosen) is some(pair)
        and (if pair.download.mark is :unclear(sign) {
          any other in rows {
            listing.counts(other.raw.line)
              and pair_in(other, heading, chosen)?.download.mark == :decimal(sign)
          }
        })
        and (if pair.upload.mark is :unclear(sign) {
          any other in rows {
            listing.counts(other.raw.line)
              and pair_in(other, heading, chosen)?.upload.mark == :decimal(sign)
          }
        }))
  }
}

// What a row says by itself, before the other rows settle any mark that's unclear.
type Outcome = read(Pair) | unread(Unread)

spec fn Outcome.pair(self) -> Pair? {
  if self is :read(pair) { some(pair) } else { none }
}

fn outcome_of(row: Row, heading: Heading, directions: Directions, chosen: Unit) -> Outcome {
  proved require heading.directions == some(directions)
  claim result.pair() == pair_in(row, heading, chosen)
  claim if result is :read(_) { row.columns.size > 1 }

  if row.raw.line < heading.raw.line { return :unread(:above_heading) }
  match directions {
    :repeated => :unread(:repeated_direction)
    :unconverted => :unread(:unconverted)
    :found(down, up) => {
      if row.raw.has_two_dividers { return :unread(:two_dividers) }
      if row.width() > heading.titles.size and not heading.covers(row) {
        return :unread(:shifted_speeds)
      }

      download = speed_in(row, down, chosen) else return :unread(:no_download)
      upload = speed_in(row, up, chosen) else return :unread(:no_upload)
      :read(Pair { download, upload })
    }
  }
}

fn speed_in(row: Row, column: SpeedColumn, chosen: Unit) -> Speed? {
  read_callers_speed(try row.columns.get(column.at), column.unit else chosen)
}

// Which marks one column is known to use as decimal points.
data Signs { comma: Bool = false, point: Bool = false }

fn Signs.settle(self, mark: Mark) -> Bool {
  match mark {
    :unclear(:comma) => @comma
    :unclear(:point) => @point
    else => true
  }
}

spec fn Signs.unknown(self) -> Int { Int(not @comma) + Int(not @point) }

data Decimals { download: Signs = Signs {}, upload: Signs = Signs {} }

fn Decimals.settle(self, pair: Pair) -> Bool {
  @download.settle(pair.download.mark) and @upload.settle(pair.upload.mark)
}

spec fn Decimals.accept(self, outcome: Outcome) -> Bool { outcome is :read(pair) and @settle(pair) }

// A row that's settled in one column is counted, and may then settle others in the other column. So
// this goes round until it learns nothing new, which is five times at most.
fn Decimals.shown_by(outcomes: [Outcome]) -> Decimals {
  claim terminates
  claim every sign: Sign {
    result.download.settle(:unclear(sign)) == any outcome in outcomes {
      result.accept(outcome) and outcome.pair()?.download.mark == :decimal(sign)
    }
  }

  claim every sign: Sign {
    result.upload.settle(:unclear(sign)) == any outcome in outcomes {
      result.accept(outcome) and outcome.pair()?.upload.mark == :decimal(sign)
    }
  }

  var known = Decimals {}
  loop {
    // What's known stays known, since the row that showed it is still counted.
    invariant every sign: Sign {
      if known.download.settle(:unclear(sign)) {
        any outcome in outcomes {
          known.accept(outcome) and outcome.pair()?.download.mark == :decimal(sign)
        }
      }
    }

    invariant every sign: Sign {
      if known.upload.settle(:unclear(sign)) {
        any outcome in outcomes {
          known.accept(outcome) and outcome.pair()?.upload.mark == :decimal(sign)
        }
      }
    }

    decreases known.download.unknown() + known.upload.unknown()

    shown = Decimals {
      download: Signs {
        comma: known.counts_any(outcomes, it => it.download.mark == :decimal(:comma)),
        point: known.counts_any(outcomes, it => it.download.mark == :decimal(:point)),
      },
      upload: Signs {
        comma: known.counts_any(outcomes, it => it.upload.mark == :decimal(:comma)),
        point: known.counts_any(outcomes, it => it.upload.mark == :decimal(:point)),
      },
    }

    if shown == known { return known }
    known = shown
  }
}

fn Decimals.counts_any(self, outcomes: [Outcome], test: fn(Pair) -> Bool) -> Bool {
  outcomes.any(outcome => outcome is :read(pair) and @settle(pair) and test(pair))
}

fn settled(outcome: Outcome, decimals: Decimals) -> Pair fails Unread {
  match outcome {
    :read(pair) if decimals.settle(pair) => pair
    :read(_) => fail Unread.two_readings
    :unread(unread) => fail unread
  }
}

fn slower_of(pair: Pair, row: Row, heading: Heading) -> Mention fails Unread {
  speed = Speed { kbps: min(pair.download.kbps, pair.upload.kbps), mark: :plain }
  mention_of(row, heading, speed, () => name_from(other_columns(row, heading)))
}

fn other_columns(row: Row, heading: Heading) -> List<Text> {
  var others = List<Text>()
  for at, cell in row.columns {
    if not heading.is_direction(at) { others.push(cell) }
  }

  others
}
