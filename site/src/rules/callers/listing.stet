// What the rows of a paste of callers say, before any repeats are merged. Both readers end here, so
// the claims on a Listing hold for every paste.
import ../paste/dividing { Row }
import ../paste/problem { Problem }
import ./grid { Grid }
import ./headcount { Mention }
import ./identity { is_rightly_named }
import ./unread { Unread }

// What a reader makes of one row.
pub type Finding<T> = read(T) | unread(Unread)

// A row is read by itself first, and only then can the other rows settle its marks. If they don't,
// it has two readings.
pub fn Finding.report_unless(edit self, is_settled: fn(T) -> Bool) {
  if self is :read(found) and not is_settled(found) { self = :unread(:two_readings) }
}

pub type Listing {
  pub readonly grid: Grid,
  pub readonly mentions: List<Mention>,
  pub readonly problems: List<Problem>,
}
  // Each row gives a speed or is reported, and never both. No other line does either.
  claim every row in @grid.rows { @counts(row.raw.line) != @reports(row.raw.line) }
  claim every mention in @mentions {
    any row in @grid.rows { can_come_from(mention, row, @grid) }
  }
  claim every problem in @problems {
    any row in @grid.rows { row.raw.line == problem.line }
  }
  // No line is reported twice, and only a list of bare speeds has several callers on one.
  claim every at in 1..@problems.size { @problems[at - 1].line < @problems[at].line }
  claim every at in 1..@mentions.size { can_follow(@mentions[at - 1], @mentions[at], @grid) }

pub spec fn Listing.counts(self, line: Int) -> Bool {
  any it in @mentions { it.line == line }
}

pub spec fn Listing.reports(self, line: Int) -> Bool {
  any it in @problems { it.line == line }
}

pub spec fn Listing.names_each_rightly(self) -> Bool {
  every mention in @mentions {
    any row in @grid.rows {
      row.raw.line == mention.line and is_rightly_named(mention, row, @grid.heading)
    }
  }
}

// No row above the heading is counted, nor one that either commas or semicolons could divide.
spec fn can_come_from(mention: Mention, row: Row, grid: Grid) -> Bool {
  mention.line == row.raw.line
    and (if grid.heading is some(heading) { mention.line >= heading.raw.line })
    and not row.raw.has_two_dividers
}

spec fn can_follow(first: Mention, next: Mention, grid: Grid) -> Bool {
  first.line < next.line
    or (first.line == next.line and grid.heading is none and first.is_bare() and next.is_bare())
}

// What a reader has to prove of each row that it counts.
pub spec fn are_mentions_of(found: [Mention], row: Row, grid: Grid) -> Bool {
  found.size > 0 and every mention in found {
    can_come_from(mention, row, grid)
      and (found.size == 1 or (grid.heading is none and mention.is_bare()))
  }
}

// There's a finding for each of the grid's rows.
pub fn Listing.of(take grid: Grid, take findings: List<Finding<List<Mention>>>) -> Listing {
  proved require findings.size == grid.rows.size
  proved require every at, finding in findings {
    if finding is :read(found) { are_mentions_of(found, grid.rows[at], grid) }
  }

  claim identical(result.grid, old grid)
  claim result.has_just(old findings)

  spec all = findings
  var mentions = List<Mention>(), problems = List<Problem>()
  for at, finding in take findings {
    invariant every mention in mentions {
      any done in 0..at { all[done] is :read(found) and found.has(mention) }
    }

    invariant every problem in problems {
      any done in 0..at {
        all[done] is :unread(_) and grid.rows[done].raw.line == problem.line
      }
    }

    invariant every done in 0..at {
      if all[done] is :read(found) {
        every mention in found { mentions.has(mention) }
      } else {
        any problem in problems { problem.line == grid.rows[done].raw.line }
      }
    }

    invariant every i in 1..problems.size { problems[i - 1].line < problems[i].line }
    invariant every i in 1..mentions.size { can_follow(mentions[i - 1], mentions[i], grid) }

    raw = grid.rows[at].raw
    prove every mention in mentions { mention.line < raw.line }
    prove every problem in problems { problem.line < raw.line }
    match take finding {
      :read(found) => mentions.append(found)
      :unread(unread) => problems.push(unread.problem(raw))
    }
  }

  Listing { grid, mentions, problems }
}

// Its mentions are those that were found, so a row is counted just if it was read.
pub spec fn Listing.has_just(self, findings: [Finding<List<Mention>>]) -> Bool {
  findings.size == @grid.rows.size
    and (every mention in @mentions {
      any finding in findings { finding is :read(found) and found.has(mention) }
    })
    and (every finding in findings {
      if finding is :read(found) {
        every mention in found { @mentions.has(mention) }
      }
    })
    and every at, row in @grid.rows { @counts(row.raw.line) == (findings[at] is :read(_)) }
}
