// Reads the callers' connection speeds, as they're pasted from a spreadsheet, a log or a note.
import json { Json }
import unicode
import ./callers/both_ways
import ./callers/grid { Grid, body_of, heading_of }
import ./callers/headcount { Caller, Headcount, Mention, are_namesakes }
import ./callers/heading { Heading }
import ./callers/identity {
  is_anonymous_if_withheld, is_named_by_its_columns, label_at, mention_of,
}
import ./callers/marks { Mark, Speed, read_callers_speed }
import ./callers/row_speed { NamedSpeed, clear_speed, find_speed, fits, is_from_its_column }
import ./callers/unread { Unread }
import ./paste/dividing { Row }
import ./paste/numbers { Unit, are_digits, has_thousands }
import ./paste/problem { Problem }

part proofs/repeats

// Only a heading can give bps.
pub type ChosenUnit = Unit where it != :bps

// The text is kept as it was pasted, so that it can be corrected later.
pub data CallerList is Json {
  text: Text = "",
  unit: ChosenUnit = :kbps,
  merges_repeats: Bool = true,
}

// `repeats` counts the rows that name someone who has already been named.
pub data Reading { heading: Heading?, callers: List<Caller>, problems: List<Problem>, repeats: Int }

// What the rows say, before any repeats are merged.
pub data Listing { heading: Heading?, mentions: List<Mention> = [], problems: List<Problem> = [] }

pub fn CallerList.read(self) -> Reading {
  spec listed = @listing()
  claim never panics
  claim result.problems == listed.problems and result.heading?.raw == heading_of(@text)
  claim any count: Headcount {
    count.callers == result.callers and count.counts_each_once(listed.mentions, @merges_repeats)
  }

  // If none of the heading's columns says who a caller is, nobody is lost as a repeat.
  claim if Grid.of(@text).heading is some(heading)
      and heading.has_several_titles()
      and not heading.titles.has(:label) {
    result.callers.size == listed.mentions.size
  }

  Listing { heading, mentions, problems } = take @listing()
  prove if Grid.of(@text).heading is some(it)
      and it.has_several_titles()
      and not it.titles.has(:label) {
    it.label_columns is some(columns)
      and columns.is_empty()
      and every mention in mentions { mention.is_anonymous() }
  }

  spec are_anonymous = every mention in mentions { mention.is_anonymous() }
  Headcount { callers, repeats, .. } = take Headcount.of(mentions, @merges_repeats)

  // Anonymous callers are never repeats, so none of them is merged.
  prove if are_anonymous { repeats <= 0 }
  prove if are_anonymous { callers.size == listed.mentions.size }
  Reading { heading, callers, problems, repeats }
}

pub spec fn Listing.counts(self, line: Int) -> Bool {
  any it in @mentions { it.line == line }
}

pub spec fn Listing.reports(self, line: Int) -> Bool {
  any it in @problems { it.line == line }
}

// Whether the mark on this line is clear, or another line's speed has it as a decimal point.
spec fn Listing.settles(self, mark: Mark, line: Int) -> Bool {
  :unclear(sign) = mark else return true
  any it in @mentions { it.line != line and it.mark == :decimal(sign) }
}

pub fn CallerList.listing(self) -> Listing {
  spec body = body_of(@text)
  claim result.heading?.raw == heading_of(@text)

  // Each row gives a speed or is reported, and never both. No other line does either.
  claim every raw in body { result.counts(raw.line) != result.reports(raw.line) }
  claim every mention in result.mentions {
    any raw in body { raw.line == mention.line }
  }

  claim every problem in result.problems {
    any raw in body { raw.line == problem.line }
  }

  // No line is reported twice, and only one of bare speeds gives several callers.
  claim every at in 1..result.problems.size {
    result.problems[at - 1].line < result.problems[at].line
  }

  claim every at in 1..result.mentions.size {
    can_follow(result.mentions[at - 1], result.mentions[at])
  }

  // With both directions, a row's connection is the slower, and only a clear row is counted.
  claim if Grid.of(@text).heading is some(heading) and heading.directions is not none {
    both_ways.takes_the_slower(result, Grid.of(@text).rows, heading, @unit)
      and both_ways.counts_just_the_clear(result, Grid.of(@text).rows, heading, @unit)
  }

  // Under a heading of one speed, each is from the speed's column of its own row.
  claim if Grid.of(@text).one_way_heading() is some(heading) {
    every mention in result.mentions {
      any row in Grid.of(@text).rows {
        row.raw.line == mention.line
          and is_from_its_column(
            mention.as_written(),
            row,
            heading,
            result.heading?.stated_unit() else @unit,
          )
      }
    }
  }

  // If it has several columns, only a row that fits it is counted.
  claim if Grid.of(@text).one_way_heading() is some(heading) and heading.has_several_titles() {
    every mention in result.mentions {
      any row in Grid.of(@text).rows {
        row.raw.line == mention.line
          and fits(row, heading, result.heading?.stated_unit() else @unit)
      }
    }
  }

  // Under a heading, a speed with two readings is only counted if a counted row settles it.
  claim if Grid.of(@text).heading is not none {
    every mention in result.mentions { result.settles(mention.mark, mention.line) }
  }

  // No line above the heading is counted.
  claim if result.heading is some(heading) {
    every mention in result.mentions { mention.line >= heading.raw.line }
  }

  // Nor is one that could be divided by either its commas or its semicolons.
  claim every mention in result.mentions {
    any raw in body { raw.line == mention.line and not raw.has_two_dividers }
  }

  // No speed in Gbps or bytes is counted.
  claim if Grid.of(@text).one_way_heading() is some(heading) and heading.speed_needs_converting() {
    result.mentions.is_empty()
  }

  // Any other row that can only mean one thing is counted, and isn't reported.
  claim if Grid.of(@text).one_way_heading() is some(heading)
      and not heading.speed_needs_converting() {
    every row in Grid.of(@text).rows {
      if row.raw.line > heading.raw.line
          and clear_speed(row, heading, result.heading?.stated_unit() else @unit) is some(speed)
          and result.settles(speed.mark, row.raw.line) {
        result.counts(row.raw.line)
      }
    }
  }

  // Under a heading of several columns, only the names and ids in a row say who its caller is.
  claim if Grid.of(@text).heading is some(heading) {
    every mention in result.mentions {
      any row in Grid.of(@text).rows {
        row.raw.line == mention.line and is_named_by_its_columns(mention, row, heading)
      }
    }
  }

  // In any other paste, the name that's shown does.
  claim if Grid.of(@text).heading?.label_columns is none {
    every mention in result.mentions { mention.is_bare() or mention.labels == [mention.name] }
  }

  // A caller whose names and ids are all blank or withheld is anonymous, and so is never merged.
  claim every mention in result.mentions { is_anonymous_if_withheld(mention) }

  grid = Grid.of(@text)
  if grid.heading is some(heading) and heading.directions is some(directions) {
    return both_ways.listing_of(grid.rows, heading, directions, @unit)
  }

  unit = grid.heading?.stated_unit() else @unit

  is_table = grid.heading is not none or (grid.rows.size > 1 and @text.has('\t'))
  style = Style {
    unit,
    is_list: not is_table and is_list_of_speeds(grid.rows, unit),
    needs_heading: grid.heading is none and unit == :kbps and grid.rows.any(is_unclear_pair),
    needs_converting: grid.heading?.speed_needs_converting() else false,
  }

  outcomes = grid.rows.map(row => outcome_of(grid, row, style))
  decimals = Decimals {
    commas: lines_with(outcomes, :decimal(:comma)),
    points: lines_with(outcomes, :decimal(:point)),
  }

  // Under a heading, each row that's read has one speed.
  prove if grid.heading is not none {
    every at, outcome in outcomes {
      if outcome is :read(found) { found.size == 1 and found[0].line == grid.rows[at].raw.line }
    }
  }

  // It and its name come from their own columns.
  prove if grid.heading is some(heading) {
    every at, outcome in outcomes {
      if outcome is :read(found) {
        is_from_its_column(found[0].as_written(), grid.rows[at], heading, unit)
          and is_named_by_its_columns(found[0], grid.rows[at], heading)
          and (fits(grid.rows[at], heading, unit) or not heading.has_several_titles())
      }
    }
  }

  var listing = Listing { heading: copy grid.heading }

  for at, row in grid.rows {
    // Every row so far is in one list or the other.
    invariant every raw in body[..at] { listing.counts(raw.line) or listing.reports(raw.line) }

    invariant every mention in listing.mentions {
      every problem in listing.problems { mention.line != problem.line }
    }

    invariant every mention in listing.mentions {
      any raw in body[..at] { raw.line == mention.line }
    }

    invariant every problem in listing.problems {
      any raw in body[..at] { raw.line == problem.line }
    }

    invariant every i in 1..listing.problems.size {
      listing.problems[i - 1].line < listing.problems[i].line
    }

    invariant every i in 1..listing.mentions.size {
      can_follow(listing.mentions[i - 1], listing.mentions[i])
    }

    // So a row that settles another's mark has no unclear one itself, and is counted.
    invariant if grid.heading is not none {
      every outcome in outcomes[..at] {
        if outcome is :read(found) and decimals.settle(found[0]) { listing.mentions.has(found[0]) }
      }
    }

    invariant every mention in listing.mentions {
      decimals.settle(mention)
        and any outcome in outcomes { outcome is :read(found) and found.has(mention) }
    }

    prove every mention in listing.mentions { mention.line < row.raw.line }
    prove every problem in listing.problems { problem.line < row.raw.line }
    mentions = settled(outcomes[at], decimals) catch unread {
      listing.problems.push(unread.problem(row.raw))
      continue
    }

    spec before = listing.mentions.size
    listing.mentions.append(mentions)
    prove listing.mentions[before].line == row.raw.line
  }

  // Under a heading, each mention is the one that its own row gave.
  prove if grid.heading is not none {
    every mention in listing.mentions {
      any outcome in outcomes { outcome is :read(found) and found[0] == mention }
    }
  }

  // In Gbps or bytes, no row was read.
  prove if style.needs_converting {
    outcomes.all(it => it is :unread(_)) and listing.mentions.is_empty()
  }

  // So under a heading, `decimals` has just the counted lines that show each mark.
  prove if grid.heading is not none {
    every line in decimals.commas {
      any it in listing.mentions { it.line == line and it.mark == :decimal(:comma) }
    }
  }

  prove if grid.heading is not none {
    every line in decimals.points {
      any it in listing.mentions { it.line == line and it.mark == :decimal(:point) }
    }
  }

  prove every it in listing.mentions { it.mark != :decimal(:comma) or decimals.commas.has(it.line) }
  prove every it in listing.mentions { it.mark != :decimal(:point) or decimals.points.has(it.line) }
  prove if grid.heading is not none {
    every outcome in outcomes {
      if outcome is :read(found) and listing.settles(found[0].mark, found[0].line) {
        decimals.settle(found[0])
      }
    }
  }

  // A clear row is read, so only its mark could keep it from being counted.
  prove if grid.heading is some(heading) and not heading.speed_needs_converting() {
    every at, row in grid.rows {
      if row.raw.line > heading.raw.line and clear_speed(row, heading, unit) is some(speed) {
        outcomes[at] is :read(found) and found[0].mark == speed.mark
      }
    }
  }

  // And if its mark is settled, it's counted.
  prove if grid.heading is some(heading) and not heading.speed_needs_converting() {
    every at, row in grid.rows {
      if row.raw.line > heading.raw.line
          and clear_speed(row, heading, unit) is some(speed)
          and listing.settles(speed.mark, row.raw.line) {
        outcomes[at] is :read(found)
          and decimals.settle(found[0])
          and listing.mentions.has(found[0])
          and listing.counts(row.raw.line)
      }
    }
  }

  listing
}

spec fn can_follow(first: Mention, next: Mention) -> Bool {
  first.line < next.line or (first.line == next.line and first.is_bare() and next.is_bare())
}

// What the paste as a whole says about how to read each row.
data Style { unit: Unit, is_list: Bool, needs_heading: Bool, needs_converting: Bool }

// What a row says by itself, before the other rows settle any mark that's unclear.
type Outcome = read(List<Mention>) | unread(Unread)

fn outcome_of(grid: Grid, row: Row, style: Style) -> Outcome {
  proved require grid.heading?.directions is none

  :read(mentions_in(grid, row, style) catch unread { return :unread(unread) })
}

// The lines whose speeds have a comma, or a point, that can't mark thousands.
data Decimals { commas: List<Int>, points: List<Int> }

fn lines_with(outcomes: [Outcome], mark: Mark) -> List<Int> {
  claim every line in result {
    any outcome in outcomes {
      outcome is :read(found) and any it in found { it.line == line and it.mark == mark }
    }
  }

  claim every outcome in outcomes {
    if outcome is :read(found) {
      every it in found { it.mark != mark or result.has(it.line) }
    }
  }

  var lines = List<Int>()
  for outcome in outcomes {
    :read(mentions) = outcome else continue
    for it in mentions {
      if it.mark == mark and lines.last() != it.line { lines.push(it.line) }
    }
  }

  lines
}

// Whether the mention's mark is clear, or another line has it as a decimal point.
fn Decimals.settle(self, mention: Mention) -> Bool {
  match mention.mark {
    :unclear(:comma) => @commas.any(line => line != mention.line)
    :unclear(:point) => @points.any(line => line != mention.line)
    else => true
  }
}

fn settled(outcome: Outcome, decimals: Decimals) -> List<Mention> fails Unread {
  match outcome {
    :read(mentions) if mentions.all(it => decimals.settle(it)) => mentions
    :read(_) => fail Unread.two_readings
    :unread(unread) => fail unread
  }
}

fn mentions_in(grid: Grid, row: Row, style: Style) -> List<Mention> fails Unread {
  proved require grid.heading?.directions is none
  claim if succeeds {
    result.size > 0 and every mention in result {
      mention.line == row.raw.line and (result.size == 1 or mention.is_bare())
    }
  }

  claim if succeeds and not style.is_list and grid.heading is some(heading) {
    result.size == 1
      and is_from_its_column(result[0].as_written(), row, heading, style.unit)
      and is_named_by_its_columns(result[0], row, heading)
  }

  claim if succeeds
      and not style.is_list
      and grid.heading is some(heading)
      and heading.has_several_titles() {
    fits(row, heading, style.unit)
  }

  claim if style.needs_converting or grid.is_above_heading(row) or row.raw.has_two_dividers {
    fails
  }

  claim if not style.needs_heading
      and not style.needs_converting
      and not grid.is_above_heading(row)
      and grid.heading is some(heading)
      and not style.is_list
      and clear_speed(row, heading, style.unit) is some(speed) {
    succeeds and result[0].as_written() == speed
  }

  claim if succeeds and grid.heading?.label_columns is none {
    every mention in result { mention.is_bare() or mention.labels == [mention.name] }
  }

  claim if succeeds {
    every mention in result { is_anonymous_if_withheld(mention) }
  }

  if grid.is_above_heading(row) { fail Unread.above_heading }
  if style.needs_converting { fail Unread.unconverted }
  if row.raw.has_two_dividers { fail Unread.two_dividers }
  if style.needs_heading and is_pair(row) {
    fail if row.ends_blank() { Unread.no_speed } else { Unread.needs_heading }
  }

  line = row.raw.line
  if style.is_list and speeds_in(row, style.unit) is some(speeds) and not speeds.is_empty() {
    return speeds.map(it => Mention { line, name: "", labels: [], speed: it.kbps, mark: it.mark })
  }

  NamedSpeed { name, speed } = take find_speed(grid, row, style.unit)
  [mention_of(row, grid.heading, speed, () => name)]
}

// Whether the row is only digits and one comma, and hasn't been divided into two cells there.
fn is_pair(row: Row) -> Bool {
  (before, some(after)) = row.text.cut(',') else return false
  row.filled.size == 1 and are_digits("{before}{after}")
}

// "1043,90" may be an id and a speed, or a decimal. That casts doubt on a "101,450" beside it too.
fn is_unclear_pair(row: Row) -> Bool {
  is_pair(row)
    and not row.text.starts_with(",")
    and not row.ends_blank()
    and not has_thousands(row.text)
}

// Whether this is a paste such as "300, 450, 800" that has nothing but speeds. Two columns of
// numbers don't count, since those are ids and their speeds.
fn is_list_of_speeds(rows: [Row], unit: Unit) -> Bool {
  var widest = 0
  for row in rows {
    speeds = speeds_in(row, unit) else return false
    widest = max(widest, speeds.size)
  }

  rows.size == 1 or widest > 2
}

fn speeds_in(row: Row, unit: Unit) -> List<Speed>? {
  var speeds = List<Speed>()
  for cell in row.filled {
    if read_callers_speed(cell, unit) is some(speed) {
      speeds.push(speed)
    } else {
      for word in cell.words() { speeds.push(try read_callers_speed(word, unit)) }
    }
  }

  speeds
}
