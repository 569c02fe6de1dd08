// Reads callers whose rows have one speed each, or who are only a list of speeds.
import ../paste/dividing { Row }
import ../paste/numbers { Unit, are_digits, has_thousands }
import ./grid { Grid }
import ./headcount { Mention }
import ./heading { Heading }
import ./identity { is_rightly_named, mention_of }
import ./listing { Finding, Listing, are_mentions_of }
import ./marks { Mark, Speed, read_callers_speed }
import ./row_speed { NamedSpeed, clear_speed, find_speed, fits, is_from_its_column }
import ./unread { Unread }

part proofs/one_speed

pub fn listing_of(take grid: Grid, chosen: Unit) -> Listing {
  spec unit = result.grid.heading?.stated_unit() else chosen
  proved require grid.heading?.directions is none
  claim identical(result.grid, old grid)
  claim result.names_each_rightly()
  claim if result.grid.heading is some(heading) { takes_the_speed_column(result, heading, unit) }
  claim if result.grid.heading is some(heading) { counts_just_what_fits(result, heading, unit) }
  claim if result.grid.heading is some(heading) { counts_each_clear_row(result, heading, unit) }
  claim if result.grid.heading is not none {
    every mention in result.mentions { is_settled(mention.mark, mention.line, result) }
  }

  style = Style.of(grid, chosen)
  var findings = grid.rows.map(row => finding_in(grid, row, style))
  decimals = DecimalLines.shown_by(findings)
  spec unsettled = findings
  for edit finding in findings {
    finding.report_unless(found => found.all(it => decimals.settle(it)))
  }

  spec settled = findings
  listing = Listing.of(grid, findings)
  proof keeps_what_each_row_gave(listing, settled, style)
  proof settles_by_counted_lines(listing, unsettled, settled, decimals, style)
  listing
}

// Each speed is from the speed's column of its own row.
pub spec fn takes_the_speed_column(listing: Listing, heading: Heading, unit: Unit) -> Bool {
  every mention in listing.mentions {
    any row in listing.grid.rows {
      row.raw.line == mention.line and is_from_its_column(mention.as_written(), row, heading, unit)
    }
  }
}

// No speed in Gbps or bytes is counted, and under several columns, only a row that fits them is.
pub spec fn counts_just_what_fits(listing: Listing, heading: Heading, unit: Unit) -> Bool {
  if heading.speed_needs_converting() { return listing.mentions.is_empty() }
  not heading.has_several_titles() or every mention in listing.mentions {
    any row in listing.grid.rows { row.raw.line == mention.line and fits(row, heading, unit) }
  }
}

// Any other row that can only mean one thing is counted.
pub spec fn counts_each_clear_row(listing: Listing, heading: Heading, unit: Unit) -> Bool {
  heading.speed_needs_converting() or every row in listing.grid.rows {
    if row.raw.line > heading.raw.line
        and clear_speed(row, heading, unit) is some(speed)
        and is_settled(speed.mark, row.raw.line, listing) {
      listing.counts(row.raw.line)
    }
  }
}

// Whether the mark on this line is clear, or another counted line has it as a decimal point.
pub spec fn is_settled(mark: Mark, line: Int, listing: Listing) -> Bool {
  :unclear(sign) = mark else return true
  any it in listing.mentions { it.line != line and it.mark == :decimal(sign) }
}

// What the paste as a whole says about how to read each row.
data Style { unit: Unit, is_list: Bool, needs_heading: Bool, needs_converting: Bool }

fn Style.of(grid: Grid, chosen: Unit) -> Style {
  unit = grid.heading?.stated_unit() else chosen
  Style {
    unit,
    is_list: not grid.is_table() and is_list_of_speeds(grid.rows, unit),
    needs_heading: grid.heading is none and unit == :kbps and grid.rows.any(is_unclear_pair),
    needs_converting: grid.heading?.speed_needs_converting() else false,
  }
}

fn finding_in(grid: Grid, row: Row, style: Style) -> Finding<List<Mention>> {
  proved require grid.heading?.directions is none
  proved require grid.heading is none or not (style.is_list or style.needs_heading)
  claim if result is :read(found) { are_mentions_of(found, row, grid) }
  claim if result is :read(found) {
    every mention in found { is_rightly_named(mention, row, grid.heading) }
  }

  claim if grid.heading is some(heading) { is_read_by_heading(result, row, heading, style) }

  :read(mentions_in(grid, row, style) catch unread { return :unread(unread) })
}

fn mentions_in(grid: Grid, row: Row, style: Style) -> List<Mention> fails Unread {
  if grid.is_above_heading(row) { fail Unread.above_heading }
  if style.needs_converting { fail Unread.unconverted }
  if row.raw.has_two_dividers { fail Unread.two_dividers }
  if style.needs_heading and is_pair(row) {
    fail if row.ends_blank() { Unread.no_speed } else { Unread.needs_heading }
  }

  if style.is_list and speeds_in(row, style.unit) is some(speeds) and not speeds.is_empty() {
    line = row.raw.line
    return speeds.map(it => Mention { line, name: "", labels: [], speed: it.kbps, mark: it.mark })
  }

  NamedSpeed { name, speed } = take find_speed(grid, row, style.unit)
  [mention_of(row, grid.heading, speed, () => name)]
}

// The lines whose speeds have a comma, or a point, that can't mark thousands. The lines are kept
// because a list may have several speeds on one, and those don't settle one another.
data DecimalLines { commas: List<Int>, points: List<Int> }

fn DecimalLines.shown_by(findings: [Finding<List<Mention>>]) -> DecimalLines {
  DecimalLines {
    commas: lines_with(findings, :decimal(:comma)),
    points: lines_with(findings, :decimal(:point)),
  }
}

// Whether the mention's mark is clear, or another line has it as a decimal point.
fn DecimalLines.settle(self, mention: Mention) -> Bool {
  match mention.mark {
    :unclear(:comma) => @commas.any(line => line != mention.line)
    :unclear(:point) => @points.any(line => line != mention.line)
    else => true
  }
}

fn lines_with(findings: [Finding<List<Mention>>], mark: Mark) -> List<Int> {
  claim every line in result {
    any finding in findings {
      finding is :read(found) and any it in found { it.line == line and it.mark == mark }
    }
  }

  claim every finding in findings {
    if finding is :read(found) {
      every it in found { it.mark != mark or result.has(it.line) }
    }
  }

  var lines = List<Int>()
  for finding in findings {
    :read(mentions) = finding else continue
    for it in mentions {
      if it.mark == mark and lines.last() != it.line { lines.push(it.line) }
    }
  }

  lines
}

// Whether the row is only digits and one comma, and hasn't been divided into two cells there.
fn is_pair(row: Row) -> Bool {
  (before, some(after)) = row.text.cut(',') else return false
  row.filled.size == 1 and are_digits("{before}{after}")
}

// "1043,90" may be an id and a speed, or a decimal. That casts doubt on a "101,450" beside it too.
fn is_unclear_pair(row: Row) -> Bool {
  is_pair(row)
    and not row.text.starts_with(",")
    and not row.ends_blank()
    and not has_thousands(row.text)
}

// Whether this is a paste such as "300, 450, 800" that has nothing but speeds. Two columns of
// numbers don't count, since those are ids and their speeds.
fn is_list_of_speeds(rows: [Row], unit: Unit) -> Bool {
  var widest = 0
  for row in rows {
    speeds = speeds_in(row, unit) else return false
    widest = max(widest, speeds.size)
  }

  rows.size == 1 or widest > 2
}

fn speeds_in(row: Row, unit: Unit) -> List<Speed>? {
  var speeds = List<Speed>()
  for cell in row.filled {
    if read_callers_speed(cell, unit) is some(speed) {
      speeds.push(speed)
    } else {
      for word in cell.words() { speeds.push(try read_callers_speed(word, unit)) }
    }
  }

  speeds
}
