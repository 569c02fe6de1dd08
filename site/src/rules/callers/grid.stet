// Finds the heading of pasted callers, and the rows around it.
import ../paste/dividing { RawRow, Row, are_in_order, divide_together, has_tabs, rows_of }
import ../paste/numbers { Unit }
import ./heading { Heading }
import ./marks { read_callers_speed }
import ./titles { heads_both_directions, heads_name_and_speed, names_a_column_or_unit }

// `rows` has every row but the heading, even those above it. `width` leaves out any columns at the
// end that are blank or missing on every row from the heading down.
pub type Grid {
  pub readonly heading: Heading?,
  pub readonly rows: List<Row>,
  width: Int,
  has_any_tab: Bool,
}
  claim every later in 0..@rows.size {
    every earlier in 0..later { @rows[earlier].raw.line < @rows[later].raw.line }
  }

pub spec fn heading_of(text: Str) -> RawRow? {
  raws = raws_of(text)
  at = heading_position(raws) else return none
  some(raws[at])
}

// The rows that should each be counted or reported, which are all but a heading.
pub spec fn body_of(text: Str) -> [RawRow] {
  raws = raws_of(text)
  at = heading_position(raws) else return raws
  raws[..at] + raws[at + 1..]
}

pub fn Grid.of(text: Str) -> Grid {
  claim result.heading?.raw == heading_of(text)
  claim result.rows.size == body_of(text).size
  claim every at, row in result.rows { row.raw == body_of(text)[at] }

  raws = raws_of(text)
  position = heading_position(raws)
  heading = position.map(at => Heading.of(heading_row(raws, at)))

  // "25,000,000" is too fast to be one speed, unless it's in bps.
  unit = if heading?.speed_unit() == :bps { Unit.bps } else { Unit.kbps }
  top = position else 0
  var rows = divide_together(raws, top, word => read_callers_speed(word, unit) is not none)

  width = rows[top..].map(row => row.width()).max() else 0
  if position is some(at) { _ = rows.remove(at) }
  Grid { heading, rows, width, has_any_tab: text.has('\t') }
}

fn raws_of(text: Str) -> List<RawRow> {
  claim are_in_order(result)

  rows_of(text, raws => heading_position(raws).map(at => heading_row(raws, at)))
}

// The rows above the heading have no say in how it's divided.
fn heading_row(raws: [RawRow], at: Size) -> Row {
  raws[at].divide_alone(has_tabs(raws[at..]), is_speed)
}

fn is_speed(word: Str) -> Bool { read_callers_speed(word, :kbps) is not none }

const lines_searched_for_heading = 5

// A first line such as "Connection speeds" is only the heading if there's no fuller one below it.
fn heading_position(raws: [RawRow]) -> Size? {
  claim if result is some(at) { at < raws.size }

  is_tabbed = has_tabs(raws)
  rows = raws[..min(raws.size, lines_searched_for_heading)].map(
    it => it.divide_alone(is_tabbed, is_speed)
  )
  first = try rows.first()
  could_be_first = names_a_column_or_unit(first.raw.text)
  if could_be_first and first.filled.size > 1 { return 0 }
  if rows.find_where(row => heads_name_and_speed(row.filled)) is some(at) { return at }
  if rows.find_where(row => heads_both_directions(row.filled)) is some(at) { return at }
  if could_be_first { 0 } else { none }
}

// The heading, unless it has both directions.
pub spec fn Grid.one_way_heading(self) -> Heading? {
  if @heading?.directions is none { @heading } else { none }
}

// Whether a heading, or tabs among several rows, show that this can't be a mere list of speeds.
pub fn Grid.is_table(self) -> Bool { @heading is not none or (@rows.size > 1 and @has_any_tab) }

pub fn Grid.is_above_heading(self, row: Row) -> Bool {
  @heading is some(heading) and row.raw.line < heading.raw.line
}

// Whether the row's last cell is in a column before the speed's, as an id or an age would be.
pub fn Grid.lacks_speed(self, row: Row) -> Bool {
  stops_early = row.ends_blank() and row.width() < @width
  heading = @heading else return stops_early
  if stops_early and not heading.covers(row) { return true }
  row.columns.size > 1 and row.width() < heading.titles.size
}

// Whether this cell is known to be a name or an id. In a row that's too wide, none is.
pub fn Grid.is_label(self, row: Row, at: Int) -> Bool {
  heading = @heading else return false
  row.width() <= heading.titles.size and heading.titles.get(at) == :label
}

// Whether there's a heading of two or more columns.
pub fn Grid.has_column_headings(self) -> Bool {
  @heading is some(heading) and min(heading.columns.size, @width) > 1
}
