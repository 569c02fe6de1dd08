// Divides pasted callers into rows and columns. Blank cells keep their places, since they show
// which column a number is in.
import ./pasted {
  Line, Title, Unit, columns_of, names_speed, needs_converting, numbered_lines, read_callers_speed,
  title_of, unit_in, without_blanks,
}

// `text` is the line as it was divided. `cells` has just the columns that aren't blank.
pub type Row {
  pub readonly line: Line,
  pub readonly text: Text,
  pub readonly columns: List<Text>,
  pub readonly cells: List<Text>,
}
  claim @cells == @columns.filter(cell => not cell.is_empty())

// `titles` leaves out any blank columns at the end. `label_columns` has the names and ids, and is
// none for a heading such as "Connection speeds", which doesn't say what the columns are.
pub type Heading {
  pub readonly line: Line,
  pub readonly columns: List<Text>,
  pub readonly titles: List<Title>,
  pub readonly speed_column: Size?,
  pub readonly label_columns: List<Size>?,
}
  claim @titles.size <= @columns.size
  // A name or an id is never the speed, and no column is likelier to be than the one that's chosen.
  claim if @speed_column is some(at) {
    at < @titles.size
      and @titles[at] != :label
      and every title in @titles { Int(title) <= Int(@titles[at]) }
  } else {
    every title in @titles { title == :label }
  }
  claim if @label_columns is some(columns) {
    @has_several_titles() and are_labels(columns, @titles)
  } else {
    not @has_several_titles()
  }

// `width` leaves out any columns at the end that are blank or missing on every line.
pub data Grid { heading: Heading?, rows: List<Row>, width: Int }

pub spec fn heading_of(text: Str) -> Line? {
  first = numbered_lines(text).first() else return none
  if names_speed(first.text) { some(first) } else { none }
}

// The lines that should each be a caller, which are all but a heading.
pub spec fn body_of(text: Str) -> [Line] {
  if heading_of(text) is none { numbered_lines(text) } else { numbered_lines(text)[1..] }
}

pub fn Grid.of(text: Str) -> Grid {
  claim result.heading?.line == heading_of(text)
  claim result.rows.size == body_of(text).size
  claim every at, row in result.rows { row.line == body_of(text)[at] }

  lines = numbered_lines(text)

  // Unless tabs divide some line, those around one such as "Ana, 450" are only a margin.
  is_tabbed = lines.any(line => line.text.has('\t'))
  texts = lines.map(line => if is_tabbed { line.with_end_tabs } else { line.text })
  has_heading = lines.first() is some(first) and names_speed(first.text)
  heading: Heading? = if has_heading { Heading.of(divide_alone(lines[0], texts[0])) } else { none }

  // "25,000,000" is too fast to be one speed, unless it's in bps.
  unit = if heading?.unit() == :bps { Unit.bps } else { Unit.kbps }
  is_csv = texts.any(it => has_dividing_comma(it, unit))
  var rows = List.filled_by(lines.size, at => divide(lines[at], texts[at], is_csv))

  width = rows.map(row => row.width()).max() else 0
  if has_heading { _ = rows.remove(0) }
  Grid { heading, rows, width }
}

fn Heading.of(row: Row) -> Heading {
  claim result.titles.size == row.width()
    and every at, title in result.titles { title == title_of(row.columns[at]) }

  titles = row.columns[..row.width()].map(cell => title_of(cell))
  Heading {
    line: row.line,
    columns: row.columns,
    speed_column: likeliest_speed(titles),
    label_columns: if row.cells.size > 1 { some(find_labels(titles)) } else { none },
    titles,
  }
}

// Whether `columns` has the position of each name and id, and nothing else.
spec fn are_labels(columns: [Size], titles: [Title]) -> Bool {
  columns.size == titles.count(title => title == :label)
    and (every at in columns { at < titles.size and titles[at] == :label })
    and every at, title in titles { title != :label or columns.has(at) }
}

fn find_labels(titles: [Title]) -> List<Size> {
  claim are_labels(result, titles)

  var columns = List<Size>()
  for at, title in titles {
    if title == :label { columns.push(at) }
  }

  columns
}

// Of several columns that are as likely to be the speed, the last is.
fn likeliest_speed(titles: [Title]) -> Size? {
  titles.find_last_where(title => title == :speed)
    else titles.find_last_where(title => title == :hint)
    else titles.find_last_where(title => title == :other)
}

// The speed's own unit outranks one in another column.
pub fn Heading.unit(self) -> Unit? {
  if @speed_needs_converting() { return none }
  if @speed_column is some(at) and unit_in(@columns[at]) is some(unit) { return unit }
  @columns.filter_map(cell => unit_in(cell)).last()
}

pub fn Heading.speed_needs_converting(self) -> Bool {
  @speed_column is some(at) and needs_converting(@columns[at])
}

// Whether two or more of its columns aren't blank, unlike a title such as "Connection speeds".
pub spec fn Heading.has_several_titles(self) -> Bool {
  @columns.count(cell => not cell.is_empty()) > 1
}

pub fn Heading.label_headings(self) -> List<Text>? { (try @label_columns).map(at => @columns[at]) }

// Whether it has several columns, and one for each of the row's, even if that's blank.
pub fn Heading.covers(self, row: Row) -> Bool {
  @label_columns is not none and row.columns.size <= @columns.size
}

pub fn Heading.ends_with_speed(self) -> Bool { @speed_column == @titles.size - 1 }

// Whether the line has a comma that can't be part of a number, as in "Ana,300" or "300,450,800".
fn has_dividing_comma(line: Str, unit: Unit) -> Bool {
  if line.has('\t') or line.has(';') or line.contains(", ") { return false }
  line.words().any(word => word.has(',') and read_callers_speed(word, unit) is none)
}

// Divides a line by what it alone shows, since a heading has to be read before its rows are.
fn divide_alone(line: Line, text: Str) -> Row {
  divide(line, text, has_dividing_comma(text, :kbps))
}

fn divide(line: Line, text: Str, is_csv: Bool) -> Row {
  commas_can_divide = not text.has('\t') and not text.has(';')

  // A comma with nothing after it isn't part of a number, so it begins a blank column.
  var columns = if commas_can_divide and text.strip_suffix(",") is some(rest) {
    columns_of(rest, is_csv) + [""]
  } else {
    columns_of(text, is_csv)
  }

  // If nothing else divides the line, the tabs at its ends do, as after an id with no speed.
  if columns.size == 1 and line.with_end_tabs != text {
    columns = columns_of(line.with_end_tabs, is_csv)
  }

  Row { line, text, cells: without_blanks(columns), columns }
}

// The number of columns up to the last that isn't blank.
pub fn Row.width(self) -> Size {
  claim result <= @columns.size and every cell in @columns[result..] { cell.is_empty() }
  claim result == 0 or not @columns[result - 1].is_empty()

  (@columns.find_last_where(cell => not cell.is_empty()) else -1) + 1
}

pub fn Row.ends_blank(self) -> Bool { @width() < @columns.size }

// Whether the row's last cell is in a column before the speed's, as an id or an age would be.
pub fn Grid.lacks_speed(self, row: Row) -> Bool {
  stops_early = row.ends_blank() and row.width() < @width
  heading = @heading else return stops_early
  if stops_early and not heading.covers(row) { return true }
  row.columns.size > 1 and row.width() < heading.titles.size
}

// Whether this cell is known to be a name or an id. In a row that's too wide, none is.
pub fn Grid.is_label(self, row: Row, at: Int) -> Bool {
  heading = @heading else return false
  row.width() <= heading.titles.size and heading.titles.get(at) == :label
}

// Whether there's a heading of two or more columns.
pub fn Grid.has_column_headings(self) -> Bool {
  @heading is some(heading) and min(heading.columns.size, @width) > 1
}
