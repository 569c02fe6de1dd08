// Divides pasted callers into rows and columns. Blank cells keep their places, since they show
// which column a number is in.
import ./pasted { Line, columns_of, names_speed, numbered_lines, read_speed, without_blanks }

// `text` is the line as it was divided. `cells` has just the columns that aren't blank.
pub data Row { line: Line, text: Text, columns: List<Text>, cells: List<Text> }

// `width` leaves out any columns at the end that are blank or missing on every line.
pub data Grid { heading: Row?, rows: List<Row>, width: Int }

pub fn Grid.of(text: Str) -> Grid {
  lines = numbered_lines(text)

  // Unless tabs divide some line, those around one such as "Ana, 450" are only a margin.
  is_tabbed = lines.any(line => line.text.has('\t'))
  texts = lines.map(line => if is_tabbed { line.with_end_tabs } else { line.text })
  is_csv = texts.any(has_dividing_comma)
  var rows = List.filled_by(lines.size, at => divide(lines[at], texts[at], is_csv))

  width = rows.map(row => row.width()).max() else 0
  has_heading = lines.first() is some(first) and names_speed(first.text)
  heading: Row? = if has_heading { rows.remove(0) } else { none }
  Grid { heading, rows, width }
}

// Whether the line has a comma that can't be part of a number, as in "Ana,300" or "300,450,800".
fn has_dividing_comma(line: Text) -> Bool {
  if line.has('\t') or line.has(';') or line.contains(", ") { return false }
  line.words().any(word => word.has(',') and read_speed(word, :kbps) is none)
}

fn divide(line: Line, text: Str, is_csv: Bool) -> Row {
  commas_can_divide = not text.has('\t') and not text.has(';')

  // A comma with nothing after it isn't part of a number, so it begins a blank column.
  var columns = if commas_can_divide and text.strip_suffix(",") is some(rest) {
    columns_of(rest, is_csv) + [""]
  } else {
    columns_of(text, is_csv)
  }

  // If nothing else divides the line, the tabs at its ends do, as after an id with no speed.
  if columns.size == 1 and line.with_end_tabs != text {
    columns = columns_of(line.with_end_tabs, is_csv)
  }

  Row { line, text, cells: without_blanks(columns), columns }
}

// The number of columns up to the last that isn't blank.
fn Row.width(self) -> Int {
  (@columns.find_last_where(cell => not cell.is_empty()) else -1) + 1
}

pub fn Row.ends_blank(self) -> Bool { @width() < @columns.size }

// Whether the row's last cell is in a column before the speed's, as an id or an age would be.
pub fn Grid.lacks_speed(self, row: Row) -> Bool {
  if row.ends_blank() and row.width() < @width { return true }
  heading = @heading else return false
  row.columns.size > 1
    and heading.columns[min(row.width(), heading.columns.size)..].any(names_speed)
}

// Whether there's a heading of two or more columns.
pub fn Grid.has_column_headings(self) -> Bool {
  @heading is some(heading) and min(heading.columns.size, @width) > 1
}
