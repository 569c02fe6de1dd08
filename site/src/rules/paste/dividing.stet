// Divides a paste of callers or ratings. `rows_of` gathers its lines into rows, and each of those
// is then divided into columns by its tabs, or else its semicolons, or else its commas. Nothing in
// a quoted cell divides anything, and quoting.stet finds those cells.
import unicode
import ./quoting { Dividers }

// A row before it's divided, which runs from `line` to `last_line`. Those only differ if a quoted
// cell has line breaks. `text` is trimmed, and `with_end_tabs` keeps the tabs at its ends, which
// may stand for blank cells. It `has_two_dividers` if either commas or semicolons could divide it.
pub data RawRow {
  line: Int,
  last_line: Size,
  text: Text,
  with_end_tabs: Text,
  dividers: Dividers = :usual,
  has_two_dividers: Bool = false,
}

// A row that's been divided, and the `text` that it was divided from. Blank cells keep their places
// in `columns`, and are left out of `filled`. It `is_spaced` if only spaces divided it.
pub type Row {
  pub readonly raw: RawRow,
  pub readonly text: Text,
  pub readonly columns: List<Text>,
  pub readonly filled: List<Text>,
  pub readonly is_spaced: Bool = false,
}
  claim @filled == @columns.filter(cell => not cell.is_empty())

// The number of columns up to the last that isn't blank.
pub fn Row.width(self) -> Size {
  claim result <= @columns.size and every cell in @columns[result..] { cell.is_empty() }
  claim result == 0 or not @columns[result - 1].is_empty()

  (@columns.find_last_where(cell => not cell.is_empty()) else -1) + 1
}

pub fn Row.ends_blank(self) -> Bool { @width() < @columns.size }

pub fn without_blanks(columns: [Text]) -> List<Text> { columns.filter(cell => not cell.is_empty()) }

// From lines to rows.

// The rows that have something in them. Under a heading that commas divide, a semicolon beside a
// comma is only text, and that can change where a quoted cell begins, and so where its row ends. So
// a paste with semicolons is gathered once to find its heading, and then again below that.
pub fn rows_of<E>(text: Str, find_heading: fn([RawRow]) -> Row? fails E) -> List<RawRow> {
  claim if succeeds { are_in_order(result) }

  raws = gather_rows(text, none)
  if text.has(';') and find_heading(raws) is some(row) and CommaHeading.of(row) is some(heading) {
    return gather_rows(text, heading)
  }

  raws
}

pub spec fn are_in_order(raws: [RawRow]) -> Bool {
  every later in 0..raws.size {
    every earlier in 0..later {
      raws[earlier].line < raws[later].line and raws[earlier].last_line < raws[later].line
    }
  }
}

// A heading that commas divide. Any of its `columns` beyond its `width` are blank.
data CommaHeading { last_line: Size, width: Int, columns: Int }

fn CommaHeading.of(row: Row) -> CommaHeading? {
  dividers = row.raw.dividers
  has_commas = dividers.divider_of(row.text) == ',' and dividers.outside(row.text).has(',')
  if not has_commas or row.width() <= 1 { return none }
  CommaHeading { last_line: row.raw.last_line, width: row.width(), columns: row.columns.size }
}

// Whether commas divide the row, and its semicolons would give it this heading's columns.
fn CommaHeading.fits_semicolons(self, row: Str) -> Bool {
  outside = Dividers.under_commas.outside(row)
  cells = outside.bytes.count(byte => byte == ';') + 1
  outside.has(',') and not outside.has('\t') and @width <= cells <= @columns
}

fn gather_rows(text: Str, heading: CommaHeading?) -> List<RawRow> {
  spec pasted = lines_in(text)
  claim are_in_order(result)
  claim every raw in result {
    1 <= raw.line <= raw.last_line <= pasted.size
      and not unicode.trim(pasted[raw.line - 1]).is_empty()
      and raw.text == unicode.trim(joined(pasted[raw.line - 1..raw.last_line]))
  }

  claim every at, line in pasted {
    unicode.trim(line).is_empty() or any raw in result { raw.line <= at + 1 <= raw.last_line }
  }

  lines = lines_in(text)
  top = lines.first_items(heading?.last_line else lines.size).size
  goes_on =
    Dividers.usual.ends_in_quotes(lines[..top]) + Dividers.under_commas.ends_in_quotes(lines[top..])

  // The row that's being gathered began at `first`.
  var raws = List<RawRow>(), first = 0
  for at, line in lines {
    invariant 0 <= first <= at
    invariant first == at or (at < lines.size and not unicode.trim(lines[first]).is_empty())
    invariant every raw in raws { raw.last_line <= first }
    invariant every done in 0..first {
      unicode.trim(lines[done]).is_empty()
        or any raw in raws { raw.line <= done + 1 <= raw.last_line }
    }

    if first == at and unicode.trim(line).is_empty() {
      first = at + 1
    } else if not goes_on[at] or at + 1 == lines.size {
      under = if first < top { none } else { heading }
      raws.push(RawRow.of(joined(lines[first..at + 1]), first + 1, at + 1, under))
      first = at + 1
    }
  }

  raws
}

fn RawRow.of(row: Str, line: Int, last_line: Size, under: CommaHeading?) -> RawRow {
  claim result.line == line and result.last_line == last_line and result.text == unicode.trim(row)

  text = unicode.trim(row)
  RawRow {
    line,
    last_line,
    text,
    with_end_tabs: with_end_tabs(row, text),
    dividers: if under is none { :usual } else { :under_commas },
    has_two_dividers: under is some(heading) and heading.fits_semicolons(text),
  }
}

fn with_end_tabs(row: Str, trimmed: Str) -> Text {
  if trimmed.size == row.size { return trimmed }
  (before, after) = row.cut_text(trimmed)
  "{tabs_in(before)}{trimmed}{tabs_in(after else "")}"
}

fn tabs_in(margin: Str) -> Text { "\t".repeat(margin.bytes.count(byte => byte == '\t')) }

fn lines_in(text: Str) -> List<Text> {
  plain = text.replace("\u{feff}", "").replace("\r\n", "\n").replace("\r", "\n")
  plain.lines().map(line => Text(line))
}

fn joined(lines: [Text]) -> Text { lines.join("\n") }

// From a row to its columns. A row of ratings always has several, so it's divided by what it alone
// shows. A row of callers may be a single speed such as "1,200", so the rest of the paste has to
// show whether such commas divide, and whether the tabs at a row's ends do.

// Any comma divides the row, and if nothing else does, its spaces do.
pub fn RawRow.divide_by_anything(self) -> Row {
  text = @text_to_divide(@has_tabs())
  columns = columns_of(text, true, @dividers)
  filled = without_blanks(columns)
  if filled.size != 1 { return Row { raw: self, text, columns, filled } }

  // The words in a quoted cell aren't cells of their own.
  words = @dividers.outside(@text).words().map(word => Text(word))
  Row { raw: self, text, filled: without_blanks(words), columns: words, is_spaced: true }
}

// Divides all the rows alike, by what those from `top` down show. A comma with no space after it
// only divides them if one of those has such a comma in a word that isn't a number.
pub fn divide_together(raws: [RawRow], top: Size, is_number: fn(Str) -> Bool) -> List<Row> {
  require top <= raws.size
  claim result.size == raws.size and every at, row in result { row.raw == raws[at] }

  is_tabbed = has_tabs(raws[top..])
  is_csv = raws[top..].any(raw => raw.has_dividing_comma(is_tabbed, is_number))
  raws.map(raw => raw.divide(is_tabbed, is_csv))
}

// Goes by just this row's commas, since a heading has to be read before the rows below it are.
pub fn RawRow.divide_alone(self, is_tabbed: Bool, is_number: fn(Str) -> Bool) -> Row {
  @divide(is_tabbed, @has_dividing_comma(is_tabbed, is_number))
}

// Whether any row has a tab that's neither quoted nor at one of its ends.
pub fn has_tabs(raws: [RawRow]) -> Bool { raws.any(raw => raw.has_tabs()) }

fn RawRow.has_tabs(self) -> Bool { @text.has('\t') and @dividers.divider_of(@text) == '\t' }

// Unless tabs divide cells, those around a row such as "Ana, 450" are only a margin.
fn RawRow.text_to_divide(self, is_tabbed: Bool) -> Text {
  if is_tabbed { @with_end_tabs } else { @text }
}

// Whether the row has a comma that can't be part of a number, as in "Ana,300" or "300,450,800".
fn RawRow.has_dividing_comma(self, is_tabbed: Bool, is_number: fn(Str) -> Bool) -> Bool {
  text = @text_to_divide(is_tabbed)
  if @dividers.divider_of(text) != ',' or @has_two_dividers { return false }
  outside = @dividers.outside(text)
  if outside.contains(", ") { return false }
  outside.words().any(word => word.has(',') and not is_number(word))
}

fn RawRow.divide(self, is_tabbed: Bool, is_csv: Bool) -> Row {
  text = @text_to_divide(is_tabbed)

  // A comma with nothing after it isn't part of a number, so it begins a blank column.
  var columns = if @dividers.divider_of(text) == ',' and text.strip_suffix(",") is some(rest) {
    columns_of(rest, is_csv, @dividers) + [""]
  } else {
    columns_of(text, is_csv, @dividers)
  }

  // If nothing else divides the row, the tabs at its ends do, as after an id with no speed.
  if columns.size == 1 and @with_end_tabs != text {
    columns = columns_of(@with_end_tabs, is_csv, @dividers)
  }

  Row { raw: self, text, filled: without_blanks(columns), columns }
}

// A comma that has no space after it may be part of a number, so it only divides if `is_csv`.
fn columns_of(text: Str, is_csv: Bool, dividers: Dividers) -> List<Text> {
  divider = dividers.divider_of(text)
  cells = if divider != ',' or text.has('"') {
    dividers.cells_of(text, divider)
  } else if text.contains(", ") {
    text.split_text(", ").flat_map(cell => with_blanks_after(cell))
  } else if is_csv {
    dividers.cells_of(text, ',')
  } else {
    [Text(text)]
  }

  cells.map(cell => Text(unicode.trim(cell)))
}

// A comma at the end of a cell isn't part of a number, so "Bo,, 450" has a blank after "Bo".
fn with_blanks_after(cell: Str) -> List<Text> {
  var rest = cell, blanks = List<Text>()
  while rest.strip_suffix(",") is some(shorter) {
    rest = shorter
    blanks.push("")
  }

  [Text(rest)] + blanks
}
