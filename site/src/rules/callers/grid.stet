// Divides pasted callers into rows and columns. Blank cells keep their places, since they show
// which column a number is in.
import ../paste/dividing {
  CommaHeading, RawRow, are_in_order, columns_of, numbered_lines, without_blanks,
}
import ../paste/numbers { Unit }
import ../paste/words { needs_converting, unit_in, words_of }
import ./marks { read_callers_speed }
import ./titles {
  Title, heads_both_directions, heads_name_and_speed, names_a_column_or_unit, title_of,
}

// `text` is the line as it was divided. `filled` has just the columns that aren't blank.
pub type Row {
  pub readonly raw: RawRow,
  pub readonly text: Text,
  pub readonly columns: List<Text>,
  pub readonly filled: List<Text>,
}
  claim @filled == @columns.filter(cell => not cell.is_empty())

// What a heading with "download" in one column and "upload" in another says of them. It's
// `repeated` if either word heads several, and `unconverted` if either is in Gbps or bytes.
pub type Directions = found(download: SpeedColumn, upload: SpeedColumn) | repeated | unconverted

pub data SpeedColumn { at: Size, unit: Unit? }

// `titles` leaves out any blank columns at the end. `label_columns` has the names and ids, and is
// none for a heading such as "Connection speeds", which doesn't say what the columns are. With
// `directions`, those are read in place of `speed_column`.
pub type Heading {
  pub readonly raw: RawRow,
  pub readonly columns: List<Text>,
  pub readonly titles: List<Title>,
  pub readonly speed_column: Size?,
  pub readonly label_columns: List<Size>?,
  pub readonly directions: Directions?,
}
  claim @titles.size <= @columns.size
  // A name or an id is never the speed, and no column is likelier to be than the one that's chosen.
  claim if @speed_column is some(at) {
    at < @titles.size
      and @titles[at] != :label
      and every title in @titles { Int(title) <= Int(@titles[at]) }
  } else {
    every title in @titles { title == :label }
  }
  claim if @label_columns is some(columns) {
    @has_several_titles() and are_labels(columns, @titles)
  } else {
    not @has_several_titles() and @directions is none
  }
  // Nor is a name or an id ever the download or the upload.
  claim if @directions is some(:found(download, upload)) {
    download.at != upload.at
      and every at in [download.at, upload.at] { at < @titles.size and @titles[at] != :label }
  }

// `rows` has every line but the heading, even those above it. `width` leaves out any columns at the
// end that are blank or missing on every line from the heading down.
pub data Grid { heading: Heading?, rows: List<Row>, width: Int }

pub spec fn heading_of(text: Str) -> RawRow? {
  raws = lines_of(text)
  at = heading_position(raws) else return none
  some(raws[at])
}

// The lines that should each be counted or reported, which are all but a heading.
pub spec fn body_of(text: Str) -> [RawRow] {
  raws = lines_of(text)
  at = heading_position(raws) else return raws
  raws[..at] + raws[at + 1..]
}

pub fn Grid.of(text: Str) -> Grid {
  claim result.heading?.raw == heading_of(text)
  claim result.rows.size == body_of(text).size
  claim every at, row in result.rows { row.raw == body_of(text)[at] }

  raws = lines_of(text)
  position = heading_position(raws)

  // The lines above the heading have no say in how the rest are divided.
  top = position else 0
  is_tabbed = has_tabs(raws[top..])
  heading = position.map(at => Heading.of(divide_alone(raws[at], is_tabbed)))

  // "25,000,000" is too fast to be one speed, unless it's in bps.
  unit = if heading?.unit() == :bps { Unit.bps } else { Unit.kbps }
  is_csv = raws[top..].any(raw => has_dividing_comma(raw, is_tabbed, unit))
  var rows = raws.map(raw => divide(raw, is_tabbed, is_csv))

  width = rows[top..].map(row => row.width()).max() else 0
  if position is some(at) { _ = rows.remove(at) }
  Grid { heading, rows, width }
}

// The paste's rows. If it has semicolons, what they do depends on the heading.
fn lines_of(text: Str) -> List<RawRow> {
  claim are_in_order(result)

  raws = numbered_lines(text)
  if not text.has(';') { return raws }
  at = heading_position(raws) else return raws
  row = divide_alone(raws[at], has_tabs(raws[at..]))
  heading = CommaHeading.of(row.raw, row.text, row.columns) else return raws
  numbered_lines(text, heading: heading)
}

const lines_searched_for_heading = 5

// A first line such as "Connection speeds" is only the heading if there's no fuller one below it.
fn heading_position(raws: [RawRow]) -> Size? {
  claim if result is some(at) { at < raws.size }

  is_tabbed = has_tabs(raws)
  rows = raws[..min(raws.size, lines_searched_for_heading)].map(it => divide_alone(it, is_tabbed))
  first = try rows.first()
  could_be_first = names_a_column_or_unit(first.raw.text)
  if could_be_first and first.filled.size > 1 { return 0 }
  if rows.find_where(row => heads_name_and_speed(row.filled)) is some(at) { return at }
  if rows.find_where(row => heads_both_directions(row.filled)) is some(at) { return at }
  if could_be_first { 0 } else { none }
}

fn has_tabs(raws: [RawRow]) -> Bool { raws.any(raw => raw.has_tabs()) }

// Unless tabs divide some line, those around one such as "Ana, 450" are only a margin.
fn text_to_divide(raw: RawRow, is_tabbed: Bool) -> Text {
  if is_tabbed { raw.with_end_tabs } else { raw.text }
}

fn Heading.of(row: Row) -> Heading {
  claim result.titles.size == row.width()
    and every at, title in result.titles { title == title_of(row.columns[at]) }

  titles = row.columns[..row.width()].map(cell => title_of(cell))
  Heading {
    raw: row.raw,
    columns: row.columns,
    speed_column: likeliest_speed(titles),
    label_columns: if row.filled.size > 1 { some(find_labels(titles)) } else { none },
    directions: if row.filled.size > 1 { find_directions(row.columns, titles) } else { none },
    titles,
  }
}

fn find_directions(columns: [Text], titles: [Title]) -> Directions? {
  proved require titles.size <= columns.size
  claim if result is some(:found(download, upload)) {
    download.at != upload.at
      and every at in [download.at, upload.at] { at < titles.size and titles[at] != :label }
  }

  downloads = columns_headed("download", columns, titles)
  uploads = columns_headed("upload", columns, titles)
  if not downloads.any(down => uploads.any(up => up != down)) { return none }
  if downloads.size > 1 or uploads.size > 1 { return Directions.repeated }

  (down, up) = (downloads[0], uploads[0])
  if needs_converting(columns[down]) or needs_converting(columns[up]) {
    return Directions.unconverted
  }

  (down_unit, up_unit) = (unit_in(columns[down]), unit_in(columns[up]))
  Directions.found(
    SpeedColumn { at: down, unit: down_unit else up_unit },
    SpeedColumn { at: up, unit: up_unit else down_unit },
  )
}

// The columns with this word, apart from names and ids.
fn columns_headed(word: Str, columns: [Text], titles: [Title]) -> List<Size> {
  proved require titles.size <= columns.size
  claim every at in result { at < titles.size and titles[at] != :label }

  var found = List<Size>()
  for at, title in titles {
    if title != :label and words_of(columns[at]).has(word) { found.push(at) }
  }

  found
}

// Whether `columns` has the position of each name and id, and nothing else.
spec fn are_labels(columns: [Size], titles: [Title]) -> Bool {
  columns.size == titles.count(title => title == :label)
    and (every at in columns { at < titles.size and titles[at] == :label })
    and every at, title in titles { title != :label or columns.has(at) }
}

fn find_labels(titles: [Title]) -> List<Size> {
  claim are_labels(result, titles)

  var columns = List<Size>()
  for at, title in titles {
    if title == :label { columns.push(at) }
  }

  columns
}

// Of several columns that are as likely to be the speed, the last is.
fn likeliest_speed(titles: [Title]) -> Size? {
  titles.find_last_where(title => title == :speed)
    else titles.find_last_where(title => title == :hint)
    else titles.find_last_where(title => title == :other)
}

// The speed's own unit outranks one in another column.
pub fn Heading.unit(self) -> Unit? {
  if @speed_needs_converting() { return none }
  if @speed_column is some(at) and unit_in(@columns[at]) is some(unit) { return unit }
  @columns.filter_map(cell => unit_in(cell)).last()
}

pub fn Heading.speed_needs_converting(self) -> Bool {
  @speed_column is some(at) and needs_converting(@columns[at])
}

// Whether two or more of its columns aren't blank, unlike a title such as "Connection speeds".
pub spec fn Heading.has_several_titles(self) -> Bool {
  @columns.count(cell => not cell.is_empty()) > 1
}

pub fn Heading.label_headings(self) -> List<Text>? { (try @label_columns).map(at => @columns[at]) }

// Whether it has several columns, and one for each of the row's, even if that's blank.
pub fn Heading.covers(self, row: Row) -> Bool {
  @label_columns is not none and row.columns.size <= @columns.size
}

pub fn Heading.is_direction(self, at: Int) -> Bool {
  @directions is some(:found(download, upload)) and (at == download.at or at == upload.at)
}

pub fn Heading.ends_with_speed(self) -> Bool { @speed_column == @titles.size - 1 }

// Whether the line has a comma that can't be part of a number, as in "Ana,300" or "300,450,800".
fn has_dividing_comma(raw: RawRow, is_tabbed: Bool, unit: Unit) -> Bool {
  text = text_to_divide(raw, is_tabbed)
  if raw.dividers.divider_of(text) != ',' or raw.has_two_dividers { return false }
  outside = raw.dividers.outside(text)
  if outside.contains(", ") { return false }
  outside.words().any(word => word.has(',') and read_callers_speed(word, unit) is none)
}

// Divides a line by what it alone shows, since a heading has to be read before its rows are.
fn divide_alone(raw: RawRow, is_tabbed: Bool) -> Row {
  divide(raw, is_tabbed, has_dividing_comma(raw, is_tabbed, :kbps))
}

fn divide(raw: RawRow, is_tabbed: Bool, is_csv: Bool) -> Row {
  (text, dividers) = (text_to_divide(raw, is_tabbed), raw.dividers)

  // A comma with nothing after it isn't part of a number, so it begins a blank column.
  var columns = if dividers.divider_of(text) == ',' and text.strip_suffix(",") is some(rest) {
    columns_of(rest, is_csv, dividers) + [""]
  } else {
    columns_of(text, is_csv, dividers)
  }

  // If nothing else divides the line, the tabs at its ends do, as after an id with no speed.
  if columns.size == 1 and raw.with_end_tabs != text {
    columns = columns_of(raw.with_end_tabs, is_csv, dividers)
  }

  Row { raw, text, filled: without_blanks(columns), columns }
}

// The number of columns up to the last that isn't blank.
pub fn Row.width(self) -> Size {
  claim result <= @columns.size and every cell in @columns[result..] { cell.is_empty() }
  claim result == 0 or not @columns[result - 1].is_empty()

  (@columns.find_last_where(cell => not cell.is_empty()) else -1) + 1
}

pub fn Row.ends_blank(self) -> Bool { @width() < @columns.size }

// The heading, unless it has both directions.
pub spec fn Grid.one_way_heading(self) -> Heading? {
  if @heading?.directions is none { @heading } else { none }
}

pub fn Grid.is_above_heading(self, row: Row) -> Bool {
  @heading is some(heading) and row.raw.line < heading.raw.line
}

// Whether the row's last cell is in a column before the speed's, as an id or an age would be.
pub fn Grid.lacks_speed(self, row: Row) -> Bool {
  stops_early = row.ends_blank() and row.width() < @width
  heading = @heading else return stops_early
  if stops_early and not heading.covers(row) { return true }
  row.columns.size > 1 and row.width() < heading.titles.size
}

// Whether this cell is known to be a name or an id. In a row that's too wide, none is.
pub fn Grid.is_label(self, row: Row, at: Int) -> Bool {
  heading = @heading else return false
  row.width() <= heading.titles.size and heading.titles.get(at) == :label
}

// Whether there's a heading of two or more columns.
pub fn Grid.has_column_headings(self) -> Bool {
  @heading is some(heading) and min(heading.columns.size, @width) > 1
}
