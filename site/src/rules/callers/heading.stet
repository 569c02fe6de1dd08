// The callers' heading: which columns are the speeds, and which say who a caller is.
import ../paste/dividing { RawRow, Row }
import ../paste/numbers { Unit }
import ../paste/words { needs_converting, unit_in, words_of }
import ./titles { Title, title_of }

// What a heading with "download" in one column and "upload" in another says of them. It's
// `repeated` if either word heads several, and `unconverted` if either is in Gbps or bytes.
pub type Directions = found(download: SpeedColumn, upload: SpeedColumn) | repeated | unconverted

pub data SpeedColumn { at: Size, unit: Unit? }

// `titles` leaves out any blank columns at the end. `label_columns` has the names and ids, and is
// none for a heading such as "Connection speeds", which doesn't say what the columns are. With
// `directions`, those are read in place of `speed_column`.
pub type Heading {
  pub readonly raw: RawRow,
  pub readonly columns: List<Text>,
  pub readonly titles: List<Title>,
  pub readonly speed_column: Size?,
  pub readonly label_columns: List<Size>?,
  pub readonly directions: Directions?,
}
  claim @titles.size <= @columns.size
  // A name or an id is never the speed, and no column is likelier to be than the one that's chosen.
  claim if @speed_column is some(at) {
    at < @titles.size
      and @titles[at] != :label
      and every title in @titles { Int(title) <= Int(@titles[at]) }
  } else {
    every title in @titles { title == :label }
  }
  claim if @label_columns is some(columns) {
    @has_several_titles() and are_labels(columns, @titles)
  } else {
    not @has_several_titles() and @directions is none
  }
  // Nor is a name or an id ever the download or the upload.
  claim if @directions is some(:found(download, upload)) {
    download.at != upload.at
      and every at in [download.at, upload.at] { at < @titles.size and @titles[at] != :label }
  }

pub fn Heading.of(row: Row) -> Heading {
  claim result.titles.size == row.width()
    and every at, title in result.titles { title == title_of(row.columns[at]) }

  titles = row.columns[..row.width()].map(cell => title_of(cell))
  Heading {
    raw: row.raw,
    columns: row.columns,
    speed_column: likeliest_speed(titles),
    label_columns: if row.filled.size > 1 { some(find_labels(titles)) } else { none },
    directions: if row.filled.size > 1 { find_directions(row.columns, titles) } else { none },
    titles,
  }
}

fn find_directions(columns: [Text], titles: [Title]) -> Directions? {
  proved require titles.size <= columns.size
  claim if result is some(:found(download, upload)) {
    download.at != upload.at
      and every at in [download.at, upload.at] { at < titles.size and titles[at] != :label }
  }

  downloads = columns_headed("download", columns, titles)
  uploads = columns_headed("upload", columns, titles)
  if not downloads.any(down => uploads.any(up => up != down)) { return none }
  if downloads.size > 1 or uploads.size > 1 { return Directions.repeated }

  (down, up) = (downloads[0], uploads[0])
  if needs_converting(columns[down]) or needs_converting(columns[up]) {
    return Directions.unconverted
  }

  (down_unit, up_unit) = (unit_in(columns[down]), unit_in(columns[up]))
  Directions.found(
    SpeedColumn { at: down, unit: down_unit else up_unit },
    SpeedColumn { at: up, unit: up_unit else down_unit },
  )
}

// The columns with this word, apart from names and ids.
fn columns_headed(word: Str, columns: [Text], titles: [Title]) -> List<Size> {
  proved require titles.size <= columns.size
  claim every at in result { at < titles.size and titles[at] != :label }

  var found = List<Size>()
  for at, title in titles {
    if title != :label and words_of(columns[at]).has(word) { found.push(at) }
  }

  found
}

// Whether `columns` has the position of each name and id, and nothing else.
spec fn are_labels(columns: [Size], titles: [Title]) -> Bool {
  columns.size == titles.count(title => title == :label)
    and (every at in columns { at < titles.size and titles[at] == :label })
    and every at, title in titles { title != :label or columns.has(at) }
}

fn find_labels(titles: [Title]) -> List<Size> {
  claim are_labels(result, titles)

  var columns = List<Size>()
  for at, title in titles {
    if title == :label { columns.push(at) }
  }

  columns
}

// Of several columns that are as likely to be the speed, the last is.
fn likeliest_speed(titles: [Title]) -> Size? {
  titles.find_last_where(title => title == :speed)
    else titles.find_last_where(title => title == :hint)
    else titles.find_last_where(title => title == :other)
}

// The unit that's used in place of the one that the team chose. With both directions, it's the
// download's.
pub fn Heading.stated_unit(self) -> Unit? {
  match @directions {
    none => @speed_unit()
    some(:found(download, _)) => download.unit
    some(:repeated | :unconverted) => none
  }
}

// The speed column's own unit outranks one in another column.
pub fn Heading.speed_unit(self) -> Unit? {
  if @speed_needs_converting() { return none }
  if @speed_column is some(at) and unit_in(@columns[at]) is some(unit) { return unit }
  @columns.filter_map(cell => unit_in(cell)).last()
}

pub fn Heading.speed_needs_converting(self) -> Bool {
  @speed_column is some(at) and needs_converting(@columns[at])
}

// Whether two or more of its columns aren't blank, unlike a title such as "Connection speeds".
pub spec fn Heading.has_several_titles(self) -> Bool {
  @columns.count(cell => not cell.is_empty()) > 1
}

pub fn Heading.label_headings(self) -> List<Text>? { (try @label_columns).map(at => @columns[at]) }

// Whether it has several columns, and one for each of the row's, even if that's blank.
pub fn Heading.covers(self, row: Row) -> Bool {
  @label_columns is not none and row.columns.size <= @columns.size
}

pub fn Heading.is_direction(self, at: Int) -> Bool {
  @directions is some(:found(download, upload)) and (at == download.at or at == upload.at)
}

pub fn Heading.ends_with_speed(self) -> Bool { @speed_column == @titles.size - 1 }
