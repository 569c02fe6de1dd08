// Finds the speed in a row that has one, and not a download and an upload.
import ../paste/dividing { Row }
import ../paste/numbers { Unit, read_scaled, read_speed }
import ./grid { Grid }
import ./heading { Heading }
import ./identity { name_from }
import ./marks { Speed, read_callers_speed }
import ./unread { Unread }

// A row's speed, and the rest of it as a name.
pub data NamedSpeed { name: Text, speed: Speed }

pub fn find_speed(grid: Grid, row: Row, unit: Unit) -> NamedSpeed fails Unread {
  claim if succeeds and grid.heading is some(heading) {
    is_from_its_column(result.speed, row, heading, unit)
      and (fits(row, heading, unit) or not heading.has_several_titles())
  }

  claim if grid.heading is some(heading) and clear_speed(row, heading, unit) is some(speed) {
    succeeds and result.speed == speed
  }

  found = read_row(grid, row, unit)
  if grid.heading is some(heading) and heading.label_columns is not none {
    // Only a speed by itself, such as "780 kbps", needs no divider.
    if row.columns is [only] and read_callers_speed(only, unit) is none { fail Unread.undivided }
    if heading.speed_column is some(at) and row.columns.get(at) == "" {
      fail Unread.no_speed_column
    }
  }

  found
}

// Unless the heading says otherwise, the speed comes last, and whatever is before it is the name.
fn read_row(grid: Grid, row: Row, unit: Unit) -> NamedSpeed fails Unread {
  claim if succeeds and grid.heading is some(heading) {
    is_from_its_column(result.speed, row, heading, unit)
  }

  claim if grid.heading is some(heading) and clear_speed(row, heading, unit) is some(speed) {
    succeeds and result.speed == speed
  }

  // Under "ID, Speed", a number with no divider and no unit may be just an id.
  if grid.has_column_headings() and row.columns is [only] and read_scaled(only, 0) is not none {
    fail if only.has(',') { Unread.unclear_comma } else { Unread.no_speed }
  }

  if grid.heading is some(heading) {
    has_note = heading.covers(row) and row.width() > heading.titles.size
    if has_note or not heading.ends_with_speed() { return read_by_heading(heading, row, unit) }
  }

  // A clear row that gets this far ends with its speed.
  prove if grid.heading is some(heading) and clear_speed(row, heading, unit) is not none {
    heading.speed_column == row.width() - 1 and row.filled.last() == row.columns[row.width() - 1]
  }

  if grid.lacks_speed(row) { fail Unread.no_speed }
  cells = row.filled
  last = cells.last() else fail Unread.no_speed
  speed = read_callers_speed(last, unit) else {
    if cells.size > 1 { fail Unread.no_speed }
    return read_words(last, unit)
  }

  if has_another_speed(grid, row, unit) { fail Unread.several_numbers }
  NamedSpeed { name: cells[..cells.size - 1].join(", "), speed }
}

// Whether a cell between the row's first and its last could be the speed too.
fn has_another_speed(grid: Grid, row: Row, unit: Unit) -> Bool {
  first = row.columns.find_where(cell => not cell.is_empty()) else return false
  for at in first + 1..row.width() - 1 {
    if read_speed(row.columns[at], unit) is not none and not grid.is_label(row, at) { return true }
  }

  false
}

// Only a name or an id may follow the speed. Anything else could be the speed that was meant, or
// the rest of one that a comma has cut in two.
fn read_by_heading(heading: Heading, row: Row, unit: Unit) -> NamedSpeed fails Unread {
  at = heading.speed_column else fail Unread.no_speed_column
  cell = row.columns.get(at) else fail Unread.no_speed_column
  speed = read_callers_speed(cell, unit) else fail Unread.no_speed_column
  for later in at + 1..row.columns.size {
    if not row.columns[later].is_empty() and heading.titles.get(later) != :label {
      fail Unread.after_speed
    }
  }

  NamedSpeed { name: name_from(row.columns[..at] + row.columns[at + 1..]), speed }
}

// Reads a line that has only spaces between its parts, such as "Ana Lopez 1.5 Mbps".
fn read_words(line: Str, unit: Unit) -> NamedSpeed fails Unread {
  words = line.words().list()
  for at in max(words.size - 2, 0)..words.size {
    ending = words[at..].join(" ")
    speed = read_callers_speed(ending, unit) else continue
    if at > 0 and ending.has(',') { fail Unread.unclear_comma }
    for before in max(at - 2, 0)..at {
      if read_speed(words[before..at].join(" "), unit) is not none { fail Unread.several_numbers }
    }

    return NamedSpeed { name: words[..at].join(" "), speed }
  }

  fail Unread.no_speed
}

// If the heading ends with the speed, a row that's undivided or is wider than the heading is read
// from its end, as "780 kbps" and "Fox, Jo, 450" have to be. A column with a blank heading is still
// one of the heading's.
pub spec fn is_from_its_column(speed: Speed, row: Row, heading: Heading, unit: Unit) -> Bool {
  at = heading.speed_column else return false
  is_within = heading.has_several_titles() and row.columns.size <= heading.columns.size
  is_uneven = row.columns.size == 1 or (row.width() > heading.titles.size and not is_within)
  cell = row.columns.get(
    if at == heading.titles.size - 1 and is_uneven { row.width() - 1 } else { at }
  ) else return false
  read_callers_speed(cell, unit) == some(speed)
    or (read_words(cell, unit) returns entry and entry.speed == speed)
}

// The row has something in the speed's column, or else is nothing but a speed.
pub spec fn fits(row: Row, heading: Heading, unit: Unit) -> Bool {
  if row.columns is [only] { return read_callers_speed(only, unit) is not none }
  heading.speed_column is some(at) and (row.columns.get(at) else "") != ""
}

// What's in the speed's column, if the row has one reading, with no more columns than the heading.
// Apart from its names and ids, it has to have nothing after that, and no number before it.
pub spec fn clear_speed(row: Row, heading: Heading, unit: Unit) -> Speed? {
  speed_at = heading.speed_column else return none
  is_clear = heading.has_several_titles()
    and not row.raw.has_two_dividers
    and 1 < row.columns.size <= heading.columns.size
    and speed_at < row.columns.size
    and every at, cell in row.columns {
      at == speed_at
        or cell == ""
        or heading.titles.get(at) == :label
        or (at < speed_at and read_speed(cell, unit) is none)
    }

  if is_clear { read_callers_speed(row.columns[speed_at], unit) } else { none }
}
