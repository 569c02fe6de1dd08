// Reads the callers' connection speeds, as they're pasted from a spreadsheet, a log or a note.
import json { Json }
import ./grid { Grid, Heading, Row }
import ./headcount { Caller, Headcount, Mention }
import ./pasted {
  Problem, Unit, are_digits, has_thousands, read_scaled, read_speed, without_blanks,
}

// The text is kept as it was pasted, so that it can be corrected later.
pub data CallerList is Json { text: Text = "", unit: Unit = :kbps, merges_repeats: Bool = true }

// `repeats` counts the lines that name someone who has already been named. A heading's unit is
// used in place of the one that the team chose.
pub data Reading {
  callers: List<Caller>,
  problems: List<Problem>,
  repeats: Int,
  heading_unit: Unit?,
}

// What the rows say, before any repeats are merged.
pub data Listing { mentions: List<Mention> = [], problems: List<Problem> = [], heading_unit: Unit? }

type Unread =
  | no_speed
  | several_numbers
  | unclear_comma
  | needs_heading
  | no_speed_column
  | after_speed

table Unread.reason(self) -> Str {
  :no_speed        => "doesn't end with a speed"
  :several_numbers => "has more than one number that could be the speed"
  :unclear_comma   => "could be read two ways, so put a comma and a space after the name"
  :needs_heading   => "needs a heading such as “ID,Speed”, or Mbps if the commas are decimal points"
  :no_speed_column => "has no speed in a column headed “Speed”"
  :after_speed     => "has something after its speed that isn't headed “Name” or “ID”"
}

pub fn CallerList.read(self) -> Reading {
  spec listed = @listing()
  claim result.problems == listed.problems
  claim any count: Headcount {
    count.callers == result.callers and count.counts_each_once(listed.mentions, @merges_repeats)
  }

  Listing { mentions, problems, heading_unit } = take @listing()
  Headcount { callers, repeats, .. } = take Headcount.of(mentions, @merges_repeats)
  Reading { callers, problems, repeats, heading_unit }
}

pub fn CallerList.listing(self) -> Listing {
  grid = Grid.of(@text)
  heading_unit = grid.heading?.unit()
  unit = heading_unit else @unit

  is_table = grid.heading is not none or (grid.rows.size > 1 and @text.has('\t'))
  is_list = not is_table and is_list_of_speeds(grid.rows, unit)
  needs_heading = grid.heading is none and unit == :kbps and grid.rows.any(is_unclear_pair)

  var listing = Listing { heading_unit }
  for row in grid.rows {
    if needs_heading and is_pair(row) {
      listing.report(row, if row.ends_blank() { :no_speed } else { :needs_heading })
    } else if is_list and speeds_in(row, unit) is some(speeds) and not speeds.is_empty() {
      listing.mentions.append(speeds.map(speed => Mention {
        line: row.line.number,
        name: "",
        speed,
      }))
    } else {
      caller = read_row(grid, row, unit) catch unread {
        listing.report(row, unread)
        continue
      }

      listing.mentions.push(Mention {
        line: row.line.number,
        name: caller.name,
        speed: caller.speed,
      })
    }
  }

  listing
}

fn Listing.report(edit self, row: Row, unread: Unread) {
  @problems.push(Problem { line: row.line.number, text: row.line.text, reason: unread.reason() })
}

// Whether the row is only digits and one comma, and hasn't been divided into two cells there.
fn is_pair(row: Row) -> Bool {
  (before, some(after)) = row.text.cut(',') else return false
  row.cells.size == 1 and are_digits("{before}{after}")
}

// "1043,90" may be an id and a speed, or a decimal. That casts doubt on a "101,450" beside it too.
fn is_unclear_pair(row: Row) -> Bool {
  is_pair(row)
    and not row.text.starts_with(",")
    and not row.ends_blank()
    and not has_thousands(row.text)
}

// Whether this is a paste such as "300, 450, 800" that has nothing but speeds. Two columns of
// numbers don't count, since those are ids and their speeds.
fn is_list_of_speeds(rows: [Row], unit: Unit) -> Bool {
  var widest = 0
  for row in rows {
    speeds = speeds_in(row, unit) else return false
    widest = max(widest, speeds.size)
  }

  rows.size == 1 or widest > 2
}

fn speeds_in(row: Row, unit: Unit) -> List<Int>? {
  var speeds = List<Int>()
  for cell in row.cells {
    if read_speed(cell, unit) is some(speed) {
      speeds.push(speed)
    } else {
      for word in cell.words() { speeds.push(try read_speed(word, unit)) }
    }
  }

  speeds
}

// Unless the heading says otherwise, the speed comes last, and whatever is before it is the name.
fn read_row(grid: Grid, row: Row, unit: Unit) -> Caller fails Unread {
  // Under "ID, Speed", a number with no divider and no unit may be just an id.
  if grid.has_column_headings() and row.columns is [only] and read_scaled(only, 0) is not none {
    fail if only.has(',') { Unread.unclear_comma } else { Unread.no_speed }
  }

  if grid.heading is some(heading) and not heading.ends_with_speed() {
    return read_by_heading(heading, row, unit)
  }

  if grid.lacks_speed(row) { fail Unread.no_speed }
  cells = row.cells
  last = cells.last() else fail Unread.no_speed
  if cells.size == 1 { return read_words(last, unit) }
  speed = read_speed(last, unit) else fail Unread.no_speed
  names = cells[..cells.size - 1]
  if names[1..].any(cell => read_speed(cell, unit) is not none) { fail Unread.several_numbers }
  Caller { name: names.join(", "), speed }
}

// Only a name or an id may follow the speed. Anything else could be the speed that was meant, or
// the rest of one that a comma has cut in two.
fn read_by_heading(heading: Heading, row: Row, unit: Unit) -> Caller fails Unread {
  at = heading.speed_column else fail Unread.no_speed_column
  cell = row.columns.get(at) else fail Unread.no_speed_column
  speed = read_speed(cell, unit) else fail Unread.no_speed_column
  for later in at + 1..row.columns.size {
    if not row.columns[later].is_empty() and heading.titles.get(later) != :label {
      fail Unread.after_speed
    }
  }

  Caller { name: without_blanks(row.columns[..at] + row.columns[at + 1..]).join(", "), speed }
}

// Reads a line that has only spaces between its parts, such as "Ana Lopez 1.5 Mbps".
fn read_words(line: Str, unit: Unit) -> Caller fails Unread {
  words = line.words().list()
  for at in max(words.size - 2, 0)..words.size {
    ending = words[at..].join(" ")
    speed = read_speed(ending, unit) else continue
    if at > 0 and ending.has(',') { fail Unread.unclear_comma }
    if at > 0 and read_speed(words[at - 1], unit) is not none { fail Unread.several_numbers }
    return Caller { name: words[..at].join(" "), speed }
  }

  fail Unread.no_speed
}
