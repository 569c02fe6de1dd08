// Reads the callers' connection speeds, as they're pasted from a spreadsheet, a log or a note.
import json { Json }
import unicode
import ./callers/both_ways
import ./callers/grid { Grid, body_of, heading_of }
import ./callers/headcount { Caller, Headcount, Mention, are_namesakes }
import ./callers/heading { Heading }
import ./callers/marks { Mark, Speed, read_callers_speed }
import ./paste/dividing { RawRow, Row, without_blanks }
import ./paste/numbers { Unit, are_digits, has_thousands, read_scaled, read_speed }
import ./paste/problem { Problem, two_dividers_reason }

// Only a heading can give bps.
pub type ChosenUnit = Unit where it != :bps

// The text is kept as it was pasted, so that it can be corrected later.
pub data CallerList is Json {
  text: Text = "",
  unit: ChosenUnit = :kbps,
  merges_repeats: Bool = true,
}

// `repeats` counts the rows that name someone who has already been named.
pub data Reading { heading: Heading?, callers: List<Caller>, problems: List<Problem>, repeats: Int }

// What the rows say, before any repeats are merged.
pub data Listing { heading: Heading?, mentions: List<Mention> = [], problems: List<Problem> = [] }

pub type Unread =
  | no_speed
  | several_numbers
  | unclear_comma
  | needs_heading
  | no_speed_column
  | after_speed
  | too_wide
  | unconverted
  | two_readings
  | two_dividers
  | above_heading
  | undivided
  | no_download
  | no_upload
  | shifted_speeds
  | repeated_direction

table Unread.reason(self) -> Str {
  :no_speed           => "doesn't end with a speed"
  :several_numbers    => "has more than one number that could be the speed"
  :unclear_comma      => "could be read two ways, so put a comma and a space after the name"
  :needs_heading      => "needs a heading such as “ID,Speed”, or Mbps if the commas are decimal points"
  :no_speed_column    => "has no speed in a column headed “Speed”"
  :after_speed        => "has something after its speed that isn't headed “Name” or “ID”"
  :too_wide           => "has more columns than the heading, so its name isn't clear"
  :unconverted        => "is under a heading in Gbps or bytes, so convert the speeds to kbps or Mbps"
  :two_readings       => "has a speed whose comma or point could mark thousands or decimals, so write it in whole kbps, as in “1250 kbps”"
  :two_dividers       => two_dividers_reason
  :above_heading      => "is above the heading"
  :undivided          => "has nothing to divide it into the heading's columns"
  :no_download        => "has no download speed that can be read"
  :no_upload          => "has no upload speed that can be read"
  :shifted_speeds     => "has more columns than the heading, so its speeds aren't clear"
  :repeated_direction => "is under a heading with “download” or “upload” in several columns, so keep one of each"
}

pub fn Unread.problem(self, raw: RawRow) -> Problem {
  Problem { line: raw.line, text: raw.text, reason: @reason() }
}

pub fn CallerList.read(self) -> Reading {
  spec listed = @listing()
  claim never panics
  claim result.problems == listed.problems and result.heading?.raw == heading_of(@text)
  claim any count: Headcount {
    count.callers == result.callers and count.counts_each_once(listed.mentions, @merges_repeats)
  }

  // If none of the heading's columns says who a caller is, nobody is lost as a repeat.
  claim if Grid.of(@text).heading is some(heading)
      and heading.has_several_titles()
      and not heading.titles.has(:label) {
    result.callers.size == listed.mentions.size
  }

  Listing { heading, mentions, problems } = take @listing()
  prove if Grid.of(@text).heading is some(it)
      and it.has_several_titles()
      and not it.titles.has(:label) {
    it.label_columns is some(columns)
      and columns.is_empty()
      and every mention in mentions { mention.is_anonymous() }
  }

  spec are_anonymous = every mention in mentions { mention.is_anonymous() }
  Headcount { callers, repeats, .. } = take Headcount.of(mentions, @merges_repeats)

  // Anonymous callers are never repeats, so none of them is merged.
  prove if are_anonymous { repeats <= 0 }
  prove if are_anonymous { callers.size == listed.mentions.size }
  Reading { heading, callers, problems, repeats }
}

pub spec fn Listing.counts(self, line: Int) -> Bool {
  any it in @mentions { it.line == line }
}

pub spec fn Listing.reports(self, line: Int) -> Bool {
  any it in @problems { it.line == line }
}

// Whether the mark on this line is clear, or another line's speed has it as a decimal point.
spec fn Listing.settles(self, mark: Mark, line: Int) -> Bool {
  :unclear(sign) = mark else return true
  any it in @mentions { it.line != line and it.mark == :decimal(sign) }
}

pub fn CallerList.listing(self) -> Listing {
  spec body = body_of(@text)
  claim result.heading?.raw == heading_of(@text)

  // Each row gives a speed or is reported, and never both. No other line does either.
  claim every raw in body { result.counts(raw.line) != result.reports(raw.line) }
  claim every mention in result.mentions {
    any raw in body { raw.line == mention.line }
  }

  claim every problem in result.problems {
    any raw in body { raw.line == problem.line }
  }

  // No line is reported twice, and only one of bare speeds gives several callers.
  claim every at in 1..result.problems.size {
    result.problems[at - 1].line < result.problems[at].line
  }

  claim every at in 1..result.mentions.size {
    can_follow(result.mentions[at - 1], result.mentions[at])
  }

  // With both directions, a row's connection is the slower, and only a clear row is counted.
  claim if Grid.of(@text).heading is some(heading) and heading.directions is not none {
    both_ways.takes_the_slower(result, Grid.of(@text).rows, heading, @unit)
      and both_ways.counts_just_the_clear(result, Grid.of(@text).rows, heading, @unit)
  }

  // Under a heading of one speed, each is from the speed's column of its own row.
  claim if Grid.of(@text).one_way_heading() is some(heading) {
    every mention in result.mentions {
      any row in Grid.of(@text).rows {
        row.raw.line == mention.line
          and is_from_its_column(
            speed_of(mention),
            row,
            heading,
            result.heading?.stated_unit() else @unit,
          )
      }
    }
  }

  // If it has several columns, only a row that fits it is counted.
  claim if Grid.of(@text).one_way_heading() is some(heading) and heading.has_several_titles() {
    every mention in result.mentions {
      any row in Grid.of(@text).rows {
        row.raw.line == mention.line
          and fits(row, heading, result.heading?.stated_unit() else @unit)
      }
    }
  }

  // Under a heading, a speed with two readings is only counted if a counted row settles it.
  claim if Grid.of(@text).heading is not none {
    every mention in result.mentions { result.settles(mention.mark, mention.line) }
  }

  // No line above the heading is counted.
  claim if result.heading is some(heading) {
    every mention in result.mentions { mention.line >= heading.raw.line }
  }

  // Nor is one that could be divided by either its commas or its semicolons.
  claim every mention in result.mentions {
    any raw in body { raw.line == mention.line and not raw.has_two_dividers }
  }

  // No speed in Gbps or bytes is counted.
  claim if Grid.of(@text).one_way_heading() is some(heading) and heading.speed_needs_converting() {
    result.mentions.is_empty()
  }

  // Any other row that can only mean one thing is counted, and isn't reported.
  claim if Grid.of(@text).one_way_heading() is some(heading)
      and not heading.speed_needs_converting() {
    every row in Grid.of(@text).rows {
      if row.raw.line > heading.raw.line
          and clear_speed(row, heading, result.heading?.stated_unit() else @unit) is some(speed)
          and result.settles(speed.mark, row.raw.line) {
        result.counts(row.raw.line)
      }
    }
  }

  // Under a heading of several columns, only the names and ids in a row say who its caller is.
  claim if Grid.of(@text).heading is some(heading) {
    every mention in result.mentions {
      any row in Grid.of(@text).rows {
        row.raw.line == mention.line and is_named_by_its_columns(mention, row, heading)
      }
    }
  }

  // In any other paste, the name that's shown does.
  claim if Grid.of(@text).heading?.label_columns is none {
    every mention in result.mentions { is_bare(mention) or mention.labels == [mention.name] }
  }

  // A caller whose names and ids are all blank or withheld is anonymous, and so is never merged.
  claim every mention in result.mentions { is_anonymous_if_withheld(mention) }

  grid = Grid.of(@text)
  if grid.heading is some(heading) and heading.directions is some(directions) {
    return both_ways.listing_of(grid.rows, heading, directions, @unit)
  }

  unit = grid.heading?.stated_unit() else @unit

  is_table = grid.heading is not none or (grid.rows.size > 1 and @text.has('\t'))
  style = Style {
    unit,
    is_list: not is_table and is_list_of_speeds(grid.rows, unit),
    needs_heading: grid.heading is none and unit == :kbps and grid.rows.any(is_unclear_pair),
    needs_converting: grid.heading?.speed_needs_converting() else false,
  }

  outcomes = grid.rows.map(row => outcome_of(grid, row, style))
  decimals = Decimals {
    commas: lines_with(outcomes, :decimal(:comma)),
    points: lines_with(outcomes, :decimal(:point)),
  }

  // Under a heading, each row that's read has one speed.
  prove if grid.heading is not none {
    every at, outcome in outcomes {
      if outcome is :read(found) { found.size == 1 and found[0].line == grid.rows[at].raw.line }
    }
  }

  // It and its name come from their own columns.
  prove if grid.heading is some(heading) {
    every at, outcome in outcomes {
      if outcome is :read(found) {
        is_from_its_column(speed_of(found[0]), grid.rows[at], heading, unit)
          and is_named_by_its_columns(found[0], grid.rows[at], heading)
          and (fits(grid.rows[at], heading, unit) or not heading.has_several_titles())
      }
    }
  }

  var listing = Listing { heading: copy grid.heading }

  for at, row in grid.rows {
    // Every row so far is in one list or the other.
    invariant every raw in body[..at] { listing.counts(raw.line) or listing.reports(raw.line) }

    invariant every mention in listing.mentions {
      every problem in listing.problems { mention.line != problem.line }
    }

    invariant every mention in listing.mentions {
      any raw in body[..at] { raw.line == mention.line }
    }

    invariant every problem in listing.problems {
      any raw in body[..at] { raw.line == problem.line }
    }

    invariant every i in 1..listing.problems.size {
      listing.problems[i - 1].line < listing.problems[i].line
    }

    invariant every i in 1..listing.mentions.size {
      can_follow(listing.mentions[i - 1], listing.mentions[i])
    }

    // So a row that settles another's mark has no unclear one itself, and is counted.
    invariant if grid.heading is not none {
      every outcome in outcomes[..at] {
        if outcome is :read(found) and decimals.settle(found[0]) { listing.mentions.has(found[0]) }
      }
    }

    invariant every mention in listing.mentions {
      decimals.settle(mention)
        and any outcome in outcomes { outcome is :read(found) and found.has(mention) }
    }

    prove every mention in listing.mentions { mention.line < row.raw.line }
    prove every problem in listing.problems { problem.line < row.raw.line }
    mentions = settled(outcomes[at], decimals) catch unread {
      listing.problems.push(unread.problem(row.raw))
      continue
    }

    spec before = listing.mentions.size
    listing.mentions.append(mentions)
    prove listing.mentions[before].line == row.raw.line
  }

  // Under a heading, each mention is the one that its own row gave.
  prove if grid.heading is not none {
    every mention in listing.mentions {
      any outcome in outcomes { outcome is :read(found) and found[0] == mention }
    }
  }

  // In Gbps or bytes, no row was read.
  prove if style.needs_converting {
    outcomes.all(it => it is :unread(_)) and listing.mentions.is_empty()
  }

  // So under a heading, `decimals` has just the counted lines that show each mark.
  prove if grid.heading is not none {
    every line in decimals.commas {
      any it in listing.mentions { it.line == line and it.mark == :decimal(:comma) }
    }
  }

  prove if grid.heading is not none {
    every line in decimals.points {
      any it in listing.mentions { it.line == line and it.mark == :decimal(:point) }
    }
  }

  prove every it in listing.mentions { it.mark != :decimal(:comma) or decimals.commas.has(it.line) }
  prove every it in listing.mentions { it.mark != :decimal(:point) or decimals.points.has(it.line) }
  prove if grid.heading is not none {
    every outcome in outcomes {
      if outcome is :read(found) and listing.settles(found[0].mark, found[0].line) {
        decimals.settle(found[0])
      }
    }
  }

  // A clear row is read, so only its mark could keep it from being counted.
  prove if grid.heading is some(heading) and not heading.speed_needs_converting() {
    every at, row in grid.rows {
      if row.raw.line > heading.raw.line and clear_speed(row, heading, unit) is some(speed) {
        outcomes[at] is :read(found) and found[0].mark == speed.mark
      }
    }
  }

  // And if its mark is settled, it's counted.
  prove if grid.heading is some(heading) and not heading.speed_needs_converting() {
    every at, row in grid.rows {
      if row.raw.line > heading.raw.line
          and clear_speed(row, heading, unit) is some(speed)
          and listing.settles(speed.mark, row.raw.line) {
        outcomes[at] is :read(found)
          and decimals.settle(found[0])
          and listing.mentions.has(found[0])
          and listing.counts(row.raw.line)
      }
    }
  }

  listing
}

spec fn speed_of(mention: Mention) -> Speed { Speed { kbps: mention.speed, mark: mention.mark } }

spec fn is_bare(mention: Mention) -> Bool { mention.name == "" and mention.labels.is_empty() }

pub spec fn is_anonymous_if_withheld(mention: Mention) -> Bool {
  mention.is_anonymous() == mention.labels.all(label => label == "" or is_withheld(label))
}

spec fn can_follow(first: Mention, next: Mention) -> Bool {
  first.line < next.line or (first.line == next.line and is_bare(first) and is_bare(next))
}

// If the heading ends with the speed, a row that's undivided or is wider than the heading is read
// from its end, as "780 kbps" and "Fox, Jo, 450" have to be. A column with a blank heading is still
// one of the heading's.
spec fn is_from_its_column(speed: Speed, row: Row, heading: Heading, unit: Unit) -> Bool {
  at = heading.speed_column else return false
  is_within = heading.has_several_titles() and row.columns.size <= heading.columns.size
  is_uneven = row.columns.size == 1 or (row.width() > heading.titles.size and not is_within)
  cell = row.columns.get(
    if at == heading.titles.size - 1 and is_uneven { row.width() - 1 } else { at }
  ) else return false
  read_callers_speed(cell, unit) == some(speed)
    or (read_words(cell, unit) returns entry and entry.speed == speed)
}

// The row has something in the speed's column, or else is nothing but a speed.
spec fn fits(row: Row, heading: Heading, unit: Unit) -> Bool {
  if row.columns is [only] { return read_callers_speed(only, unit) is not none }
  heading.speed_column is some(at) and (row.columns.get(at) else "") != ""
}

// What's in the speed's column, if the row has one reading, with no more columns than the heading.
// Apart from its names and ids, it has to have nothing after that, and no number before it.
spec fn clear_speed(row: Row, heading: Heading, unit: Unit) -> Speed? {
  speed_at = heading.speed_column else return none
  is_clear = heading.has_several_titles()
    and not row.raw.has_two_dividers
    and 1 < row.columns.size <= heading.columns.size
    and speed_at < row.columns.size
    and every at, cell in row.columns {
      at == speed_at
        or cell == ""
        or heading.titles.get(at) == :label
        or (at < speed_at and read_speed(cell, unit) is none)
    }

  if is_clear { read_callers_speed(row.columns[speed_at], unit) } else { none }
}

// Under a heading of one speed, a wider row is only counted if it has no column but names and that.
pub spec fn is_named_by_its_columns(mention: Mention, row: Row, heading: Heading) -> Bool {
  columns = heading.label_columns else return true
  if columns.is_empty() { return mention.labels.is_empty() }
  mention.name == name_from(mention.labels)
    and if row.width() > heading.titles.size and heading.directions is none {
      heading.titles.count(title => title == :label) >= heading.titles.size - 1
    } else if row.columns.size == 1 {
      mention.is_anonymous()
    } else {
      mention.labels == columns.map(at => label_at(row, at))
    }
}

spec fn label_at(row: Row, at: Int) -> Text {
  cell = row.columns.get(at) else ""
  if is_withheld(cell) { "" } else { cell }
}

// Under a heading with a name or an id, no other column says which rows are the same caller. The
// steps match each of a mention's labels with its column.
pub proof fn only_labels_match_rows(
  list: CallerList,
  a: Mention,
  b: Mention,
  row_a: Row,
  row_b: Row,
  heading: Heading,
) {
  spec grid = Grid.of(list.text)

  require grid.heading == some(heading)
    and heading.has_several_titles()
    and heading.titles.has(:label)
  require list.listing().mentions.has(a) and grid.rows.has(row_a) and comes_from(a, row_a, heading)
  require list.listing().mentions.has(b) and grid.rows.has(row_b) and comes_from(b, row_b, heading)

  claim are_namesakes(a, b) == have_same_labels(row_a, row_b, heading)

  spec columns = heading.label_columns else []
  prove columns.size > 0
  prove every at, title in heading.titles {
    title != :label or any column in columns { column == at }
  }

  // No two rows begin on one line, so these are the rows that named the two mentions.
  prove every row in grid.rows { row.raw.line != a.line or row == row_a }
  prove every row in grid.rows { row.raw.line != b.line or row == row_b }
  prove a.labels == columns.map(at => label_at(row_a, at))
  prove b.labels == columns.map(at => label_at(row_b, at))
  prove a.labels.size == columns.size and b.labels.size == columns.size
  prove every i, at in columns { a.labels[i] == label_at(row_a, at) }
  prove every i, at in columns { b.labels[i] == label_at(row_b, at) }
  prove a.is_anonymous() != is_named(row_a, heading)
  prove b.is_anonymous() != is_named(row_b, heading)

  // Two identities match just if each label does, and so each column.
  prove (a.identity() == b.identity())
    == every i in 0..columns.size { a.identity()[i] == b.identity()[i] }
  prove every i in 0..columns.size {
    a.identity()[i] == unicode.name_key(a.labels[i])
      and b.identity()[i] == unicode.name_key(b.labels[i])
  }

  prove (a.identity() == b.identity()) == every at in columns {
    unicode.name_key(label_at(row_a, at)) == unicode.name_key(label_at(row_b, at))
  }
}

// Whether this is the mention's row, and its columns line up with the heading's.
spec fn comes_from(mention: Mention, row: Row, heading: Heading) -> Bool {
  row.raw.line == mention.line and row.columns.size > 1 and row.width() <= heading.titles.size
}

// Whether neither row is unnamed, and they match in each column that's a name or an id.
spec fn have_same_labels(a: Row, b: Row, heading: Heading) -> Bool {
  is_named(a, heading) and is_named(b, heading) and every at, title in heading.titles {
    title != :label or unicode.name_key(label_at(a, at)) == unicode.name_key(label_at(b, at))
  }
}

spec fn is_named(row: Row, heading: Heading) -> Bool {
  any at, title in heading.titles { title == :label and label_at(row, at) != "" }
}

// What the paste as a whole says about how to read each row.
data Style { unit: Unit, is_list: Bool, needs_heading: Bool, needs_converting: Bool }

// What a row says by itself, before the other rows settle any mark that's unclear.
type Outcome = read(List<Mention>) | unread(Unread)

fn outcome_of(grid: Grid, row: Row, style: Style) -> Outcome {
  proved require grid.heading?.directions is none

  :read(mentions_in(grid, row, style) catch unread { return :unread(unread) })
}

// The lines whose speeds have a comma, or a point, that can't mark thousands.
data Decimals { commas: List<Int>, points: List<Int> }

fn lines_with(outcomes: [Outcome], mark: Mark) -> List<Int> {
  claim every line in result {
    any outcome in outcomes {
      outcome is :read(found) and any it in found { it.line == line and it.mark == mark }
    }
  }

  claim every outcome in outcomes {
    if outcome is :read(found) {
      every it in found { it.mark != mark or result.has(it.line) }
    }
  }

  var lines = List<Int>()
  for outcome in outcomes {
    :read(mentions) = outcome else continue
    for it in mentions {
      if it.mark == mark and lines.last() != it.line { lines.push(it.line) }
    }
  }

  lines
}

// Whether the mention's mark is clear, or another line has it as a decimal point.
fn Decimals.settle(self, mention: Mention) -> Bool {
  match mention.mark {
    :unclear(:comma) => @commas.any(line => line != mention.line)
    :unclear(:point) => @points.any(line => line != mention.line)
    else => true
  }
}

fn settled(outcome: Outcome, decimals: Decimals) -> List<Mention> fails Unread {
  match outcome {
    :read(mentions) if mentions.all(it => decimals.settle(it)) => mentions
    :read(_) => fail Unread.two_readings
    :unread(unread) => fail unread
  }
}

fn mentions_in(grid: Grid, row: Row, style: Style) -> List<Mention> fails Unread {
  proved require grid.heading?.directions is none
  claim if succeeds {
    result.size > 0 and every mention in result {
      mention.line == row.raw.line and (result.size == 1 or is_bare(mention))
    }
  }

  claim if succeeds and not style.is_list and grid.heading is some(heading) {
    result.size == 1
      and is_from_its_column(speed_of(result[0]), row, heading, style.unit)
      and is_named_by_its_columns(result[0], row, heading)
  }

  claim if succeeds
      and not style.is_list
      and grid.heading is some(heading)
      and heading.has_several_titles() {
    fits(row, heading, style.unit)
  }

  claim if style.needs_converting or grid.is_above_heading(row) or row.raw.has_two_dividers {
    fails
  }

  claim if not style.needs_heading
      and not style.needs_converting
      and not grid.is_above_heading(row)
      and grid.heading is some(heading)
      and not style.is_list
      and clear_speed(row, heading, style.unit) is some(speed) {
    succeeds and speed_of(result[0]) == speed
  }

  claim if succeeds and grid.heading?.label_columns is none {
    every mention in result { is_bare(mention) or mention.labels == [mention.name] }
  }

  claim if succeeds {
    every mention in result { is_anonymous_if_withheld(mention) }
  }

  if grid.is_above_heading(row) { fail Unread.above_heading }
  if style.needs_converting { fail Unread.unconverted }
  if row.raw.has_two_dividers { fail Unread.two_dividers }
  if style.needs_heading and is_pair(row) {
    fail if row.ends_blank() { Unread.no_speed } else { Unread.needs_heading }
  }

  line = row.raw.line
  if style.is_list and speeds_in(row, style.unit) is some(speeds) and not speeds.is_empty() {
    return speeds.map(it => Mention { line, name: "", labels: [], speed: it.kbps, mark: it.mark })
  }

  NamedSpeed { name, speed: Speed { kbps: speed, mark } } = take read_row(grid, row, style.unit)
  if grid.heading is some(heading) and heading.label_columns is some(columns) {
    // Only a speed by itself, such as "780 kbps", needs no divider.
    if row.columns is [only] and read_callers_speed(only, style.unit) is none {
      fail Unread.undivided
    }

    if heading.speed_column is some(at) and row.columns.get(at) == "" {
      fail Unread.no_speed_column
    }

    // With no name or id to go by, the rest of the row is shown, but matches no other row.
    if columns.is_empty() { return [Mention { line, name, labels: [], speed, mark }] }
    labels = labels_in(row, heading, columns).map(label => unless_withheld(label))
    return [Mention { line, name: name_from(labels), labels, speed, mark }]
  }

  label = unless_withheld(name)
  [Mention { line, name: label, labels: [label], speed, mark }]
}

// What the row has for each of the heading's names and ids, which are in `columns`.
fn labels_in(row: Row, heading: Heading, columns: [Size]) -> List<Text> fails Unread {
  require columns.size > 0

  if row.columns.size == 1 { return List.filled(columns.size, Text("")) }
  if row.width() <= heading.titles.size { return columns.map(at => row.columns.get(at) else "") }

  // Under only names and a speed, as with "Fox, Jo, 450", the last name takes the extra columns.
  if columns.size < heading.titles.size - 1 { fail Unread.too_wide }
  last = columns.size - 1
  row.columns[..last] + [name_from(row.columns[last..row.width() - 1])]
}

pub fn name_from(cells: [Text]) -> Text { without_blanks(cells).join(", ") }

const withheld_words: List<Text> = [
  "withheld", "unknown", "anonymous", "private", "unavailable", "n/a",
]

// A name that was joined from several cells, such as "Unknown, N/A", is withheld if they all are.
fn is_withheld(name: Str) -> Bool {
  for part in name.lower_ascii().split(',') {
    if not withheld_words.has(part.trim()) { return false }
  }

  true
}

pub fn unless_withheld(name: Str) -> Text {
  if is_withheld(name) { "" } else { name }
}

// Whether the row is only digits and one comma, and hasn't been divided into two cells there.
fn is_pair(row: Row) -> Bool {
  (before, some(after)) = row.text.cut(',') else return false
  row.filled.size == 1 and are_digits("{before}{after}")
}

// "1043,90" may be an id and a speed, or a decimal. That casts doubt on a "101,450" beside it too.
fn is_unclear_pair(row: Row) -> Bool {
  is_pair(row)
    and not row.text.starts_with(",")
    and not row.ends_blank()
    and not has_thousands(row.text)
}

// Whether this is a paste such as "300, 450, 800" that has nothing but speeds. Two columns of
// numbers don't count, since those are ids and their speeds.
fn is_list_of_speeds(rows: [Row], unit: Unit) -> Bool {
  var widest = 0
  for row in rows {
    speeds = speeds_in(row, unit) else return false
    widest = max(widest, speeds.size)
  }

  rows.size == 1 or widest > 2
}

fn speeds_in(row: Row, unit: Unit) -> List<Speed>? {
  var speeds = List<Speed>()
  for cell in row.filled {
    if read_callers_speed(cell, unit) is some(speed) {
      speeds.push(speed)
    } else {
      for word in cell.words() { speeds.push(try read_callers_speed(word, unit)) }
    }
  }

  speeds
}

// A row's speed, and the rest of it as a name.
data NamedSpeed { name: Text, speed: Speed }

// Unless the heading says otherwise, the speed comes last, and whatever is before it is the name.
fn read_row(grid: Grid, row: Row, unit: Unit) -> NamedSpeed fails Unread {
  claim if succeeds and grid.heading is some(heading) {
    is_from_its_column(result.speed, row, heading, unit)
  }

  claim if grid.heading is some(heading) and clear_speed(row, heading, unit) is some(speed) {
    succeeds and result.speed == speed
  }

  // Under "ID, Speed", a number with no divider and no unit may be just an id.
  if grid.has_column_headings() and row.columns is [only] and read_scaled(only, 0) is not none {
    fail if only.has(',') { Unread.unclear_comma } else { Unread.no_speed }
  }

  if grid.heading is some(heading) {
    has_note = heading.covers(row) and row.width() > heading.titles.size
    if has_note or not heading.ends_with_speed() { return read_by_heading(heading, row, unit) }
  }

  // A clear row that gets this far ends with its speed.
  prove if grid.heading is some(heading) and clear_speed(row, heading, unit) is not none {
    heading.speed_column == row.width() - 1 and row.filled.last() == row.columns[row.width() - 1]
  }

  if grid.lacks_speed(row) { fail Unread.no_speed }
  cells = row.filled
  last = cells.last() else fail Unread.no_speed
  speed = read_callers_speed(last, unit) else {
    if cells.size > 1 { fail Unread.no_speed }
    return read_words(last, unit)
  }

  if has_another_speed(grid, row, unit) { fail Unread.several_numbers }
  NamedSpeed { name: cells[..cells.size - 1].join(", "), speed }
}

// Whether a cell between the row's first and its last could be the speed too.
fn has_another_speed(grid: Grid, row: Row, unit: Unit) -> Bool {
  first = row.columns.find_where(cell => not cell.is_empty()) else return false
  for at in first + 1..row.width() - 1 {
    if read_speed(row.columns[at], unit) is not none and not grid.is_label(row, at) { return true }
  }

  false
}

// Only a name or an id may follow the speed. Anything else could be the speed that was meant, or
// the rest of one that a comma has cut in two.
fn read_by_heading(heading: Heading, row: Row, unit: Unit) -> NamedSpeed fails Unread {
  at = heading.speed_column else fail Unread.no_speed_column
  cell = row.columns.get(at) else fail Unread.no_speed_column
  speed = read_callers_speed(cell, unit) else fail Unread.no_speed_column
  for later in at + 1..row.columns.size {
    if not row.columns[later].is_empty() and heading.titles.get(later) != :label {
      fail Unread.after_speed
    }
  }

  NamedSpeed { name: name_from(row.columns[..at] + row.columns[at + 1..]), speed }
}

// Reads a line that has only spaces between its parts, such as "Ana Lopez 1.5 Mbps".
fn read_words(line: Str, unit: Unit) -> NamedSpeed fails Unread {
  words = line.words().list()
  for at in max(words.size - 2, 0)..words.size {
    ending = words[at..].join(" ")
    speed = read_callers_speed(ending, unit) else continue
    if at > 0 and ending.has(',') { fail Unread.unclear_comma }
    for before in max(at - 2, 0)..at {
      if read_speed(words[before..at].join(" "), unit) is not none { fail Unread.several_numbers }
    }

    return NamedSpeed { name: words[..at].join(" "), speed }
  }

  fail Unread.no_speed
}
