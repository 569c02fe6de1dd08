// What the readers of pasted callers and pasted ratings have in common.
import unicode
import ./quoting { Dividers }

// A line that couldn't be read. Lines are numbered from 1.
pub data Problem { key line: Int, text: Text, reason: Text }

pub table Unit | label: Str | digits: Int {
  kbps         | "kbps"     | 0
  mbps         | "Mbps"     | 3
  bps          | "bps"      | -3
}

// Only a heading can give bps.
pub type ChosenUnit = Unit where it != :bps

// Nothing is faster than 10 Gbps, so a larger number is more likely a phone number or a date.
const fastest_speed = 10_000_000

pub const spellings: List<(Text, Unit)> = [
  ("kbps", :kbps), ("kbit/s", :kbps), ("kbit", :kbps), ("kb/s", :kbps), ("k", :kbps),
  ("mbps", :mbps), ("mbit/s", :mbps), ("mbit", :mbps), ("mb/s", :mbps), ("m", :mbps),
]

// Reads a speed such as "450", "1,200 kbps" or "1.5M" as whole kbps, rounded down.
pub fn read_speed(text: Str, usual: Unit) -> Int? {
  (number, unit) = try number_and_unit(text, usual)
  speed_in(number, unit)
}

// What a number shows of its comma or point. It's `decimal` where it can't mark thousands, as in
// "0,750", and `unclear` where either reading is likely, as in "1,250" Mbps or "1.200" kbps.
pub type Mark = plain | decimal(Sign) | unclear(Sign)
pub type Sign = comma | point

pub data Speed { kbps: Int, mark: Mark }

// Reads an unclear mark as a decimal point, which only the rest of the paste can confirm.
pub fn read_callers_speed(text: Str, usual: Unit) -> Speed? {
  (number, unit) = try number_and_unit(text, usual)
  mark = mark_in(number, unit)
  kbps = try speed_in(if mark is :unclear(_) { number.replace(",", ".") } else { number }, unit)
  Speed { kbps, mark }
}

fn mark_in(number: Str, unit: Unit) -> Mark {
  sign = if number.has('.') { Sign.point } else { Sign.comma }
  (whole, some(rest)) = number.cut(if sign == :point { '.' } else { ',' }) else return :plain
  if rest.has(',') { return :plain }
  if whole.has(',') or not has_thousands("{whole},{rest}") { return :decimal(sign) }
  if (sign == :comma) == (unit == :mbps) { :unclear(sign) } else { :plain }
}

fn number_and_unit(text: Str, usual: Unit) -> (Text, Unit)? {
  // With a capital B, these are bytes, and reading them as bits would be wrong by eight times.
  if text.ends_with("B/s") or text.ends_with("Bps") { return none }
  lower = text.lower_ascii()
  for (spelling, unit) in spellings {
    if lower.strip_suffix(spelling) is some(number) { return (unicode.trim(number), unit) }
  }

  (lower, usual)
}

fn speed_in(number: Str, unit: Unit) -> Int? {
  kbps = try read_scaled(number, unit.digits)
  if kbps <= fastest_speed { kbps } else { none }
}

// Reads a number that isn't negative, and moves its point right by `places`, or left if that's
// negative. Working on the digits keeps 1.15 Mbps from becoming 1,149 kbps.
pub fn read_scaled(number: Str, places: Int) -> Int? {
  plain = if has_thousands(number) { number.replace(",", "") } else { number.replace(",", ".") }
  (whole, after) = plain.cut('.')
  fraction = after else ""
  if not are_digits("{whole}{fraction}") { return none }
  if places < 0 {
    return "0{whole.first_bytes(max(whole.size + places, 0))}".to_int()
  }

  "0{whole}{fraction.pad_end(places, fill: '0').first_bytes(places)}".to_int()
}

// The comma in "1,200" marks thousands, and those in "1,5" and "0,750" are decimal points.
pub fn has_thousands(number: Str) -> Bool {
  groups = number.cut('.').0.split(',').list()
  1 <= groups[0].size <= 3
    and not groups[0].starts_with("0")
    and groups[1..].all(it => it.size == 3)
}

pub fn are_digits(text: Str) -> Bool {
  not text.is_empty() and text.bytes.all(byte => byte.is_digit())
}

// Splits a line at its tabs, its semicolons or its commas. A comma that has no space after it may
// be part of a number, so it only divides cells if `is_csv`.
pub fn columns_of(line: Str, is_csv: Bool, dividers: Dividers = :usual) -> List<Text> {
  divider = dividers.divider_of(line)
  cells = if divider != ',' or line.has('"') {
    dividers.cells_of(line, divider)
  } else if line.contains(", ") {
    line.split_text(", ").flat_map(cell => with_blanks_after(cell))
  } else if is_csv {
    dividers.cells_of(line, ',')
  } else {
    [Text(line)]
  }

  cells.map(cell => Text(unicode.trim(cell)))
}

// A comma at the end of a cell isn't part of a number, so "Bo,, 450" has a blank after "Bo".
fn with_blanks_after(cell: Str) -> List<Text> {
  var rest = cell, blanks = List<Text>()
  while rest.strip_suffix(",") is some(shorter) {
    rest = shorter
    blanks.push("")
  }

  [Text(rest)] + blanks
}

pub fn without_blanks(columns: [Text]) -> List<Text> { columns.filter(cell => not cell.is_empty()) }

// A row before it's divided, which runs from `line` to `last_line`. Those only differ if a quoted
// cell has line breaks. `text` is trimmed, and `with_end_tabs` keeps the tabs at its ends, which
// may stand for blank cells. It `has_two_dividers` if either commas or semicolons could divide it.
pub data RawRow {
  line: Int,
  last_line: Size,
  text: Text,
  with_end_tabs: Text,
  dividers: Dividers = :usual,
  has_two_dividers: Bool = false,
}

pub const two_dividers_reason = "has two readings, as its semicolons could divide it too, "
  + "so divide it by commas, and quote any cell that has either"

// Whether it has a tab that's neither quoted nor at one of its ends.
pub fn RawRow.has_tabs(self) -> Bool { @dividers.divider_of(@text) == '\t' }

// A heading that commas divide, and that ends on line `last`. Any columns beyond its `width` are
// blank.
pub data CommaHeading { last: Size, width: Int, columns: Int }

pub fn CommaHeading.of(raw: RawRow, text: Str, columns: [Text]) -> CommaHeading? {
  width = (try columns.find_last_where(cell => not cell.is_empty())) + 1
  has_commas = raw.dividers.divider_of(text) == ',' and raw.dividers.outside(text).has(',')
  if has_commas and width > 1 {
    CommaHeading { last: raw.last_line, width, columns: columns.size }
  } else {
    none
  }
}

// Whether commas divide the row, and its semicolons would give it this heading's columns.
fn CommaHeading.fits_semicolons(self, row: Str) -> Bool {
  outside = Dividers.under_commas.outside(row)
  cells = outside.bytes.count(byte => byte == ';') + 1
  outside.has(',') and not outside.has('\t') and @width <= cells <= @columns
}

// The rows that have something in them, with their lines' numbers. A heading can change where the
// rows below it end, so once it's been found, they have to be numbered again.
pub fn numbered_lines(text: Str, heading: CommaHeading? = none) -> List<RawRow> {
  spec pasted = lines_in(text)
  claim are_in_order(result)
  claim every raw in result {
    1 <= raw.line <= raw.last_line <= pasted.size
      and not unicode.trim(pasted[raw.line - 1]).is_empty()
      and raw.text == unicode.trim(joined(pasted[raw.line - 1..raw.last_line]))
  }

  claim every at, line in pasted {
    unicode.trim(line).is_empty() or any kept in result { kept.line <= at + 1 <= kept.last_line }
  }

  all = lines_in(text)
  top = all.first_items(heading?.last else all.size).size
  goes_on =
    Dividers.usual.ends_in_quotes(all[..top]) + Dividers.under_commas.ends_in_quotes(all[top..])

  // The row that's being gathered began at `first`.
  var lines = List<RawRow>(), first = 0
  for at, line in all {
    invariant 0 <= first <= at
    invariant first == at or (at < all.size and not unicode.trim(all[first]).is_empty())
    invariant every kept in lines { kept.last_line <= first }
    invariant every done in 0..first {
      unicode.trim(all[done]).is_empty()
        or any kept in lines { kept.line <= done + 1 <= kept.last_line }
    }

    if first == at and unicode.trim(line).is_empty() {
      first = at + 1
    } else if not goes_on[at] or at + 1 == all.size {
      lines.push(
        RawRow.of(
          joined(all[first..at + 1]),
          first + 1,
          at + 1,
          if first < top { none } else { heading },
        )
      )
      first = at + 1
    }
  }

  lines
}

fn RawRow.of(row: Str, number: Int, last: Size, under: CommaHeading?) -> RawRow {
  claim result.line == number and result.last_line == last and result.text == unicode.trim(row)

  text = unicode.trim(row)
  (before, after) = row.cut_text(text)
  RawRow {
    line: number,
    last_line: last,
    text,
    with_end_tabs: "{tabs_in(before)}{text}{tabs_in(after else "")}",
    dividers: if under is none { :usual } else { :under_commas },
    has_two_dividers: under is some(heading) and heading.fits_semicolons(text),
  }
}

pub spec fn are_in_order(raws: [RawRow]) -> Bool {
  every later in 0..raws.size {
    every earlier in 0..later {
      raws[earlier].line < raws[later].line and raws[earlier].last_line < raws[later].line
    }
  }
}

fn joined(lines: [Text]) -> Text { lines.join("\n") }

fn lines_in(text: Str) -> List<Text> {
  plain = text.replace("\u{feff}", "").replace("\r\n", "\n").replace("\r", "\n")
  plain.lines().map(line => Text(line))
}

fn tabs_in(margin: Str) -> Text { "\t".repeat(margin.bytes.count(byte => byte == '\t')) }

const column_words: List<Text> =
  speed_words + hint_words + ["rating", "kbps", "mbps", "kbit", "mbit"]

// Whether this looks like a spreadsheet's row of column names.
pub fn is_heading(line: Str) -> Bool {
  not has_digit(line) and words_of(line).any(word => column_words.has(word))
}

fn has_digit(text: Str) -> Bool { text.bytes.any(byte => byte.is_digit()) }

// In a list of callers, a unit such as "Mb/s" is enough to make a heading too.
pub fn names_speed(heading: Str) -> Bool {
  is_heading(heading) or (not has_digit(heading) and has_unit(heading))
}

fn has_unit(heading: Str) -> Bool { unit_in(heading) is not none or needs_converting(heading) }

// Whether the cell is a speed, even one that can't be read, such as "2 MB/s" or ">10 Mbps".
pub fn looks_like_speed(cell: Str) -> Bool {
  if read_speed(cell, :kbps) is not none { return true }
  letter = cell.bytes.find_where(byte => byte is 'a'..='z' | 'A'..='Z') else return false
  has_digit(cell[..letter]) and has_unit(cell) and words_of(cell) is [_] | [_, "s"]
}

// The unit that a heading such as "Speed (Mbps)" gives its column.
pub fn unit_in(heading: Str) -> Unit? {
  plain = with_units_as_words(heading)
  words = words_of(plain)
  if words.has("mbps") or words.has("mbit") { return Unit.mbps }
  if words.has("kbps") or words.has("kbit") { return Unit.kbps }

  // "bit" alone is no unit, since a "Bit rate" may be in any.
  if words_of(plain.replace("bit/s", "bps")).has("bps") { return Unit.bps }
  none
}

// Whether the heading gives its column in Gbps or bytes, which aren't read.
pub fn needs_converting(heading: Str) -> Bool {
  unit_in(heading) is none and words_of(with_units_as_words(heading)).any(word => {
    word is "gbps" | "gbit" or word.ends_with("byte") or word.ends_with("bytes")
  })
}

// What a heading says of one column, from the least likely to be the speed to the most. A label
// says who the caller is, and a hint such as "Connection" may be a speed or a kind of line.
pub type Title = label | other | hint | speed

const hint_words: List<Text> = ["connection", "rate"]
const speed_words: List<Text> = ["speed", "speeds", "bandwidth", "bitrate", "download"]

// The last word decides first, since a "Speed test ID" is an id.
pub fn title_of(cell: Str) -> Title {
  words = words_of(cell)
  last = words.last() else ""
  if words is ["caller"] or last == "id" or ends_in_joined_id(cell) { return :label }
  if last.ends_with("name") or last.ends_with("number") { return :label }
  if words.any(word => speed_words.has(word)) or unit_in(cell) is not none { return :speed }
  if words.any(word => hint_words.has(word)) or needs_converting(cell) { :hint } else { :other }
}

// Only its capitals tell the "ID" of "CallerID" from the end of "Paid" or "SSID".
fn ends_in_joined_id(cell: Str) -> Bool {
  last = cell.bytes.find_last_where(byte => byte is 'a'..='z' | 'A'..='Z') else return false
  cell.bytes[..last + 1] is [.., 'a'..='z', 'I', 'D' | 'd']
}

// Turns "Mb/s" into "mbps". As in `read_speed`, a capital B means bytes.
fn with_units_as_words(heading: Str) -> Text {
  heading.replace("B/s", " bytes ").replace("Bps", " bytes ").lower_ascii().replace("b/s", "bps")
}

pub fn words_of(line: Str) -> List<Text> {
  letters = line.lower_ascii().bytes.map(byte => if byte is 'a'..='z' { byte } else { ' ' })
  letters.utf8_lossy().words().map(word => Text(word))
}
