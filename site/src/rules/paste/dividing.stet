// Divides a paste of callers or ratings into rows and columns.
import unicode
import ./quoting { Dividers }

// Splits a line at its tabs, its semicolons or its commas. A comma that has no space after it may
// be part of a number, so it only divides cells if `is_csv`.
pub fn columns_of(line: Str, is_csv: Bool, dividers: Dividers = :usual) -> List<Text> {
  divider = dividers.divider_of(line)
  cells = if divider != ',' or line.has('"') {
    dividers.cells_of(line, divider)
  } else if line.contains(", ") {
    line.split_text(", ").flat_map(cell => with_blanks_after(cell))
  } else if is_csv {
    dividers.cells_of(line, ',')
  } else {
    [Text(line)]
  }

  cells.map(cell => Text(unicode.trim(cell)))
}

// A comma at the end of a cell isn't part of a number, so "Bo,, 450" has a blank after "Bo".
fn with_blanks_after(cell: Str) -> List<Text> {
  var rest = cell, blanks = List<Text>()
  while rest.strip_suffix(",") is some(shorter) {
    rest = shorter
    blanks.push("")
  }

  [Text(rest)] + blanks
}

pub fn without_blanks(columns: [Text]) -> List<Text> { columns.filter(cell => not cell.is_empty()) }

// A row before it's divided, which runs from `line` to `last_line`. Those only differ if a quoted
// cell has line breaks. `text` is trimmed, and `with_end_tabs` keeps the tabs at its ends, which
// may stand for blank cells. It `has_two_dividers` if either commas or semicolons could divide it.
pub data RawRow {
  line: Int,
  last_line: Size,
  text: Text,
  with_end_tabs: Text,
  dividers: Dividers = :usual,
  has_two_dividers: Bool = false,
}

// Whether it has a tab that's neither quoted nor at one of its ends.
pub fn RawRow.has_tabs(self) -> Bool { @dividers.divider_of(@text) == '\t' }

// A heading that commas divide, and that ends on line `last`. Any columns beyond its `width` are
// blank.
pub data CommaHeading { last: Size, width: Int, columns: Int }

pub fn CommaHeading.of(raw: RawRow, text: Str, columns: [Text]) -> CommaHeading? {
  width = (try columns.find_last_where(cell => not cell.is_empty())) + 1
  has_commas = raw.dividers.divider_of(text) == ',' and raw.dividers.outside(text).has(',')
  if has_commas and width > 1 {
    CommaHeading { last: raw.last_line, width, columns: columns.size }
  } else {
    none
  }
}

// Whether commas divide the row, and its semicolons would give it this heading's columns.
fn CommaHeading.fits_semicolons(self, row: Str) -> Bool {
  outside = Dividers.under_commas.outside(row)
  cells = outside.bytes.count(byte => byte == ';') + 1
  outside.has(',') and not outside.has('\t') and @width <= cells <= @columns
}

// The rows that have something in them, with their lines' numbers. A heading can change where the
// rows below it end, so once it's been found, they have to be numbered again.
pub fn numbered_lines(text: Str, heading: CommaHeading? = none) -> List<RawRow> {
  spec pasted = lines_in(text)
  claim are_in_order(result)
  claim every raw in result {
    1 <= raw.line <= raw.last_line <= pasted.size
      and not unicode.trim(pasted[raw.line - 1]).is_empty()
      and raw.text == unicode.trim(joined(pasted[raw.line - 1..raw.last_line]))
  }

  claim every at, line in pasted {
    unicode.trim(line).is_empty() or any kept in result { kept.line <= at + 1 <= kept.last_line }
  }

  all = lines_in(text)
  top = all.first_items(heading?.last else all.size).size
  goes_on =
    Dividers.usual.ends_in_quotes(all[..top]) + Dividers.under_commas.ends_in_quotes(all[top..])

  // The row that's being gathered began at `first`.
  var lines = List<RawRow>(), first = 0
  for at, line in all {
    invariant 0 <= first <= at
    invariant first == at or (at < all.size and not unicode.trim(all[first]).is_empty())
    invariant every kept in lines { kept.last_line <= first }
    invariant every done in 0..first {
      unicode.trim(all[done]).is_empty()
        or any kept in lines { kept.line <= done + 1 <= kept.last_line }
    }

    if first == at and unicode.trim(line).is_empty() {
      first = at + 1
    } else if not goes_on[at] or at + 1 == all.size {
      lines.push(
        RawRow.of(
          joined(all[first..at + 1]),
          first + 1,
          at + 1,
          if first < top { none } else { heading },
        )
      )
      first = at + 1
    }
  }

  lines
}

fn RawRow.of(row: Str, number: Int, last: Size, under: CommaHeading?) -> RawRow {
  claim result.line == number and result.last_line == last and result.text == unicode.trim(row)

  text = unicode.trim(row)
  (before, after) = row.cut_text(text)
  RawRow {
    line: number,
    last_line: last,
    text,
    with_end_tabs: "{tabs_in(before)}{text}{tabs_in(after else "")}",
    dividers: if under is none { :usual } else { :under_commas },
    has_two_dividers: under is some(heading) and heading.fits_semicolons(text),
  }
}

pub spec fn are_in_order(raws: [RawRow]) -> Bool {
  every later in 0..raws.size {
    every earlier in 0..later {
      raws[earlier].line < raws[later].line and raws[earlier].last_line < raws[later].line
    }
  }
}

fn joined(lines: [Text]) -> Text { lines.join("\n") }

fn lines_in(text: Str) -> List<Text> {
  plain = text.replace("\u{feff}", "").replace("\r\n", "\n").replace("\r", "\n")
  plain.lines().map(line => Text(line))
}

fn tabs_in(margin: Str) -> Text { "\t".repeat(margin.bytes.count(byte => byte == '\t')) }
