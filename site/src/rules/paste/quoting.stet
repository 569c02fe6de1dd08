// Finds the quoted cells of a paste, whose dividers and line breaks are only text. The csv library
// won't do, since each row may have a different divider, and a stray quote is kept as it is.
import unicode

// A row is divided by the first in this order that it has outside quotes. Under a heading that
// commas divide, a semicolon beside them is likelier to be part of a note.
pub table Dividers | order: Str {
  usual            | "\t;,"
  under_commas     | "\t,;"
}

const spaces = ascii_set(" ")
const margin = ascii_set(" \t")

// The text with every byte of its quoted cells turned into a quote, so that the dividers and line
// breaks that are left are real ones, and are where they were.
fn Dividers.masked(self, text: [u8]) -> List<u8> {
  claim result.size == text.size

  // `divider` is the row's, as far as it has shown one.
  var mask = text.list(), at = text.skip(0, margin), divider: u8? = none
  while at < text.size {
    // Only the start of a cell can open a quote.
    if quoted_size(text[at..]) is some(size) and @ends_cell(text[at + size..], divider) {
      mask[at..at + size].fill('"')
      at += size
    }

    end = at + (text[at..].find_where(byte => byte == '\n' or @divides(byte, divider)) else break)
    divider = if text[end] == '\n' { none } else { text[end] }
    at = text.skip(end + 1, if divider is none { margin } else { spaces })
  }

  mask
}

// Whether this byte ends a cell, in a row that has shown `divider` so far.
fn Dividers.divides(self, byte: u8, divider: u8?) -> Bool {
  rank = @order.bytes.find(byte) else return false
  divider is not some(other) or not @order.bytes[..rank].has(other)
}

// The size of the quoted text that this begins with, if it closes. A quote inside it is doubled.
fn quoted_size(text: [u8]) -> Size? {
  claim if result is some(size) { 2 <= size <= text.size }

  if text.first() != '"' { return none }
  var at = 1
  loop {
    at += (try text[at..].find('"')) + 1
    if text.get(at) != '"' { return at }
    at += 1
  }
}

// Whether what follows a closing quote is the end of its line, or the same divider as came before.
fn Dividers.ends_cell(self, rest: [u8], divider: u8?) -> Bool {
  if rest.get(rest.skip(0, margin)) is none | some('\n') { return true }
  next = rest.get(rest.skip(0, spaces)) else return true
  if divider is none { @order.bytes.has(next) } else { next == divider }
}

// The row as it is outside its quoted cells.
pub fn Dividers.outside(self, row: Str) -> Text {
  if row.has('"') { @masked(row).utf8_lossy() } else { row }
}

// For each line, whether it ends inside a quoted cell.
pub fn Dividers.ends_in_quotes(self, lines: [Text]) -> List<Bool> {
  claim result.size == lines.size

  if not lines.any(line => line.has('"')) { return List.filled(lines.size, false) }
  mask = @masked(lines.join("\n"))
  var ends = List<Bool>(), rest = mask[..]
  for line in lines {
    ends.push(rest.get(line.size) == '"')
    rest = rest.slice(line.size + 1, rest.size) else []
  }

  ends
}

// What would divide the row, which is a comma if it has no other divider outside quotes.
pub fn Dividers.divider_of(self, row: Str) -> Ascii {
  if not row.has('\t') and not row.has(';') { return ',' }
  outside = @outside(row)
  Ascii(@order.bytes.first_where(divider => outside.bytes.has(divider)) else ',')
}

// Splits a row at each `divider` that's outside quotes, and takes the quotes off its cells.
pub fn Dividers.cells_of(self, row: Str, divider: Ascii) -> List<Text> {
  if not row.has('"') { return row.split(divider).map(cell => Text(cell)) }
  var cells = List<Text>(), start = 0
  for at, byte in @masked(row) {
    if byte == divider {
      cells.push(unquoted(row.bytes[start..at].utf8_lossy()))
      start = at + 1
    }
  }

  cells + [unquoted(row.bytes[start..].utf8_lossy())]
}

fn unquoted(cell: Str) -> Text {
  text = unicode.trim(cell).bytes
  if quoted_size(text) != text.size { return cell }
  text[1..text.size - 1].replace(`""`, `"`).utf8_lossy()
}
