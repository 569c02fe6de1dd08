// Decides who a row's caller is. Rows with the same labels are the same caller.
import ../paste/dividing { Row, without_blanks }
import ./headcount { Mention }
import ./heading { Heading }
import ./marks { Speed }
import ./unread { Unread }

// `rest` gives all of the row but its speed. Under a heading of several columns, only the names and
// ids count. In any other paste, that rest is the name.
pub fn mention_of(row: Row, heading: read Heading?, speed: Speed, rest: fn() -> Text) -> Mention
    fails Unread {
  claim if succeeds { result.line == row.raw.line and result.as_written() == speed }
  claim if succeeds { is_rightly_named(result, row, heading) }
  claim if fails { heading is some(it) and has_extra_columns(row, it) }

  (line, kbps, mark) = (row.raw.line, speed.kbps, speed.mark)
  if heading is some(it) and it.label_columns is some(columns) {
    // With no name or id to go by, the rest of the row is shown, but matches no other row.
    if columns.is_empty() {
      return Mention { line, name: rest(), labels: [], speed: kbps, mark }
    }

    labels = labels_in(row, it, columns).map(label => unless_withheld(label))
    return Mention { line, name: name_from(labels), labels, speed: kbps, mark }
  }

  name = unless_withheld(rest())
  Mention { line, name, labels: [name], speed: kbps, mark }
}

// Such a row's speed is read from its end, so its names may not be in their own columns. With both
// directions, every cell is read by its column.
fn has_extra_columns(row: Row, heading: Heading) -> Bool {
  row.width() > heading.titles.size and heading.directions is none
}

// What the row has for each of the heading's names and ids, which are in `columns`.
fn labels_in(row: Row, heading: Heading, columns: [Size]) -> List<Text> fails Unread {
  require columns.size > 0

  if row.columns.size == 1 { return List.filled(columns.size, Text("")) }
  if not has_extra_columns(row, heading) { return columns.map(at => row.columns.get(at) else "") }

  // Under only names and a speed, as with "Fox, Jo, 450", the last name takes the extra columns.
  if columns.size < heading.titles.size - 1 { fail Unread.too_wide }
  last = columns.size - 1
  row.columns[..last] + [name_from(row.columns[last..row.width() - 1])]
}

pub fn name_from(cells: [Text]) -> Text { without_blanks(cells).join(", ") }

const withheld_words: List<Text> = [
  "withheld", "unknown", "anonymous", "private", "unavailable", "n/a",
]

// A name that was joined from several cells, such as "Unknown, N/A", is withheld if they all are.
fn is_withheld(name: Str) -> Bool {
  for part in name.lower_ascii().split(',') {
    if not withheld_words.has(part.trim()) { return false }
  }

  true
}

fn unless_withheld(name: Str) -> Text {
  if is_withheld(name) { "" } else { name }
}

pub spec fn is_rightly_named(mention: Mention, row: Row, heading: Heading?) -> Bool {
  // Under a heading of several columns, only the names and ids in a row say who its caller is.
  (if heading is some(it) { is_named_by_its_columns(mention, row, it) })
    // In any other paste, the name that's shown does.
    and (if heading?.label_columns is none {
      mention.is_bare() or mention.labels == [mention.name]
    })
    // A caller whose names and ids are all blank or withheld is anonymous, and so is never merged.
    and is_anonymous_if_withheld(mention)
}

spec fn is_anonymous_if_withheld(mention: Mention) -> Bool {
  mention.is_anonymous() == mention.labels.all(label => label == "" or is_withheld(label))
}

// Under a heading of one speed, a wider row is only counted if it has no column but names and that.
spec fn is_named_by_its_columns(mention: Mention, row: Row, heading: Heading) -> Bool {
  columns = heading.label_columns else return true
  if columns.is_empty() { return mention.labels.is_empty() }
  mention.name == name_from(mention.labels)
    and if row.width() > heading.titles.size and heading.directions is none {
      heading.titles.count(title => title == :label) >= heading.titles.size - 1
    } else if row.columns.size == 1 {
      mention.is_anonymous()
    } else {
      mention.labels == columns.map(at => label_at(row, at))
    }
}

pub spec fn label_at(row: Row, at: Int) -> Text {
  cell = row.columns.get(at) else ""
  if is_withheld(cell) { "" } else { cell }
}
