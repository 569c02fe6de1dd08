// What the words of a heading say about the callers' columns, and which rows look like a heading.
import ../paste/numbers { read_speed }
import ../paste/words {
  has_digit, hint_words, names_a_column, needs_converting, speed_words, unit_in, words_of,
}

// What a heading says of one column, from the least likely to be the speed to the most. A label
// says who the caller is, and a hint such as "Connection" may be a speed or a kind of line.
pub type Title = label | other | hint | speed

// The last word decides first, since a "Speed test ID" is an id.
pub fn title_of(cell: Str) -> Title {
  words = words_of(cell)
  last = words.last() else ""
  if words is ["caller"] or last == "id" or ends_in_joined_id(cell) { return :label }
  if last.ends_with("name") or last.ends_with("number") { return :label }
  if words.any(word => speed_words.has(word)) or unit_in(cell) is not none { return :speed }
  if words.any(word => hint_words.has(word)) or needs_converting(cell) { :hint } else { :other }
}

// Only its capitals tell the "ID" of "CallerID" from the end of "Paid" or "SSID".
fn ends_in_joined_id(cell: Str) -> Bool {
  last = cell.bytes.find_last_where(byte => byte is 'a'..='z' | 'A'..='Z') else return false
  cell.bytes[..last + 1] is [.., 'a'..='z', 'I', 'D' | 'd']
}

// A unit such as "Mb/s" can head the callers' speeds by itself.
pub fn names_a_column_or_unit(text: Str) -> Bool {
  names_a_column(text) or (not has_digit(text) and has_unit(text))
}

// Whether these cells head a name or an id, and a speed. They may have digits, as "P10 speed" does,
// but none may be a speed, as in "Withheld number, 450 kbps".
pub fn heads_name_and_speed(cells: [Text]) -> Bool {
  titles = cells.map(cell => title_of(cell))
  titles.has(:label)
    and (titles.has(:speed) or titles.has(:hint))
    and not cells.any(cell => looks_like_speed(cell))
}

// Whether one cell has "download", another has "upload", and none is a speed.
pub fn heads_both_directions(cells: [Text]) -> Bool {
  words = cells.map(cell => words_of(cell))
  words.any(it => it.has("download"))
    and words.any(it => it.has("upload"))
    and words.count(it => it.has("download") or it.has("upload")) > 1
    and not cells.any(cell => looks_like_speed(cell))
}

// Whether the cell is a speed, even one that can't be read, such as "2 MB/s" or ">10 Mbps".
fn looks_like_speed(cell: Str) -> Bool {
  if read_speed(cell, :kbps) is not none { return true }
  letter = cell.bytes.find_where(byte => byte is 'a'..='z' | 'A'..='Z') else return false
  has_digit(cell[..letter]) and has_unit(cell) and words_of(cell) is [_] | [_, "s"]
}

fn has_unit(text: Str) -> Bool { unit_in(text) is not none or needs_converting(text) }
