import ../paste/helpers { capitalized, read }
import ../paste/numbers { spellings }

test "any word that marks a column as the speed also marks its line as a heading" {
  for word in speed_words + hint_words + spellings.map(it => it.0) {
    if title_of(word) is :speed | :hint { expect names_a_column_or_unit("{word},ID") }
  }
}

test "a heading is a name or an id even with no space before that" {
  for heading in ["Username", "CallerID", "UserId", "PhoneNumber"] {
    expect read("{heading},Speed\nana,100\nana,900\nana,800") == ["ana=100"]
  }

  expect read("Name,Surname,Download,Upload\nAna,Li,900,100\nAna,Fox,900,800")
    == ["Ana, Li=100", "Ana, Fox=800"]
}

test "a joined “ID” has to follow a small letter" {
  expect read("Name,Paid,SSID,Speed\nAna,yes,home,100\nAna,no,work,900") == ["Ana=100"]
}

// The next test draws a column's heading from two words, in any capitals, and sees what it does.
const first_words: List<Text> = ["sur", "caller", "pa", "test"]
const last_words: List<Text> = ["name", "number", "id", "date", "names", "idea"]

test "a column tells callers apart just if its heading ends in a name, a number or an id" (
  first_capitals: [Bool; 6],
  last_capitals: [Bool; 6],
) {
  for first in first_words.map(word => capitalized(word, first_capitals)) {
    for last in last_words.map(word => capitalized(word, last_capitals)) {
      for gap in ["", " ", "_"] {
        is_clear_id = gap != "" or (last is "ID" | "Id" and first.bytes.last() is some('a'..='z'))
        is_label = match last.lower_ascii() {
          "name" | "number" => true
          "id" => is_clear_id
          else => false
        }

        expect read("Name,{first}{gap}{last},Speed\nAna,a,900\nAna,b,300\nAna,a,100")
          == if is_label { ["Ana, a=100", "Ana, b=300"] } else { ["Ana=100"] }
      }
    }
  }
}
