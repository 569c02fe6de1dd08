// Whole pastes of callers. The tests of each part of reading them are beside that part.
import ./paste/dividing { rows_of }
import ./paste/helpers { problems, read }
import ./paste/problem { two_dividers_reason }

test "a name and a speed can be divided in any of the usual ways" {
  expect read(
    "Ana, 300\r\nBo Li\t1,200\n\nCy;0,5 Mbps\nDee Ray 1.5 Mbps\nEd,700\n\"Fox, Jo\",\"1,100\""
  ) == ["Ana=300", "Bo Li=1200", "Cy=500", "Dee Ray=1500", "Ed=700", "Fox, Jo=1100"]
}

test "a title, semicolons and a quoted line break are each dealt with in one paste" {
  text =
    "Exported 2027\nName,Notes,Speed\nAna,wifi; upstairs,100\nBo;x;0,5\nCy,\"a\nb\",400\nDee,ok,"
  expect CallerList { text }.read().heading?.raw.line == 2 and read(text) == ["Ana=100", "Cy=400"]
  expect problems(text)
    == ["1 is above the heading", "4 {two_dividers_reason}", "7 doesn't end with a speed"]
}

test "no line goes missing" (lines: List<Text>) {
  text = (["Ana, 300"] + lines).join("\n")
  reading = CallerList { text }.read()
  rows = rows_of(text, _ => none).filter(raw => reading.heading?.raw != raw)
  expect reading.callers.size + reading.repeats + reading.problems.size == rows.size
}
