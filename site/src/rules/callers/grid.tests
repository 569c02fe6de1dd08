// Which row is the heading.
import ../callers { CallerList }
import ../paste/helpers {
  Cell, Divider, column_orders, expect_callers, problems, read, reported_lines,
}

test "a heading is skipped, but a first caller with no speed is reported" {
  expect read("Name\tSpeed (kbps)\nAna\t300") == ["Ana=300"]
  expect problems("Name\tSpeed (kbps)\nAna\t300") == []
  expect problems("Ana, unknown\nBo, 300") == ["1 doesn't end with a speed"]
  expect problems("Tabitha, unknown\nBo, 300") == ["1 doesn't end with a speed"]
}

test "“Download” is enough to make a heading" {
  expect read("Download,ID\n450,1041\n120,1042") == ["1041=450", "1042=120"]
  expect read("Name,Date,Download\nAna,2027-01-04,450\nAna,2027-01-05,120") == ["Ana=120"]
}

test "a heading is found under a title, which is reported" {
  for title in [
    "Callers, January 2027",
    "Connection speeds",
    "Calls, by speed, in 2027",
    "Ana,300",
  ] {
    text = "{title}\nSpeed,ID\n450,1041\n120,1042"
    expect read(text) == ["1041=450", "1042=120"]
    expect problems(text) == ["1 is above the heading"]
    expect CallerList { text }.read().heading?.raw.line == 2
  }

  // A spreadsheet's title is one cell, even if it has a comma.
  expect read("Speeds, January\t\nRate\tID\n450\t1041") == ["1041=450"]
}

test "a heading with a name or an id and a speed may have digits" {
  expect read("Name,P10 speed (Mbps)\nAna,0.8") == ["Ana=800"]
  expect problems("Name,P10 speed (Mbps)\nAna,0.8") == []
}

test "a line with a speed in it isn't a heading" {
  expect read("Withheld number, 450 kbps\nBo, 300") == ["Withheld number=450", "Bo=300"]
  for speed in ["90000 bps", "1 Gbps", "2 MB/s", ">10 Mbps"] {
    text = "Withheld number, {speed}\nBo, 300"
    expect_callers(text, ["Bo=300"], reported: [1])
  }
}

test "a heading is only looked for in five lines, and not under one of several columns" {
  expect read("a\n\nb\nc\nd\nSpeed,ID\n450,1041") == ["1041=450"]
  expect read("a\nb\nc\nd\ne\nSpeed,ID\n450,1041") == ["450=1041"]
  expect read("Name,Speed\nAna,450\nName,Speed\nBo,300") == ["Ana=450", "Bo=300"]
  expect read("Customer,Speed\nAna,450\nName,Speed\nBo,300") == ["Ana=450", "Bo=300"]
  expect reported_lines("Callers, January 2027\nCustomer,Speed\nAna,450") == [1, 2]
}

test "a second heading is reported, and its unit isn't used" {
  text = "Name,Speed (Mbps)\nAna,2\nName,Speed (kbps)\nBo,90"
  expect_callers(text, ["Ana=2000", "Bo=90000"], reported: [3])
}

// Each of these has something that could change how other lines are divided or read.
table Preamble | line: Str {
  dated        | "Callers, January 2027"
  speeds       | "Connection speeds"
  wide         | "Report;1;of;3;pages"
  tight        | "Week 1,2027"
  tabbed       | "Exported\t2027-01-09"
  number       | "300.5"
}

type Preambles = List<Preamble> where it.size <= 4

test "the lines above a heading are reported, and change nothing below it" (
  preambles: Preambles,
  dividers: (Divider, Divider),
  rows: List<List<Cell>>,
) {
  body = rows.map(cells => cells.map(it => Text(it.text)).join(dividers.1.mark))
  for order in column_orders {
    heading = order.map(column => column.title).join(dividers.0.mark)
    plain = CallerList { text: ([heading] + body).join("\n") }.read()
    for speed_title in ["Speed", "P10 speed"] {
      lines = preambles.map(it => Text(it.line)) + [heading.replace("Speed", speed_title)] + body
      text = lines.join("\n")
      expect CallerList { text }.read().callers == plain.callers
      expect reported_lines(text)
        == List.filled_by(preambles.size, at => at + 1)
          + plain.problems.map(problem => problem.line + preambles.size)
    }
  }
}
