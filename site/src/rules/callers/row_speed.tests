// Which part of a row is its speed, and when that's too unclear to count.
import ../callers { CallerList }
import ../paste/helpers {
  Cell, Divider, Kbps, column_orders, expect_callers, problems, read, reported_lines,
}
import ../paste/numbers { spellings }

test "a line that isn't clear is reported and not guessed at" {
  expect problems("Ana, 300\n\nBo, -5\nCy, 300, 2000\nRoom 12,450\n1 200") == [
    "3 doesn't end with a speed",
    "4 has more than one number that could be the speed",
    "5 could be read two ways, so put a comma and a space after the name",
    "6 has more than one number that could be the speed",
  ]
}

test "a number after a speed and its unit isn't taken for the speed" {
  for text in ["Ana 450 kbps 1041", "450 kbps 300 kbps 800 kbps"] {
    expect problems(text) == ["1 has more than one number that could be the speed"]
  }
}

test "a caller with a blank speed is reported, and their number isn't taken for it" {
  for divider in Divider.all {
    for blank in ["1042\t", "1042"] {
      text = "ID\tSpeed (kbps)\n1041\t450\n{blank}\n1043\t120".replace("\t", divider.mark)
      expect read(text) == ["1041=450", "1043=120"]
      expect problems(text) == ["3 doesn't end with a speed"]
    }
  }
}

test "a blank speed needs no heading to be noticed" {
  for divider in ["\t", ", ", ";"] {
    text = "1041\t450\n1043\t120\n1042\t".replace("\t", divider)
    expect read(text) == ["1041=450", "1043=120"]
    expect problems(text) == ["3 doesn't end with a speed"]
  }

  for text in ["\t450\n1042\t", "Ana, 450\n1042\t ", "Ana\t450\nLee, 1042\t"] {
    expect problems(text) == ["2 doesn't end with a speed"]
  }
}

test "another column doesn't stand in for a speed that's blank or cut off" {
  for ana in ["Ana\t67\t", "Ana\t67"] {
    text = "Name\tAge\tSpeed\n{ana}\nBo\t\t300\n\t\t450"
    expect read(text) == ["Bo=300", "Caller 2=450"]
    expect problems(text) == ["2 doesn't end with a speed"]
  }
}

test "a speed is read from the column that the heading gives it, and not from an id after it" {
  for divider in Divider.all {
    for heading in [
      "Speed\tID", "Speed (kbps)\tCaller", "kb/s\tPhone number", "Connection\tcaller_id",
      "Speed\tSpeed test ID", "Result\tConnection ID",
    ] {
      text = "{heading}\n450\t1041\n\t1042\n120\t".replace("\t", divider.mark)
      expect read(text) == ["1041=450", "Caller 2=120"]
      expect problems(text) == ["3 has no speed in a column headed “Speed”"]
    }
  }

  expect read("Name\tSpeed\tID\nAna\t450\t1041\nBo\t\t1042") == ["Ana, 1041=450"]
  expect read("Speed (Mbps)\tName\n1.2\tRoom 12") == ["Room 12=1200"]
}

test "a row is reported if something after its speed isn't known to be a name or an id" {
  for text in [
    "Speed\tRef\n450\t1041", "Connection\tAge\n450\t67", "Speed\tRating\n450\t4",
    "Plan (Mbps),Measured\n50,12", "Name\tSpeed\tNotes\nAna\t450\tgood", "Speed,Name\n1,200,Ana",
  ] {
    expect read(text) == []
    expect problems(text) == ["2 has something after its speed that isn't headed “Name” or “ID”"]
  }
}

test "a note in a column with no heading costs only its own row, and is never the speed" {
  for divider in Divider.all {
    text = "Name\tSpeed\t\nAna\t450\t\nBo\t300\tcall back\nCy\t\t1042\nDee\t800\t".replace(
      "\t",
      divider.mark,
    )
    expect_callers(text, ["Ana=450", "Dee=800"], reported: [3, 4])
  }
}

test "no other number stands in for a speed that doesn't come last" {
  for text in [
    "Name\tSpeed\tAge\nAna\t\t67", "Speed\tID\nunknown\t1041", "Speed\tName\nRoom 12",
    "Speed\tID\n1041", "Speed ID\n450\t1041", "Name\tConnection ID\nAna\t1041",
    "Connection ID\tAge\tResult\n1041\t67",
  ] {
    expect_callers(text, [], reported: [2])
  }
}

test "the speed stays last under a title, or beside a column that only hints at one" {
  expect read("Connection speeds\t\nAna\t450") == ["Ana=450"]
  expect read("Speeds by caller\nAna, 450") == ["Ana=450"]
  expect read("Name,Connection,Download\nAna,wifi,450") == ["Ana=450"]
  expect read("Connection ID,Result\n1041,450") == ["1041=450"]
}

test "a comma that may not divide the heading's columns is queried" {
  expect problems("ID, Speed\n1041,450\n1042, 90")
    == ["2 could be read two ways, so put a comma and a space after the name"]
}

test "a number in a name's or an id's column doesn't cast doubt on the speed" {
  for divider in Divider.all {
    log = "Date\tID\tSpeed\n2027-01-04\t1041\t450\n2027-01-05\t1041\t120\n2027-01-05\t1042\t900\t"
    expect read(log.replace("\t", divider.mark)) == ["1041=120", "1042=900"]
    expect read("Name\tID\tSpeed\nAna\t1041\t450".replace("\t", divider.mark)) == ["Ana, 1041=450"]
  }
}

test "a number in any other column does, and so does one in a row that's too wide" {
  for text in [
    "Name,Measured,Plan (Mbps)\nAna,12,50",
    "Name,Download speed,Top speed\nAna,900,200",
    "Name,ID,Speed\nAna,,1,200",
    "Name,ID,Speed\nAna,A7,1,200",
    "Name,ID,Speed\nAna,450,,7",
    "Name,ID,Age,Speed\nAna,1041,67,450",
    "\tSpeed\nAna\t1041\t450",
  ] {
    expect problems(text) == ["2 has more than one number that could be the speed"]
  }
}

test "a call's minutes still cast doubt on its speed" {
  expect problems("Name,Minutes,Speed\nAna,12,450\nWithheld,12,450") == [
    "2 has more than one number that could be the speed",
    "3 has more than one number that could be the speed",
  ]
}

test "a row with no divider is only counted if it's just a speed, whatever the heading's columns" {
  for (text, callers) in [
    ("Date,Name,Speed\n2027-01-04,Ana,450\nAna 300\n780 kbps", "Ana=450 Caller 2=780"),
    ("Name,ID,Speed\nAna,,450\nAna 300\nAna,A7,200", "Ana=450 Ana, A7=200"),
    ("Speed,Name\n450,Ana\nAna 300\n780 kbps", "Ana=450 Caller 2=780"),
  ] {
    expect read(text).join(" ") == callers and reported_lines(text) == [3]
  }
}

test "a row that's blank in the speed's column, or has no divider, is reported" {
  text = "Name,Speed\nBo,,1042\nCaller 1043\nFox, Jo, 450\n780 kbps"
  expect read(text) == ["Fox, Jo=450", "Caller 2=780"]
  expect problems(text) == [
    "2 has no speed in a column headed “Speed”",
    "3 has nothing to divide it into the heading's columns",
  ]

  expect reported_lines("Name,Date,Speed\nAna 2027-01-04 450") == [2]
  expect reported_lines("Customer,Speed\nBo,,1042\nAna 450 kbps") == [2, 3]
}

test "a row needs no divider unless the heading has several columns" {
  for title in ["", "Connection speeds\n", "\tSpeed\n"] {
    expect read("{title}Ana 450") == ["Ana=450"]
  }
}

test "a line with no divider gives its one speed, and is reported if it ends with two" (
  first: Kbps,
  second: Kbps,
) {
  units: List<Text> = [""] + spellings.flat_map(it => [it.0, " {it.0}"])
  for unit in units {
    one = "Ana Li {first % 10_000}{unit}"
    expect CallerList { text: one }.read().callers.map(caller => caller.name) == ["Ana Li"]
    for other in ["", "k", " kbps"] { expect reported_lines("{one} {second}{other}") == [1] }
  }
}

// The next test draws a table of callers, writes it out, and expects to get the same table back.
table Name | cell: Str {
  blank    | ""
  word     | "Ana"
  short_id | "17"
  long_id  | "1042"
  room     | "Room 12"
}

data Record { name: Name, age: u8?, speed: Kbps?, is_cut_short: Bool }
data Layout { divider: Divider, has_heading: Bool, has_ages: Bool, has_spare_column: Bool }

fn write_row(layout: Layout, name: Str, age: Str, speed: Str, is_cut_short: Bool = false) -> Text {
  var cells: List<Text> = if layout.has_ages { [name, age, speed] } else { [name, speed] }
  if layout.has_spare_column { cells.push("") }
  while is_cut_short and cells.last() == "" { _ = cells.pop() }
  cells.join(layout.divider.mark)
}

test "each row of a table gives the speed in its last column, or is reported" (
  layout: Layout,
  records: List<Record>,
) {
  var lines = List<Text>(), callers: List<Text> = ["Zed=500"], reported = List<Int>()
  if layout.has_heading { lines.push(write_row(layout, "Name", "Age", "Speed")) }
  lines.push(write_row(layout, "Zed", "", "500"))

  for record in records {
    name = record.name.cell
    age = if layout.has_ages { record.age.map(it => "{it}") else "" } else { "" }
    speed = record.speed.map(it => "{it}") else ""
    if "{name}{age}{speed}".is_empty() { continue }

    // Only a heading shows that a row is short, and "Room 12" alone is a name and a speed.
    can_be_short = not speed.is_empty() or (layout.has_heading and record.name != :room)
    lines.push(
      write_row(layout, name, age, speed, is_cut_short: record.is_cut_short and can_be_short)
    )

    if speed.is_empty() or not (name.is_empty() or age.is_empty()) {
      reported.push(lines.size)  // It has no speed, or two numbers after its name.
    } else if name.is_empty() and (age.is_empty() or layout.has_heading) {
      callers.push("Caller {callers.size + 1}={speed}")
    } else {
      callers.push("{name}{age}={speed}")
    }
  }

  reading = CallerList { text: lines.join("\n"), merges_repeats: false }.read()
  expect reading.callers.map(caller => "{caller.name}={caller.speed}") == callers
  expect reading.problems.map(problem => problem.line) == reported
}

// Ids are beyond any speed that's drawn, so one that's taken for a speed can't go unnoticed.
test "in any order of columns, each row gives its own speed, or is reported" (
  divider: Divider,
  speeds: List<Kbps?>,
) {
  for order in column_orders {
    var lines: List<Text> = [order.map(column => column.title).join(divider.mark)]
    var reported = List<Int>()
    for at, speed in speeds {
      cells = order.map(column => match column {
        :name => "Room {at}"
        :id => "{60_000 + at}"
        :speed => speed.map(it => "{it}") else ""
      })

      lines.push(cells.join(divider.mark))
      if speed is none { reported.push(lines.size) }
    }

    text = lines.join("\n")
    expect CallerList { text }.read().callers.map(it => it.speed)
      == speeds.filter_map(speed => speed.map(it => Int(it)))
    expect reported_lines(text) == reported
  }
}

test "under a heading of several columns, a row with no speed in its column is never counted" (
  divider: Divider,
  cells: List<Cell>,
) {
  for order in column_orders {
    heading = order.map(column => column.title).join(divider.mark)
    row = order.map(column => Text(if column == :speed { "" } else { "Bo" }))
      + cells.map(cell => Text(cell.text))
      + ["1042"]
    for line in [row.join(divider.mark), row.join(" ").replace(",", "")] {
      expect read("{heading}\n{line}") == [] and reported_lines("{heading}\n{line}") == [2]
    }
  }
}
