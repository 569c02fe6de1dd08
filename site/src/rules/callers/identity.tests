// Who a row's caller is, and which rows are repeats.
import ../callers { CallerList }
import ../paste/helpers { Divider, Kbps, capitalized, expect_callers, problems, read }
import ./headcount { Caller }

test "someone who's named twice is counted once, at their slowest" {
  text = "Ana, 900\nBo, 500\nANA, 300\nana, 600"
  expect read(text) == ["Ana=300", "Bo=500"]
  expect CallerList { text }.read().repeats == 2
  expect CallerList { text, merges_repeats: false }.read().callers.map(it => it.speed)
    == [900, 500, 300, 600]
}

test "a withheld name or id counts as blank" {
  expect read("Name,Speed\nWithheld,900\nwithheld,120\nWithheld,450\nAna,800\nAna,300")
    == ["Caller 1=900", "Caller 2=120", "Caller 3=450", "Ana=300"]
  expect read("Name,ID,Speed\n,1041,450\nUnknown,1041,300\nUnknown,N/A,120\nUnknown,N/A,800")
    == ["1041=300", "Caller 2=120", "Caller 3=800"]
  expect read("Anonymous, 450\nAnonymous, 300\nPrivate Ryan, 200\nPrivate Ryan, 100")
    == ["Caller 1=450", "Caller 2=300", "Private Ryan=100"]
}

test "a name of several cells is only blank if they're all withheld" {
  for heading in ["", "Name,Speed\n"] {
    expect read("{heading}Unknown,N/A,450\nUnknown,N/A,300\nPrivate,Jo,200\nPrivate,Jo,100")
      == ["Caller 1=450", "Caller 2=300", "Private, Jo=100"]
  }
}

test "a dash and “Total” are names like any other" {
  expect read("Name,Speed\n-,100\n-,900\nTotal,1000") == ["-=100", "Total=1000"]
}

test "a column that isn't a name or an id may say “Unknown”" {
  expect read("Connection,Speed\nUnknown,450\nUnknown,300") == ["Unknown=450", "Unknown=300"]
}

test "a date or a kind of connection doesn't make someone a new caller" {
  for text in [
    "Name,Date,Speed\nAna,2027-01-04,900\nAna,2027-01-05,120\nBo,2027-01-05,450\nAna,2027-01-06,800",
    "Date,Name,Speed\n2027-01-04,Ana,900\n2027-01-05,Ana,120\n2027-01-05,Bo,450\n2027-01-06,Ana,800",
  ] {
    expect read(text) == ["Ana=120", "Bo=450"]
  }

  expect read("ID\tConnection\tSpeed\n1041\t4G\t450\n1041\tWi-Fi\t1200\n1042\t4G\t300")
    == ["1041=450", "1042=300"]
}

test "a date isn't a name for a caller who has none" {
  expect read("Name,Date,Speed\n,2027-01-04,450\n,2027-01-04,300\nBo,2027-01-04,120")
    == ["Caller 1=450", "Caller 2=300", "Bo=120"]
}

test "rows are repeats only if each of their names and ids matches" {
  expect read(
    "First name,Last name,Date,Speed\nAna,Li,2027-01-04,450\nAna,Fox,2027-01-04,300\nana,li,2027-01-05,200"
  ) == ["Ana, Li=200", "Ana, Fox=300"]
  expect read("Call ID,Name,Speed\n1,Ana,450\n2,Ana,300") == ["1, Ana=450", "2, Ana=300"]
  expect read("First name,Last name,Speed\nLee,,450\n,Lee,300") == ["Lee=450", "Lee=300"]
  expect read("Name,Speed,ID\nAna,450\nAna,300,") == ["Ana=300"]
}

test "a wide row is reported if its name can't be told from another column" {
  for heading in ["Name, Date, Speed", "Date, Name, Speed", "Name, , Speed"] {
    expect problems("{heading}\nFox, Jo, 2027-01-04, 450\nBo, 2027-01-04, 300")
      == ["2 has more columns than the heading, so its name isn't clear"]
  }

  expect read("Name, Date, Speed\nFox, Jo, 2027-01-04, 450\nBo, 2027-01-04, 300") == ["Bo=300"]
  expect read("Name,Date,Speed\nBo,2027-01-04,300,,") == ["Bo=300"]
}

test "under only names and a speed, all that's before a wide row's speed is its name" {
  expect read("Name, Speed\nFox, Jo, 450\nFox, Al, 300") == ["Fox, Jo=450", "Fox, Al=300"]
  text = "Name,Speed\nFox,Jo,450\n\"Fox, Jo\",300\nFox,,Jo,400\nFox,Jo,,200"
  expect_callers(text, ["Fox, Jo=200"], reported: [4])
  expect read("ID,Name,Speed\n7,Fox,Jo,450\n7,Fox,Al,200\n7,\"Fox, Jo\",300")
    == ["7, Fox, Jo=300", "7, Fox, Al=200"]
}

test "under a heading with no name or id, each row is a caller of its own" {
  expect read("Connection,Speed\n4G,450\n4G,300\nWi-Fi,1200") == ["4G=450", "4G=300", "Wi-Fi=1200"]
  expect read("Customer,Speed\nAna,450\nAna,300") == ["Ana=450", "Ana=300"]
  text = "Customer,Speed\nFox,Jo,450\nFox,Jo,300\nAna 200\nAna 100"
  expect_callers(text, ["Fox, Jo=450", "Fox, Jo=300"], reported: [4, 5])
}

test "with no heading, or only a title, all that's before the speed is the name" {
  for title in ["", "Connection speeds\n", "Connection speeds,\n", ",Speed\n"] {
    expect read("{title}Ana,450\nAna,300") == ["Ana=300"]
    expect read("{title}Ana,2027-01-04,450\nAna,2027-01-05,300")
      == ["Ana, 2027-01-04=450", "Ana, 2027-01-05=300"]
  }
}

test "each word for a withheld name, in any capitals, reads as a blank one does" (
  divider: Divider,
  capitals: [Bool; 11],
) {
  for word in ["withheld", "unknown", "anonymous", "private", "unavailable", "n/a"] {
    for layout in ["?\t450\n?\t300", "Name\tSpeed\n?\t450\n?\t300", "Speed\tID\n450\t?\n300\t?"] {
      text = layout.replace("\t", divider.mark).replace("?", capitalized(word, capitals))
      expect read(text) == ["Caller 1=450", "Caller 2=300"]
    }
  }
}

// The next test draws a log with a row for each call. It has few names, so that they often recur.
table Word  | cell: Str | is_withheld: Bool {
  blank     | ""        | false
  ana       | "Ana"     | false
  shouted   | "ANA"     | false
  li        | "Li"      | false
  both      | "Ana,Li"  | false
  unknown   | "Unknown" | true
  not_given | "n/a"     | true
}

table Detail | title: Str   | is_label: Bool {
  name       | "Last name"  | true
  id         | "Call ID"    | true
  date       | "Date"       | false
  connection | "Connection" | false
  untitled   | ""           | false
}

data Call { words: (Word, Word, Word, Word), speed: Kbps }
data Log { divider: Divider, before_speed: (Detail, Detail?, Detail?), has_caller_last: Bool }

fn Log.details(self) -> List<Detail> {
  [some(@before_speed.0), @before_speed.1, @before_speed.2].filter_map(detail => detail)
}

fn Log.line(self, cells: [Text], speed: Str, caller: Str) -> Text {
  var row = cells[..@details().size] + [Text(speed)]
  if @has_caller_last { row.push(caller) }
  row
    .map(cell => if @divider == :comma and cell.has(',') { "\"{cell}\"" } else { cell })
    .join(@divider.mark)
}

test "a log's names and ids alone say who each caller is" (log: Log, calls: List<Call>) {
  details = log.details()
  has_labels = log.has_caller_last or details.any(it => it.is_label)
  if not has_labels and details.all(it => it == :untitled) { return }  // "Speed" is only a title.

  var lines: List<Text> = [log.line(details.map(it => Text(it.title)), "Speed", "Caller")]
  var callers = List<Caller>(), seen = List<List<Text>>()
  for call in calls {
    (a, b, c, d) = call.words
    cells = [a, b, c, d].map(word => Text(word.cell))
    lines.push(log.line(cells, "{call.speed}", cells[3]))

    given = [a, b, c, d].map(word => Text(if word.is_withheld { "" } else { word.cell }))
    var labels = List<Text>()
    for at, detail in details {
      if detail.is_label { labels.push(given[at]) }
    }

    if log.has_caller_last { labels.push(given[3]) }
    parts = if has_labels { labels[..] } else { cells[..details.size] }
    name = parts.filter(part => part != "").join(", ")
    who = labels.map(label => label.lower_ascii())
    if has_labels and name != "" and seen.find(who) is some(at) {
      callers[at].speed = min(callers[at].speed, call.speed)
    } else {
      shown = if name == "" { "Caller {callers.size + 1}" } else { name }
      callers.push(Caller { name: shown, speed: call.speed })
      seen.push(who)
    }
  }

  reading = CallerList { text: lines.join("\n") }.read()
  expect reading.callers == callers and reading.problems == []
  expect reading.repeats == calls.size - callers.size
}
