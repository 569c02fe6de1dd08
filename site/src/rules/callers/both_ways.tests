import ../callers { CallerList }
import ../paste/helpers { Divider, expect_callers, problems, read, reported_lines }

const no_download = "has no download speed that can be read"
const no_upload = "has no upload speed that can be read"

test "a row's connection is the slower of its download and its upload" {
  text = "Name,Download (Mbps),Upload (Mbps),Ping (ms)\n"
    + "Ana,20,0.15,35\nBo,0.9,5,20\nCy,0.4,0.4,80\nDee,,0.09,50\nana,3,2,30"
  expect read(text) == ["Ana=150", "Bo=900", "Cy=400"] and problems(text) == ["5 {no_download}"]
  expect CallerList { text }.read().repeats == 1
  expect read("Name,Download speed,Upload speed\nAna,900,200") == ["Ana=200"]
}

test "other columns are ignored wherever they stand, but a row can't be wider than the heading" {
  text = "Ping,Upload (kbps),ID,Download (Mbps)\n35,300,1041,20\n40,900,1042,0.5\n40,900,1043,5,7"
  expect read(text) == ["1041=300", "1042=500"]
  expect problems(text) == ["4 has more columns than the heading, so its speeds aren't clear"]
  expect reported_lines("Name, Download, Upload\nFox, Jo, 900, 300") == [2]
  expect read("Name,Download,Upload,Plan (Mbps),Speed cap (Gbps)\nAna,900,300,50,1") == ["Ana=300"]
}

test "blank cells, and a note under a blank heading, don't make a row wider" {
  expect read("Name,Download,Upload\nAna,900,300,,") == ["Ana=300"]
  expect read("Name\tDownload\tUpload\t\nAna\t900\t300\tcall back") == ["Ana=300"]
  expect reported_lines("Name,Download,Upload,\nAna,1,200,300,") == [2]
}

test "each speed is in its own heading's unit, or else the other's, or else the chosen one" {
  expect read("Name,Download (Mbps),Upload\nAna,20,0.3") == ["Ana=300"]
  expect read("Name,Download,Upload (kbps)\nAna,200,300", unit: :mbps) == ["Ana=200"]
  expect read("Name,download_bps,UPLOAD_MBPS\nAna,450500,2\nBo,9000000,2") == ["Ana=450", "Bo=2000"]
  expect read("Name,Download,Upload\nAna,20,0.3", unit: :mbps) == ["Ana=300"]
  expect read("Name,Download (Mbps),Upload (Mbps)\nAna,20,300 kbps") == ["Ana=300"]
}

test "a row is reported if either speed is missing or can't be read" {
  heading = "Name,Download (kbps),Upload (kbps)"
  for row in ["Bo,,90", "Bo,fast,90", "Bo,-5,90", "Bo 900 90", "780 kbps", "Bo"] {
    expect problems("{heading}\n{row}") == ["2 {no_download}"]
  }

  for row in ["Bo,900,", "Bo,900", "Bo,900,2 MB/s", "Bo,900,n/a"] {
    expect problems("{heading}\n{row}") == ["2 {no_upload}"]
  }
}

test "every row is reported if either word heads several columns" {
  for heading in [
    "Name,Download speed,Download size,Upload speed",
    "Name,Upload,Download,Upload size",
    "Name,Download,Upload,Download/upload ratio",
    "Name,Download and upload,Ping,Upload",
  ] {
    expect problems("{heading}\nAna,900,25,300") == [
      "2 is under a heading with “download” or “upload” in several columns, so keep one of each",
    ]
  }
}

test "every row is reported if either column is in Gbps or bytes" {
  for heading in [
    "Download (Mbps),Upload (MB/s)",
    "Download (Gbps),Upload",
    "Download,Upload bytes",
  ] {
    expect problems("Name,{heading}\nAna,20,1")
      == ["2 is under a heading in Gbps or bytes, so convert the speeds to kbps or Mbps"]
  }
}

test "it takes both words, in different columns that aren't names or ids" {
  expect read("Name,Download speed\nAna,450") == ["Ana=450"]
  expect read("Name,Download/upload\nAna,450") == ["Ana=450"]
  expect read("Upload ID,Download\n17,450") == ["17=450"]
  expect read("Download ID,Download,Upload\n17,450,300") == ["17=300"]
}

test "a speed with two readings is settled only by a counted row's speed in the same column" {
  cases: List<(Text, List<Text>, List<Int>)> = [
    ("Ana;1.200;900\nBo;800;300.5", ["Bo=300"], [2]),
    ("Ana;450.200;900\nBo;800.5;300", ["Ana=450", "Bo=300"], []),
    ("Ana;450.200;900\nBo;800,5;300", ["Bo=300"], [2]),
    ("Ana;450.200;900.5", [], [2]),
    ("Ana;450.200;900\nBo;800.5;", [], [2, 3]),
    ("Ana;450.200;900\nBo;800.5;1.200", [], [2, 3]),
    ("Ana;450.200;900.5\nBo;800.5;300.200", [], [2, 3]),
    ("Ana;450.200;900\nBo;800.5;300.200\nCy;700;200.5", ["Ana=450", "Bo=300", "Cy=200"], []),
  ]

  for (rows, callers, reported) in cases {
    text = "Name;Download;Upload\n{rows}"
    expect_callers(text, callers, reported: reported)
  }
}

test "one more row can settle an upload, though a download with the same mark can't" {
  text = "Name,Download (Mbps),Upload (Mbps)\nAna,\"1,250\",5\nBo,\"0,750\",2\nCy,3,\"1,500\""
  expect_callers(text, ["Ana=1250", "Bo=750"], reported: [4])
  expect problems(text)[0].contains("could mark thousands or decimals")
  settled = "{text}\nDee,4,\"0,3\""
  expect_callers(settled, ["Ana=1250", "Bo=750", "Cy=1500", "Dee=300"])
}

test "titles, names, ids and repeats work as they do with one speed" {
  text = "Tests in 2027\nName,Date,Download,Upload,ID\n"
    + "Ana,2027-01-04,900,300,7\nANA,2027-01-05,200,800,7\nAna,2027-01-05,900,800\n"
    + "Withheld,2027-01-05,500,600,N/A\n,2027-01-05,400,600,"
  expect read(text) == ["Ana, 7=200", "Ana=800", "Caller 3=500", "Caller 4=400"]
  expect problems(text) == ["1 is above the heading"]
  expect read("Customer,Download,Upload\nAna,900,300\nAna,200,800") == ["Ana=300", "Ana=200"]
  expect read("Download,Upload\n900,300\n200,800") == ["Caller 1=300", "Caller 2=200"]
}

test "a heading with both directions needs no name or id to be found under a title" {
  text = "Speed tests\nDownload,Upload\n150,900\n3000,100\n1500,1200"
  expect read(text) == ["Caller 1=150", "Caller 2=100", "Caller 3=1200"]
  expect problems(text) == ["1 is above the heading"]
  expect read("P10 download,P10 upload\n150,900") == ["Caller 1=150"]
}

test "it has to be in the first five lines, with the words in different cells, and no speed" {
  cases: List<(Text, Int?)> = [
    ("a\n\nb\nc\nd\nDownload,Upload", 6),
    ("a\nb\nc\nd\ne\nDownload,Upload", none),
    ("2027\nDownload and upload,Ping", none),
    ("2027\nDownload,Upload,2 Mbps\nUpload,Download\nDownload,Upload", 3),
  ]

  for (text, line) in cases { expect CallerList { text }.read().heading?.raw.line == line }
}

test "any other heading of several columns comes first" {
  expect CallerList { text: "Customer,Speed\nDownload,Upload" }.read().heading?.raw.line == 1
  expect CallerList { text: "2027\nDownload,Upload\nName,Speed" }.read().heading?.raw.line == 3
}

test "a title that passes for a heading of several columns hides the one below it" {
  sheet = "Download,Upload\n300,900"
  expect CallerList { text: "Speed tests, January\n{sheet}" }.read().heading?.raw.line == 1
  expect read("Speed tests, January\n{sheet}") == []
  expect reported_lines("Speed tests, January\n{sheet}") == [2, 3]
  expect read("January, speed tests\n{sheet}") == ["300=900"]
  expect reported_lines("January, speed tests\n{sheet}") == [2]
}

table Title | line: Str {
  speeds    | "Speed tests"
  words     | "Download and upload"
  dated     | "Callers, January 2027"
  tabbed    | "Exported\t2027-01-09"
  numbers   | "150,900"
  quoted    | "\"Speeds, by day;\nall callers\""
}

type Titles = List<Title> where it.size <= 4
type Other = name | date | ping

test "whatever is above a sheet of speed tests, each row is counted at its slower speed" (
  titles: Titles,
  other: Other?,
  places: [u8; 3],
  speeds: List<(u16, u16)>,
) {
  order = [0, 1, 2].sorted_by(at => places[at]).filter(at => at < 2 or other is not none)
  rows = speeds.map(((down, up)) => [Int(down), Int(up), 7].map(it => "{it}"))
  for prefix in ["", "P10 "] {
    heading: List<Text> = ["{prefix}Download", "{prefix}Upload", other?.name else ""]
    for divider in Divider.all {
      sheet = ([heading] + rows).map(cells => order.map(at => cells[at]).join(divider.mark))
      text = (titles.map(it => Text(it.line)) + sheet).join("\n")
      reading = CallerList { text, merges_repeats: false }.read()
      expect reading.callers.map(it => it.speed) == speeds.map(((down, up)) => Int(min(down, up)))
      expect reading.problems.map(it => it.text) == titles.map(it => Text(it.line))
    }
  }
}

// The next test draws a sheet of speed tests, and works out its callers from the numbers that were
// drawn. Each cell is in kbps, with a mark that's decimal, unclear or neither.
type Whole = Int where 1 <= it <= 999
type Cell = blank | word | whole(Whole) | decimal(Whole) | unclear(Whole) | in_mbps(Whole)

fn Cell.text(self) -> Text {
  match self {
    :blank => ""
    :word => "failed"
    :whole(kbps) => "{kbps}"
    :decimal(kbps) => "{kbps}.5"
    :unclear(kbps) => "{kbps}.250"
    :in_mbps(mbps) => "{mbps} Mbps"
  }
}

fn Cell.kbps(self) -> Int? {
  match self {
    :blank | :word => none
    :whole(kbps) | :decimal(kbps) | :unclear(kbps) => kbps
    :in_mbps(mbps) => 1000 * mbps
  }
}

data Test { download: Cell, upload: Cell, ping: Cell, is_wide: Bool }

// Whether a row can be counted, once those in `counted` have been.
fn Test.is_settled_by(self, counted: [Test]) -> Bool {
  (@download is not :unclear(_) or counted.any(it => it.download is :decimal(_)))
    and (@upload is not :unclear(_) or counted.any(it => it.upload is :decimal(_)))
    and @download.kbps() is not none
    and @upload.kbps() is not none
    and not @is_wide
}

test "in any order of columns, each row is counted at its slower speed, or is reported" (
  places: [u8; 4],
  tests: List<Test>,
) {
  var counted = List<Test>()
  for _ in tests { counted = tests.filter(it => it.is_settled_by(counted)) }

  order = [0, 1, 2, 3].sorted_by(column => places[column])
  var lines: List<List<Text>> = [order.map(at => Text(["ID", "Download", "Upload", "Ping"][at]))]
  var callers = List<Text>(), reported = List<Int>()
  for id, row in tests {
    cells: List<Text> = ["{id}", row.download.text(), row.upload.text(), row.ping.text()]
    lines.push(order.map(at => cells[at]) + List.filled(Int(row.is_wide), Text("7")))
    if counted.has(row) and (row.download.kbps(), row.upload.kbps()) is (some(down), some(up)) {
      callers.push("{id}={min(down, up)}")
    } else {
      reported.push(lines.size)
    }
  }

  for divider in Divider.all {
    text = lines.map(cells => cells.join(divider.mark)).join("\n")
    expect_callers(text, callers, reported: reported)
  }
}

test "settling passes back and forth between the columns, for both marks" {
  rows: List<Text> = [
    "a;100,5;900", "b;1,250 Mbps;200,5", "c;300.5;1,250 Mbps", "d;400.250;900.5", "e;900;500.250",
  ]

  expect read("Name;Download;Upload\n{rows.reversed().join("\n")}")
    == ["e=500", "d=400", "c=300", "b=200", "a=100"]
  expect reported_lines("Name;Download;Upload\n{rows[1..].join("\n")}") == [2, 3, 4, 5]
}
