// Notes and addresses in both kinds of paste, whose punctuation mustn't be taken for dividers.
import ../units { Rate }
import ./helpers { Divider, expect_callers, expect_ratings }

test "a quoted cell's dividers are text" {
  expect_callers("Name,Notes,Speed\nAna,\"wifi; upstairs\",300", ["Ana=300"])
  expect_callers("Name,Notes,Speed\nAna,\"wifi\tupstairs\",300", ["Ana=300"])
  expect_callers("Name, Notes, Speed\nAna, \"wifi, upstairs\", 300", ["Ana=300"])
  expect_callers("Name,Screen,Notes,Speed\nAna,5\" wide,\"wifi, upstairs\",300", ["Ana=300"])
  expect_callers("Name,Speed\n\"Jo \"\"Fox\"\"; Li\",300", [`Jo "Fox"; Li=300`])
  expect_ratings("Size,FPS,kbps,Rating,Comment\n360p,25,200,30,\"blur; face ok\"", [
    "360p 25 200 30.0",
  ])
}

test "a row that spans lines is one row, and is reported by its first line's number" {
  for divider in Divider.all {
    text =
      "Name|Address|Speed\nAna|\"1 High St\nLeeds, UK\"|100\nBo|\"9 Mill Rd\nLeeds, UK\"|3000\n"
        + "Cy|York|400\nDee|\"2 Park Rd\nHull\"|\nEd|York|"
    for line_break in ["\n", "\r\n", "\r"] {
      expect_callers(
        text.replace("|", divider.mark).replace("\n", line_break),
        ["Ana=100", "Bo=3000", "Cy=400"],
        reported: [7, 9],
      )
    }
  }

  note = "\"Retested\nMonday,2800,950\nTuesday,2900,900\""
  expect_callers("Name,Download,Upload,Notes\nDee,3000,100,{note}", ["Dee=100"])
  expect_callers("Name,\"Speed\n(Mbps)\"\nAna,0.3\nBo,", ["Ana=300"], reported: [4])
  expect_ratings(
    "Size,FPS,Comment,kbps,Rating\n360p,25,\"blurry\nhands\",200,30\nx",
    ["360p 25 200 30.0"],
    reported: [4],
  )
}

test "a quote in the middle of a cell, or one that never closes, joins no lines" {
  for rows in [
    "Ana,5\" screen,100\nBo,ok,3000\nCy,7\" screen,400",
    "Ana,\"wifi,100\nBo,ok,3000\nCy,ok,400",
    "Ana,\"wifi,100\nBo,\"\",3000\nCy,\"ok\",400",
    "Ana,\"wifi,100\nBo,ok,3000\nCy,7\" screen,400",
    "Ana\tsaid, \"hi\t100\nBo\tok\t3000\nCy\tbye\"\t400",
  ] {
    expect_callers("Name,Notes,Speed\n{rows}", ["Ana=100", "Bo=3000", "Cy=400"])
  }

  expect_callers("Name;Notes;Speed\nAna;said, \"hi;100\nBo;ok;3000\nCy;bye\";400", [
    "Ana=100", "Bo=3000", "Cy=400",
  ])
}

test "under a heading divided by commas, semicolons don't divide a row that has a comma" {
  rows = "Bo,3000,100,wifi; upstairs\nCy,500,400,ok\nDee,3000,100,retested; 2800; 950"
  expect_callers("Name,Download,Upload,Notes\n{rows}", ["Bo=100", "Cy=400", "Dee=100"])
  expect_callers("Name, Notes, Speed\nAna, wifi; upstairs, 1,200\nBo,a;b,90", ["Ana=1200", "Bo=90"])
  expect_ratings("Size,FPS,Comment,kbps,Rating\n360p,25,hands blur; face ok,400,70", [
    "360p 25 400 70.0",
  ])

  // So a quote after one is in the middle of a cell, and a quote after a comma isn't.
  heading = "Name,Notes,Address,Speed"
  expect_callers("{heading}\nAna,wifi; \"up,York,100\nBo,7\",York,900", ["Ana=100", "Bo=900"])
  expect_callers("{heading}\nAna,wifi; up,\"1 High St\nLeeds\",100", ["Ana=100"])
}

test "a row is reported if its semicolons would give it the heading's columns too" {
  expect_callers("Name,Speed (Mbps)\nAna,0.3\nCy;2\nDee;0,5", ["Ana=300", "Cy=2000"], reported: [4])
  expect_callers("Name,Speed (Mbps),\nDee;0,5\nEd;0,5;", [], reported: [2, 3])
  expect_callers("Name,Download,Upload,Notes\nDee,3000,100,was; 2800; 950; ok", [], reported: [2])
  expect_ratings("Size,FPS,Mbps,Rating,Comment\n360p,25,0.2,30,a;b;c;d;e", [], reported: [2])
}

test "semicolons still divide a row with no comma outside quotes, or under any other heading" {
  expect_callers("Name,Speed (Mbps)\n\"Fox, Jo\";2\nDee;\"0,5\"", ["Fox, Jo=2000", "Dee=500"])
  for heading in ["", "Name;Speed\n", "Name\tSpeed\n", "Connection speeds,\n"] {
    expect_callers("{heading}Dee;0,5 Mbps", ["Dee=500"])
  }
}

// The next test draws a sheet, writes it out as a spreadsheet would, and expects to get back the
// numbers that were drawn. Some of these pieces would pass for a row, if they got out of their
// cell.
table Piece   | text: Str {
  word        | "ok"
  space       | " "
  comma       | ","
  comma_space | ", "
  semicolon   | ";"
  tab         | "\t"
  line_break  | "\n"
  quote       | "\""
  caller      | "Mo,2800,950"
  rating      | " 360p 25 400 78 "
}

// A row with no `kbps` has to be reported. Its `note` is quoted, and its `remark` isn't.
data Record { kbps: Rate?, note: List<Piece>, remark: List<Piece> }

fn Record.quoted_note(self) -> Text {
  "\"{@note.map(it => Text(it.text)).join("").replace("\"", "\"\"")}\""
}

// A remark keeps what needs no quotes beside this divider. Any quote is in the middle of it.
fn Record.plain_remark(self, divider: Str) -> Text {
  kept = @remark.filter(piece => match piece {
    :word | :space | :quote | :rating => true
    :comma | :comma_space | :caller => not divider.has(',')
    :semicolon => divider != ";"
    :tab | :line_break => false
  })

  "so{kept.map(it => Text(it.text)).join("")}"
}

// Each has a heading, and a row in which # stands for its number, and $ for its kbps.
const sheets: List<(Text, Text)> = [
  ("Name|Note|Remark|Speed", "c#|NOTE|REMARK|$"),
  ("Note|Name|Remark|Speed", "NOTE|c#|REMARK|$"),
  ("Name|Remark|Download|Upload|Note", "c#|REMARK|9000|$|NOTE"),
  ("Name|Note|Download|Upload|Remark", "c#|NOTE|$|9000|REMARK"),
  ("Note|Size|FPS|kbps|Rating|Remark", "NOTE|360p|25|$|70|REMARK"),
  ("Size|Remark|FPS|kbps|Rating|Note", "360p|REMARK|25|$|70|NOTE"),
]

test "whatever a sheet's notes say, each row gives its own numbers, or is reported" (
  records: List<Record>,
) {
  for (heading, pattern) in sheets {
    is_ratings = heading.contains("Rating")
    for divider in Divider.all {
      var text = heading.replace("|", divider.mark), counted = List<Text>(), reported = List<Int>()
      for at, record in records {
        remark = record.plain_remark(divider.mark)
        has_two_readings =
          divider.mark.has(',') and remark.split(';').list().size == heading.split('|').list().size
        if record.kbps is some(kbps) and not has_two_readings {
          counted.push(if is_ratings { "360p 25 {kbps} 70.0" } else { "c{at}={kbps}" })
        } else {
          reported.push(text.lines().size + 1)
        }

        row = pattern
          .replace("|", divider.mark)
          .replace("#", "{at}")
          .replace("$", record.kbps.map(it => "{it}") else "")
        text.add("\n{row.replace("NOTE", record.quoted_note()).replace("REMARK", remark)}")
      }

      if is_ratings {
        expect_ratings(text, counted, reported: reported)
      } else {
        expect_callers(text, counted, reported: reported)
      }
    }
  }
}
