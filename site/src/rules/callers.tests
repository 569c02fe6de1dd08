import ./paste/dividing { rows_of }
import ./paste/helpers { Divider, expect_callers, problems, read, reported_lines }
import ./paste/numbers { spellings }
import ./paste/problem { two_dividers_reason }

test "a name and a speed can be divided in any of the usual ways" {
  expect read(
    "Ana, 300\r\nBo Li\t1,200\n\nCy;0,5 Mbps\nDee Ray 1.5 Mbps\nEd,700\n\"Fox, Jo\",\"1,100\""
  ) == ["Ana=300", "Bo Li=1200", "Cy=500", "Dee Ray=1500", "Ed=700", "Fox, Jo=1100"]
}

test "speeds need no names, and equal ones are different callers" {
  for text in ["300\n300\n1,200", "300, 300, 1200", "300,300,1200", "300 300 1200"] {
    expect read(text) == ["Caller 1=300", "Caller 2=300", "Caller 3=1200"]
  }
}

test "a list of speeds can run over several lines" {
  expect read("100, 200, 300,\n400, 500").size == 5
}

test "a row of only dividers is reported in a list of speeds, as it is anywhere else" {
  for row in [",", ";;", ", ,", `""`] {
    expect reported_lines("100, 200, 300\n{row}\n400") == [2] and reported_lines(row) == [1]
    expect read("100, 200, 300\n{row}\n400").size == 4
  }
}

test "two columns of numbers are ids and speeds" {
  expect read("17\t450\n18\t900") == ["17=450", "18=900"]
  expect read("id,speed\n17,450\n18,900") == ["17=450", "18=900"]
  expect read("id,speed\n17,450") == ["17=450"]
  expect read("17\t450\n18\t900\n300") == ["17=450", "18=900", "Caller 3=300"]
}

test "a heading is skipped, but a first caller with no speed is reported" {
  expect read("Name\tSpeed (kbps)\nAna\t300") == ["Ana=300"]
  expect problems("Name\tSpeed (kbps)\nAna\t300") == []
  expect problems("Ana, unknown\nBo, 300") == ["1 doesn't end with a speed"]
  expect problems("Tabitha, unknown\nBo, 300") == ["1 doesn't end with a speed"]
}

test "a line that isn't clear is reported and not guessed at" {
  expect problems("Ana, 300\n\nBo, -5\nCy, 300, 2000\nRoom 12,450\n1 200") == [
    "3 doesn't end with a speed",
    "4 has more than one number that could be the speed",
    "5 could be read two ways, so put a comma and a space after the name",
    "6 has more than one number that could be the speed",
  ]
}

test "a number after a speed and its unit isn't taken for the speed" {
  for text in ["Ana 450 kbps 1041", "450 kbps 300 kbps 800 kbps"] {
    expect problems(text) == ["1 has more than one number that could be the speed"]
  }
}

test "a caller with a blank speed is reported, and their number isn't taken for it" {
  for divider in Divider.all {
    for blank in ["1042\t", "1042"] {
      text = "ID\tSpeed (kbps)\n1041\t450\n{blank}\n1043\t120".replace("\t", divider.mark)
      expect read(text) == ["1041=450", "1043=120"]
      expect problems(text) == ["3 doesn't end with a speed"]
    }
  }
}

test "a blank speed needs no heading to be noticed" {
  for divider in ["\t", ", ", ";"] {
    text = "1041\t450\n1043\t120\n1042\t".replace("\t", divider)
    expect read(text) == ["1041=450", "1043=120"]
    expect problems(text) == ["3 doesn't end with a speed"]
  }

  for text in ["\t450\n1042\t", "Ana, 450\n1042\t ", "Ana\t450\nLee, 1042\t"] {
    expect problems(text) == ["2 doesn't end with a speed"]
  }
}

test "another column doesn't stand in for a speed that's blank or cut off" {
  for ana in ["Ana\t67\t", "Ana\t67"] {
    text = "Name\tAge\tSpeed\n{ana}\nBo\t\t300\n\t\t450"
    expect read(text) == ["Bo=300", "Caller 2=450"]
    expect problems(text) == ["2 doesn't end with a speed"]
  }
}

test "a speed is read from the column that the heading gives it, and not from an id after it" {
  for divider in Divider.all {
    for heading in [
      "Speed\tID", "Speed (kbps)\tCaller", "kb/s\tPhone number", "Connection\tcaller_id",
      "Speed\tSpeed test ID", "Result\tConnection ID",
    ] {
      text = "{heading}\n450\t1041\n\t1042\n120\t".replace("\t", divider.mark)
      expect read(text) == ["1041=450", "Caller 2=120"]
      expect problems(text) == ["3 has no speed in a column headed “Speed”"]
    }
  }

  expect read("Name\tSpeed\tID\nAna\t450\t1041\nBo\t\t1042") == ["Ana, 1041=450"]
  expect read("Speed (Mbps)\tName\n1.2\tRoom 12") == ["Room 12=1200"]
}

test "a row is reported if something after its speed isn't known to be a name or an id" {
  for text in [
    "Speed\tRef\n450\t1041", "Connection\tAge\n450\t67", "Speed\tRating\n450\t4",
    "Plan (Mbps),Measured\n50,12", "Name\tSpeed\tNotes\nAna\t450\tgood", "Speed,Name\n1,200,Ana",
  ] {
    expect read(text) == []
    expect problems(text) == ["2 has something after its speed that isn't headed “Name” or “ID”"]
  }
}

test "a note in a column with no heading costs only its own row, and is never the speed" {
  for divider in Divider.all {
    text = "Name\tSpeed\t\nAna\t450\t\nBo\t300\tcall back\nCy\t\t1042\nDee\t800\t".replace(
      "\t",
      divider.mark,
    )
    expect_callers(text, ["Ana=450", "Dee=800"], reported: [3, 4])
  }
}

test "no other number stands in for a speed that doesn't come last" {
  for text in [
    "Name\tSpeed\tAge\nAna\t\t67", "Speed\tID\nunknown\t1041", "Speed\tName\nRoom 12",
    "Speed\tID\n1041", "Speed ID\n450\t1041", "Name\tConnection ID\nAna\t1041",
    "Connection ID\tAge\tResult\n1041\t67",
  ] {
    expect_callers(text, [], reported: [2])
  }
}

test "“Download” is enough to make a heading" {
  expect read("Download,ID\n450,1041\n120,1042") == ["1041=450", "1042=120"]
  expect read("Name,Date,Download\nAna,2027-01-04,450\nAna,2027-01-05,120") == ["Ana=120"]
}

test "the speed stays last under a title, or beside a column that only hints at one" {
  expect read("Connection speeds\t\nAna\t450") == ["Ana=450"]
  expect read("Speeds by caller\nAna, 450") == ["Ana=450"]
  expect read("Name,Connection,Download\nAna,wifi,450") == ["Ana=450"]
  expect read("Connection ID,Result\n1041,450") == ["1041=450"]
}

test "a heading is found under a title, which is reported" {
  for title in [
    "Callers, January 2027",
    "Connection speeds",
    "Calls, by speed, in 2027",
    "Ana,300",
  ] {
    text = "{title}\nSpeed,ID\n450,1041\n120,1042"
    expect read(text) == ["1041=450", "1042=120"]
    expect problems(text) == ["1 is above the heading"]
    expect CallerList { text }.read().heading?.raw.line == 2
  }

  // A spreadsheet's title is one cell, even if it has a comma.
  expect read("Speeds, January\t\nRate\tID\n450\t1041") == ["1041=450"]
}

test "a heading with a name or an id and a speed may have digits" {
  expect read("Name,P10 speed (Mbps)\nAna,0.8") == ["Ana=800"]
  expect problems("Name,P10 speed (Mbps)\nAna,0.8") == []
}

test "a line with a speed in it isn't a heading" {
  expect read("Withheld number, 450 kbps\nBo, 300") == ["Withheld number=450", "Bo=300"]
  for speed in ["90000 bps", "1 Gbps", "2 MB/s", ">10 Mbps"] {
    text = "Withheld number, {speed}\nBo, 300"
    expect_callers(text, ["Bo=300"], reported: [1])
  }
}

test "a heading is only looked for in five lines, and not under one of several columns" {
  expect read("a\n\nb\nc\nd\nSpeed,ID\n450,1041") == ["1041=450"]
  expect read("a\nb\nc\nd\ne\nSpeed,ID\n450,1041") == ["450=1041"]
  expect read("Name,Speed\nAna,450\nName,Speed\nBo,300") == ["Ana=450", "Bo=300"]
  expect read("Customer,Speed\nAna,450\nName,Speed\nBo,300") == ["Ana=450", "Bo=300"]
  expect reported_lines("Callers, January 2027\nCustomer,Speed\nAna,450") == [1, 2]
}

test "a title, semicolons and a quoted line break are each dealt with in one paste" {
  text =
    "Exported 2027\nName,Notes,Speed\nAna,wifi; upstairs,100\nBo;x;0,5\nCy,\"a\nb\",400\nDee,ok,"
  expect CallerList { text }.read().heading?.raw.line == 2 and read(text) == ["Ana=100", "Cy=400"]
  expect problems(text)
    == ["1 is above the heading", "4 {two_dividers_reason}", "7 doesn't end with a speed"]
}

test "a second heading is reported, and its unit isn't used" {
  text = "Name,Speed (Mbps)\nAna,2\nName,Speed (kbps)\nBo,90"
  expect_callers(text, ["Ana=2000", "Bo=90000"], reported: [3])
}

test "a comma that may not divide the heading's columns is queried" {
  expect problems("ID, Speed\n1041,450\n1042, 90")
    == ["2 could be read two ways, so put a comma and a space after the name"]
}

test "a column that's blank on every line is ignored, even after a unit" {
  expect read("Ana, 1.2 Mbps,\nBo, 300,") == ["Ana=1200", "Bo=300"]
}

test "spare dividers and uneven lines lose no callers" {
  cases: List<(Text, Text)> = [
    ("Ana\t450\t\nBo\t300\t", "Ana=450 Bo=300"),
    ("300,\n450,\n800", "Caller 1=300 Caller 2=450 Caller 3=800"),
    ("Ana, 450\nBo, 1.2 Mbps\n780", "Ana=450 Bo=1200 Caller 3=780"),
    ("Ana, 450\t\n\tBo, 300", "Ana=450 Bo=300"),
    ("Speed\t\n450\t\n300", "Caller 1=450 Caller 2=300"),
    ("\tSpeed\n\t450\n\t1,200", "Caller 1=450 Caller 2=1200"),
    ("Name, Speed\nFox, Jo, 450\nBo, 300", "Fox, Jo=450 Bo=300"),
    ("Name\tSpeed\nAna\t450\n1.2 Mbps", "Ana=450 Caller 2=1200"),
    ("Name\tSpeed\tNotes\nAna\t450", "Ana=450"),
    (
      "100, 200,\n300, 400, 500",
      "Caller 1=100 Caller 2=200 Caller 3=300 Caller 4=400 Caller 5=500",
    ),
  ]

  for (text, callers) in cases {
    expect read(text).join(" ") == callers and problems(text) == []
  }
}

test "ids and speeds with only a comma between them need a heading" {
  for text in [
    "1041,450\n1042,1200\n1043,90", "101,450\n102,90\n103,1200", "1041,450\n1042,\n,120",
  ] {
    expect_callers(text, [], reported: [1, 2, 3])
  }

  expect read("1041,450") == [] and reported_lines("1041,450") == [1]
  expect problems("1041,450\n1042,")[1] == "2 doesn't end with a speed"
  expect read("ID,Speed\n1041,450\n1042,1200\n1043,90") == ["1041=450", "1042=1200", "1043=90"]
}

test "other lines are still read beside those that need a heading" {
  cases: List<(Text, Text)> = [
    ("1041,450\nAna, 1,200\n800\n1,5 Mbps", "Ana=1200 Caller 2=800 Caller 3=1500"),
    ("1041,450\n100 200 300", "Caller 1=100 Caller 2=200 Caller 3=300"),
    ("1041,450\nAna\t300\n\t1,200", "Ana=300 Caller 2=1200"),
  ]

  for (text, callers) in cases {
    expect read(text).join(" ") == callers and reported_lines(text) == [1]
  }
}

test "commas that have one likely meaning need no heading" {
  expect read("1,200\n2,500\n800") == ["Caller 1=1200", "Caller 2=2500", "Caller 3=800"]
  expect read("101,450") == ["Caller 1=101450"]
  expect read("Ana,300\n1041,450") == ["Ana=300", "1041=450"]
  expect read("Speed\n450,5") == ["Caller 1=450"]
  expect CallerList { text: "0,75\n1,5", unit: :mbps }.read().callers.map(it => it.speed)
    == [750, 1500]
}

test "a heading can give its unit as Mb/s or kb/s" {
  expect read("Name,Speed (Mb/s)\nAna,0.8\nBo,30\nCy,50") == ["Ana=800", "Bo=30000", "Cy=50000"]
  expect CallerList { text: "Name,Speed (kb/s)\nAna,450", unit: :mbps }.read().callers
    == [Caller { name: "Ana", speed: 450 }]
}

test "words that only end like a unit give a heading no unit" {
  for heading in ["Speed of climb/s", "Speed (Mb/session)", "Speed of orbit/s"] {
    reading = CallerList { text: "Name,{heading}\nAna,450" }.read()
    expect reading.heading?.stated_unit() is none
      and reading.callers.size == 1
      and reading.problems == []
  }
}

test "speeds under a heading in bps are rounded down to whole kbps" {
  for heading in ["Speed (bps)", "Speed (bit/s)", "bps", "speed_BPS"] {
    expect read("Name,{heading}\nAna,90000\nBo,450500\nCy,25000000\nDee,999\nEd,1.5 Mbps")
      == ["Ana=90", "Bo=450", "Cy=25000", "Dee=0", "Ed=1500"]
  }
}

test "commas mark thousands in a speed in bps, though it would be too fast in kbps" {
  expect read("Speed (bps)\n90,000\n25,000,000") == ["Caller 1=90", "Caller 2=25000"]
}

test "bps is only a unit in a heading, and a bit rate isn't in bps" {
  expect reported_lines("Ana, 90000 bps") == [1]
  expect read("Name,Bit rate\nAna,450") == ["Ana=450"]
  expect read("Name,Speed (Mbit/sec)\nAna,2") == ["Ana=2000"]
}

const convert = "is under a heading in Gbps or bytes, so convert the speeds to kbps or Mbps"

test "every row is reported if the speed's heading is in Gbps or bytes" {
  for unit in ["Gbps", "MB/s", "KBps"] {
    text = "Name,Speed ({unit})\nAna,90000\nBo,450500\nCy,25000000"
    expect read(text) == [] and problems(text) == ["2 {convert}", "3 {convert}", "4 {convert}"]
  }
}

test "another column's heading may be in Gbps or bytes" {
  expect read("Plan (Gbps),Speed\n1,450") == ["1=450"]
  expect read("Bytes sent,Rate\n1,450") == ["1=450"]
}

test "a heading in bytes isn't taken for bits" {
  for heading in ["Speed (MBps)", "Speed (KBps)", "Speed (MB/s)", "Speed (kB/s)"] {
    expect CallerList { text: "Name,{heading}\nAna,50" }.read().heading?.stated_unit() is none
  }
}

const two_readings = "has a speed whose comma or point could mark thousands or decimals, "
  + "so write it in whole kbps, as in “1250 kbps”"

test "a speed with two readings is reported" {
  for (text, callers) in [
    ("Name;Speed\nAna;1.200\nBo;450", "Bo=450"),
    ("Name;Speed (Mbps)\nAna;1,250\nBo;2", "Bo=2000"),
    ("Name;Speed (Mbps)\nAna;12,500\nBo;0.75", "Bo=750"),
    ("Name;Speed (bps)\nAna;90.000\nBo;450,000", "Bo=450"),
    ("Bo 450\nAna 1.200 kbps", "Bo=450"),
    ("Speed;Name\n1,250 Mbps;Ana\n450;Bo", "Bo=450"),
    ("300 400 500\n600 1.200", "Caller 1=300 Caller 2=400 Caller 3=500"),
  ] {
    expect read(text).join(" ") == callers and problems(text) == ["2 {two_readings}"]
  }
}

test "another row's speed can show that a mark is a decimal point" {
  expect read("Name;Speed\nAna;450.125\nBo;300.5") == ["Ana=450", "Bo=300"]
  expect read("Name;Speed (Mbps)\nAna;1,250\nBo;0,750") == ["Ana=1250", "Bo=750"]
  expect read("Name;Speed (Mbps)\nBo;0,750\nAna;12,500") == ["Bo=750", "Ana=12500"]
  expect read("Ana 450.125\nBo 1.5 Mbps") == ["Ana=450", "Bo=1500"]
}

test "nothing but another row's speed can" {
  for text in [
    "Name;Speed\nAna;1.200\n3.5;450", "Name;Speed\nAna;1.200\nBo;1.250 Mbps",
    "Name;Speed\nAna;1.200\nBo;300,5", "300 400 500\n1.200 300.5",
  ] {
    expect reported_lines(text) == [2]
  }

  expect reported_lines("Name;Speed\nAna;1.200\nBo;2.400") == [2, 3]
}

test "a comma in kbps and a point in Mbps have one reading" {
  expect read("Ana;1,200\nBo;300,5") == ["Ana=1200", "Bo=300"]
  expect read("Name;Speed (Mbps)\nAna;1.250") == ["Ana=1250"]
}

test "someone who's named twice is counted once, at their slowest" {
  text = "Ana, 900\nBo, 500\nANA, 300\nana, 600"
  expect read(text) == ["Ana=300", "Bo=500"]
  expect CallerList { text }.read().repeats == 2
  expect CallerList { text, merges_repeats: false }.read().callers.map(it => it.speed)
    == [900, 500, 300, 600]
}

test "a withheld name or id counts as blank" {
  expect read("Name,Speed\nWithheld,900\nwithheld,120\nWithheld,450\nAna,800\nAna,300")
    == ["Caller 1=900", "Caller 2=120", "Caller 3=450", "Ana=300"]
  expect read("Name,ID,Speed\n,1041,450\nUnknown,1041,300\nUnknown,N/A,120\nUnknown,N/A,800")
    == ["1041=300", "Caller 2=120", "Caller 3=800"]
  expect read("Anonymous, 450\nAnonymous, 300\nPrivate Ryan, 200\nPrivate Ryan, 100")
    == ["Caller 1=450", "Caller 2=300", "Private Ryan=100"]
}

test "a name of several cells is only blank if they're all withheld" {
  for heading in ["", "Name,Speed\n"] {
    expect read("{heading}Unknown,N/A,450\nUnknown,N/A,300\nPrivate,Jo,200\nPrivate,Jo,100")
      == ["Caller 1=450", "Caller 2=300", "Private, Jo=100"]
  }
}

test "a dash and “Total” are names like any other" {
  expect read("Name,Speed\n-,100\n-,900\nTotal,1000") == ["-=100", "Total=1000"]
}

test "a column that isn't a name or an id may say “Unknown”" {
  expect read("Connection,Speed\nUnknown,450\nUnknown,300") == ["Unknown=450", "Unknown=300"]
}

test "a date or a kind of connection doesn't make someone a new caller" {
  for text in [
    "Name,Date,Speed\nAna,2027-01-04,900\nAna,2027-01-05,120\nBo,2027-01-05,450\nAna,2027-01-06,800",
    "Date,Name,Speed\n2027-01-04,Ana,900\n2027-01-05,Ana,120\n2027-01-05,Bo,450\n2027-01-06,Ana,800",
  ] {
    expect read(text) == ["Ana=120", "Bo=450"]
  }

  expect read("ID\tConnection\tSpeed\n1041\t4G\t450\n1041\tWi-Fi\t1200\n1042\t4G\t300")
    == ["1041=450", "1042=300"]
}

test "a number in a name's or an id's column doesn't cast doubt on the speed" {
  for divider in Divider.all {
    log = "Date\tID\tSpeed\n2027-01-04\t1041\t450\n2027-01-05\t1041\t120\n2027-01-05\t1042\t900\t"
    expect read(log.replace("\t", divider.mark)) == ["1041=120", "1042=900"]
    expect read("Name\tID\tSpeed\nAna\t1041\t450".replace("\t", divider.mark)) == ["Ana, 1041=450"]
  }
}

test "a number in any other column does, and so does one in a row that's too wide" {
  for text in [
    "Name,Measured,Plan (Mbps)\nAna,12,50",
    "Name,Download speed,Top speed\nAna,900,200",
    "Name,ID,Speed\nAna,,1,200",
    "Name,ID,Speed\nAna,A7,1,200",
    "Name,ID,Speed\nAna,450,,7",
    "Name,ID,Age,Speed\nAna,1041,67,450",
    "\tSpeed\nAna\t1041\t450",
  ] {
    expect problems(text) == ["2 has more than one number that could be the speed"]
  }
}

test "a date isn't a name for a caller who has none" {
  expect read("Name,Date,Speed\n,2027-01-04,450\n,2027-01-04,300\nBo,2027-01-04,120")
    == ["Caller 1=450", "Caller 2=300", "Bo=120"]
}

test "rows are repeats only if each of their names and ids matches" {
  expect read(
    "First name,Last name,Date,Speed\nAna,Li,2027-01-04,450\nAna,Fox,2027-01-04,300\nana,li,2027-01-05,200"
  ) == ["Ana, Li=200", "Ana, Fox=300"]
  expect read("Call ID,Name,Speed\n1,Ana,450\n2,Ana,300") == ["1, Ana=450", "2, Ana=300"]
  expect read("First name,Last name,Speed\nLee,,450\n,Lee,300") == ["Lee=450", "Lee=300"]
  expect read("Name,Speed,ID\nAna,450\nAna,300,") == ["Ana=300"]
}

test "a heading is a name or an id even with no space before that" {
  for heading in ["Username", "CallerID", "UserId", "PhoneNumber"] {
    expect read("{heading},Speed\nana,100\nana,900\nana,800") == ["ana=100"]
  }

  expect read("Name,Surname,Download,Upload\nAna,Li,900,100\nAna,Fox,900,800")
    == ["Ana, Li=100", "Ana, Fox=800"]
}

test "a joined “ID” has to follow a small letter" {
  expect read("Name,Paid,SSID,Speed\nAna,yes,home,100\nAna,no,work,900") == ["Ana=100"]
}

test "a wide row is reported if its name can't be told from another column" {
  for heading in ["Name, Date, Speed", "Date, Name, Speed", "Name, , Speed"] {
    expect problems("{heading}\nFox, Jo, 2027-01-04, 450\nBo, 2027-01-04, 300")
      == ["2 has more columns than the heading, so its name isn't clear"]
  }

  expect read("Name, Date, Speed\nFox, Jo, 2027-01-04, 450\nBo, 2027-01-04, 300") == ["Bo=300"]
  expect read("Name,Date,Speed\nBo,2027-01-04,300,,") == ["Bo=300"]
}

test "under only names and a speed, all that's before a wide row's speed is its name" {
  expect read("Name, Speed\nFox, Jo, 450\nFox, Al, 300") == ["Fox, Jo=450", "Fox, Al=300"]
  text = "Name,Speed\nFox,Jo,450\n\"Fox, Jo\",300\nFox,,Jo,400\nFox,Jo,,200"
  expect_callers(text, ["Fox, Jo=200"], reported: [4])
  expect read("ID,Name,Speed\n7,Fox,Jo,450\n7,Fox,Al,200\n7,\"Fox, Jo\",300")
    == ["7, Fox, Jo=300", "7, Fox, Al=200"]
}

test "a row with no divider is only counted if it's just a speed, whatever the heading's columns" {
  for (text, callers) in [
    ("Date,Name,Speed\n2027-01-04,Ana,450\nAna 300\n780 kbps", "Ana=450 Caller 2=780"),
    ("Name,ID,Speed\nAna,,450\nAna 300\nAna,A7,200", "Ana=450 Ana, A7=200"),
    ("Speed,Name\n450,Ana\nAna 300\n780 kbps", "Ana=450 Caller 2=780"),
  ] {
    expect read(text).join(" ") == callers and reported_lines(text) == [3]
  }
}

test "a row that's blank in the speed's column, or has no divider, is reported" {
  text = "Name,Speed\nBo,,1042\nCaller 1043\nFox, Jo, 450\n780 kbps"
  expect read(text) == ["Fox, Jo=450", "Caller 2=780"]
  expect problems(text) == [
    "2 has no speed in a column headed “Speed”",
    "3 has nothing to divide it into the heading's columns",
  ]

  expect reported_lines("Name,Date,Speed\nAna 2027-01-04 450") == [2]
  expect reported_lines("Customer,Speed\nBo,,1042\nAna 450 kbps") == [2, 3]
}

test "a blank cell is seen between two commas, though the line's other commas have spaces" {
  expect reported_lines("Name,Speed\nBo,, 1042") == [2]
  expect read(",, 450\n,, 300\nWithheld,, 200") == ["Caller 1=450", "Caller 2=300", "Caller 3=200"]
}

test "a row needs no divider unless the heading has several columns" {
  for title in ["", "Connection speeds\n", "\tSpeed\n"] {
    expect read("{title}Ana 450") == ["Ana=450"]
  }
}

test "a call's minutes still cast doubt on its speed" {
  expect problems("Name,Minutes,Speed\nAna,12,450\nWithheld,12,450") == [
    "2 has more than one number that could be the speed",
    "3 has more than one number that could be the speed",
  ]
}

test "under a heading with no name or id, each row is a caller of its own" {
  expect read("Connection,Speed\n4G,450\n4G,300\nWi-Fi,1200") == ["4G=450", "4G=300", "Wi-Fi=1200"]
  expect read("Customer,Speed\nAna,450\nAna,300") == ["Ana=450", "Ana=300"]
  text = "Customer,Speed\nFox,Jo,450\nFox,Jo,300\nAna 200\nAna 100"
  expect_callers(text, ["Fox, Jo=450", "Fox, Jo=300"], reported: [4, 5])
}

test "with no heading, or only a title, all that's before the speed is the name" {
  for title in ["", "Connection speeds\n", "Connection speeds,\n", ",Speed\n"] {
    expect read("{title}Ana,450\nAna,300") == ["Ana=300"]
    expect read("{title}Ana,2027-01-04,450\nAna,2027-01-05,300")
      == ["Ana, 2027-01-04=450", "Ana, 2027-01-05=300"]
  }
}

test "no line goes missing" (lines: List<Text>) {
  text = (["Ana, 300"] + lines).join("\n")
  reading = CallerList { text }.read()
  rows = rows_of(text, _ => none).filter(raw => reading.heading?.raw != raw)
  expect reading.callers.size + reading.repeats + reading.problems.size == rows.size
}

// The next test draws a table of callers, writes it out, and expects to get the same table back.
table Name | cell: Str {
  blank    | ""
  word     | "Ana"
  short_id | "17"
  long_id  | "1042"
  room     | "Room 12"
}

type Kbps = Int where 0 <= it <= 50_000
data Record { name: Name, age: u8?, speed: Kbps?, is_cut_short: Bool }
data Layout { divider: Divider, has_heading: Bool, has_ages: Bool, has_spare_column: Bool }

fn write_row(layout: Layout, name: Str, age: Str, speed: Str, is_cut_short: Bool = false) -> Text {
  var cells: List<Text> = if layout.has_ages { [name, age, speed] } else { [name, speed] }
  if layout.has_spare_column { cells.push("") }
  while is_cut_short and cells.last() == "" { _ = cells.pop() }
  cells.join(layout.divider.mark)
}

test "each row of a table gives the speed in its last column, or is reported" (
  layout: Layout,
  records: List<Record>,
) {
  var lines = List<Text>(), callers: List<Text> = ["Zed=500"], reported = List<Int>()
  if layout.has_heading { lines.push(write_row(layout, "Name", "Age", "Speed")) }
  lines.push(write_row(layout, "Zed", "", "500"))

  for record in records {
    name = record.name.cell
    age = if layout.has_ages { record.age.map(it => "{it}") else "" } else { "" }
    speed = record.speed.map(it => "{it}") else ""
    if "{name}{age}{speed}".is_empty() { continue }

    // Only a heading shows that a row is short, and "Room 12" alone is a name and a speed.
    can_be_short = not speed.is_empty() or (layout.has_heading and record.name != :room)
    lines.push(
      write_row(layout, name, age, speed, is_cut_short: record.is_cut_short and can_be_short)
    )

    if speed.is_empty() or not (name.is_empty() or age.is_empty()) {
      reported.push(lines.size)  // It has no speed, or two numbers after its name.
    } else if name.is_empty() and (age.is_empty() or layout.has_heading) {
      callers.push("Caller {callers.size + 1}={speed}")
    } else {
      callers.push("{name}{age}={speed}")
    }
  }

  reading = CallerList { text: lines.join("\n"), merges_repeats: false }.read()
  expect reading.callers.map(caller => "{caller.name}={caller.speed}") == callers
  expect reading.problems.map(problem => problem.line) == reported
}

table Column | title: Str {
  name       | "Name"
  id         | "ID"
  speed      | "Speed"
}

const orders: List<List<Column>> = [
  [:speed, :id], [:speed, :name], [:id, :speed], [:speed, :name, :id], [:speed, :id, :name],
  [:name, :speed, :id], [:id, :speed, :name], [:id, :name, :speed], [:name, :id, :speed],
]

// Ids are beyond any speed that's drawn, so one that's taken for a speed can't go unnoticed.
test "in any order of columns, each row gives its own speed, or is reported" (
  divider: Divider,
  speeds: List<Kbps?>,
) {
  for order in orders {
    var lines: List<Text> = [order.map(column => column.title).join(divider.mark)]
    var reported = List<Int>()
    for at, speed in speeds {
      cells = order.map(column => match column {
        :name => "Room {at}"
        :id => "{60_000 + at}"
        :speed => speed.map(it => "{it}") else ""
      })

      lines.push(cells.join(divider.mark))
      if speed is none { reported.push(lines.size) }
    }

    text = lines.join("\n")
    expect CallerList { text }.read().callers.map(it => it.speed)
      == speeds.filter_map(speed => speed.map(it => Int(it)))
    expect reported_lines(text) == reported
  }
}

// Each of these has something that could change how other lines are divided or read.
table Preamble | line: Str {
  dated        | "Callers, January 2027"
  speeds       | "Connection speeds"
  wide         | "Report;1;of;3;pages"
  tight        | "Week 1,2027"
  tabbed       | "Exported\t2027-01-09"
  number       | "300.5"
}

type Preambles = List<Preamble> where it.size <= 4

table Cell | text: Str {
  blank    | ""
  word     | "Ana"
  whole    | "450"
  grouped  | "1,200"
  doubtful | "1.200"
}

test "the lines above a heading are reported, and change nothing below it" (
  preambles: Preambles,
  dividers: (Divider, Divider),
  rows: List<List<Cell>>,
) {
  body = rows.map(cells => cells.map(it => Text(it.text)).join(dividers.1.mark))
  for order in orders {
    heading = order.map(column => column.title).join(dividers.0.mark)
    plain = CallerList { text: ([heading] + body).join("\n") }.read()
    for speed_title in ["Speed", "P10 speed"] {
      lines = preambles.map(it => Text(it.line)) + [heading.replace("Speed", speed_title)] + body
      text = lines.join("\n")
      expect CallerList { text }.read().callers == plain.callers
      expect reported_lines(text)
        == List.filled_by(preambles.size, at => at + 1)
          + plain.problems.map(problem => problem.line + preambles.size)
    }
  }
}

test "under a heading of several columns, a row with no speed in its column is never counted" (
  divider: Divider,
  cells: List<Cell>,
) {
  for order in orders {
    heading = order.map(column => column.title).join(divider.mark)
    row = order.map(column => Text(if column == :speed { "" } else { "Bo" }))
      + cells.map(cell => Text(cell.text))
      + ["1042"]
    for line in [row.join(divider.mark), row.join(" ").replace(",", "")] {
      expect read("{heading}\n{line}") == [] and reported_lines("{heading}\n{line}") == [2]
    }
  }
}

// The next test draws a log with a row for each call. It has few names, so that they often recur.
table Word  | cell: Str | is_withheld: Bool {
  blank     | ""        | false
  ana       | "Ana"     | false
  shouted   | "ANA"     | false
  li        | "Li"      | false
  both      | "Ana,Li"  | false
  unknown   | "Unknown" | true
  not_given | "n/a"     | true
}

table Detail | title: Str   | is_label: Bool {
  name       | "Last name"  | true
  id         | "Call ID"    | true
  date       | "Date"       | false
  connection | "Connection" | false
  untitled   | ""           | false
}

data Call { words: (Word, Word, Word, Word), speed: Kbps }
data Log { divider: Divider, before_speed: (Detail, Detail?, Detail?), has_caller_last: Bool }

fn Log.details(self) -> List<Detail> {
  [some(@before_speed.0), @before_speed.1, @before_speed.2].filter_map(detail => detail)
}

fn Log.line(self, cells: [Text], speed: Str, caller: Str) -> Text {
  var row = cells[..@details().size] + [Text(speed)]
  if @has_caller_last { row.push(caller) }
  row
    .map(cell => if @divider == :comma and cell.has(',') { "\"{cell}\"" } else { cell })
    .join(@divider.mark)
}

test "a log's names and ids alone say who each caller is" (log: Log, calls: List<Call>) {
  details = log.details()
  has_labels = log.has_caller_last or details.any(it => it.is_label)
  if not has_labels and details.all(it => it == :untitled) { return }  // "Speed" is only a title.

  var lines: List<Text> = [log.line(details.map(it => Text(it.title)), "Speed", "Caller")]
  var callers = List<Caller>(), seen = List<List<Text>>()
  for call in calls {
    (a, b, c, d) = call.words
    cells = [a, b, c, d].map(word => Text(word.cell))
    lines.push(log.line(cells, "{call.speed}", cells[3]))

    given = [a, b, c, d].map(word => Text(if word.is_withheld { "" } else { word.cell }))
    var labels = List<Text>()
    for at, detail in details {
      if detail.is_label { labels.push(given[at]) }
    }

    if log.has_caller_last { labels.push(given[3]) }
    parts = if has_labels { labels[..] } else { cells[..details.size] }
    name = parts.filter(part => part != "").join(", ")
    who = labels.map(label => label.lower_ascii())
    if has_labels and name != "" and seen.find(who) is some(at) {
      callers[at].speed = min(callers[at].speed, call.speed)
    } else {
      shown = if name == "" { "Caller {callers.size + 1}" } else { name }
      callers.push(Caller { name: shown, speed: call.speed })
      seen.push(who)
    }
  }

  reading = CallerList { text: lines.join("\n") }.read()
  expect reading.callers == callers and reading.problems == []
  expect reading.repeats == calls.size - callers.size
}

test "each word for a withheld name, in any capitals, reads as a blank one does" (
  divider: Divider,
  capitals: [Bool; 11],
) {
  for word in ["withheld", "unknown", "anonymous", "private", "unavailable", "n/a"] {
    for layout in ["?\t450\n?\t300", "Name\tSpeed\n?\t450\n?\t300", "Speed\tID\n450\t?\n300\t?"] {
      text = layout.replace("\t", divider.mark).replace("?", capitalized(word, capitals))
      expect read(text) == ["Caller 1=450", "Caller 2=300"]
    }
  }
}

fn capitalized(word: Str, capitals: [Bool]) -> Text {
  List
    .filled_by(word.size, at => {
      letter = word[at..at + 1]
      if capitals[at] { letter.upper_ascii() } else { Text(letter) }
    })
    .join("")
}

// The next test draws a column's heading from two words, in any capitals, and sees what it does.
const first_words: List<Text> = ["sur", "caller", "pa", "test"]
const last_words: List<Text> = ["name", "number", "id", "date", "names", "idea"]

test "a column tells callers apart just if its heading ends in a name, a number or an id" (
  first_capitals: [Bool; 6],
  last_capitals: [Bool; 6],
) {
  for first in first_words.map(word => capitalized(word, first_capitals)) {
    for last in last_words.map(word => capitalized(word, last_capitals)) {
      for gap in ["", " ", "_"] {
        is_clear_id = gap != "" or (last is "ID" | "Id" and first.bytes.last() is some('a'..='z'))
        is_label = match last.lower_ascii() {
          "name" | "number" => true
          "id" => is_clear_id
          else => false
        }

        expect read("Name,{first}{gap}{last},Speed\nAna,a,900\nAna,b,300\nAna,a,100")
          == if is_label { ["Ana, a=100", "Ana, b=300"] } else { ["Ana=100"] }
      }
    }
  }
}

// A pair could also be one speed, with its thousands marked, only if both halves are this size.
type Thousands = Int where 1 <= it <= 999
type Hundreds = Int where 100 <= it <= 999
type Pair = like_one_speed(Thousands, Hundreds) | anything(u16, Kbps)

test "pairs of numbers are all single speeds, or else all need a heading" (
  first: Pair,
  others: List<Pair>,
) {
  pairs = ([first] + others).map(pair => match pair {
    :like_one_speed(id, speed) => (Int(id), Int(speed))
    :anything(id, speed) => (Int(id), Int(speed))
  })

  text = pairs.map(((id, speed)) => "{id},{speed}").join("\n")
  speeds = CallerList { text }.read().callers.map(caller => caller.speed)
  if pairs.all(((id, speed)) => 1 <= id <= 999 and 100 <= speed <= 999) {
    expect speeds == pairs.map(((id, speed)) => id * 1000 + speed) and reported_lines(text) == []
  } else {
    expect speeds == [] and reported_lines(text) == List.filled_by(pairs.size, at => at + 1)
  }

  headed = CallerList { text: "ID,Speed\n{text}", merges_repeats: false }.read()
  expect headed.callers == pairs.map(((id, speed)) => Caller { name: "{id}", speed })
}

test "a unit means the same in the speed's heading as it does after a number" {
  // A lone "k" or "m" is too short to be told from the rest of a heading.
  for (spelling, _) in spellings.filter(it => it.0.size > 1) {
    for unit in [spelling, spelling[..1].upper_ascii() + spelling[1..]] {
      expected = CallerList { text: "Ana, 12.5 {unit}" }.read().callers
      expect expected.size == 1
      for heading in [
        "Name,Speed ({unit})",
        "Name,speed_{unit}",
        "Name,{unit}",
        "Plan (Mbps),Speed ({unit})",
        "Plan (kb/s),Speed ({unit})",
      ] {
        for chosen in [Unit.kbps, :mbps] {
          reading = CallerList { text: "{heading}\nAna,12.5", unit: chosen }.read()
          expect reading.callers == expected and reading.problems == []
        }
      }
    }
  }
}

// The next test draws speeds with a mark in them. `digits` is how many follow it.
type Whole = Int where 0 <= it <= 2000
type Thousandths = Int where 0 <= it <= 999
type Digits = Int where 1 <= it <= 4
data Marked { whole: Whole, is_comma: Bool, part: Thousandths, digits: Digits, own_unit: Unit? }

fn Marked.fraction(self) -> Text { "{@part.zero_pad(3)}0".first_bytes(@digits) }

fn Marked.could_mark_thousands(self) -> Bool { 1 <= @whole <= 999 and @digits == 3 }

test "a mark is only read as a decimal point if that's usual, or is shown by another row" (
  usual: Unit,
  speeds: List<Marked>,
) {
  var lines: List<Text> = ["Name;Speed ({usual.label})"]
  var expected = List<Int>(), reported = List<Int>()
  for speed in speeds {
    own_unit = if speed.own_unit == :bps { none } else { speed.own_unit }
    mark = if speed.is_comma { "," } else { "." }
    lines.push("v1.5,2;{speed.whole}{mark}{speed.fraction()}{own_unit?.label else ""}")

    unit = own_unit else usual
    bits = match unit {
      :bps => 1
      :kbps => 1000
      :mbps => 1_000_000
    }

    fraction = speed.fraction().pad_end(4, fill: '0').to_int() else panic("it's digits")
    as_decimal = (speed.whole * 10_000 + fraction) * bits / 10_000_000
    is_shown = speeds.any(it => it.is_comma == speed.is_comma and not it.could_mark_thousands())
    if not speed.could_mark_thousands() or (unit == :mbps and not speed.is_comma) {
      expected.push(as_decimal)
    } else if unit != :mbps and speed.is_comma {
      expected.push((speed.whole * 1000 + speed.part) * bits / 1000)
    } else if is_shown {
      expected.push(as_decimal)
    } else {
      reported.push(lines.size)
    }
  }

  reading = CallerList { text: lines.join("\n"), merges_repeats: false }.read()
  expect reading.callers.map(caller => caller.speed) == expected
  expect reading.problems.map(problem => problem.line) == reported
}

// Each unit has the bits a second that it stands for, or none if it has to be converted by hand.
const heading_units: List<(Text, Int?)> = [
  ("bps", 1), ("bit/s", 1), ("b/s", 1), ("kbps", 1000), ("kbit/s", 1000), ("Mbps", 1_000_000),
  ("Gbps", none), ("gbps", none), ("Gbit/s", none), ("Gb/s", none), ("Gbit", none), ("Bps", none),
  ("B/s", none), ("kB/s", none), ("KiB/s", none), ("MBps", none), ("MB/sec", none), ("GB/s", none),
  ("bytes/s", none), ("Mbyte/s", none), ("kilobytes per second", none),
]

test "a speed is read in its heading's unit or is reported, whichever unit was chosen" (
  divider: Divider,
  numbers: List<u32>,
) {
  lines = numbers.map(number => "Ana\t{number}").join("\n")
  for (unit, bits) in heading_units {
    expected = numbers.filter_map(number => bits.map(it => it * number / 1000))
    speeds = expected.filter(kbps => kbps <= 10_000_000)
    for heading in ["Name\tSpeed ({unit})", "Name\t{unit}", "Plan (Mbps)\tSpeed in {unit}"] {
      text = "{heading}\n{lines}".replace("\t", divider.mark)
      for chosen in [Unit.kbps, :mbps] {
        reading = CallerList { text, unit: chosen, merges_repeats: false }.read()
        expect reading.callers.map(caller => caller.speed) == speeds
        expect reading.problems.size == numbers.size - speeds.size
      }
    }
  }
}

test "however it's capitalized, a heading gives a unit just if it's one after a number" (
  capitals: [Bool; 6],
) {
  for (spelling, unit) in spellings.filter(it => it.0.size > 1) {
    written = capitalized(spelling, capitals)
    is_unit = read("Ana, 12 {written}").size == 1
    expect CallerList { text: "Name,Speed ({written})" }.read().heading?.stated_unit()
      == if is_unit { some(unit) } else { none }
  }
}

test "a line with no divider gives its one speed, and is reported if it ends with two" (
  first: Kbps,
  second: Kbps,
) {
  units: List<Text> = [""] + spellings.flat_map(it => [it.0, " {it.0}"])
  for unit in units {
    one = "Ana Li {first % 10_000}{unit}"
    expect CallerList { text: one }.read().callers.map(caller => caller.name) == ["Ana Li"]
    for other in ["", "k", " kbps"] { expect reported_lines("{one} {second}{other}") == [1] }
  }
}
