import ./helpers { problems, read, reported_lines }

test "a blank cell keeps its place, with or without a space in it" (cells: List<(Bool, Bool)>) {
  var line = "Ana, Li", expected: List<Text> = ["Ana", "Li"]
  for (is_blank, has_space) in cells {
    line.add(if not is_blank { ", 1,200" } else if has_space { ", " } else { "," })
    expected.push(if is_blank { "" } else { "1,200" })
  }

  expect columns_of(line, false, :usual) == expected
}

test "a column that's blank on every line is ignored, even after a unit" {
  expect read("Ana, 1.2 Mbps,\nBo, 300,") == ["Ana=1200", "Bo=300"]
}

test "spare dividers and uneven lines lose no callers" {
  cases: List<(Text, Text)> = [
    ("Ana\t450\t\nBo\t300\t", "Ana=450 Bo=300"),
    ("300,\n450,\n800", "Caller 1=300 Caller 2=450 Caller 3=800"),
    ("Ana, 450\nBo, 1.2 Mbps\n780", "Ana=450 Bo=1200 Caller 3=780"),
    ("Ana, 450\t\n\tBo, 300", "Ana=450 Bo=300"),
    ("Speed\t\n450\t\n300", "Caller 1=450 Caller 2=300"),
    ("\tSpeed\n\t450\n\t1,200", "Caller 1=450 Caller 2=1200"),
    ("Name, Speed\nFox, Jo, 450\nBo, 300", "Fox, Jo=450 Bo=300"),
    ("Name\tSpeed\nAna\t450\n1.2 Mbps", "Ana=450 Caller 2=1200"),
    ("Name\tSpeed\tNotes\nAna\t450", "Ana=450"),
    (
      "100, 200,\n300, 400, 500",
      "Caller 1=100 Caller 2=200 Caller 3=300 Caller 4=400 Caller 5=500",
    ),
  ]

  for (text, callers) in cases {
    expect read(text).join(" ") == callers and problems(text) == []
  }
}

test "a blank cell is seen between two commas, though the line's other commas have spaces" {
  expect reported_lines("Name,Speed\nBo,, 1042") == [2]
  expect read(",, 450\n,, 300\nWithheld,, 200") == ["Caller 1=450", "Caller 2=300", "Caller 3=200"]
}
