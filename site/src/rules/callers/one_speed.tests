// Pastes with no names: lists of speeds, and pairs of numbers that could be ids and speeds.
import ../callers { CallerList }
import ../paste/helpers { Kbps, expect_callers, problems, read, reported_lines }
import ./headcount { Caller }

test "speeds need no names, and equal ones are different callers" {
  for text in ["300\n300\n1,200", "300, 300, 1200", "300,300,1200", "300 300 1200"] {
    expect read(text) == ["Caller 1=300", "Caller 2=300", "Caller 3=1200"]
  }
}

test "a list of speeds can run over several lines" {
  expect read("100, 200, 300,\n400, 500").size == 5
}

test "a row of only dividers is reported in a list of speeds, as it is anywhere else" {
  for row in [",", ";;", ", ,", `""`] {
    expect reported_lines("100, 200, 300\n{row}\n400") == [2] and reported_lines(row) == [1]
    expect read("100, 200, 300\n{row}\n400").size == 4
  }
}

test "two columns of numbers are ids and speeds" {
  expect read("17\t450\n18\t900") == ["17=450", "18=900"]
  expect read("id,speed\n17,450\n18,900") == ["17=450", "18=900"]
  expect read("id,speed\n17,450") == ["17=450"]
  expect read("17\t450\n18\t900\n300") == ["17=450", "18=900", "Caller 3=300"]
}

test "ids and speeds with only a comma between them need a heading" {
  for text in [
    "1041,450\n1042,1200\n1043,90", "101,450\n102,90\n103,1200", "1041,450\n1042,\n,120",
  ] {
    expect_callers(text, [], reported: [1, 2, 3])
  }

  expect read("1041,450") == [] and reported_lines("1041,450") == [1]
  expect problems("1041,450\n1042,")[1] == "2 doesn't end with a speed"
  expect read("ID,Speed\n1041,450\n1042,1200\n1043,90") == ["1041=450", "1042=1200", "1043=90"]
}

test "other lines are still read beside those that need a heading" {
  cases: List<(Text, Text)> = [
    ("1041,450\nAna, 1,200\n800\n1,5 Mbps", "Ana=1200 Caller 2=800 Caller 3=1500"),
    ("1041,450\n100 200 300", "Caller 1=100 Caller 2=200 Caller 3=300"),
    ("1041,450\nAna\t300\n\t1,200", "Ana=300 Caller 2=1200"),
  ]

  for (text, callers) in cases {
    expect read(text).join(" ") == callers and reported_lines(text) == [1]
  }
}

test "commas that have one likely meaning need no heading" {
  expect read("1,200\n2,500\n800") == ["Caller 1=1200", "Caller 2=2500", "Caller 3=800"]
  expect read("101,450") == ["Caller 1=101450"]
  expect read("Ana,300\n1041,450") == ["Ana=300", "1041=450"]
  expect read("Speed\n450,5") == ["Caller 1=450"]
  expect CallerList { text: "0,75\n1,5", unit: :mbps }.read().callers.map(it => it.speed)
    == [750, 1500]
}

// A pair could also be one speed, with its thousands marked, only if both halves are this size.
type Thousands = Int where 1 <= it <= 999
type Hundreds = Int where 100 <= it <= 999
type Pair = like_one_speed(Thousands, Hundreds) | anything(u16, Kbps)

test "pairs of numbers are all single speeds, or else all need a heading" (
  first: Pair,
  others: List<Pair>,
) {
  pairs = ([first] + others).map(pair => match pair {
    :like_one_speed(id, speed) => (Int(id), Int(speed))
    :anything(id, speed) => (Int(id), Int(speed))
  })

  text = pairs.map(((id, speed)) => "{id},{speed}").join("\n")
  speeds = CallerList { text }.read().callers.map(caller => caller.speed)
  if pairs.all(((id, speed)) => 1 <= id <= 999 and 100 <= speed <= 999) {
    expect speeds == pairs.map(((id, speed)) => id * 1000 + speed) and reported_lines(text) == []
  } else {
    expect speeds == [] and reported_lines(text) == List.filled_by(pairs.size, at => at + 1)
  }

  headed = CallerList { text: "ID,Speed\n{text}", merges_repeats: false }.read()
  expect headed.callers == pairs.map(((id, speed)) => Caller { name: "{id}", speed })
}
