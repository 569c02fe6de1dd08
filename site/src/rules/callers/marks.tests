// Speeds whose comma or point could be read two ways.
import ../callers { CallerList }
import ../paste/helpers { problems, read, reported_lines }

const two_readings = "has a speed whose comma or point could mark thousands or decimals, "
  + "so write it in whole kbps, as in “1250 kbps”"

test "a speed with two readings is reported" {
  for (text, callers) in [
    ("Name;Speed\nAna;1.200\nBo;450", "Bo=450"),
    ("Name;Speed (Mbps)\nAna;1,250\nBo;2", "Bo=2000"),
    ("Name;Speed (Mbps)\nAna;12,500\nBo;0.75", "Bo=750"),
    ("Name;Speed (bps)\nAna;90.000\nBo;450,000", "Bo=450"),
    ("Bo 450\nAna 1.200 kbps", "Bo=450"),
    ("Speed;Name\n1,250 Mbps;Ana\n450;Bo", "Bo=450"),
    ("300 400 500\n600 1.200", "Caller 1=300 Caller 2=400 Caller 3=500"),
  ] {
    expect read(text).join(" ") == callers and problems(text) == ["2 {two_readings}"]
  }
}

test "another row's speed can show that a mark is a decimal point" {
  expect read("Name;Speed\nAna;450.125\nBo;300.5") == ["Ana=450", "Bo=300"]
  expect read("Name;Speed (Mbps)\nAna;1,250\nBo;0,750") == ["Ana=1250", "Bo=750"]
  expect read("Name;Speed (Mbps)\nBo;0,750\nAna;12,500") == ["Bo=750", "Ana=12500"]
  expect read("Ana 450.125\nBo 1.5 Mbps") == ["Ana=450", "Bo=1500"]
}

test "nothing but another row's speed can" {
  for text in [
    "Name;Speed\nAna;1.200\n3.5;450", "Name;Speed\nAna;1.200\nBo;1.250 Mbps",
    "Name;Speed\nAna;1.200\nBo;300,5", "300 400 500\n1.200 300.5",
  ] {
    expect reported_lines(text) == [2]
  }

  expect reported_lines("Name;Speed\nAna;1.200\nBo;2.400") == [2, 3]
}

test "a comma in kbps and a point in Mbps have one reading" {
  expect read("Ana;1,200\nBo;300,5") == ["Ana=1200", "Bo=300"]
  expect read("Name;Speed (Mbps)\nAna;1.250") == ["Ana=1250"]
}

// The next test draws speeds with a mark in them. `digits` is how many follow it.
type Whole = Int where 0 <= it <= 2000
type Thousandths = Int where 0 <= it <= 999
type Digits = Int where 1 <= it <= 4
data Marked { whole: Whole, is_comma: Bool, part: Thousandths, digits: Digits, own_unit: Unit? }

fn Marked.fraction(self) -> Text { "{@part.zero_pad(3)}0".first_bytes(@digits) }

fn Marked.could_mark_thousands(self) -> Bool { 1 <= @whole <= 999 and @digits == 3 }

test "a mark is only read as a decimal point if that's usual, or is shown by another row" (
  usual: Unit,
  speeds: List<Marked>,
) {
  var lines: List<Text> = ["Name;Speed ({usual.label})"]
  var expected = List<Int>(), reported = List<Int>()
  for speed in speeds {
    own_unit = if speed.own_unit == :bps { none } else { speed.own_unit }
    mark = if speed.is_comma { "," } else { "." }
    lines.push("v1.5,2;{speed.whole}{mark}{speed.fraction()}{own_unit?.label else ""}")

    unit = own_unit else usual
    bits = match unit {
      :bps => 1
      :kbps => 1000
      :mbps => 1_000_000
    }

    fraction = speed.fraction().pad_end(4, fill: '0').to_int() else panic("it's digits")
    as_decimal = (speed.whole * 10_000 + fraction) * bits / 10_000_000
    is_shown = speeds.any(it => it.is_comma == speed.is_comma and not it.could_mark_thousands())
    if not speed.could_mark_thousands() or (unit == :mbps and not speed.is_comma) {
      expected.push(as_decimal)
    } else if unit != :mbps and speed.is_comma {
      expected.push((speed.whole * 1000 + speed.part) * bits / 1000)
    } else if is_shown {
      expected.push(as_decimal)
    } else {
      reported.push(lines.size)
    }
  }

  reading = CallerList { text: lines.join("\n"), merges_repeats: false }.read()
  expect reading.callers.map(caller => caller.speed) == expected
  expect reading.problems.map(problem => problem.line) == reported
}
