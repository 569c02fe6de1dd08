// The unit that a heading gives its speeds.
import ../callers { CallerList }
import ../paste/helpers { Divider, capitalized, problems, read, reported_lines }
import ../paste/numbers { spellings }
import ./headcount { Caller }

const convert = "is under a heading in Gbps or bytes, so convert the speeds to kbps or Mbps"

test "a heading can give its unit as Mb/s or kb/s" {
  expect read("Name,Speed (Mb/s)\nAna,0.8\nBo,30\nCy,50") == ["Ana=800", "Bo=30000", "Cy=50000"]
  expect CallerList { text: "Name,Speed (kb/s)\nAna,450", unit: :mbps }.read().callers
    == [Caller { name: "Ana", speed: 450 }]
}

test "words that only end like a unit give a heading no unit" {
  for heading in ["Speed of climb/s", "Speed (Mb/session)", "Speed of orbit/s"] {
    reading = CallerList { text: "Name,{heading}\nAna,450" }.read()
    expect reading.heading?.stated_unit() is none
      and reading.callers.size == 1
      and reading.problems == []
  }
}

test "speeds under a heading in bps are rounded down to whole kbps" {
  for heading in ["Speed (bps)", "Speed (bit/s)", "bps", "speed_BPS"] {
    expect read("Name,{heading}\nAna,90000\nBo,450500\nCy,25000000\nDee,999\nEd,1.5 Mbps")
      == ["Ana=90", "Bo=450", "Cy=25000", "Dee=0", "Ed=1500"]
  }
}

test "commas mark thousands in a speed in bps, though it would be too fast in kbps" {
  expect read("Speed (bps)\n90,000\n25,000,000") == ["Caller 1=90", "Caller 2=25000"]
}

test "bps is only a unit in a heading, and a bit rate isn't in bps" {
  expect reported_lines("Ana, 90000 bps") == [1]
  expect read("Name,Bit rate\nAna,450") == ["Ana=450"]
  expect read("Name,Speed (Mbit/sec)\nAna,2") == ["Ana=2000"]
}

test "every row is reported if the speed's heading is in Gbps or bytes" {
  for unit in ["Gbps", "MB/s", "KBps"] {
    text = "Name,Speed ({unit})\nAna,90000\nBo,450500\nCy,25000000"
    expect read(text) == [] and problems(text) == ["2 {convert}", "3 {convert}", "4 {convert}"]
  }
}

test "another column's heading may be in Gbps or bytes" {
  expect read("Plan (Gbps),Speed\n1,450") == ["1=450"]
  expect read("Bytes sent,Rate\n1,450") == ["1=450"]
}

test "a heading in bytes isn't taken for bits" {
  for heading in ["Speed (MBps)", "Speed (KBps)", "Speed (MB/s)", "Speed (kB/s)"] {
    expect CallerList { text: "Name,{heading}\nAna,50" }.read().heading?.stated_unit() is none
  }
}

test "a unit means the same in the speed's heading as it does after a number" {
  // A lone "k" or "m" is too short to be told from the rest of a heading.
  for (spelling, _) in spellings.filter(it => it.0.size > 1) {
    for unit in [spelling, spelling[..1].upper_ascii() + spelling[1..]] {
      expected = CallerList { text: "Ana, 12.5 {unit}" }.read().callers
      expect expected.size == 1
      for heading in [
        "Name,Speed ({unit})",
        "Name,speed_{unit}",
        "Name,{unit}",
        "Plan (Mbps),Speed ({unit})",
        "Plan (kb/s),Speed ({unit})",
      ] {
        for chosen in [Unit.kbps, :mbps] {
          reading = CallerList { text: "{heading}\nAna,12.5", unit: chosen }.read()
          expect reading.callers == expected and reading.problems == []
        }
      }
    }
  }
}

test "however it's capitalized, a heading gives a unit just if it's one after a number" (
  capitals: [Bool; 6],
) {
  for (spelling, unit) in spellings.filter(it => it.0.size > 1) {
    written = capitalized(spelling, capitals)
    is_unit = read("Ana, 12 {written}").size == 1
    expect CallerList { text: "Name,Speed ({written})" }.read().heading?.stated_unit()
      == if is_unit { some(unit) } else { none }
  }
}

// Each unit has the bits a second that it stands for, or none if it has to be converted by hand.
const heading_units: List<(Text, Int?)> = [
  ("bps", 1), ("bit/s", 1), ("b/s", 1), ("kbps", 1000), ("kbit/s", 1000), ("Mbps", 1_000_000),
  ("Gbps", none), ("gbps", none), ("Gbit/s", none), ("Gb/s", none), ("Gbit", none), ("Bps", none),
  ("B/s", none), ("kB/s", none), ("KiB/s", none), ("MBps", none), ("MB/sec", none), ("GB/s", none),
  ("bytes/s", none), ("Mbyte/s", none), ("kilobytes per second", none),
]

test "a speed is read in its heading's unit or is reported, whichever unit was chosen" (
  divider: Divider,
  numbers: List<u32>,
) {
  lines = numbers.map(number => "Ana\t{number}").join("\n")
  for (unit, bits) in heading_units {
    expected = numbers.filter_map(number => bits.map(it => it * number / 1000))
    speeds = expected.filter(kbps => kbps <= 10_000_000)
    for heading in ["Name\tSpeed ({unit})", "Name\t{unit}", "Plan (Mbps)\tSpeed in {unit}"] {
      text = "{heading}\n{lines}".replace("\t", divider.mark)
      for chosen in [Unit.kbps, :mbps] {
        reading = CallerList { text, unit: chosen, merges_repeats: false }.read()
        expect reading.callers.map(caller => caller.speed) == speeds
        expect reading.problems.size == numbers.size - speeds.size
      }
    }
  }
}
