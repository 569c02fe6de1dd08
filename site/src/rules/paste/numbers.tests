test "a speed can be written in the usual ways" {
  for text in [
    "1150", "1,150", "1150.9", "1150k", "1,150 kbps", "1.15 Mbps", "1,15 Mbit/s", "1.15M",
  ] {
    expect read_speed(text, :kbps) == 1150
  }

  expect read_speed("1.15", :mbps) == 1150 and read_speed("0,750", :mbps) == 750
  expect read_speed("300 kbps", :mbps) == 300 and read_speed(".5", :mbps) == 500
  expect read_speed("0", :kbps) == 0
}

test "anything else isn't a speed" {
  for text in [
    "",
    ".",
    "kbps",
    "-300",
    "3e5",
    "1.2.3",
    "1,20,300",
    "2 MB/s",
    "07700900123",
    "9".repeat(30),
  ] {
    expect read_speed(text, :kbps) is none
  }
}
