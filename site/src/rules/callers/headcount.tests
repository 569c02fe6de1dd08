fn counted(names: [Text]) -> List<Text> {
  mentions = List.filled_by(names.size, at => Mention {
    line: at + 1,
    name: names[at],
    labels: [names[at]],
    speed: 100 - at,
  })

  Headcount.of(mentions, true).callers.map(caller => "{caller.name}={caller.speed}")
}

// The claims take `name_key` on trust, so these say which names it matches.
test "names match whatever their case, and however an accent was typed" {
  expect counted(["Zoë", "ZOË", "Zoe\u{308}"]) == ["Zoë=98"]
  expect counted(["Zoë", "Zoe", "Zoë B"]) == ["Zoë=100", "Zoe=99", "Zoë B=98"]
}

test "a caller with no name isn't merged with anyone, even by the name that they're given" {
  expect counted(["", "Caller 1", "", "caller 1"]) == ["Caller 1=100", "Caller 1=97", "Caller 3=98"]
}
