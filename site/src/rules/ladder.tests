import ./samples { step_of }

fn three_steps() -> Ladder {
  Ladder { steps: [step_of(100, 400), step_of(400, 600), step_of(1600, 950)], min_fps: 15 }
}

test "a connection carries a step of exactly its speed" {
  expect [99, 100, 399, 400, 90_000].map(speed => three_steps().position_for(speed))
    == [none, some(0), some(0), some(1), some(2)]
}

test "callers are counted in any order, and those with the same speed are all counted" {
  expect three_steps().tally([1600, 0, 400, 399, 400, 100, 1599], 600)
    == Tally { on_step: [2, 3, 1], readable: 4, unreadable: 2, unserved: 1 }
}

test "an empty ladder serves nobody" {
  expect Ladder { steps: [], min_fps: 15 }.tally([500, 900], 0)
    == Tally { on_step: [], unserved: 2 }
}
