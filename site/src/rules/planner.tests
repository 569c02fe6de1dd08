import ./samples { setting_of, three_settings }

const limits = Limits { steps: 3, min_fps: 15, line: 600 }

fn steps_of(ladder: Ladder) -> List<(Int, Int, Int)> {
  ladder.steps.map(step => (Int(step.rate), Int(step.format.size), Int(step.score)))
}

test "each extra step goes where it adds the most" {
  ladders = plan(three_settings(), [60, 100, 400, 1600, 5000], limits)
  expect steps_of(ladders[0]) == [(400, 240, 600)]
  expect steps_of(ladders[1]) == [(400, 240, 600), (1600, 480, 950)]
  expect steps_of(ladders[2]) == [(100, 240, 400), (400, 240, 600), (1600, 480, 950)]
  expect ladders[7] == ladders[2]
}

test "a lower minimum frame rate lets slower callers in" {
  ladders = plan(three_settings(), [100, 1600], Limits { ..limits, min_fps: 10 })
  expect steps_of(ladders[1]) == [(100, 180, 600), (1600, 480, 950)]
}

test "a caller at the very rate where the first curve starts gets a picture" {
  settings = [setting_of(0, 240, 15, [(128, 400), (512, 800)])]
  expect steps_of(plan(settings, [128, 900], limits)[1]) == [(128, 240, 400), (520, 240, 800)]
  expect steps_of(plan(settings, [129], limits)[0]) == [(128, 240, 400)]
  expect steps_of(plan(settings, [135], limits)[0]) == [(130, 240, 404)]
}

test "a rate is only left unrounded when that keeps a caller readable" {
  // The 240p curve reaches 65 at 400 × √2, which is 565.7.
  stricter = Limits { ..limits, line: 650 }
  expect plan(three_settings(), [567], stricter)[0].steps.map(step => Int(step.rate)) == [566]
  expect plan(three_settings(), [579], stricter)[0].steps.map(step => Int(step.rate)) == [570]
}

test "when nothing is readable, callers still get the best picture there is" {
  ladders = plan(three_settings(), [2000], Limits { ..limits, line: 990 })
  expect steps_of(ladders[0]) == [(1600, 480, 950)]
}

test "there are no steps if every frame rate is too low" {
  ladders = plan(three_settings(), [2000], Limits { ..limits, min_fps: 60, pins: [400] })
  expect ladders.all(ladder => ladder.steps.is_empty())
}

fn pinned(pins: List<(Rate, SettingId)>) -> Limits {
  Limits { ..limits, pins: pins.map(pin => pin.0), pin_settings: Map.of_pairs(pins) }
}

test "a pin scores what its chosen curve does, and the other steps go round it" {
  // The best at 400 kbps is 240p at 60, which is readable. So now the next round rate is needed.
  ladders = plan(three_settings(), [100, 400, 410, 1600], pinned([(400, 2)]))
  expect steps_of(ladders[0]) == [(400, 480, 450)]
  expect steps_of(ladders[1]) == [(400, 480, 450), (410, 240, 603)]
  expect steps_of(ladders[3])
    == [(100, 240, 400), (400, 480, 450), (410, 240, 603), (1600, 480, 950)]
}

test "a cheaper step that would score more than a pin's choice is left out" {
  ladders = plan(three_settings(), [100, 1600], pinned([(200, 2)]))
  expect steps_of(ladders[7]) == [(200, 480, 200), (1600, 480, 950)]
}

test "a pin takes the best setting while its own is too slow, or starts at a higher rate" {
  expect steps_of(plan(three_settings(), [], pinned([(400, 0)]))[0]) == [(400, 240, 600)]
  expect steps_of(plan(three_settings(), [], Limits { ..pinned([(400, 0)]), min_fps: 10 })[0])
    == [(400, 180, 700)]
  expect steps_of(plan(three_settings(), [], pinned([(199, 2)]))[0]) == [(199, 240, 499)]
  expect steps_of(plan(three_settings(), [], pinned([(200, 2)]))[0]) == [(200, 480, 200)]
  expect steps_of(plan(three_settings(), [], pinned([(99, 2)]))[0]) == []
}

test "of two pins whose choices wouldn't rise, the better one is kept" {
  ladders = plan(three_settings(), [200, 400], pinned([(200, 1), (400, 2)]))

  // The second caller gets the best step just short of the pin that was left out.
  expect steps_of(ladders[7]) == [(200, 240, 500), (390, 240, 596)]
}

type Hundreds = Int where 0 <= it <= 20

// This shares nothing with the search. It tries every pair of rates, and counts the callers.
test "no two steps do better than the two that are chosen" (hundreds: [Hundreds; 6]) {
  speeds = List.filled_by(6, at => 100 * hundreds[at])
  chosen = worth(plan(three_settings(), speeds, limits)[1].steps, speeds)
  steps = speeds.filter_map(speed => step_at(three_settings(), 15, try Rate.of(speed)))
  for low in steps {
    for high in steps { expect worth([low, high], speeds) <= chosen }
  }
}

fn worth(steps: [Step], speeds: [Int]) -> (Int, Int) {
  scores =
    speeds.map(speed => steps.filter(it => it.rate <= speed).map(it => Int(it.score)).max() else 0)
  (scores.count(score => score >= 600), scores.sum())
}
