import ./samples { step_of }

fn rates(ladders: [List<Step>]) -> List<List<Int>> {
  ladders.map(steps => steps.map(step => Int(step.rate)))
}

fn four_options() -> List<Step> {
  [step_of(100, 400), step_of(400, 600), step_of(800, 700), step_of(1600, 950)]
}

test "one more readable caller outweighs a sharper picture for all the rest" {
  goal = Goal { speeds: [150, 400] + List.filled(50, 2000), line: 600, pins: [] }
  expect rates(best_ladders(four_options(), goal, 4))
    == [[400], [400, 1600], [100, 400, 1600], [100, 400, 1600]]
}

test "a pin comes before everything else" {
  goal = Goal { speeds: [400, 2000], line: 600, pins: [800] }
  expect rates(best_ladders(four_options(), goal, 2)) == [[800], [400, 800]]
}

test "a step that's no more readable than the one below is left out, even if it's pinned" {
  goal = Goal { speeds: [150, 2000], line: 600, pins: [100, 400] }
  expect rates(best_ladders([step_of(100, 700), step_of(400, 700)], goal, 2)) == [[100], [100]]
}

test "with no callers there are no steps" {
  expect rates(best_ladders(four_options(), Goal { speeds: [], line: 600, pins: [] }, 1)) == [[]]
}

// Few values, so that ties are common.
type Level = Int where 1 <= it <= 8

test "somebody is on every step that's chosen" (scores: [Level; 7], levels: List<Level>) {
  options = List.filled_by(7, at => step_of(100 * (at + 1), 100 * scores[at]))
  goal = Goal { speeds: levels.map(level => 100 * level), line: 500, pins: [] }
  for steps in best_ladders(options, goal, 5) {
    for at, step in steps {
      next: Int = steps.get(at + 1)?.rate else 9999
      expect goal.speeds.any(speed => step.rate <= speed < next)
    }
  }
}
