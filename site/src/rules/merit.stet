// What makes one ladder better than another.
import ./edge { Step }
import ./ladder { rises }
import ./units { Rate, ReadableLine }

// Who the ladder is for, what counts as readable, and the rates at which the team wants a step.
pub data Goal { speeds: List<Int>, line: ReadableLine, pins: List<Rate> }

// The pins that are kept, the callers who can read their picture, and all the callers' scores added
// up. Merits are compared in that order, so no gain in sharpness is worth one caller's readability.
pub type Merit = (Int, Int, Int)

pub spec fn merit_of(steps: [Step], goal: Goal) -> (Int, Int, Int) {
  (
    pins_kept(steps, goal.pins),
    readable_count(steps, goal.speeds, goal.line),
    total_score(steps, goal.speeds),
  )
}

pub spec fn pins_kept(steps: [Step], pins: [Rate]) -> Int {
  steps.count(step => pins.has(step.rate))
}

pub spec fn readable_count(steps: [Step], speeds: [Int], line: ReadableLine) -> Int {
  speeds.count(speed => score_for(steps, speed) >= line)
}

pub spec fn total_score(steps: [Step], speeds: [Int]) -> Int {
  speeds.sum(speed => score_for(steps, speed))
}

// The score of the highest step that this speed carries. A caller who's unserved scores nothing.
pub spec fn score_for(steps: [Step], speed: Int) -> Int {
  claim result == 0 or any step in steps { step.rate <= speed and step.score == result }
  claim if rises(steps) {
    every step in steps {
      if step.rate <= speed { step.score <= result }
    }
  }

  top = steps.last() else return 0
  if top.rate <= speed { top.score } else { score_for(steps[..steps.size - 1], speed) }
}

// A step, with what's needed to work out its effect without going through the callers again.
pub data Candidate { step: Step, reach: Size, is_pinned: Bool }

pub spec fn Candidate.suits(self, goal: Goal) -> Bool {
  @reach == goal.speeds.count(speed => speed >= @step.rate)
    and @is_pinned == goal.pins.has(@step.rate)
}

pub fn Goal.weigh(self, step: Step) -> Candidate {
  claim result.step == step and result.suits(self)

  Candidate {
    step,
    reach: @speeds.count(speed => speed >= step.rate),
    is_pinned: @pins.has(step.rate),
  }
}

// The merit once this step is put on top of a ladder whose best score was `below`. Just the callers
// who can reach the new step move up to it, and all of them come from the old top.
pub fn Candidate.raise(self, merit: Merit, below: Int, line: ReadableLine) -> Merit {
  (
    merit.0 + Int(@is_pinned),
    merit.1 + if below < line <= @step.score { @reach } else { 0 },
    merit.2 + @reach * (@step.score - below),
  )
}

// This is why the search can use `raise` in place of counting.
pub proof fn adding_a_step(steps: [Step], top: Step, speeds: [Int], line: ReadableLine) {
  require every step in steps { step.rate < top.rate and step.score < top.score }

  spec below = steps.last()?.score else 0
  spec reach = speeds.count(speed => speed >= top.rate)
  claim readable_count(steps + [top], speeds, line)
    == readable_count(steps, speeds, line) + if below < line <= top.score { reach } else { 0 }
  claim total_score(steps + [top], speeds)
    == total_score(steps, speeds) + reach * (top.score - below)

  if speeds.size > 0 { adding_a_step(steps, top, speeds[..speeds.size - 1], line) }
}
