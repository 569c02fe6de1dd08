// A ladder of streaming steps, and what each caller gets from it. Every speed here is for video.
import ./edge { Step }
import ./merit { total_score }
import ./setting { FrameRate }
import ./units { Score }

// Steps rise in both data rate and readability, and none uses a frame rate below the minimum.
pub type Ladder { pub readonly steps: List<Step>, pub readonly min_fps: FrameRate }
  claim rises(@steps)
  claim every step in @steps { step.format.fps >= @min_fps }

// Every caller has to prove that its steps keep the rules.
pub fn Ladder.new(take steps: List<Step>, min_fps: FrameRate) -> Ladder {
  proved require rises(steps) and every step in steps { step.format.fps >= min_fps }

  Ladder { steps, min_fps }
}

pub spec fn rises(steps: [Step]) -> Bool {
  every upper in 0..steps.size {
    every lower in 0..upper {
      steps[lower].rate < steps[upper].rate and steps[lower].score < steps[upper].score
    }
  }
}

// The position of the best step that this speed can carry.
pub fn Ladder.position_for(self, speed: Int) -> Size? {
  // Nobody is sent more than their connection carries, or a worse picture than they could have.
  claim if result is some(at) {
    at < @steps.size and @steps[at].rate <= speed and every step in @steps {
      if step.rate <= speed { step.score <= @steps[at].score }
    }
  }

  // Nobody is turned away who could carry a step.
  claim (result is none) == every step in @steps { step.rate > speed }

  @steps.find_last_where(step => step.rate <= speed)
}

pub fn Ladder.step_for(self, speed: Int) -> Step? { @steps[try @position_for(speed)] }

pub table Outcome | label: Str {
  readable        | "Readable"
  unreadable      | "Unreadable"
  unserved        | "Unserved"
}

// A picture is readable if it scores at least `line`.
pub fn Ladder.outcome_for(self, speed: Int, line: Score) -> Outcome {
  claim (result == :readable) == any step in @steps { step.rate <= speed and step.score >= line }
  claim (result == :unserved) == every step in @steps { step.rate > speed }

  at = @position_for(speed) else return :unserved
  if @steps[at].score >= line { :readable } else { :unreadable }
}

// How many callers are on each step, and how many have each outcome.
pub data Tally { on_step: List<Int>, readable: Int = 0, unreadable: Int = 0, unserved: Int = 0 }

pub fn Ladder.tally(self, speeds: [Int], line: Score) -> Tally {
  // Each caller is counted once.
  claim result.on_step.sum() + result.unserved == speeds.size
  claim result.readable + result.unreadable + result.unserved == speeds.size

  // Each is counted in the right place.
  claim result.on_step.size == @steps.size
  claim every at in 0..@steps.size {
    result.on_step[at] == speeds.count(speed => @position_for(speed) == some(at))
  }

  claim result.readable == speeds.count(speed => @outcome_for(speed, line) == :readable)
  claim result.unreadable == speeds.count(speed => @outcome_for(speed, line) == :unreadable)
  claim result.unserved == speeds.count(speed => @outcome_for(speed, line) == :unserved)

  var tally = Tally { on_step: List.filled(@steps.size, 0) }
  for speed in speeds {
    if @position_for(speed) is some(at) { tally.on_step[at] += 1 }
    match @outcome_for(speed, line) {
      :readable => tally.readable += 1
      :unreadable => tally.unreadable += 1
      :unserved => tally.unserved += 1
    }
  }

  tally
}

// The callers' scores, added up. One who's unserved scores nothing.
pub fn Ladder.score_sum(self, speeds: [Int]) -> Int {
  claim result == total_score(@steps, speeds)

  speeds.sum(speed => @step_for(speed)?.score else 0)
}

// The callers' average score, to the nearest tenth of a point.
pub fn Ladder.average_score(self, speeds: [Int]) -> Int {
  if speeds.is_empty() { return 0 }
  (@score_sum(speeds) + speeds.size / 2) / speeds.size
}
