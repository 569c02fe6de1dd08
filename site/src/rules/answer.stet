// The ladder that the page shows, which takes its settings and limits straight from the project.
import ./edge { Step, is_offered, is_unbeaten }
import ./ladder { Ladder, Tally }
import ./merit { Goal, total_score }
import ./planner { options, plan }
import ./project { Project }
import ./reserve { Reserve }
import ./search { is_best_choice }

// `by_size` has the best ladder for each limit on steps, and `ladder` is the one for the team's.
// Only `Answer.of` can make one.
pub type Answer {
  pub readonly by_size: List<Ladder>,
  pub readonly ladder: Ladder,
  pub readonly tally: Tally,
}

// `connections` are those of the project's callers. They're passed in so that a drag doesn't read
// them again at every move.
pub fn Answer.of(project: Project, connections: [Int]) -> Answer {
  spec settings = project.settings
  spec limits = project.limits
  spec reserve = limits.reserve()
  spec for_video = reserve.speeds_for_video(connections)
  claim never panics
  claim terminates

  // The team's own limits are kept.
  claim result.ladder.steps.size <= limits.steps
  claim every step in result.ladder.steps {
    step.format.fps >= limits.min_fps
      and is_offered(step, settings, limits.min_fps)
      and is_unbeaten(step.score, step.rate, settings, limits.min_fps)
  }

  // And they're no tighter than the team set them.
  claim is_best_choice(result.ladder.steps, options(settings, limits), limits.steps, Goal {
    speeds: for_video,
    line: limits.line,
    pins: limits.pins,
  })

  claim result.by_size == plan(settings, for_video, limits) and result.by_size.has(result.ladder)
  claim result.tally == result.ladder.tally(for_video, limits.line)

  // Each caller is counted once, at the best step that fits after headroom and sound.
  spec steps = result.ladder.steps
  claim result.tally.on_step.sum() + result.tally.unserved == connections.size
  claim every at in 0..steps.size {
    result.tally.on_step[at] == connections.count(it => is_best_carried(at, steps, reserve, it))
  }

  claim result.tally.unserved == connections.count(it => carries_none(steps, reserve, it))

  speeds = project.limits.reserve().speeds_for_video(connections)
  by_size = plan(project.settings, speeds, project.limits)
  ladder = by_size[project.limits.steps - 1]
  Answer { ladder, tally: ladder.tally(speeds, project.limits.line), by_size }
}

spec fn is_best_carried(at: Int, steps: [Step], reserve: Reserve, connection: Int) -> Bool {
  best = steps.get(at) else return false
  reserve.carries(connection, best.rate) and every step in steps {
    step.score <= best.score or not reserve.carries(connection, step.rate)
  }
}

spec fn carries_none(steps: [Step], reserve: Reserve, connection: Int) -> Bool {
  every step in steps { not reserve.carries(connection, step.rate) }
}

// What pins take away: some callers' readable pictures, or else only some of the total score.
pub type PinCost = nothing | readable(callers: Int) | score

// `speeds` are what the callers have for video.
pub fn Answer.cost_against(self, free: Answer, speeds: [Int]) -> PinCost {
  // However small a loss is, it's never called nothing.
  claim (result == :nothing)
    == (@tally.readable >= free.tally.readable
      and total_score(@ladder.steps, speeds) >= total_score(free.ladder.steps, speeds))

  left_out = free.tally.readable - @tally.readable
  if left_out > 0 { return :readable(left_out) }
  if @ladder.score_sum(speeds) < free.ladder.score_sum(speeds) { :score } else { :nothing }
}
