// The ladder that the page shows, which takes its settings and limits straight from the project.
import ./edge { is_offered, is_unbeaten }
import ./ladder { Ladder, Tally }
import ./merit { Goal, total_score }
import ./planner { options, plan }
import ./project { Project }
import ./search { is_best_choice }

// `by_size` has the best ladder for each limit on steps, and `ladder` is the one for the team's.
// Only `Answer.of` can make one.
pub type Answer {
  pub readonly by_size: List<Ladder>,
  pub readonly ladder: Ladder,
  pub readonly tally: Tally,
}

// `speeds` are those of the project's callers. They're passed in so that a drag doesn't read them
// again at every move.
pub fn Answer.of(project: Project, speeds: [Int]) -> Answer {
  spec settings = project.settings
  spec limits = project.limits
  claim never panics
  claim terminates

  // The team's own limits are kept.
  claim result.ladder.steps.size <= limits.steps
  claim every step in result.ladder.steps {
    step.format.fps >= limits.min_fps
      and is_offered(step, settings, limits.min_fps)
      and is_unbeaten(step.score, step.rate, settings, limits.min_fps)
  }

  // And they're no tighter than the team set them.
  claim is_best_choice(result.ladder.steps, options(settings, limits), limits.steps, Goal {
    speeds,
    line: limits.line,
    pins: limits.pins,
  })

  claim result.by_size == plan(settings, speeds, limits) and result.by_size.has(result.ladder)
  claim result.tally == result.ladder.tally(speeds, limits.line)

  by_size = plan(project.settings, speeds, project.limits)
  ladder = by_size[project.limits.steps - 1]
  Answer { ladder, tally: ladder.tally(speeds, project.limits.line), by_size }
}

// What pins take away: some callers' readable pictures, or else only some of the total score.
pub type PinCost = nothing | readable(callers: Int) | score

pub fn Answer.cost_against(self, free: Answer, speeds: [Int]) -> PinCost {
  // However small a loss is, it's never called nothing.
  claim (result == :nothing)
    == (@tally.readable >= free.tally.readable
      and total_score(@ladder.steps, speeds) >= total_score(free.ladder.steps, speeds))

  left_out = free.tally.readable - @tally.readable
  if left_out > 0 { return :readable(left_out) }
  if @ladder.score_sum(speeds) < free.ladder.score_sum(speeds) { :score } else { :nothing }
}
