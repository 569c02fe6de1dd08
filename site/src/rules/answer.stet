// The ladder that the page shows, which takes its settings and limits straight from the project.
import ./edge { Step, is_offered, step_at }
import ./ladder { Ladder, Tally }
import ./merit { Goal, merit_of, readable_count, total_score }
import ./planner { has_the_right_setting, options, plan }
import ./project { Project }
import ./reserve { Reserve }
import ./search { is_best_choice, is_choice }
import ./units { ReadableLine }

// `by_size` has the best ladder for each limit on steps, and `ladder` is the one for the team's.
// Only `Answer.of` can make one.
pub type Answer {
  pub readonly by_size: List<Ladder>,
  pub readonly ladder: Ladder,
  pub readonly tally: Tally,
}

// `connections` are those of the project's callers. They're passed in so that a drag doesn't read
// them again at every move.
pub fn Answer.of(project: Project, connections: [Int]) -> Answer {
  spec settings = project.settings
  spec limits = project.limits
  spec reserve = limits.reserve()
  spec for_video = reserve.speeds_for_video(connections)
  claim never panics
  claim terminates

  // The team's own limits are kept.
  claim result.ladder.steps.size <= limits.steps
  claim every step in result.ladder.steps {
    step.format.fps >= limits.min_fps
      and is_offered(step, settings, limits.min_fps)
      and has_the_right_setting(step, settings, limits)
  }

  // Only a pin's own choice takes a step off the upper edge.
  claim every step in result.ladder.steps {
    limits.pin_settings.has(step.rate) or step_at(settings, limits.min_fps, step.rate) == some(step)
  }

  // And they're no tighter than the team set them.
  claim is_best_choice(result.ladder.steps, options(settings, limits), limits.steps, Goal {
    speeds: for_video,
    line: limits.line,
    pins: limits.pins,
  })

  claim result.by_size == plan(settings, for_video, limits) and result.by_size.has(result.ladder)
  claim result.tally == result.ladder.tally(for_video, limits.line)

  // Each caller is counted once, at the best step that fits after headroom and sound.
  spec steps = result.ladder.steps
  claim result.tally.on_step.sum() + result.tally.unserved == connections.size
  claim every at in 0..steps.size {
    result.tally.on_step[at] == connections.count(it => is_best_carried(at, steps, reserve, it))
  }

  claim result.tally.unserved == connections.count(it => carries_none(steps, reserve, it))

  speeds = project.limits.reserve().speeds_for_video(connections)
  by_size = plan(project.settings, speeds, project.limits)
  ladder = by_size[project.limits.steps - 1]
  Answer { ladder, tally: ladder.tally(speeds, project.limits.line), by_size }
}

spec fn is_best_carried(at: Int, steps: [Step], reserve: Reserve, connection: Int) -> Bool {
  best = steps.get(at) else return false
  reserve.carries(connection, best.rate) and every step in steps {
    step.score <= best.score or not reserve.carries(connection, step.rate)
  }
}

spec fn carries_none(steps: [Step], reserve: Reserve, connection: Int) -> Bool {
  every step in steps { not reserve.carries(connection, step.rate) }
}

// What pins take away: some callers' readable pictures, or else only some of the total score.
pub type PinCost = nothing | readable(callers: Int) | score

// `speeds` are what the callers have for video.
pub fn Answer.cost_against(self, free: Answer, speeds: [Int]) -> PinCost {
  // However small a loss is, it's never called nothing.
  claim (result == :nothing)
    == (@tally.readable >= free.tally.readable
      and total_score(@ladder.steps, speeds) >= total_score(free.ladder.steps, speeds))

  left_out = free.tally.readable - @tally.readable
  if left_out > 0 { return :readable(left_out) }
  if @ladder.score_sum(speeds) < free.ladder.score_sum(speeds) { :score } else { :nothing }
}

// So the cost of headroom and sound is never less than nothing, whatever is pinned.
pub proof fn setting_aside_helps_nobody(project: Project, connections: [Int]) {
  claim Answer.of(project, connections).tally.readable
    <= Answer.of(project.without_reserve(), connections).tally.readable

  spec free = project.without_reserve()
  spec (kept, best) = (Answer.of(project, connections).ladder, Answer.of(free, connections).ladder)
  spec slow = project.limits.reserve().speeds_for_video(connections)
  spec fast = free.limits.reserve().speeds_for_video(connections)
  spec (line, pins) = (project.limits.line, project.limits.pins)

  // Each ladder could have been chosen in the other's place, so they keep as many pins.
  prove is_choice(kept.steps, options(free.settings, free.limits), free.limits.steps)
  prove is_choice(best.steps, options(project.settings, project.limits), project.limits.steps)
  prove merit_of(best.steps, Goal { speeds: slow, line, pins })
    <= merit_of(kept.steps, Goal { speeds: slow, line, pins })
  prove merit_of(kept.steps, Goal { speeds: fast, line, pins })
    <= merit_of(best.steps, Goal { speeds: fast, line, pins })

  // So the free one does as well with the faster speeds as the other would, which is no worse.
  prove readable_count(kept.steps, fast, line) <= readable_count(best.steps, fast, line)
  faster_is_no_worse(kept, slow, fast, line)
  faster_is_no_worse(best, fast, fast, line)
}

proof fn faster_is_no_worse(ladder: Ladder, slow: [Int], fast: [Int], line: ReadableLine) {
  require slow.size == fast.size and every at, speed in slow { speed <= fast[at] }
  claim slow.count(it => ladder.outcome_for(it, line) == :readable)
    <= readable_count(ladder.steps, fast, line)
  claim fast.count(it => ladder.outcome_for(it, line) == :readable)
    == readable_count(ladder.steps, fast, line)

  if slow.size > 0 {
    faster_is_no_worse(ladder, slow[..slow.size - 1], fast[..fast.size - 1], line)
  }
}
