// Chooses a ladder from the curves, the callers and the team's limits.
import json { Json }
import ./edge { Step, first_above_zero, first_readable, is_offered, is_unbeaten, step_at }
import ./ladder { Ladder }
import ./merit { Goal, merit_of, readable_count, score_for, total_score }
import ./rates { is_round }
import ./reserve { Headroom, Reserve, Sound }
import ./search { best_ladders, is_best_choice, is_choice }
import ./setting { FrameRate, Setting, SettingId }
import ./units { Rate, ReadableLine, max_rate, min_rate }

pub const most_steps = 8

pub type StepCount = Int where 1 <= it <= most_steps

// A pin is a rate at which the team wants a step, whatever the search would prefer. `pin_settings`
// has the setting that the team chose for each pin that isn't on "Best".
pub data Limits is Json {
  steps: StepCount,
  min_fps: FrameRate,
  line: ReadableLine,
  pins: List<Rate> = [],
  headroom: Headroom = 0,
  sound: Sound = 0,
  pin_settings: Map<Rate, SettingId> = Map(),
} where pin_settings.all((rate, _) => pins.has(rate))

pub fn Limits.reserve(self) -> Reserve {
  claim result.headroom == @headroom and result.sound == @sound

  Reserve { headroom: @headroom, sound: @sound }
}

// Puts a pin back on "Best" if its setting isn't one of these.
pub fn Limits.for_settings(self, settings: [Setting]) -> Limits {
  Limits { ..self, pin_settings: @pin_settings.filter((_, id) => settings.any(it => it.id == id)) }
}

// The setting that the team chose for a pin at this rate, whether or not it can be sent.
pub fn chosen_setting(settings: [Setting], limits: Limits, rate: Rate) -> read Setting? {
  claim if result is some(chosen) {
    settings.has(chosen) and limits.pin_settings.get(rate) == chosen.id
  } else {
    every setting in settings { limits.pin_settings.get(rate) != setting.id }
  }

  id = try limits.pin_settings.get(rate)
  settings.first_where(it => it.id == id)
}

// What a step at this rate would send: the chosen setting if that can be sent, or else the best.
pub fn option_at(settings: [Setting], limits: Limits, rate: Rate) -> Step? {
  spec best = step_at(settings, limits.min_fps, rate)
  claim if result is some(step) {
    step.rate == rate
      and is_offered(step, settings, limits.min_fps)
      and has_the_right_setting(step, settings, limits)
  }

  // A choice changes nothing at any other rate, and "Best" changes nothing at all.
  claim if not limits.pin_settings.has(rate) { result == best }

  // No choice leaves a rate with nothing to send, or promises more than the upper edge does.
  claim (result is none) == (best is none) and (result?.score else 0) <= (best?.score else 0)

  if chosen_setting(settings, limits, rate) is some(setting)
      and setting.format.fps >= limits.min_fps
      and setting.curve.score_at(rate) is some(score) {
    return Step { rate, score, setting: setting.id, format: setting.format }
  }

  step_at(settings, limits.min_fps, rate)
}

// The steps to choose from. They include the exact rates at which the edge first scores anything
// and becomes readable, so that rounding never costs a caller a picture, or a readable one.
pub fn options(settings: [Setting], limits: Limits) -> List<Step> {
  claim every step in result { option_at(settings, limits, step.rate) == some(step) }
  claim every rate in min_rate..max_rate + 1 {
    if is_considered(rate, settings, limits) and option_at(settings, limits, rate) is some(step) {
      result.has(step)
    }
  }

  // No other rate is offered, so headroom and sound don't change the choice.
  claim every step in result { is_considered(step.rate, settings, limits) }

  cheapest = first_above_zero(settings, limits.min_fps)
  first = first_readable(settings, limits.min_fps, limits.line)
  var steps = List<Step>()
  for rate in min_rate..max_rate + 1 {
    is_threshold = cheapest?.rate == rate or first?.rate == rate
    if not (is_round(rate) or limits.pins.has(rate) or is_threshold) { continue }
    if option_at(settings, limits, rate) is some(step) { steps.push(step) }
  }

  steps
}

spec fn is_considered(rate: Rate, settings: [Setting], limits: Limits) -> Bool {
  is_round(rate)
    or limits.pins.has(rate)
    or first_above_zero(settings, limits.min_fps)?.rate == rate
    or first_readable(settings, limits.min_fps, limits.line)?.rate == rate
}

// The step uses the setting that was chosen for its pin. If there's none, or it can't be sent, no
// curve that's allowed is higher at its rate.
pub spec fn has_the_right_setting(step: Step, settings: [Setting], limits: Limits) -> Bool {
  if chosen_setting(settings, limits, step.rate) is some(chosen)
      and chosen.format.fps >= limits.min_fps
      and chosen.curve.start() <= step.rate {
    step.setting == chosen.id and step.format == chosen.format
  } else {
    is_unbeaten(step.score, step.rate, settings, limits.min_fps)
  }
}

// The best ladder of at most one step, then of at most two, and so on up to `most_steps`.
// `speeds` are what the callers have for video.
pub fn plan(settings: [Setting], speeds: [Int], limits: Limits) -> List<Ladder> {
  spec goal = Goal { speeds, line: limits.line, pins: limits.pins }

  // There's always a plan, which `nobody_is_left_out_needlessly` would otherwise have to assume.
  claim never panics
  claim terminates

  claim result.size == most_steps
  claim every at, ladder in result {
    ladder.min_fps == limits.min_fps
      and is_best_choice(ladder.steps, options(settings, limits), at + 1, goal)
  }

  // Each step is on a curve that's allowed, which is the chosen one or else the highest.
  claim every ladder in result {
    every step in ladder.steps {
      is_offered(step, settings, limits.min_fps) and has_the_right_setting(step, settings, limits)
    }
  }

  var ladders = List<Ladder>()
  for steps in best_ladders(
    options(settings, limits),
    Goal { speeds, line: limits.line, pins: limits.pins },
    most_steps,
  ) {
    ladders.push(Ladder(steps, limits.min_fps))
  }

  ladders
}

// Unless a step is pinned, a caller whose connection could carry a readable picture gets one. That
// holds for any allowed setting at any whole rate, and even with a single step.
pub proof fn nobody_is_left_out_needlessly(
  settings: [Setting],
  speeds: [Int],
  limits: Limits,
  speed: Int,
  setting: Setting,
  rate: Rate,
) {
  require limits.pins.is_empty() and speeds.has(speed) and rate <= speed
  require settings.has(setting) and setting.format.fps >= limits.min_fps
  require (setting.curve.score_at(rate) else 0) >= limits.line
  claim every ladder in plan(settings, speeds, limits) {
    ladder.outcome_for(speed, limits.line) == :readable
  }

  spec goal = Goal { speeds, line: limits.line, pins: limits.pins }
  if first_readable(settings, limits.min_fps, limits.line) is some(first) {
    prove first.rate <= rate
    prove every at, ladder in plan(settings, speeds, limits) {
      ladder.outcome_for(speed, limits.line) == :readable
    } by {
      prove is_choice([first], options(settings, limits), at + 1)
      prove merit_of([first], goal) <= merit_of(ladder.steps, goal)
      prove readable_count([first], speeds, limits.line)
        <= readable_count(ladder.steps, speeds, limits.line)
      prove every step in ladder.steps {
        if step.score >= limits.line { step.rate >= first.rate }
      }

      matches_the_cheapest_step(ladder.steps, first, speeds, limits.line)
    }
  }
}

// A ladder can only be as good as the cheapest readable step by helping the very same callers.
proof fn matches_the_cheapest_step(steps: [Step], first: Step, speeds: [Int], line: ReadableLine) {
  require first.score >= line
  require every step in steps {
    if step.score >= line { step.rate >= first.rate }
  }

  claim readable_count(steps, speeds, line) <= readable_count([first], speeds, line)
  claim if readable_count(steps, speeds, line) == readable_count([first], speeds, line) {
    every speed in speeds {
      if speed >= first.rate { score_for(steps, speed) >= line }
    }
  }

  if speeds.size > 0 {
    matches_the_cheapest_step(steps, first, speeds[..speeds.size - 1], line)
  }
}

// Unless a step is pinned, nobody whose connection could carry a picture that scores anything is
// unserved while there's a step to spare.
pub proof fn nobody_is_unserved_needlessly(
  settings: [Setting],
  speeds: [Int],
  limits: Limits,
  speed: Int,
  setting: Setting,
  rate: Rate,
) {
  require limits.pins.is_empty() and speeds.has(speed) and rate <= speed
  require settings.has(setting) and setting.format.fps >= limits.min_fps
  require (setting.curve.score_at(rate) else 0) > 0
  claim every at, ladder in plan(settings, speeds, limits) {
    ladder.steps.size > at or ladder.outcome_for(speed, limits.line) != :unserved
  }

  spec goal = Goal { speeds, line: limits.line, pins: limits.pins }
  if first_above_zero(settings, limits.min_fps) is some(first) {
    prove every at, ladder in plan(settings, speeds, limits) {
      ladder.steps.size > at or any step in ladder.steps { step.rate <= speed }
    } by {
      if ladder.steps.size <= at {
        a_spare_step_is_used(ladder.steps, options(settings, limits), at + 1, goal, first, speed)
      }
    }
  }
}

// If this speed had no step, a ladder that began with `first` would be better.
proof fn a_spare_step_is_used(
  steps: [Step],
  choices: [Step],
  limit: StepCount,
  goal: Goal,
  first: Step,
  speed: Int,
) {
  require is_best_choice(steps, choices, limit, goal)
    and steps.size < limit
    and goal.pins.is_empty()
  require choices.has(first) and first.score > 0 and first.rate <= speed and goal.speeds.has(speed)
  claim any step in steps { step.rate <= speed }

  if every step in steps { step.rate > speed } {
    spec from = steps.find_where(step => step.score > first.score) else steps.size
    spec rival = [first] + steps[from..]
    prove is_choice(rival, choices, limit)

    // Nobody is worse off on the rival.
    prove every other in goal.speeds { score_for(steps, other) <= score_for(rival, other) }

    // And this caller is better off.
    prove score_for(steps, speed) < score_for(rival, speed)
    prove readable_count(steps, goal.speeds, goal.line)
      <= readable_count(rival, goal.speeds, goal.line)
    prove total_score(steps, goal.speeds) < total_score(rival, goal.speeds)
    prove merit_of(rival, goal) <= merit_of(steps, goal)
  }
}
