// The upper edge of the curves: the most readable setting that's allowed, at each data rate.
import ./curve { heights_per_score }
import ./setting { Format, FrameRate, Setting, SettingId }
import ./units { Rate, ReadableLine, Score, max_rate, min_rate }

// One setting, sent at one rate.
pub data Step { key rate: Rate, score: Score, setting: SettingId, format: Format }

// From this step's rate until the next takeover, its setting is the most readable.
pub data Takeover { step: Step, overtaken: Format? }

// The step is on the curve of one of these settings, whose frame rate is high enough.
pub spec fn is_offered(step: Step, settings: [Setting], min_fps: FrameRate) -> Bool {
  step.format.fps >= min_fps and any setting in settings {
    setting.id == step.setting
      and setting.format == step.format
      and setting.curve.score_at(step.rate) == some(step.score)
  }
}

// No setting whose frame rate is high enough scores more than this, at this rate.
pub spec fn is_unbeaten(score: Int, rate: Rate, settings: [Setting], min_fps: FrameRate) -> Bool {
  every setting in settings {
    if setting.format.fps >= min_fps and setting.curve.score_at(rate) is some(other) {
      other <= score
    }
  }
}

// A setting that isn't allowed, or can't be sent at this rate, is below every curve.
spec fn standing(setting: Setting, min_fps: FrameRate, rate: Rate) -> Int {
  if setting.format.fps >= min_fps { setting.curve.height_at(rate) else -1 } else { -1 }
}

// The setting at this position has the highest curve that's allowed. In a tie, the earlier one
// wins.
pub spec fn is_on_top(at: Int, settings: [Setting], min_fps: FrameRate, rate: Rate) -> Bool {
  top = settings.get(at) else return false
  height = standing(top, min_fps, rate)
  height >= 0 and every other, setting in settings {
    standing(setting, min_fps, rate) < height
      or (other >= at and standing(setting, min_fps, rate) == height)
  }
}

// The best step at this rate, if any setting can be sent at it.
pub fn step_at(settings: [Setting], min_fps: FrameRate, rate: Rate) -> Step? {
  claim if result is some(step) { step.rate == rate and is_offered(step, settings, min_fps) }
  claim is_unbeaten(result?.score else -1, rate, settings, min_fps)
  claim if result is some(step) {
    any at, setting in settings {
      is_on_top(at, settings, min_fps, rate)
        and setting.id == step.setting
        and setting.format == step.format
    }
  }

  var best: Step? = none, best_height = -1
  spec var winner = 0
  for at, setting in settings {
    invariant every other in 0..at { standing(settings[other], min_fps, rate) <= best_height }
    invariant if best is some(step) {
      step.score == best_height / heights_per_score
        and 0 <= winner < at
        and best_height >= 0
        and standing(settings[winner], min_fps, rate) == best_height
        and settings[winner].id == step.setting
        and settings[winner].format == step.format
        and every other in 0..winner { standing(settings[other], min_fps, rate) < best_height }
    } else {
      best_height == -1
    }

    if setting.format.fps < min_fps { continue }
    height = setting.curve.height_at(rate) else continue
    if height > best_height {
      spec winner = at
      best_height = height
      best = Step {
        rate,
        score: height / heights_per_score,
        setting: setting.id,
        format: setting.format,
      }
    }
  }

  best
}

pub fn first_readable(settings: [Setting], min_fps: FrameRate, line: ReadableLine) -> Step? {
  first_scoring(settings, min_fps, line)
}

// The cheapest step that scores anything, whether or not it's readable.
pub fn first_above_zero(settings: [Setting], min_fps: FrameRate) -> Step? {
  first_scoring(settings, min_fps, 1)
}

// The cheapest step that scores at least `least`.
fn first_scoring(settings: [Setting], min_fps: FrameRate, least: Score) -> Step? {
  claim if result is some(step) {
    step.score >= least and step_at(settings, min_fps, step.rate) == result
  }

  claim every rate in min_rate..(result?.rate else max_rate + 1) {
    is_unbeaten(least - 1, rate, settings, min_fps)
  }

  for rate in min_rate..max_rate + 1 {
    if step_at(settings, min_fps, rate) is some(step) and step.score >= least { return step }
  }

  none
}

// The format that's on top at this rate. Nothing is, below the chart.
pub spec fn leader_at(settings: [Setting], min_fps: FrameRate, rate: Int) -> Format? {
  if min_rate <= rate <= max_rate { step_at(settings, min_fps, rate)?.format } else { none }
}

// Where the edge begins, and then each rate at which one curve overtakes another. Every whole rate
// is tried, so even a lead that lasts for 1 kbps is found.
pub fn takeovers(settings: [Setting], min_fps: FrameRate) -> List<Takeover> {
  // Each is a real change of leader, at the first rate where the new one is ahead.
  claim every it in result {
    step_at(settings, min_fps, it.step.rate) == some(it.step)
      and it.overtaken == leader_at(settings, min_fps, it.step.rate - 1)
      and it.overtaken != some(it.step.format)
  }

  claim every at in 1..result.size { result[at - 1].step.rate < result[at].step.rate }

  // None is missed. The page says that a setting is best until the next takeover, and so it is.
  claim every rate in min_rate..(result.first()?.step.rate else max_rate + 1) {
    leader_at(settings, min_fps, rate) is none
  }

  claim every at, it in result {
    every rate in it.step.rate..(result.get(at + 1)?.step.rate else max_rate + 1) {
      leader_at(settings, min_fps, rate) == some(it.step.format)
    }
  }

  var found = List<Takeover>(), leader: Format? = none
  for rate in min_rate..max_rate + 1 {
    invariant leader == leader_at(settings, min_fps, rate - 1)
      and leader == found.last()?.step.format
    invariant every it in found { it.step.rate < rate }
    invariant every below in min_rate..(found.first()?.step.rate else rate) {
      leader_at(settings, min_fps, below) is none
    }

    invariant every at, it in found {
      every below in it.step.rate..(found.get(at + 1)?.step.rate else rate) {
        leader_at(settings, min_fps, below) == some(it.step.format)
      }
    }

    step = step_at(settings, min_fps, rate) else continue
    if leader != step.format {
      found.push(Takeover { step, overtaken: leader })
      leader = step.format
    }
  }

  found
}
