// The upper edge of the curves: the most readable setting that's allowed, at each data rate.
import ./curve { heights_per_score }
import ./setting { Format, FrameRate, Setting, SettingId }
import ./units { Rate, Score, max_rate, min_rate }

// One setting, sent at one rate.
pub data Step { key rate: Rate, score: Score, setting: SettingId, format: Format }

// From this step's rate until the next takeover, its setting is the most readable.
pub data Takeover { step: Step, overtaken: Format? }

// The step is on the curve of one of these settings, whose frame rate is high enough.
pub spec fn is_offered(step: Step, settings: [Setting], min_fps: FrameRate) -> Bool {
  step.format.fps >= min_fps and any setting in settings {
    setting.id == step.setting
      and setting.format == step.format
      and setting.curve.score_at(step.rate) == some(step.score)
  }
}

// No setting whose frame rate is high enough scores more than this, at this rate.
pub spec fn is_unbeaten(score: Int, rate: Rate, settings: [Setting], min_fps: FrameRate) -> Bool {
  every setting in settings {
    if setting.format.fps >= min_fps and setting.curve.score_at(rate) is some(other) {
      other <= score
    }
  }
}

// The best step at this rate, if any setting can be sent at it. In a tie, the earlier setting wins.
pub fn step_at(settings: [Setting], min_fps: FrameRate, rate: Rate) -> Step? {
  claim if result is some(step) { step.rate == rate and is_offered(step, settings, min_fps) }
  claim is_unbeaten(result?.score else -1, rate, settings, min_fps)

  var best: Step? = none, best_height = -1
  for setting in settings {
    invariant if best is some(step) {
      step.score == best_height / heights_per_score
    } else {
      best_height == -1
    }

    if setting.format.fps < min_fps { continue }
    height = setting.curve.height_at(rate) else continue
    if height > best_height {
      best_height = height
      best = Step {
        rate,
        score: height / heights_per_score,
        setting: setting.id,
        format: setting.format,
      }
    }
  }

  best
}

// The cheapest step that scores at least `line`.
pub fn first_readable(settings: [Setting], min_fps: FrameRate, line: Score) -> Step? {
  claim if result is some(step) {
    step.score >= line and step_at(settings, min_fps, step.rate) == result
  }

  claim every rate in min_rate..(result?.rate else max_rate + 1) {
    is_unbeaten(line - 1, rate, settings, min_fps)
  }

  for rate in min_rate..max_rate + 1 {
    if step_at(settings, min_fps, rate) is some(step) and step.score >= line { return step }
  }

  none
}

// Where the edge begins, and then each rate at which one curve overtakes another. Every whole rate
// is tried, so even a lead that lasts for 1 kbps is found.
pub fn takeovers(settings: [Setting], min_fps: FrameRate) -> List<Takeover> {
  var found = List<Takeover>(), leader: Format? = none
  for rate in min_rate..=max_rate {
    step = step_at(settings, min_fps, rate) else continue
    if leader != step.format {
      found.push(Takeover { step, overtaken: leader })
      leader = step.format
    }
  }

  found
}
