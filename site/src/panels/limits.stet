// The team's limits: how many steps, how smooth, how readable, and how much is set aside.
import ../rules/planner { Limits, StepCount, most_steps }
import ../rules/reserve { Headroom, Sound, max_headroom, max_sound }
import ../rules/setting { FrameRate }
import ../rules/units { ReadableLine, rate_text, score_text }
import ../state/results
import ../state/workspace

pub view LimitsPanel() {
  <section class="panel" aria-label="Limits">
    <StepChoice/>
    <label>
      <span>"Minimum frame rate" <output>"{results.min_fps} fps"</output></span>
      <input
        type="range"
        aria-label="Minimum frame rate"
        min="1"
        max={max(60, results.min_fps)}
        value={Int(results.min_fps)}
        on.input={
          if FrameRate.of(value) is some(min_fps) { preview(Limits { ..results.limits, min_fps }) }
        }
        on.change={workspace.keep_preview()}
      />
    </label>
    <label>
      <span>"Readable from" <output>"{score_text(results.line)} of 100"</output></span>
      <input
        type="range"
        aria-label="Readable from"
        min="1"
        max="100"
        value={Int(results.line) / 10}
        on.input={
          if ReadableLine.of(value * 10) is some(line) {
            preview(Limits { ..results.limits, line })
          }
        }
        on.change={workspace.keep_preview()}
      />
    </label>
    <label>
      <span>"Headroom" <output>"{results.limits.headroom}% of a connection"</output></span>
      <input
        type="range"
        aria-label="Headroom"
        min="0"
        max={max_headroom}
        value={Int(results.limits.headroom)}
        on.input={
          if Headroom.of(value) is some(headroom) { preview(Limits { ..results.limits, headroom }) }
        }
        on.change={workspace.keep_preview()}
      />
    </label>
    <label>
      <span>"Sound" <output>"{rate_text(results.limits.sound)} of a connection"</output></span>
      <input
        type="range"
        aria-label="Sound"
        min="0"
        max={max_sound}
        value={Int(results.limits.sound)}
        on.input={if Sound.of(value) is some(sound) { preview(Limits { ..results.limits, sound }) }}
        on.change={workspace.keep_preview()}
      />
    </label>
  </section>
}

fn preview(limits: Limits) { workspace.preview(workspace.project.with_limits(limits)) }

// Each choice shows what it would buy, so that it's plain when another step isn't worth having.
view StepChoice() {
  live averages = results.ladders.map(ladder => ladder.average_score(results.speeds))
  live highest = max(@averages.max() else 0, 1)

  fn choose(steps: StepCount) {
    workspace.change(workspace.project.with_limits(Limits { ..results.limits, steps }))
  }

  <fieldset>
    <legend>"Most steps"</legend>
    <div class="choices">
      for steps in 1..=most_steps {
        average = @averages[steps - 1]
        <label class="choice">
          <input
            type="radio"
            name="steps"
            aria-label="At most {steps.with_noun("step", "steps")}"
            checked={results.limits.steps == steps}
            on.change={choose(steps)}
          />
          <span class="average">{score_text(average)}</span>
          <span class="bar" style.height="{2.0 * F64(average) / F64(@highest)}rem"></span>
          <b>"{steps}"</b>
        </label>
      }
    </div>
    <small>"Bars show callers' average readability, with the unserved as 0."</small>
  </fieldset>
}
