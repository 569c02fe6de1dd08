// The team's limits: how many steps, how smooth, how readable, and how much is set aside.
import ../rules/planner { Limits, StepCount, most_steps }
import ../rules/reserve { Headroom, Sound, max_headroom, max_sound }
import ../rules/setting { FrameRate }
import ../rules/units { ReadableLine, rate_text, score_text }
import ../state/results
import ../state/workspace

pub view LimitsPanel() {
  <section class="panel" aria-label="Limits">
    <StepChoice/>
    <Slider
      label="Minimum frame rate"
      reading="{results.min_fps} fps"
      least={1}
      most={max(60, results.min_fps)}
      position={results.min_fps}
      on.slide={
        if FrameRate.of(value) is some(min_fps) { preview(Limits { ..results.limits, min_fps }) }
      }
    />
    <Slider
      label="Readable from"
      reading="{score_text(results.line)} of 100"
      least={1}
      most={100}
      position={results.line / 10}
      on.slide={
        if ReadableLine.of(value * 10) is some(line) { preview(Limits { ..results.limits, line }) }
      }
    />
    <Slider
      label="Headroom"
      reading="{results.limits.headroom}% of a connection"
      most={max_headroom}
      position={results.limits.headroom}
      on.slide={
        if Headroom.of(value) is some(headroom) { preview(Limits { ..results.limits, headroom }) }
      }
    />
    <Slider
      label="Sound"
      reading="{rate_text(results.limits.sound)} of a connection"
      most={max_sound}
      position={results.limits.sound}
      on.slide={if Sound.of(value) is some(sound) { preview(Limits { ..results.limits, sound }) }}
    />
  </section>
}

// What `on.slide` previews is saved as one change, when the slider is let go.
view Slider(label: Str, reading: Str, least: Int = 0, most: Int, position: Int, on.slide: Int) {
  <label>
    <span>{label} <output>{reading}</output></span>
    <input
      type="range"
      aria-label={label}
      min={least}
      max={most}
      value={position}
      on.input={on.slide(value)}
      on.change={workspace.keep_preview()}
    />
  </label>
}

fn preview(limits: Limits) { workspace.preview(workspace.project.with_limits(limits)) }

// Each choice shows what it would buy, so that it's plain when another step isn't worth having.
view StepChoice() {
  live averages = results.ladders.map(ladder => ladder.average_score(results.speeds))
  live highest = max(@averages.max() else 0, 1)

  fn choose(steps: StepCount) {
    workspace.change(workspace.project.with_limits(Limits { ..results.limits, steps }))
  }

  <fieldset>
    <legend>"Most steps"</legend>
    <div class="choices">
      for steps in 1..=most_steps {
        average = @averages[steps - 1]
        <label class="choice">
          <input
            type="radio"
            name="steps"
            aria-label="At most {steps.with_noun("step", "steps")}"
            checked={results.limits.steps == steps}
            on.change={choose(steps)}
          />
          <span class="average">{score_text(average)}</span>
          <span class="bar" style.height="{2.0 * F64(average) / F64(@highest)}rem"></span>
          <b>"{steps}"</b>
        </label>
      }
    </div>
    <small>"Bars show callers' average readability, with the unserved as 0."</small>
  </fieldset>
}
