// The team's three limits: how many steps, how smooth, and how readable.
import ../rules/planner { Limits, StepCount, most_steps }
import ../rules/setting { FrameRate }
import ../rules/units { Line, score_text }
import ../state/results
import ../state/workspace

pub view LimitsPanel() {
  <section class="panel" aria-label="Limits">
    <StepChoice/>
    <label>
      <span>"Minimum frame rate" <output>"{results.min_fps} fps"</output></span>
      <input
        type="range"
        aria-label="Minimum frame rate"
        min="1"
        max={max(60, results.min_fps)}
        value={Int(results.min_fps)}
        on.input={
          if FrameRate.of(value) is some(min_fps) { preview(Limits { ..results.limits, min_fps }) }
        }
        on.change={workspace.keep_preview()}
      />
    </label>
    <label>
      <span>"Readable from" <output>"{score_text(results.line)} of 100"</output></span>
      <input
        type="range"
        aria-label="Readable from"
        min="1"
        max="100"
        value={Int(results.line) / 10}
        on.input={
          if Line.of(value * 10) is some(line) { preview(Limits { ..results.limits, line }) }
        }
        on.change={workspace.keep_preview()}
      />
    </label>
  </section>
}

fn preview(limits: Limits) { workspace.preview(workspace.project.with_limits(limits)) }

// Each choice shows what it would buy, so that it's plain when another step isn't worth having.
view StepChoice() {
  live averages = results.ladders.map(ladder => ladder.average_score(results.speeds))
  live highest = max(@averages.max() else 0, 1)

  fn choose(steps: StepCount) {
    workspace.change(workspace.project.with_limits(Limits { ..results.limits, steps }))
  }

  <fieldset>
    <legend>"Most steps"</legend>
    <div class="choices">
      for steps in 1..=most_steps {
        average = @averages[steps - 1]
        <label class="choice">
          <input
            type="radio"
            name="steps"
            aria-label="At most {steps.with_noun("step", "steps")}"
            checked={results.limits.steps == steps}
            on.change={choose(steps)}
          />
          <span class="average">{score_text(average)}</span>
          <span class="bar" style.height="{2.0 * F64(average) / F64(@highest)}rem"></span>
          <b>"{steps}"</b>
        </label>
      }
    </div>
    <small>"Bars show callers' average readability, with the unserved as 0."</small>
  </fieldset>
}
