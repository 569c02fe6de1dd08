// The ladder's steps, as numbered tags between the curves and the callers. Moving one pins it.
import icons { Icon }
import ../rules/edge { Step }
import ../rules/units { Rate, max_rate }
import ../state/results
import ../state/workspace
import ./drag
import ./scale { landing_rate, next_rate, x_of }

pub view Rail() {
  // The rail holds on to the pointer, since a tag may go while the steps are rearranged.
  <div
    class="rail"
    on.pointerdown={}
    on.pointermove={drag.follow(event)}
    on.pointerup={drag.finish(event)}
    on.pointercancel={drag.abandon()}
  >
    for at, step in results.ladder.steps key at { <Tag at={at} step={step}/> }
  </div>
}

view Tag(at: Size, step: Step) {
  live is_pinned = results.limits.pins.has(step.rate)

  <span
    id="step-{at}"
    class="tag tone-{step.setting}"
    role="slider"
    tabindex="0"
    aria-label="Step {at + 1}"
    aria-valuemin={results.lowest_rate}
    aria-valuemax={max_rate}
    aria-valuenow={step.rate}
    aria-valuetext="{results.video_text(step.rate)}{if @is_pinned { ", pinned" } else { "" }}"
    style.left="{x_of(step.rate)}%"
    on.pointerdown={drag.begin(:step(step.rate, results.limits), event)}
    on.keydown={press(event, step.rate)}
  >
    "{at + 1}"
    if @is_pinned { <Icon name={icons.pin}/> }
    <small aria-hidden="true">{step.rate.with_commas()}</small>
  </span>
}

fn press(event: KeyEvent, from: Rate) {
  if drag.is_active or event.ctrl or event.meta or event.alt { return }
  stride = if event.shift { 5 } else { 1 }
  wanted = match event.key {
    "ArrowLeft" | "ArrowDown" => next_rate(from, -stride)
    "ArrowRight" | "ArrowUp" => next_rate(from, stride)
    else => return
  }

  event.prevent_default()
  project = copy workspace.project
  to = landing_rate(from, wanted, results.lowest_rate, project.limits.pins)
  workspace.change(project.with_pin_moved(from, to))

  // The step may have a different number now.
  if results.ladder.steps.find_where(step => step.rate == to) is some(at) {
    Window.focus("step-{at}")
  }
}
