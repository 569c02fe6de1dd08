// The ladder's steps, as numbered tags between the curves and the callers. Moving one pins it.
// A pin that has no step keeps a tag, so that it can still be moved.
import icons { Icon }
import ../rules/units { Rate, max_rate }
import ../state/results
import ../state/workspace
import ./drag
import ./keys
import ./scale { x_of }
import ./tags

pub view Rail() {
  // The rail holds on to the pointer, since a tag may go while the steps are rearranged.
  <div
    class="rail"
    on.pointerdown={}
    on.pointermove={drag.follow(event)}
    on.pointerup={drag.finish(event)}
    on.pointercancel={drag.abandon()}
  >
    for at, rate in tags.rates key at { <Tag rate={rate}/> }
  </div>
}

view Tag(rate: Rate) {
  live at = results.ladder.steps.find_where(step => step.rate == rate)
  live is_pinned = results.limits.pins.has(rate)
  live state = if @at is none { ", pinned, no step" } else if @is_pinned { ", pinned" } else { "" }

  <span
    id={if @at is some(it) { "step-{it}" } else { none }}
    class={
      if @at is some(it) { "tag tone-{results.ladder.steps[it].setting}" } else { "tag stepless" }
    }
    role="slider"
    tabindex="0"
    aria-label={if @at is some(it) { "Step {it + 1}" } else { "Pin with no step" }}
    aria-valuemin={min(rate, results.lowest_rate)}
    aria-valuemax={max_rate}
    aria-valuenow={rate}
    aria-valuetext="{results.video_text(rate)}{@state}"
    style.left="{x_of(rate)}%"
    on.pointerdown={drag.begin(:step(rate), event)}
    on.keydown={press(event, rate)}
  >
    if @at is some(it) {
      "{it + 1}"
      if @is_pinned { <Icon name={icons.pin}/> }
    } else {
      "No step"
    }
    <small aria-hidden="true">{rate.with_commas()}</small>
  </span>
}

fn press(event: KeyEvent, from: Rate) {
  if drag.is_active { return }
  wanted = keys.rate_after(event, from) else return
  event.prevent_default()
  tags.move_pin(copy workspace.project, from, wanted, moved => workspace.change(moved))
}
