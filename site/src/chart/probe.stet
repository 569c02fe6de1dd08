// What happens at the video rate that the pointer is on, or that the arrow keys have reached.
import ../rules/edge { Step, step_at }
import ../rules/units { Rate, rate_text, score_text }
import ../state/results
import ./drag
import ./keys
import ./scale { round_rate_at, x_of }

var hovered: Rate? = none

// The event has to come from a band of the chart.
pub fn follow(event: PointerEvent) { @hovered = round_rate_at(100.0 * event.x / event.width) }

pub fn leave() { @hovered = none }

// The keys go on from the pointer, or else from where the upper edge begins.
pub live position: Rate = @hovered else results.lowest_rate

pub fn show() { @hovered = @position }

pub fn press(event: KeyEvent) {
  rate = keys.rate_after(event, @position) else return
  @hovered = rate
  event.prevent_default()
}

pub view Hairline() {
  if @hovered is some(rate) and not drag.is_active {
    <div class="hairline" style.left="{x_of(rate)}%"></div>
  }
}

pub view Readout() {
  if @hovered is some(rate) and not drag.is_active {
    slower = results.speeds.count(speed => speed < rate)
    <dl class="readout">
      if results.has_reserve {
        <dt>"Video rate"</dt>
        <dd>{rate_text(rate)}</dd>
        <dt>"Connection"</dt>
        <dd>"needs {rate_text(results.reserve.needs(rate))}"</dd>
      } else {
        <dt>"Connection"</dt>
        <dd>{rate_text(rate)}</dd>
      }
      <dt>"Upper edge"</dt>
      <dd>{describe(step_at(results.settings, results.min_fps, rate))}</dd>
      <dt>"On the ladder"</dt>
      <dd>{describe(results.ladder.step_for(rate))}</dd>
      <dt>
        {if results.has_reserve { "Can't carry it" } else { "Slower callers" }}
      </dt>
      <dd>"{slower.with_commas()} of {results.speeds.size.with_commas()}"</dd>
    </dl>
  }
}

fn describe(found: Step?) -> Text {
  step = found else return "no picture"
  "{score_text(step.score)} with {step.format.label()}"
}
