// The chart's bands, which all share one axis of data rate.
import ../rules/units { max_rate, rate_text }
import ../state/results
import ./crowd { Crowd }
import ./plot { Plot }
import ./rail { Rail }
import ./scale { rate_ticks, x_of }

pub view Chart() {
  <div class="chart">
    <span class="caption">"Best"</span>
    <Leaders/>
    <span class="caption">"Readability"</span>
    <Plot/>
    <span class="caption">"Steps"</span>
    <Rail/>
    <span class="caption">"Callers"</span>
    <Crowd/>
    <span></span>
    <div class="axis" aria-hidden="true">
      for rate in rate_ticks {
        <span style.left="{x_of(rate)}%">{rate.with_commas()}</span>
      }
      <small>"{if results.has_reserve { "Video" } else { "Data" }} rate in kbps"</small>
    </div>
  </div>
  <footer class="notes">
    <ul class="key">
      <li class="key-rating">"Viewer rating"</li>
      <li class="key-edge">"Upper edge"</li>
      <li class="key-crossing">"Overtakes"</li>
      <li class="key-stairs">"What callers get"</li>
      if results.has_reserve {
        <li class="key-caller">"Caller, at their speed for video"</li>
      }
    </ul>
    <p id="chart-help">
      "Drag a curve or its handles, and double-click to add one. Drag a step to pin it. Arrow keys move handles and steps too, and read the chart from the callers' band."
    </p>
  </footer>
}

// Which setting is on top, from each crossing to the next.
view Leaders() {
  <ol class="leaders" aria-label="The most readable setting at each data rate">
    for at, takeover in results.takeovers key at {
      step = takeover.step
      end = results.takeovers.get(at + 1)?.step.rate else max_rate
      <li
        class="tone-{step.setting}"
        data-size="{step.format.size}p"
        style.left="{x_of(step.rate)}%"
        style.right="{100.0 - x_of(end)}%"
      >
        <b>"{step.format.label()} "</b>
        <span>"from {rate_text(step.rate)}"</span>
      </li>
    }
  </ol>
}
