// The callers, each as a dot at their speed for video, colored by the picture that they'd get.
import ../rules/ladder { Outcome }
import ../rules/units { max_rate, min_rate, rate_text }
import ../state/results
import ./probe
import ./scale { x_of }
import ./shapes

pub view Crowd() {
  live dots = shapes.caller_dots(results.speeds)
  live place = if results.has_reserve { "speed for video" } else { "connection's speed" }

  <div
    class="crowd"
    class.dense={@dots.size > 800}
    role="slider"
    tabindex="0"
    aria-label="{if results.has_reserve { "Video rate" } else { "Connection speed" }} to look at"
    aria-valuemin={min_rate}
    aria-valuemax={max_rate}
    aria-valuenow={probe.position}
    aria-valuetext={rate_text(probe.position)}
    on.focus={probe.show()}
    on.blur={probe.leave()}
    on.keydown={probe.press(event)}
    on.pointermove={probe.follow(event)}
    on.pointerleave={probe.leave()}
  >
    <probe.Hairline/>
    for step in results.ladder.steps { <div class="divide" style.left="{x_of(step.rate)}%"></div> }
    <svg
      viewBox="0 0 100 100"
      preserveAspectRatio="none"
      role="img"
      aria-label="A dot for each caller, at their {@place}"
    >
      for outcome in Outcome.all {
        <path class="dots {outcome.name}" d={dots_with(outcome, @dots)}/>
      }
    </svg>
  </div>
}

fn dots_with(outcome: Outcome, dots: [Text]) -> Text {
  // These are read once, since there may be thousands of callers.
  (ladder, line) = (results.ladder, results.line)
  var path = ""
  for at, speed in results.speeds {
    if ladder.outcome_for(speed, line) == outcome { path.add(dots[at]) }
  }

  path
}
