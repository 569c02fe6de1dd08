// The upper part of the chart: the curves, their ratings and their upper edge.
import ../rules/curve { Point }
import ../rules/setting { Setting }
import ../rules/units { score_text }
import ../state/editor
import ../state/results
import ./drag
import ./handles { Handles }
import ./probe
import ./scale { rate_at, rate_ticks, score_at, x_of, y_of }
import ./shapes

pub view Plot() {
  <div
    class="plot"
    on.pointermove={
      drag.follow(event)
      probe.follow(event)
    }
    on.pointerleave={probe.leave()}
    on.pointerup={drag.finish(event)}
    on.pointercancel={drag.abandon()}
    on.dblclick={editor.add_handle(point_under(event))}
  >
    <Grid/>
    <probe.Hairline/>
    <svg
      viewBox="0 0 100 100"
      preserveAspectRatio="none"
      role="img"
      aria-label="Readability against data rate, for each setting"
    >
      if not results.ladder.steps.is_empty() {
        stairs = shapes.staircase_path(results.ladder.steps)
        <path class="under-stairs" d="{stairs}V100Z"/>
        <path class="stairs" d={stairs}/>
      }
      <path class="edge" d={shapes.edge_path(results.settings, results.takeovers)}/>
      for setting in results.settings { <SettingCurve setting={setting}/> }
    </svg>
    for takeover in results.takeovers key takeover.step.rate {
      if takeover.overtaken is none { continue }
      <span
        class="crossing"
        style.left="{x_of(takeover.step.rate)}%"
        style.top="{y_of(takeover.step.score)}%"
      ></span>
    }
    <probe.Readout/>
    if editor.setting is some(setting) {
      <Handles setting={setting}/>
    } else {
      <p class="prompt">"Paste ratings or add a setting, and its curve appears here."</p>
    }
  </div>
}

fn point_under(event: PointerEvent) -> Point {
  Point {
    rate: rate_at(100.0 * event.x / event.width),
    score: score_at(100.0 * event.y / event.height),
  }
}

view Grid() {
  <div class="grid" aria-hidden="true">
    for score in 0..=1000 by 200 {
      <div class="level" style.top="{y_of(score)}%"><span>"{score / 10}"</span></div>
    }
    for rate in rate_ticks { <div class="upright" style.left="{x_of(rate)}%"></div> }
    <div class="too-low" style.top="{y_of(results.limits.line)}%">
      <span>"Unreadable below {score_text(results.limits.line)}"</span>
    </div>
  </div>
}

view SettingCurve(setting: Setting) {
  live path = shapes.curve_path(setting.curve)

  <g
    class="setting tone-{setting.id}"
    class.barred={setting.format.fps < results.min_fps}
    class.chosen={editor.setting?.id == setting.id}
  >
    <path class="ratings" d={shapes.ratings_path(setting.ratings)}/>
    <path class="curve" d={@path}/>
    <path
      class="reach"
      d={@path}
      on.pointerdown={
        editor.choose(setting.id)
        drag.begin(:curve(setting), event)
      }
      on.pointermove={}
    />
  </g>
}
