// A drag on the chart. Each move is worked out afresh from how things stood when it began, so a
// handle that was pushed aside springs back, and a drag that's abandoned leaves no trace.
import ../rules/curve { Curve, Point }
import ../rules/planner { Limits }
import ../rules/project { Project }
import ../rules/setting { Setting }
import ../rules/units { Rate }
import ../state/results
import ../state/workspace
import ./scale {
  landing_rate, rate_at, round_rate_at, score_at, score_change, stretch_by, x_of, y_of,
}

pub type Grip = handle(Setting, Size) | curve(Setting) | step(Rate, Limits)

data Drag { grip: Grip, pointer: Int, from_x: F64, from_y: F64, has_moved: Bool = false }

// A hand that wobbles by fewer pixels than this is only clicking.
const slack = 3.0

var current: Drag? = none

pub live is_active = @current is not none

pub fn begin(grip: Grip, event: PointerEvent) {
  if event.button != 0 or @is_active { return }
  @current = Drag { grip, pointer: event.id, from_x: event.client_x, from_y: event.client_y }
}

// The event has to come from a band of the chart, whose size turns pixels into percentages.
pub fn follow(event: PointerEvent) {
  drag = @current else return
  if drag.pointer != event.id { return }
  (right, down) = (event.client_x - drag.from_x, event.client_y - drag.from_y)
  if not drag.has_moved and right.hypot(down) < slack { return }
  workspace.preview(
    moved(workspace.project, drag.grip, 100.0 * right / event.width, 100.0 * down / event.height)
  )
  @current = Drag { ..drag, has_moved: true }
}

pub fn finish(event: PointerEvent) {
  if @current?.pointer != event.id { return }
  @current = none
  workspace.keep_preview()
}

pub fn abandon() {
  @current = none
  workspace.drop_preview()
}

fn moved(project: Project, grip: Grip, right: F64, down: F64) -> Project {
  match grip {
    :handle(setting, at) =>
      project.with_curve(setting.id, with_handle_moved(setting.curve, at, right, down))
    :curve(setting) =>
      project.with_curve(setting.id, setting.curve.shifted(stretch_by(right), score_change(down)))
    :step(from, limits) => {
      to = landing_rate(from, round_rate_at(x_of(from) + right), results.lowest_rate, limits.pins)

      // Another tab may have removed a setting since the drag began.
      project.with_limits(limits.for_settings(project.settings)).with_pin_moved(from, to)
    }
  }
}

fn with_handle_moved(take curve: Curve, at: Size, right: F64, down: F64) -> Curve {
  from = curve.handles[at]
  curve.move_handle(at, Point {
    rate: rate_at(x_of(from.rate) + right),
    score: score_at(y_of(from.score) + down),
  })

  curve
}
