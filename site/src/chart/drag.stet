// A drag on the chart. Each move is worked out afresh from how things stood when it began, so a
// handle that was pushed aside springs back, and a drag that's abandoned leaves no trace.
import ../rules/curve { Curve, Point }
import ../rules/setting { Setting }
import ../rules/units { Rate }
import ../state/workspace
import ./scale { rate_at, round_rate_at, score_at, score_change, stretch_by, x_of, y_of }
import ./tags

pub type Grip = handle(Setting, Size) | curve(Setting) | step(Rate)

data Drag { grip: Grip, pointer: Int, from_x: F64, from_y: F64, has_moved: Bool = false }

// A hand that wobbles by fewer pixels than this is only clicking.
const slack = 3.0

var current: Drag? = none

pub live is_active = @current is not none

pub fn begin(grip: Grip, event: PointerEvent) {
  if event.button != 0 or @is_active { return }
  @current = Drag { grip, pointer: event.id, from_x: event.client_x, from_y: event.client_y }
}

// The event has to come from a band of the chart, whose size turns pixels into percentages.
pub fn follow(event: PointerEvent) {
  drag = @current else return
  if drag.pointer != event.id { return }
  (right, down) = (event.client_x - drag.from_x, event.client_y - drag.from_y)
  if not drag.has_moved and right.hypot(down) < slack { return }
  move(drag.grip, 100.0 * right / event.width, 100.0 * down / event.height)
  @current = Drag { ..drag, has_moved: true }
}

pub fn finish(event: PointerEvent) {
  if @current?.pointer != event.id { return }
  @current = none
  workspace.keep_preview()
}

pub fn abandon() {
  workspace.drop_preview()
  if @current?.grip is some(:step(from)) { tags.focus(from) }
  @current = none
}

fn move(grip: Grip, right: F64, down: F64) {
  match grip {
    :handle(setting, at) => reshape(setting, with_handle_moved(setting.curve, at, right, down))
    :curve(setting) =>
      reshape(setting, setting.curve.shifted(stretch_by(right), score_change(down)))
    :step(from) => {
      // The saved project still has the pin at `from`, and has any change from another tab.
      wanted = round_rate_at(x_of(from) + right)
      tags.move_pin(copy workspace.saved, from, wanted, moved => workspace.preview(moved))
    }
  }
}

fn reshape(setting: Setting, curve: Curve) {
  workspace.preview(workspace.project.with_curve(setting.id, curve))
}

fn with_handle_moved(take curve: Curve, at: Size, right: F64, down: F64) -> Curve {
  from = curve.handles[at]
  curve.move_handle(at, Point {
    rate: rate_at(x_of(from.rate) + right),
    score: score_at(y_of(from.score) + down),
  })

  curve
}
