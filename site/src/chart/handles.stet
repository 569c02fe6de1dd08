// The handles of the chosen curve, which move by dragging or with the arrow keys.
import ../rules/curve { Point }
import ../rules/rates { next_rate }
import ../rules/setting { Setting }
import ../rules/units { max_score, rate_text, score_text }
import ../state/editor
import ./drag
import ./keys
import ./scale { x_of, y_of }

pub view Handles(setting: Setting) {
  for at, point in setting.curve.handles key at {
    reading = "{rate_text(point.rate)}, {score_text(point.score)}"
    <button
      id="handle-{at}"
      class="plain handle tone-{setting.id}"
      class.chosen={editor.handle == at}
      class.flipped={x_of(point.rate) > 80.0}
      aria-label="Handle {at + 1}: {reading}"
      aria-describedby="chart-help"
      style.left="{x_of(point.rate)}%"
      style.top="{y_of(point.score)}%"
      on.focus={editor.choose(setting.id, at)}
      on.pointerdown={
        editor.choose(setting.id, at)
        drag.begin(:handle(setting, at), event)
      }
      on.pointermove={}
      on.dblclick={event.stop_propagation()}
      on.keydown={press(event, at, point)}
    >
      <span class="reading">{reading}</span>
    </button>
  }
}

fn press(event: KeyEvent, at: Size, point: Point) {
  if drag.is_active { return }
  stride = keys.stride_of(event) else return
  match event.key {
    "ArrowLeft" => editor.move_handle(at, Point { ..point, rate: next_rate(point.rate, -stride) })
    "ArrowRight" => editor.move_handle(at, Point { ..point, rate: next_rate(point.rate, stride) })
    "ArrowUp" =>
      editor.move_handle(at, Point { ..point, score: min(point.score + 10 * stride, max_score) })
    "ArrowDown" =>
      editor.move_handle(at, Point { ..point, score: max(point.score - 10 * stride, 0) })
    "Delete" | "Backspace" => {
      editor.remove_handle(at)
      Window.focus("handle-{editor.handle else 0}")
    }
    else => return
  }

  event.prevent_default()
}
