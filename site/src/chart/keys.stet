// What the keys mean to anything that they move on the chart.
import ../rules/rates { next_rate }
import ../rules/units { Rate }

// How far one press goes. A key that's pressed with Ctrl, Command or Alt is some other shortcut.
pub fn stride_of(event: KeyEvent) -> Int? {
  if event.ctrl or event.meta or event.alt { return none }
  if event.shift { 5 } else { 1 }
}

// Where an arrow key takes a slider that runs along the axis of data rate.
pub fn rate_after(event: KeyEvent, from: Rate) -> Rate? {
  stride = try stride_of(event)
  match event.key {
    "ArrowLeft" | "ArrowDown" => next_rate(from, -stride)
    "ArrowRight" | "ArrowUp" => next_rate(from, stride)
    else => none
  }
}
