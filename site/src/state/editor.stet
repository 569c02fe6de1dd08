// The curve and the handle that are being worked on, and the changes to them that aren't drags.
import ../rules/curve { Curve, Point }
import ../rules/fit { fit }
import ../rules/setting { Setting, SettingId }
import ./results
import ./workspace

var chosen_id: SettingId? = none
var chosen_handle: Size? = none

// Until one is chosen, or if it has gone, this is the first setting that's allowed.
pub live setting: Setting? = results.settings.first_where(it => @chosen_id == it.id)
  else results.settings.first_where(it => it.format.fps >= results.min_fps)
  else results.settings.first()

// An undo may have taken the chosen handle away.
pub live handle: Size? = if @setting is some(current)
    and @chosen_id == current.id
    and @chosen_handle is some(at)
    and at < current.curve.handles.size {
  at
} else {
  none
}

pub fn choose(id: SettingId, at: Size? = none) { (@chosen_id, @chosen_handle) = (id, at) }

pub fn move_handle(at: Size, to: Point) {
  var curve = copy (@setting else return).curve
  curve.move_handle(at, to)
  reshape(curve, at)
}

pub fn add_handle(point: Point) {
  var curve = copy (@setting else return).curve
  at = curve.add_handle(point)
  reshape(curve, at)
}

pub fn remove_handle(at: Size) {
  var curve = copy (@setting else return).curve
  curve.remove_handle(at)
  reshape(curve, min(at, curve.handles.size - 1))
}

pub fn fit_to_ratings() {
  if fit((@setting else return).ratings) is some(curve) { reshape(curve, none) }
}

fn reshape(curve: Curve, at: Size?) {
  id = @setting?.id else return
  workspace.change(workspace.project.with_curve(id, curve))
  choose(id, at)
}
