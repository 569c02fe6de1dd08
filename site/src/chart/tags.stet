// Which rates have a tag on the rail, and keeping the focus with the one that's being moved. Tags
// change places as the ladder is planned again, so the focus would otherwise pass to another.
import ../rules/project { Project }
import ../rules/rates { landing_rate }
import ../rules/units { Rate }
import ../state/results

// Each step has a tag, and so does each pin that has no step.
pub live rates: List<Rate> =
  (results.ladder.steps.map(it => it.rate) + results.unkept_pins).sorted()

pub fn focus(rate: Rate) {
  if @rates.find(rate) is some(at) { Window.focus_match(".tag", at) }
}

// Pins the step at `from` as near to `wanted` as it can go, and focuses its tag there. `show` gets
// the project with the pin moved, to save or only to preview.
pub fn move_pin(project: Project, from: Rate, wanted: Rate, show: fn(Project)) {
  to = landing_rate(from, wanted, results.lowest_rate, project.limits.pins)
  show(project.with_pin_moved(from, to))
  focus(to)
}

// Runs an Undo or a Redo. If a tag has the focus, that goes to where its pin is now, or to the
// nearest step if it's no longer pinned, and never to a pin that was there beside it.
pub fn keeping_focus(change: fn()) {
  held = Window.find(".tag:focus", "aria-valuenow").first()?.0.to_int() else return change()
  others = results.limits.pins.filter(pin => pin != held)
  change()

  candidates = @rates.filter(rate => not others.has(rate))
  if candidates.min_by(it => (not results.limits.pins.has(it), (it - held).abs())) is some(rate) {
    focus(rate)
  }
}
