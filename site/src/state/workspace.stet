// The project, which is saved in the browser, with its undo history.
import storage
import extra/undo { History }
import ../rules/example { example }
import ../rules/project { Project }

// Undo mustn't erase what was done in another tab.
live store = storage.slot("project", example, on.outside_change: forget())

var history = History<Project>.new(max_steps: 100)

// What's shown during a drag. It's saved as a single step when the drag ends.
var draft: Project? = none

pub live saved: Project = @store.value
pub live project: Project = @draft else @store.value
pub live is_save_damaged = @store.is_unreadable
pub live can_undo = @history.can_undo()
pub live can_redo = @history.can_redo()

// Saves a change as one step that can be undone.
pub fn change(take next: Project) {
  @draft = none
  if next == @store.value { return }
  @history.record(@store.value)
  @store.set(next)
}

pub fn preview(take next: Project) { @draft = next }

pub fn keep_preview() {
  if @draft is some(draft) { change(copy draft) }
}

pub fn drop_preview() { @draft = none }

pub fn step_back() {
  var restored = copy @store.value
  if @history.undo(edit restored) { restore(restored) }
}

pub fn step_forward() {
  var restored = copy @store.value
  if @history.redo(edit restored) { restore(restored) }
}

fn restore(version: Project) {
  @draft = none
  @store.set(version)
}

fn forget() {
  @draft = none
  @history.clear()
}
