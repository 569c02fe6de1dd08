// The buttons at the top of the page.
import icons { Icon }
import ../state/workspace

pub view Toolbar() {
  <div class="row toolbar">
    <button class="ghost icon" aria-label="Undo" data-tip="Undo" disabled={not workspace.can_undo} on.click={workspace.step_back()}>
      <Icon name={icons.undo_2}/>
    </button>
    <button class="ghost icon" aria-label="Redo" data-tip="Redo" disabled={not workspace.can_redo} on.click={workspace.step_forward()}>
      <Icon name={icons.redo_2}/>
    </button>
  </div>
}
