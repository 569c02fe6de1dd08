// The buttons at the top of the page.
import icons { Icon }
import ../dialogs/callers { CallersDialog }
import ../dialogs/ratings { RatingsDialog }
import ../state/workspace
import ./files { FileControls }

pub view Toolbar() {
  var is_pasting_ratings = false
  var is_pasting_callers = false

  <div class="row toolbar">
    <button
      class="ghost icon"
      aria-label="Undo"
      data-tip="Undo"
      disabled={not workspace.can_undo}
      on.click={workspace.step_back()}
    >
      <Icon name={icons.undo_2}/>
    </button>
    <button
      class="ghost icon"
      aria-label="Redo"
      data-tip="Redo"
      disabled={not workspace.can_redo}
      on.click={workspace.step_forward()}
    >
      <Icon name={icons.redo_2}/>
    </button>
    <FileControls/>
    <button class="paste-button" on.click={@is_pasting_ratings = true}>
      <Icon name={icons.hand}/>"Paste ratings"
    </button>
    <button class="primary paste-button" on.click={@is_pasting_callers = true}>
      <Icon name={icons.users}/>"Paste callers"
    </button>
  </div>
  if @is_pasting_ratings { <RatingsDialog on.close={@is_pasting_ratings = false}/> }
  if @is_pasting_callers { <CallersDialog on.close={@is_pasting_callers = false}/> }
}
