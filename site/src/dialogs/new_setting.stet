// Adds a setting that has no ratings yet, to sketch a curve for.
import widgets/dialog
import ../rules/setting { Format, FrameRate, PictureSize }
import ../state/editor
import ../state/workspace

pub view NewSettingDialog(on.close) {
  var size: PictureSize? = none
  var fps: FrameRate? = none
  var problem: Text? = none

  fn add() {
    format = Format { size: @size else return, fps: @fps else return }
    var project = copy workspace.project
    id = project.add_setting(format, []) catch refusal {
      @problem = refusal.reason()
      return
    }

    workspace.change(project)
    editor.choose(id)
    on.close()
  }

  <dialog.Dialog aria-label="Add a setting" on.close={on.close()}>
    <form on.submit={add()} on.input={@problem = none}>
      <h2>"Add a setting"</h2>
      <label>
        "Picture height"
        <input inputmode="numeric" required aria-label="Picture height" value={edit @size}/>
        <small>"In pixels, such as 360."</small>
      </label>
      <label>"Frames a second" <input inputmode="numeric" required value={edit @fps}/></label>
      if @problem is some(message) { <p class="alert danger" role="alert">{message}</p> }
      <footer>
        <button type="button" on.click={on.close()}>"Cancel"</button>
        <button class="primary">"Add"</button>
      </footer>
    </form>
  </dialog.Dialog>
}
