// Asks before a project of the team's own is replaced, since the browser keeps only one.
import widgets/dialog

pub view ReplaceDialog(replacement: Str, on.save, on.replace, on.close) {
  <dialog.AlertDialog
    class="replace"
    aria-labelledby="replace-title"
    aria-describedby="replace-warning"
    on.close={on.close()}
  >
    <form on.submit={on.replace()}>
      <h2 id="replace-title">"Replace this project?"</h2>
      <p id="replace-warning">
        "Going ahead puts {replacement} in its place. This one will be lost unless you save it to a file, "
        "since Undo can't bring it back after a reload."
      </p>
      <footer>
        <button type="button" autofocus on.click={on.close()}>"Cancel"</button>
        <button type="button" on.click={on.save()}>"Save it to a file"</button>
        <button class="danger">"Replace it"</button>
      </footer>
    </form>
  </dialog.AlertDialog>
}
