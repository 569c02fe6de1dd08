// Downloading the results, and saving, opening or clearing the project.
import browser
import icons { Icon }
import json
import uploads
import widgets/menus
import widgets/toasts
import ../dialogs/replace { ReplaceDialog }
import ../rules/example { example }
import ../rules/project { Project }
import ../rules/sheets { callers_sheet, ladder_sheet }
import ../state/results
import ../state/workspace

// A project that would take the place of the one that's open. `notice` is said once it has.
data Replacement { project: Project, name: Text, notice: Text }

// The one that the team is being asked about.
var proposed: Replacement? = none

pub view FileControls() {
  <uploads.FileButton
    class="ghost"
    accept=".json"
    multiple={false}
    on.files={for file in value { open(file) }}
  >
    "Open"
  </uploads.FileButton>
  <menus.Menu class="ghost">
    view label() { "Project" <Icon name={icons.chevron_down}/> }
    <menus.MenuItem
      on.click={download(
        "ladder.csv",
        ladder_sheet(results.ladder, results.tally, results.reserve),
      )}
    >
      "Download the ladder as CSV"
    </menus.MenuItem>
    <menus.MenuItem on.click={download("callers.csv", callers_sheet(results.entries))}>
      "Download the callers as CSV"
    </menus.MenuItem>
    <menus.MenuItem on.click={save()}>"Save to a file"</menus.MenuItem>
    <hr/>
    <menus.MenuItem on.click={propose(Project.empty(), "an empty project", "Cleared the project")}>
      "Start empty"
    </menus.MenuItem>
    <menus.MenuItem on.click={propose(example, "the example", "Loaded the example")}>
      "Load the example"
    </menus.MenuItem>
  </menus.Menu>
  if @proposed is some(replacement) {
    <ReplaceDialog
      replacement={replacement.name}
      on.save={save()}
      on.replace={switch_to(replacement)}
      on.close={@proposed = none}
    />
  }
}

fn download(name: Str, text: Str) { Files.download(File([text], name)) }

fn save() {
  download("ladder-project.json", json.encode(workspace.project))
}

// An empty project and the untouched example can be had again from the menu, so they go unasked.
fn propose(project: Project, name: Str, notice: Str) {
  if project == workspace.project { return }
  replacement = Replacement { project, name, notice }
  if workspace.project == Project.empty() or workspace.project == example {
    switch_to(replacement)
  } else {
    @proposed = replacement
  }
}

fn switch_to(replacement: Replacement) {
  workspace.change(replacement.project)
  toasts.show("{replacement.notice}. Undo brings back what you had.")
  @proposed = none
}

action open(file: File) {
  queue if running

  name = Files.name(file)
  if await Files.read_text(file) is some(text) and json.try_decode<Project>(text) is some(project) {
    propose(project, "“{name}”", "Opened {name}")
  } else {
    toasts.show("{name} isn't a project that this page saved.", kind: :error)
  }
}
