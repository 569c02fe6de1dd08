// Downloading the results, and saving, opening or clearing the project.
import browser
import icons { Icon }
import json
import uploads
import widgets/menus
import widgets/toasts
import ../rules/example { example }
import ../rules/project { Project }
import ../rules/roster { roster }
import ../rules/sheets { callers_sheet, ladder_sheet }
import ../state/results
import ../state/workspace

pub view FileControls() {
  <uploads.FileButton
    class="ghost"
    accept=".json"
    multiple={false}
    on.files={for file in value { open(file) }}
  >
    "Open"
  </uploads.FileButton>
  <menus.Menu class="ghost">
    view label() { "Project" <Icon name={icons.chevron_down}/> }
    <menus.MenuItem
      on.click={download(
        "ladder.csv",
        ladder_sheet(results.ladder, results.tally, results.reserve),
      )}
    >
      "Download the ladder as CSV"
    </menus.MenuItem>
    <menus.MenuItem
      on.click={download(
        "callers.csv",
        callers_sheet(
          roster(results.ladder, results.reading.callers, results.line, results.reserve)
        ),
      )}
    >
      "Download the callers as CSV"
    </menus.MenuItem>
    <menus.MenuItem on.click={download("ladder-project.json", json.encode(workspace.project))}>
      "Save to a file"
    </menus.MenuItem>
    <hr/>
    <menus.MenuItem on.click={switch_to(Project.empty(), "Cleared the project")}>
      "Start empty"
    </menus.MenuItem>
    <menus.MenuItem on.click={switch_to(example, "Loaded the example")}>
      "Load the example"
    </menus.MenuItem>
  </menus.Menu>
}

fn download(name: Str, text: Str) { Files.download(File([text], name)) }

fn switch_to(project: Project, notice: Str) {
  if project == workspace.project { return }
  workspace.change(project)
  toasts.show("{notice}. Undo brings back what you had.")
}

action open(file: File) {
  queue if running

  name = Files.name(file)
  if await Files.read_text(file) is some(text) and json.try_decode<Project>(text) is some(project) {
    switch_to(project, "Opened {name}")
  } else {
    toasts.show("{name} isn't a project that this page saved.", kind: :error)
  }
}
