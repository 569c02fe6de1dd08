import widgets/shortcuts { Command }
import widgets/toasts
import widgets/tooltips
import ./chart/chart { Chart }
import ./chart/drag
import ./chart/tags
import ./panels/limits { LimitsPanel }
import ./panels/people { PeoplePanel }
import ./panels/pins { PinNotice }
import ./panels/settings { SettingsPanel }
import ./panels/steps { StepsPanel }
import ./panels/toolbar { Toolbar }
import ./panels/verdict { Verdict }
import ./rules/example
import ./state/results
import ./state/workspace

type Shortcut = undo | redo | abandon_drag

const commands: List<Command<Shortcut>> = [
  Command { id: :undo, label: "Undo", keys: "mod+z" },
  Command { id: :redo, label: "Redo", keys: "mod+shift+z" },
  Command { id: :abandon_drag, label: "Cancel the drag", keys: "escape" },
]

fn run(shortcut: Shortcut) {
  // In the middle of a drag, any of these only cancels it.
  if drag.is_active { return drag.abandon() }
  match shortcut {
    :undo => tags.keeping_focus(() => workspace.step_back())
    :redo => tags.keeping_focus(() => workspace.step_forward())
    :abandon_drag => {}
  }
}

// What's left of the example, which mustn't be mistaken for the team's own data.
fn made_up() -> Str? {
  match (example.has_its_ratings(workspace.project), example.has_its_callers(workspace.project)) {
    (true, true) => "ratings and callers"
    (true, false) => "ratings"
    (false, true) => "callers"
    (false, false) => none
  }
}

view Page() {
  var listener = shortcuts.Listener()

  <main
    class="page"
    on.keydown={if @listener.press(event, commands) is some(shortcut) { run(shortcut) }}
  >
    <header class="masthead">
      <hgroup>
        <h1>
          "Video Quality Ladder "
          if made_up() is some(what) { <span class="badge warning example">"Made-up {what}"</span> }
        </h1>
        <p>"Place the few streaming steps that keep signing readable for the most callers."</p>
      </hgroup>
      <Toolbar/>
    </header>
    if workspace.is_save_damaged {
      <p class="alert danger" role="alert">
        "The project saved in this browser couldn't be read. Your next change will replace it."
      </p>
    }
    <div class="bench">
      <section class="panel" aria-label="Chart">
        <Verdict/>
        <Chart/>
        if not results.limits.pins.is_empty() { <PinNotice/> }
      </section>
      <div class="controls">
        <LimitsPanel/>
        <SettingsPanel/>
      </div>
    </div>
    <StepsPanel/>
    <PeoplePanel/>
    <toasts.ToastList/>
    <tooltips.Tooltips/>
  </main>
}
