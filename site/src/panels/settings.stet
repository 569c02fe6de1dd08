// The list of settings, and the tools for the one that's chosen.
import icons { Icon }
import ../dialogs/new_setting { NewSettingDialog }
import ../rules/fit { average_miss }
import ../rules/setting { Setting, max_settings }
import ../rules/units { score_text }
import ../state/editor
import ../state/results
import ../state/workspace

pub view SettingsPanel() {
  var is_adding = false

  <section class="panel" aria-label="Settings">
    <header>
      <h2>"Settings"</h2>
      <button
        class="ghost small"
        disabled={results.settings.size >= max_settings}
        on.click={@is_adding = true}
      >
        <Icon name={icons.plus}/>"Add setting"
      </button>
    </header>
    if editor.setting is some(chosen) {
      <ul class="settings">
        for setting in results.settings {
          <SettingRow setting={setting} is_chosen={setting.id == chosen.id}/>
        }
      </ul>
      <Tools setting={chosen}/>
    } else {
      <p class="muted">"Paste your viewers' ratings, and each setting gets a curve to shape."</p>
    }
    if @is_adding { <NewSettingDialog on.close={@is_adding = false}/> }
  </section>
}

view SettingRow(setting: Setting, is_chosen: Bool) {
  <li>
    <button
      class="plain tone-{setting.id}"
      aria-label={setting.format.label()}
      aria-pressed={is_chosen}
      on.click={editor.choose(setting.id)}
    >
      <b>{setting.format.label()}</b>
      <small>{role_of(setting)}</small>
    </button>
  </li>
}

// What the ladder makes of this setting.
fn role_of(setting: Setting) -> Text {
  if setting.format.fps < results.min_fps { return "under {results.min_fps} fps" }
  var numbers = List<Text>()
  for at, step in results.ladder.steps {
    if step.setting == setting.id { numbers.push("{at + 1}") }
  }

  if numbers.size == 1 { return "step {numbers[0]}" }
  if numbers.size > 1 { return "steps {numbers.join(", ")}" }
  if results.takeovers.any(it => it.step.setting == setting.id) {
    "no step"
  } else {
    "never the best"
  }
}

// The rates at which this setting is the upper edge.
fn lead_of(setting: Setting) -> Text {
  if setting.format.fps < results.min_fps { return "Its frame rate is below the minimum." }
  var spans = List<Text>()
  for at, takeover in results.takeovers {
    if takeover.step.setting != setting.id { continue }
    from = takeover.step.rate
    spans.push(match results.takeovers.get(at + 1) {
      some(next) => "from {from.with_commas()} to {results.video_text(next.step.rate - 1)}"
      none => "from {results.video_text(from)} up"
    })
  }

  if spans.is_empty() {
    "It never overtakes the others."
  } else {
    "It's the best {spans.join(", and ")}."
  }
}

view Tools(setting: Setting) {
  <div class="tools" role="group" aria-label="Tools for {setting.format.label()}">
    <p class="lead">{lead_of(setting)}</p>
    <p class="fit">
      if average_miss(setting.curve, setting.ratings) is some(miss) {
        "This curve misses its {setting.ratings.size.with_noun("rating", "ratings")} by "
        <b>{score_text(miss)}</b>
        " on average."
      } else {
        "This curve has no ratings to follow."
      }
    </p>
    <div class="buttons">
      <button
        class="small"
        disabled={setting.ratings.is_empty()}
        on.click={editor.fit_to_ratings()}
      >
        "Fit to ratings"
      </button>
      <button
        class="small"
        on.click={workspace.change(workspace.project.without_setting(setting.id))}
      >
        "Remove setting"
      </button>
      <button class="small" on.click={editor.add_handle(setting.curve.widest_gap())}>
        "Add handle"
      </button>
      <button
        class="small"
        disabled={editor.handle is none or setting.curve.handles.size == 1}
        on.click={if editor.handle is some(at) { editor.remove_handle(at) }}
      >
        "Remove handle"
      </button>
    </div>
  </div>
}
