// The choice of a pin's setting, and why it isn't used, if it can't be sent.
import ../rules/planner { chosen_setting }
import ../rules/setting { Setting, SettingId }
import ../rules/units { Rate }
import ../state/results
import ../state/workspace

pub view PinSetting(pin: Rate) {
  live chosen: Setting? = chosen_setting(results.settings, results.limits, pin)

  <div class="pin-setting">
    <label>
      "Setting"
      <select
        id="setting-at-{pin}"
        aria-label="Setting at {results.video_text(pin)}"
        aria-describedby="unsent-at-{pin}"
        value={@chosen?.id}
        on.change={choose(pin, value)}
      >
        <option value="">"Best"</option>
        for setting in results.settings {
          <option value="{setting.id}">{setting.format.label()}</option>
        }
      </select>
    </label>
    <p id="unsent-at-{pin}" class="unsent" role="status">
      if @chosen is some(setting) and why_unsent(setting, pin) is some(reason) { {reason} }
    </p>
  </div>
}

fn choose(pin: Rate, choice: SettingId?) {
  workspace.change(workspace.project.with_pin_setting(pin, choice))

  // The step may be on a different card now.
  Window.focus("setting-at-{pin}")
}

fn why_unsent(setting: Setting, pin: Rate) -> Text? {
  (name, start) = (setting.format.label(), setting.curve.start())
  if setting.format.fps < results.min_fps {
    return "{name} can't be sent, as it's under the minimum of {results.min_fps} fps."
  }

  if pin >= start { return none }
  "{name} can't be sent at this rate. Its curve starts at {results.video_text(start)}."
}
