// The ladder itself, as a card for each step.
import icons { Icon }
import ../rules/edge { Step }
import ../rules/units { Rate, rate_text, score_text }
import ../state/results
import ../state/workspace
import ./pin_setting { PinSetting }
import ./signer { Signer }

pub view StepsPanel() {
  <section class="panel ladder" aria-label="The ladder">
    <header>
      <hgroup>
        <h2>"The ladder"</h2>
        <p>
          "Chosen for the most readable callers, and then for the best average, around any steps that you pin. The pictures are only impressions."
          if results.has_reserve { " Each step is named by its video rate." }
        </p>
      </hgroup>
    </header>
    if results.ladder.steps.first() is some(lowest) {
      <ol>
        if results.tally.unserved > 0 { <Unserved below={lowest}/> }
        for at, step in results.ladder.steps key at { <StepCard at={at} step={step}/> }
      </ol>
    } else {
      <p class="empty">{why_no_steps()}</p>
    }
    for pin in results.unkept_pins {
      if results.limits.pin_settings.has(pin) { <UnkeptPin pin={pin}/> }
    }
  </section>
}

fn why_no_steps() -> Text {
  if results.settings.is_empty() {
    return "Paste some ratings, so that there are settings to choose from."
  }

  if results.takeovers.is_empty() {
    return "No setting has a frame rate of {results.min_fps} fps or more."
  }

  if results.speeds.is_empty() {
    return "Paste your callers' speeds, and the steps will be placed for them."
  }

  "No caller's connection can carry a picture that scores anything."
}

view Unserved(below: Step) {
  <li class="no-step">
    <div class="picture"><Icon name={icons.video_off}/></div>
    <h3>"Unserved"</h3>
    if results.has_reserve {
      <p>"Connection below {rate_text(results.reserve.needs(below.rate))}"</p>
    } else {
      <p>"Below {rate_text(below.rate)}"</p>
    }
    <Share callers={results.tally.unserved} class="unserved"/>
  </li>
}

view StepCard(at: Size, step: Step) {
  live is_readable = step.score >= results.line
  live is_pinned = results.limits.pins.has(step.rate)

  fn toggle_pin() {
    if @is_pinned {
      workspace.change(workspace.project.without_pin(step.rate))
    } else {
      workspace.change(workspace.project.with_pin(step.rate))
    }
  }

  <li class="step">
    <div class="picture tone-{step.setting}">
      <Signer step={step}/>
      <span class="number">"{at + 1}"</span>
      <span class="score" class.low={not @is_readable}>
        "{score_text(step.score)} {if @is_readable { "readable" } else { "unreadable" }}"
      </span>
    </div>
    <h3>{rate_text(step.rate)}</h3>
    <button
      class="ghost icon small pin"
      aria-label="Pin step {at + 1}"
      aria-pressed={@is_pinned}
      data-tip="Keep a step at this rate"
      on.click={toggle_pin()}
    >
      <Icon name={icons.pin}/>
    </button>
    <p>{step.format.label()}</p>
    if results.has_reserve {
      <p class="needs">"Needs a connection of {rate_text(results.reserve.needs(step.rate))}"</p>
    }
    if @is_pinned { <PinSetting key={step.rate} pin={step.rate}/> }
    <Share
      callers={results.tally.on_step[at]}
      class={if @is_readable { "readable" } else { "unreadable" }}
    />
  </li>
}

// A choice can cost a pin its card, and there has to be a way to choose again.
view UnkeptPin(pin: Rate) {
  <div class="alert warning unkept">
    <p>
      <b>"No step fits at {results.video_text(pin)}."</b>
      " Steps have to rise in readability, and keep to your limits."
    </p>
    <PinSetting pin={pin}/>
  </div>
}

view Share(callers: Int, ...div) {
  <div ...>
    <span class="track">
      <span style.width="{100.0 * F64(callers) / F64(max(results.speeds.size, 1))}%"></span>
    </span>
    <p class="share">{callers.with_noun("caller", "callers")}</p>
  </div>
}
