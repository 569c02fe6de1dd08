// Takes the callers' speeds, and shows how they were read before they're used.
import widgets/dialog
import ../rules/callers { CallerList, ChosenUnit, Reading }
import ../rules/callers/heading { Heading }
import ../rules/example
import ../rules/paste/numbers { Unit }
import ../rules/paste/problem { Problem }
import ../rules/project { Project }
import ../rules/units { min_rate, rate_text }
import ../state/results
import ../state/workspace
import ./problems { Problems }

pub view CallersDialog(on.close) {
  // Nobody wants to add their own callers to the made-up ones.
  var list = if example.has_its_callers(workspace.project) {
    CallerList {}
  } else {
    workspace.project.callers
  }

  live reading = @list.read()

  fn use_callers() {
    workspace.change(Project { ..workspace.project, callers: @list })
    on.close()
  }

  <dialog.AlertDialog class="paste" aria-label="Paste callers" on.close={on.close()}>
    <form on.submit={use_callers()}>
      <h2>"Callers' connection speeds"</h2>
      <label>
        "One caller to a line, with the speed last. Names are optional."
        <textarea
          aria-label="Callers"
          autofocus
          spellcheck="false"
          placeholder="Ana, 450\nBo, 1.2 Mbps\n780"
          value={edit @list.text}
        ></textarea>
      </label>
      if @reading.heading is some(heading) { <HeadingNotes heading={heading}/> }
      if @reading.heading is some(heading) and heading.stated_unit() is some(unit) {
        <p class="units">"The heading says that {units_of(heading, unit)}."</p>
      } else {
        <label>
          "Speeds with no unit are in"
          <select value={edit @list.unit}>
            for unit in Unit.all.filter_map(it => ChosenUnit.of(it)) {
              <option value={unit.name}>{unit.label}</option>
            }
          </select>
        </label>
      }
      if @reading.repeats > 0 {
        <label>
          <input type="checkbox" checked={edit @list.merges_repeats}/>
          "Count a repeated name once, at its slowest"
        </label>
      }
      <Summary reading={@reading}/>
      <Problems problems={@reading.problems} rest={LineNumbers}/>
      <footer>
        <button type="button" on.click={on.close()}>"Cancel"</button>
        <button class="primary" disabled={@reading.callers.is_empty()}>
          "Use {@reading.callers.size.with_noun("caller", "callers")}"
        </button>
      </footer>
    </form>
  </dialog.AlertDialog>
}

view HeadingNotes(heading: Heading) {
  <p class="heading">
    "Line {heading.raw.line}, “{heading.raw.text.first_bytes(40)}”, is taken as the heading."
  </p>
  if heading.directions is not none {
    <p class="directions">"Each row's connection is the slower of its download and its upload."</p>
  }
  if heading.label_headings() is some(columns) {
    <p class="told-apart">{how_callers_are_told_apart(columns)}</p>
  }
}

fn units_of(heading: Heading, unit: Unit) -> Text {
  if heading.directions is some(:found(_, upload))
      and upload.unit is some(other)
      and other != unit {
    return "downloads are in {unit.label}, and uploads in {other.label}"
  }

  "speeds are in {unit.label}"
}

fn how_callers_are_told_apart(columns: [Text]) -> Text {
  last = columns.last()
    else return "No column tells callers apart, so every row is counted separately. "
      + "A column headed “Name” or “ID” would have repeats counted once."

  if columns.size == 1 { return "{last} tells callers apart." }
  "{columns[..columns.size - 1].join(", ")} and {last} tell callers apart."
}

view Summary(reading: Reading) {
  slowest = reading.callers.min_by(caller => caller.speed) else return
  fastest = reading.callers.max_by(caller => caller.speed) else return
  at = if results.has_reserve { "with a connection of" } else { "at" }

  <p class="summary">
    "The slowest is {slowest.name} {at} {rate_text(slowest.speed)}, "
    "and the fastest is {fastest.name} {at} {rate_text(fastest.speed)}."
  </p>
  if reading.callers.count(caller => caller.speed < min_rate) * 2 > reading.callers.size {
    <p class="alert warning">"Most of these are too slow for any video. Are they in Mbps?"</p>
  }
}

// Each row that's left out may be a caller who goes uncounted, so every one is given by its number.
// Ratings only shape a curve, so their dialog makes no such promise.
view LineNumbers(problems: [Problem]) {
  numbers = problems.map(problem => "{problem.line}")

  <p class="others" tabindex="0">
    "Also {if numbers.size == 1 { "line" } else { "lines" }} {numbers.join(", ")}."
  </p>
}
