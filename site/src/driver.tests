// Opens the page on a project that's small enough to work out by hand.
import json
import test_tabs { BrowserTab, css, open_tab }
import ./rules/callers { CallerList }
import ./rules/example { example }
import ./rules/planner { Limits, StepCount }
import ./rules/project { Project }
import ./rules/samples { three_settings }
import ./rules/units { Rate }

pub fn small_project() -> Project {
  Project {
    settings: three_settings(),
    callers: CallerList {
      text: "Ana, 60\nBo, 100\nCy, 150\nDee, 400\nEd, 450\nFay, 900\nGus, 1600\nHal, 50000",
    },
    limits: Limits { steps: 3, min_fps: 15, line: 600 },
  }
}

pub fn open_project(project: Project = small_project()) -> BrowserTab {
  tab = open_tab("/")
  tab.store(:local, "project", json.encode(project))
  tab
}

// The example's curves and limits, with these callers.
pub fn open_example_with(text: Str) -> BrowserTab {
  open_project(Project { ..example, callers: CallerList { text } })
}

// The example's one step is at 183 kbps, and each press moves it on by five round rates.
pub fn open_pinned_at_430() -> BrowserTab {
  tab = open_tab("/")
  tab.click("At most 1 step")
  for _ in 0..5 { tab.press_in("Step 1", "shift+right") }
  tab
}

// The example, with at most this many steps, and these pins on "Best".
pub fn example_pinned(steps: StepCount, pins: List<Rate>) -> Project {
  example.with_limits(Limits { ..example.limits, steps, pins })
}

// Picks the setting of the pin at a rate such as "1,700 kbps".
pub fn choose_setting(tab: BrowserTab, rate: Str, setting: Str) {
  tab.type("Setting at {rate}", setting)
}

// The example, with its three steps pinned on 360p, 480p and 720p.
pub fn open_with_three_choices() -> BrowserTab {
  tab = open_project(example_pinned(3, [200, 500, 1200]))
  choose_setting(tab, "200 kbps", "360p · 20 fps")
  choose_setting(tab, "500 kbps", "480p · 30 fps")
  choose_setting(tab, "1,200 kbps", "720p · 30 fps")
  tab
}

// The callers who are readable, unreadable and unserved.
pub fn outcomes(tab: BrowserTab) -> Text { tab.texts(css(".verdict li b")).join(" ") }

// Moves a slider and lets go of it.
pub fn slide(tab: BrowserTab, slider: Str, to: Int) { tab.type(slider, "{to}") }

pub fn set_aside(tab: BrowserTab, headroom: Int, sound: Int) {
  slide(tab, "Headroom", headroom)
  slide(tab, "Sound", sound)
}

// Points at a rate and a score on the chart, with sums that don't share the page's code.
pub fn point_at(tab: BrowserTab, kbps: F64, score: F64, band: Str = css(".plot")) {
  box = tab.bounding_box(band)
  tab.point_at(
    band,
    box.width * (kbps / 25.0).log2() / (320.0).log2(),
    box.height * (1.0 - score / 100.0),
  )
}

pub fn point_at_rail(tab: BrowserTab, kbps: Int) {
  point_at(tab, F64(kbps), 60.0, band: css(".rail"))
}

// Takes hold of the step's tag at one rate, and moves it to another without letting go.
pub fn pick_up(tab: BrowserTab, from: Int, to: Int) {
  point_at_rail(tab, from)
  tab.pointer_down()
  point_at_rail(tab, to)
}

pub fn saved_project(tab: BrowserTab) -> Project {
  json.try_decode<Project>(tab.stored(:local, "project") else "") else panic("it's saved")
}

// The chosen curve's saved handles, to the nearest 10 kbps and the nearest point, since a pointer
// only lands to the nearest pixel.
pub fn handles(tab: BrowserTab) -> List<(Int, Int)> {
  setting = saved_project(tab).settings
      .first_where(it => tab.count(css(".setting.chosen.tone-{it.id}")) == 1)
    else panic("one is chosen")
  setting.curve.handles.map(it => ((it.rate + 5) / 10 * 10, (it.score + 5) / 10))
}

pub fn step_rates(tab: BrowserTab) -> List<Text> { tab.texts(css(".step h3")) }

// Each of these opens its dialog and fills it in, but doesn't use the paste yet.
pub fn paste_callers(tab: BrowserTab, text: Str) {
  tab.click("Paste callers")
  tab.type("Callers", text)
}

pub fn paste_ratings(tab: BrowserTab, text: Str) {
  tab.click("Paste ratings")
  tab.type("Ratings", text)
}

// The rates on the cards whose steps are shown as pinned.
pub fn pinned_cards(tab: BrowserTab) -> List<Int> {
  tab.texts(css(".step:has([aria-pressed=true]) h3")).filter_map(text => text.cut(' ').0.to_int())
}

pub fn saved_pins(tab: BrowserTab) -> List<Rate> { saved_project(tab).limits.pins }

// What the page says of the pins, under the chart.
pub fn pin_notice(tab: BrowserTab) -> Text { tab.texts(css(".pins p")).join("") }
