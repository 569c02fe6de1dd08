import json
import random
import test_tabs { BrowserTab, css }
import ../driver {
  choose_setting, example_pinned, open_project, outcomes, point_at, saved_project, slide,
  small_project, step_rates,
}
import ../rules/setting { SettingId }

with test_tabs

fn pins(tab: BrowserTab) -> List<Rate> { saved_project(tab).limits.pins }

// What a screen reader says of the tag that has the focus.
fn focused(tab: BrowserTab) -> Text {
  name = tab.attribute(css(".tag:focus"), "aria-label") else "nothing"
  "{name}: {tab.attribute(css(".tag:focus"), "aria-valuetext") else ""}"
}

fn open_with_three_choices() -> BrowserTab {
  tab = open_project(example_pinned(3, [200, 500, 1200]))
  choose_setting(tab, "200 kbps", "360p · 20 fps")
  choose_setting(tab, "500 kbps", "480p · 30 fps")
  choose_setting(tab, "1,200 kbps", "720p · 30 fps")
  tab
}

test "the keys go on moving a pin that has lost its step, and can bring it back" {
  tab = open_with_three_choices()
  tab.focus("Step 3")
  for _ in 0..15 { tab.press("left") }
  expect pins(tab) == [200, 500, 870] and step_rates(tab) == ["200 kbps", "210 kbps", "500 kbps"]
  expect tab.has_text(css(".pins p"), "No step fits at 870 kbps.")
  expect focused(tab) == "Pin with no step: 870 kbps, pinned, no step"
  expect tab.has_text(css(".tag:focus"), "No step")

  for _ in 0..3 { tab.press("right") }
  expect step_rates(tab) == ["200 kbps", "500 kbps", "900 kbps"]
  expect tab.texts(css(".step > p")).last() == "720p · 30 fps"
  expect tab.texts(css(".step .score")).last() == "78.1 readable"
  expect outcomes(tab).starts_with("164 ") and focused(tab) == "Step 3: 900 kbps, pinned"
}

test "the keys add no pin when the one that they're moving loses its step" {
  tab = open_project(example_pinned(2, [5000, 6000]))
  tab.focus("Step 1")
  for _ in 0..3 { tab.press("shift+right") }
  expect pins(tab) == [6000, 6600] and step_rates(tab) == ["183 kbps", "6,000 kbps"]
  expect outcomes(tab).starts_with("207 ")
}

fn pick_up(tab: BrowserTab, from: Int, to: Int) {
  point_at(tab, F64(from), 60.0, band: css(".rail"))
  tab.pointer_down()
  point_at(tab, F64(to), 60.0, band: css(".rail"))
}

test "a pin with no step can be dragged, and the keys then go on with it" {
  tab = open_with_three_choices()
  pick_up(tab, 1200, 700)
  tab.pointer_up()
  expect focused(tab) == "Pin with no step: 700 kbps, pinned, no step"

  pick_up(tab, 700, 100)
  tab.press("escape")
  tab.pointer_up()
  expect focused(tab) == "Pin with no step: 700 kbps, pinned, no step"

  pick_up(tab, 700, 150)
  tab.pointer_up()
  tab.press("left")
  expect pins(tab) == [140, 200, 500] and focused(tab) == "Step 1: 140 kbps, pinned"
}

test "a pin that's below every allowed curve stays for the left arrow, and goes to them for the right" {
  tab = open_project(example_pinned(2, [100]))
  slide(tab, "Minimum frame rate", 30)
  tab.press_in("Pin with no step", "left")
  expect pins(tab) == [100]
  tab.press("right")
  expect pins(tab) == [160] and focused(tab) == "Step 1: 160 kbps, pinned"
}

test "the focus goes back with a step whose first move is undone" {
  tab = open_project()
  tab.click("Pin step 2")
  tab.focus("Step 1")
  pick_up(tab, 100, 800)
  tab.pointer_up()
  tab.press("ctrl+z")
  expect pins(tab) == [400] and not focused(tab).contains("pinned")
  tab.press("ctrl+shift+z")
  expect focused(tab).ends_with("800 kbps, pinned")
}

test "a drag leaves alone a pin that another tab adds meanwhile" {
  tab = open_project(example_pinned(3, [200]))
  pick_up(tab, 200, 300)
  tab.store(:local, "project", json.encode(example_pinned(3, [200, 2000])))
  point_at(tab, 400.0, 60.0, band: css(".rail"))
  tab.pointer_up()
  expect pins(tab) == [400, 2000]
}

test "a pin with no step fits a phone, even at the end of the chart" {
  tab = open_project(example_pinned(1, [200, 8000]))
  tab.resize(320, 640)
  expect tab.is_visible("Pin with no step") and not tab.overflows_horizontally(css("html"))
}

const key_names: List<Text> = [
  "left", "right", "shift+left", "shift+right", "ctrl+z", "ctrl+shift+z",
]

// The pins are drawn close together, so that they pass one another and run out of steps. They come
// from a few seeds, since the usual number of generated inputs would open pages for two minutes.
test "whatever keys move a pin, the focus stays with it, and the other pins stay as they were" {
  var rng = random.new(u64(each(0..30))), project = small_project(), start: Rate = 400
  project.limits.steps = 1 + rng.below(3)
  for _ in 0..=rng.below(4) {
    start = 370 + 10 * rng.below(8)
    choice = SettingId.of(rng.below(4) - 1)
    project = project.with_pin(start).with_pin_setting(start, choice)
  }

  tab = open_project(project)
  tab.focus(css(".tag[aria-valuenow='{start}']"))
  for _ in 0..10 {
    tab.press(key_names[rng.below(key_names.size)])
    rate = Rate.of(tab.attribute(css(".tag:focus"), "aria-valuenow")?.to_int() else 0)
      else panic("a tag has the focus")
    now = saved_project(tab)
    expect now.limits.pins.has(rate)
    expect now.without_pin(rate) == project.without_pin(start)
  }
}
