// Moving a step or a pin, by dragging its tag or with the keys.
import json
import random
import test_tabs { BrowserTab, css, open_tab }
import ../driver {
  example_pinned, open_project, open_with_three_choices, outcomes, pick_up, pin_notice,
  pinned_cards, point_at_rail, saved_pins, saved_project, slide, small_project, step_rates,
}
import ../rules/setting { SettingId }

with test_tabs

// What a screen reader says of the tag that has the focus.
fn focused(tab: BrowserTab) -> Text {
  name = tab.attribute(css(".tag:focus"), "aria-label") else "nothing"
  "{name}: {tab.attribute(css(".tag:focus"), "aria-valuetext") else ""}"
}

test "a step that's dragged is pinned, and the others are placed round it" {
  tab = open_project()
  pick_up(tab, 100, 400)
  for kbps in [1600, 3000] { point_at_rail(tab, kbps) }
  tab.pointer_up()
  expect step_rates(tab) == ["100 kbps", "400 kbps", "3,000 kbps"]

  // Gus drops from 95 to 60, so the total goes from 450 to 415.
  expect pin_notice(tab)
    == "Your pins keep the same callers readable, and lower the average from 56.3 to 51.9."
  tab.click("Undo")
  expect pin_notice(tab) == "" and tab.is_disabled("Undo")
}

test "a step can't be moved to where nothing can be sent" {
  tab = open_project()
  tab.press_in("Step 1", "shift+left")
  expect step_rates(tab)[0] == "100 kbps" and pin_notice(tab) == "Your pins cost nothing."
}

test "a step that's moved off the first readable rate goes to the round rates beside it" {
  tab = open_tab("/")
  tab.click("At most 1 step")
  expect step_rates(tab) == ["183 kbps"]
  tab.press_in("Step 1", "left")
  expect pinned_cards(tab) == [180] and outcomes(tab) == "0 208 32"
  expect tab.texts(css(".step .score")) == ["69.8 unreadable"]
  tab.press("right")
  expect pinned_cards(tab) == [190] and outcomes(tab) == "206 0 34"
  expect tab.texts(css(".step .score")) == ["70.4 readable"]
  expect pin_notice(tab) == "Your pins cost 1 caller a readable picture."
}

test "the focus stays with a step whose number changes" {
  tab = open_project()
  tab.focus("Step 2")
  tab.press("right")
  expect step_rates(tab)[1..] == ["400 kbps", "410 kbps"] and tab.is_focused("Step 3")
}

test "a pinned step that's moved past another with the keys leaves it pinned" {
  tab = open_project()
  tab.click("Pin step 2")
  tab.focus("Step 1")
  for _ in 0..6 { tab.press("shift+right") }
  expect pinned_cards(tab) == [400, 410]
  tab.press("left")
  expect pinned_cards(tab) == [390, 400]
    and step_rates(tab)[1] == "390 kbps"
    and tab.is_focused("Step 2")
}

test "a pinned step that's dropped on another goes beside it" {
  tab = open_project()
  tab.click("Pin step 2")
  pick_up(tab, 100, 400)
  tab.pointer_up()
  expect pinned_cards(tab) == [400, 410]
}

test "the keys go on moving a pin that has lost its step, and can bring it back" {
  tab = open_with_three_choices()
  tab.focus("Step 3")
  for _ in 0..15 { tab.press("left") }
  expect saved_pins(tab) == [200, 500, 870]
    and step_rates(tab) == ["200 kbps", "210 kbps", "500 kbps"]
  expect pin_notice(tab).contains("No step fits at 870 kbps.")
  expect focused(tab) == "Pin with no step: 870 kbps, pinned, no step"
  expect tab.has_text(css(".tag:focus"), "No step")

  for _ in 0..3 { tab.press("right") }
  expect step_rates(tab) == ["200 kbps", "500 kbps", "900 kbps"]
  expect tab.texts(css(".step > p")).last() == "720p · 30 fps"
  expect tab.texts(css(".step .score")).last() == "78.1 readable"
  expect outcomes(tab).starts_with("164 ") and focused(tab) == "Step 3: 900 kbps, pinned"
}

test "the keys add no pin when the one that they're moving loses its step" {
  tab = open_project(example_pinned(2, [5000, 6000]))
  tab.focus("Step 1")
  for _ in 0..3 { tab.press("shift+right") }
  expect saved_pins(tab) == [6000, 6600] and step_rates(tab) == ["183 kbps", "6,000 kbps"]
  expect outcomes(tab).starts_with("207 ")
}

test "a pin with no step can be dragged, and the keys then go on with it" {
  tab = open_with_three_choices()
  pick_up(tab, 1200, 700)
  tab.pointer_up()
  expect focused(tab) == "Pin with no step: 700 kbps, pinned, no step"

  pick_up(tab, 700, 100)
  tab.press("escape")
  tab.pointer_up()
  expect focused(tab) == "Pin with no step: 700 kbps, pinned, no step"

  pick_up(tab, 700, 150)
  tab.pointer_up()
  tab.press("left")
  expect saved_pins(tab) == [140, 200, 500] and focused(tab) == "Step 1: 140 kbps, pinned"
}

test "a pin that's below every allowed curve stays for the left arrow, and goes to them for the right" {
  tab = open_project(example_pinned(2, [100]))
  slide(tab, "Minimum frame rate", 30)
  tab.press_in("Pin with no step", "left")
  expect saved_pins(tab) == [100]
  tab.press("right")
  expect saved_pins(tab) == [160] and focused(tab) == "Step 1: 160 kbps, pinned"
}

test "the focus goes back with a step whose first move is undone" {
  tab = open_project()
  tab.click("Pin step 2")
  tab.focus("Step 1")
  pick_up(tab, 100, 800)
  tab.pointer_up()
  tab.press("ctrl+z")
  expect saved_pins(tab) == [400] and not focused(tab).contains("pinned")
  tab.press("ctrl+shift+z")
  expect focused(tab).ends_with("800 kbps, pinned")
}

test "a drag leaves alone a pin that another tab adds meanwhile" {
  tab = open_project(example_pinned(3, [200]))
  pick_up(tab, 200, 300)
  tab.store(:local, "project", json.encode(example_pinned(3, [200, 2000])))
  point_at_rail(tab, 400)
  tab.pointer_up()
  expect saved_pins(tab) == [400, 2000]
}

test "a pin with no step fits a phone, even at the end of the chart" {
  tab = open_project(example_pinned(1, [200, 8000]))
  tab.resize(320, 640)
  expect tab.is_visible("Pin with no step") and not tab.overflows_horizontally(css("html"))
}

const key_names: List<Text> = [
  "left", "right", "shift+left", "shift+right", "ctrl+z", "ctrl+shift+z",
]

// The pins are drawn close together, so that they pass one another and run out of steps. They come
// from a few seeds, since the usual number of generated inputs would open pages for two minutes.
test "whatever keys move a pin, the focus stays with it, and the other pins stay as they were" {
  var rng = random.new(u64(each(0..30))), project = small_project(), start: Rate = 400
  project.limits.steps = 1 + rng.below(3)
  for _ in 0..=rng.below(4) {
    start = 370 + 10 * rng.below(8)
    choice = SettingId.of(rng.below(4) - 1)
    project = project.with_pin(start).with_pin_setting(start, choice)
  }

  tab = open_project(project)
  tab.focus(css(".tag[aria-valuenow='{start}']"))
  for _ in 0..10 {
    tab.press(key_names[rng.below(key_names.size)])
    rate = Rate.of(tab.attribute(css(".tag:focus"), "aria-valuenow")?.to_int() else 0)
      else panic("a tag has the focus")
    now = saved_project(tab)
    expect now.limits.pins.has(rate)
    expect now.without_pin(rate) == project.without_pin(start)
  }
}
