import test_tabs { BrowserTab, css, open_tab }
import ../driver {
  open_pinned_at_430, open_project, outcomes, point_at, set_aside, slide, small_project, step_rates,
}
import ../rules/callers { CallerList }
import ../rules/project { Project }

with test_tabs

fn notice(tab: BrowserTab) -> Text { tab.texts(css(".pins p")).join("") }

fn pins(tab: BrowserTab) -> List<Int> {
  tab.texts(css(".step:has([aria-pressed=true]) h3")).filter_map(text => text.cut(' ').0.to_int())
}

test "a step that's dragged is pinned, and the others are placed round it" {
  tab = open_project()
  point_at(tab, 100.0, 60.0, band: css(".rail"))
  tab.pointer_down()
  for kbps in [400.0, 1600.0, 3000.0] { point_at(tab, kbps, 60.0, band: css(".rail")) }
  tab.pointer_up()
  expect step_rates(tab) == ["100 kbps", "400 kbps", "3,000 kbps"]

  // Gus drops from 95 to 60, so the total goes from 450 to 415.
  expect notice(tab)
    == "Your pins keep the same callers readable, and lower the average from 56.3 to 51.9."
  tab.click("Undo")
  expect notice(tab) == "" and tab.is_disabled("Undo")
}

test "a step can't be moved to where nothing can be sent" {
  tab = open_project()
  tab.press_in("Step 1", "shift+left")
  expect step_rates(tab)[0] == "100 kbps" and notice(tab) == "Your pins cost nothing."
}

test "a pin that leaves callers out says so" {
  tab = open_project()
  tab.click("At most 1 step")
  tab.press_in("Step 1", "right")
  expect step_rates(tab) == ["410 kbps"] and outcomes(tab) == "4 0 4"
  expect notice(tab) == "Your pins cost 1 caller a readable picture."
  tab.click("Unpin all")
  expect step_rates(tab) == ["400 kbps"] and notice(tab) == ""
}

test "a step that's moved off the first readable rate goes to the round rates beside it" {
  tab = open_tab("/")
  tab.click("At most 1 step")
  expect step_rates(tab) == ["183 kbps"]
  tab.press_in("Step 1", "left")
  expect pins(tab) == [180] and outcomes(tab) == "0 208 32"
  expect tab.texts(css(".step .score")) == ["69.8 unreadable"]
  tab.press("right")
  expect pins(tab) == [190] and outcomes(tab) == "206 0 34"
  expect tab.texts(css(".step .score")) == ["70.4 readable"]
  expect notice(tab) == "Your pins cost 1 caller a readable picture."
}

// The pin takes Bo's 40 points from a total of 95,040, among 1,001 callers.
test "a cost that's too small to show in the average is still a cost" {
  text = "Bo, 100" + "\n1600".repeat(1000)
  tab = open_project(Project { ..small_project(), callers: CallerList { text } })
  expect outcomes(tab) == "1,000 1 0"
  tab.press_in("Step 1", "right")
  tab.click("At most 2 steps")
  expect outcomes(tab) == "1,000 0 1"
  expect notice(tab)
    == "Your pins keep the same callers readable, and lower the average by less than 0.1."
}

test "the focus stays with a step whose number changes" {
  tab = open_project()
  tab.focus("Step 2")
  tab.press("right")
  expect step_rates(tab)[1..] == ["400 kbps", "410 kbps"] and tab.is_focused("Step 3")
}

test "a pinned step that's moved past another with the keys leaves it pinned" {
  tab = open_project()
  tab.click("Pin step 2")
  tab.focus("Step 1")
  for _ in 0..6 { tab.press("shift+right") }
  expect pins(tab) == [400, 410]
  tab.press("left")
  expect pins(tab) == [390, 400] and step_rates(tab)[1] == "390 kbps" and tab.is_focused("Step 2")
}

test "a pinned step that's dropped on another goes beside it" {
  tab = open_project()
  tab.click("Pin step 2")
  point_at(tab, 100.0, 60.0, band: css(".rail"))
  tab.pointer_down()
  point_at(tab, 400.0, 60.0, band: css(".rail"))
  tab.pointer_up()
  expect pins(tab) == [400, 410]
}

test "a pin never breaks the rules, and is reported if it can't be kept" {
  tab = open_project()
  tab.click("Pin step 1")
  slide(tab, "Minimum frame rate", 30)
  expect tab.texts(css(".step > p")).all(label => label == "480p · 30 fps")
  expect notice(tab) == "Your pins cost nothing. No step fits at 100 kbps."
  slide(tab, "Minimum frame rate", 15)
  tab.click("Pin step 1")
  expect notice(tab) == ""
}

test "a pin stays at its video rate, and its cost goes by the speeds for video" {
  tab = open_pinned_at_430()
  expect pins(tab) == [430] and outcomes(tab) == "171 0 69"
  set_aside(tab, 20, 32)
  expect pins(tab) == [430] and outcomes(tab) == "157 0 83"
  expect notice(tab) == "Your pins cost 38 callers a readable picture."
}
