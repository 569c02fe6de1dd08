// What the page says that pins cost. The tests of moving one are in chart/rail.tests.
import test_tabs { css }
import ../driver {
  open_pinned_at_430, open_project, outcomes, pin_notice, pinned_cards, set_aside, slide,
  small_project, step_rates,
}
import ../rules/callers { CallerList }
import ../rules/project { Project }

with test_tabs

test "a pin that leaves callers out says so" {
  tab = open_project()
  tab.click("At most 1 step")
  tab.press_in("Step 1", "right")
  expect step_rates(tab) == ["410 kbps"] and outcomes(tab) == "4 0 4"
  expect pin_notice(tab) == "Your pins cost 1 caller a readable picture."
  tab.click("Unpin all")
  expect step_rates(tab) == ["400 kbps"] and pin_notice(tab) == ""
}

// The pin takes Bo's 40 points from a total of 95,040, among 1,001 callers.
test "a cost that's too small to show in the average is still a cost" {
  text = "Bo, 100" + "\n1600".repeat(1000)
  tab = open_project(Project { ..small_project(), callers: CallerList { text } })
  expect outcomes(tab) == "1,000 1 0"
  tab.press_in("Step 1", "right")
  tab.click("At most 2 steps")
  expect outcomes(tab) == "1,000 0 1"
  expect pin_notice(tab)
    == "Your pins keep the same callers readable, and lower the average by less than 0.1."
}

test "a pin never breaks the rules, and is reported if it can't be kept" {
  tab = open_project()
  tab.click("Pin step 1")
  slide(tab, "Minimum frame rate", 30)
  expect tab.texts(css(".step > p")).all(label => label == "480p · 30 fps")
  expect pin_notice(tab) == "Your pins cost nothing. No step fits at 100 kbps."
  slide(tab, "Minimum frame rate", 15)
  tab.click("Pin step 1")
  expect pin_notice(tab) == ""
}

test "a pin stays at its video rate, and its cost goes by the speeds for video" {
  tab = open_pinned_at_430()
  expect pinned_cards(tab) == [430] and outcomes(tab) == "171 0 69"
  set_aside(tab, 20, 32)
  expect pinned_cards(tab) == [430] and outcomes(tab) == "157 0 83"
  expect pin_notice(tab) == "Your pins cost 38 callers a readable picture."
}
