import test_tabs { css, open_tab }
import ../driver { open_project, set_aside, slide, small_project, step_rates }
import ../rules/callers { CallerList }
import ../rules/project { Project }

with test_tabs

test "each card has its step's rate, setting, score and callers" {
  tab = open_project()
  expect step_rates(tab) == ["100 kbps", "400 kbps", "1,600 kbps"]
  expect tab.texts(css(".ladder li > p"))
    == ["Below 100 kbps", "240p · 15 fps", "240p · 15 fps", "480p · 30 fps"]
  expect tab.texts(css(".step .score")) == ["40.0 unreadable", "60.0 readable", "95.0 readable"]
  expect tab.texts(css(".ladder .share")) == ["1 caller", "2 callers", "3 callers", "2 callers"]
}

test "a ladder with no steps says why" {
  tab = open_project()
  slide(tab, "Minimum frame rate", 31)
  expect tab.is_visible("No setting has a frame rate of 31 fps or more.")
  expect open_project(Project.empty()).has_text(css(".ladder"), "Paste some ratings")
  for (text, reason) in [("", "Paste your callers' speeds"), ("99", "No caller's connection")] {
    project = Project { ..small_project(), callers: CallerList { text } }
    expect open_project(project).has_text(css(".ladder"), reason)
  }
}

test "once something is set aside, each card says what connection its step needs" {
  tab = open_tab("/")
  expect tab.count(css(".needs")) == 0
  set_aside(tab, 20, 32)
  expect tab.texts(css(".needs"))
    == ["127", "203", "269", "603", "1,165"].map(kbps => "Needs a connection of {kbps} kbps")
  expect tab.texts(css(".no-step p")) == ["Connection below 127 kbps", "20 callers"]
}

test "either limit alone changes what a step needs" {
  tab = open_project(Project { ..small_project(), callers: CallerList { text: "Ana, 1000" } })
  tab.click("At most 1 step")
  set_aside(tab, 1, 0)
  expect step_rates(tab) == ["990 kbps"]
  expect tab.texts(css(".needs")) == ["Needs a connection of 1,000 kbps"]
  set_aside(tab, 0, 1)
  expect step_rates(tab) == ["990 kbps"]
  expect tab.texts(css(".needs")) == ["Needs a connection of 991 kbps"]
}
