import test_tabs { BrowserTab, css, open_tab }
import ../driver { open_example_with, open_project, set_aside, slide, small_project, step_rates }
import ../rules/callers { CallerList }
import ../rules/project { Project }

with test_tabs

fn rows(tab: BrowserTab) -> List<Text> {
  tab.texts(css("tbody td")).chunks(tab.count(css("thead th"))).map(cells => cells.join(" | "))
}

test "those who are left out are listed from the slowest, with what they lack" {
  tab = open_project()
  expect rows(tab) == [
    "Ana | 60 kbps | Unserved | – | – | 340 kbps",
    "Bo | 100 kbps | Unreadable | 1: 240p · 15 fps | 40.0 | 300 kbps",
    "Cy | 150 kbps | Unreadable | 1: 240p · 15 fps | 40.0 | 250 kbps",
  ]
  expect tab.texts(css(".why")) == [
    "No allowed setting is readable below 400 kbps, and the first readable step is at 400 kbps.",
  ]
}

test "anyone can be looked up" {
  tab = open_project()
  tab.click("Everyone (8)")
  tab.type("Find a caller", "hal")
  expect rows(tab) == ["Hal | 50,000 kbps | Readable | 3: 480p · 30 fps | 95.0 | –"]
}

test "the list says when nobody is left out, and when nothing is readable" {
  tab = open_project()
  slide(tab, "Minimum frame rate", 10)
  slide(tab, "Readable from", 50)
  expect tab.is_visible("Nobody is left out.")
  slide(tab, "Readable from", 99)
  expect tab.is_visible("Left out (8)")
    and tab.is_visible("No allowed setting is readable at any data rate.")
}

test "a later page doesn't go blank when the list gets shorter" {
  tab = open_tab("/")
  tab.click("Next page")
  slide(tab, "Readable from", 20)
  expect rows(tab).size > 0 and rows(tab).all(row => row.contains("Unserved"))
}

fn headings(tab: BrowserTab) -> Text { tab.texts(css("thead th")).join(" | ") }

test "the list has each caller's speed for video, while anything is set aside" {
  plain = "Caller | Connection | Picture | Step | Readability | Short of readable by"
  tab = open_tab("/")
  expect headings(tab) == plain
  set_aside(tab, 20, 32)
  expect headings(tab) == plain.replace("Connection", "Connection | For video")
  expect rows(tab)[0] == "Mateo Costa | 43 kbps | 2 kbps | Unserved | – | – | 226 kbps"

  // The list can't stay in the order of a column that has gone.
  tab.click("For video")
  tab.click("For video")
  set_aside(tab, 0, 0)
  expect headings(tab) == plain
  expect rows(tab)[0] == "Mateo Costa | 43 kbps | Unserved | – | – | 140 kbps"
}

test "a caller is short by what their connection must gain, even with nothing for video" {
  tab = open_example_with("Ana, 269\nBo, 268\nCy, 30\nDee, 1000")
  tab.click("At most 1 step")
  set_aside(tab, 20, 32)
  tab.click("Everyone (4)")
  expect step_rates(tab) == ["183 kbps"]
  expect rows(tab) == [
    "Cy | 30 kbps | 0 kbps | Unserved | – | – | 239 kbps",
    "Bo | 268 kbps | 182 kbps | Unserved | – | – | 1 kbps",
    "Ana | 269 kbps | 183 kbps | Readable | 1: 240p · 15 fps | 70.0 | –",
    "Dee | 1,000 kbps | 768 kbps | Readable | 1: 240p · 15 fps | 70.0 | –",
  ]
}

test "with the most set aside, a connection of just what the step needs is readable" {
  tab = open_example_with("Ana, 878\nBo, 877\nCy, 0")
  tab.click("At most 1 step")
  set_aside(tab, 50, 256)
  tab.click("Everyone (3)")
  expect step_rates(tab) == ["183 kbps"]
  expect tab.texts(css(".needs")) == ["Needs a connection of 878 kbps"]
  expect rows(tab) == [
    "Cy | 0 kbps | 0 kbps | Unserved | – | – | 878 kbps",
    "Bo | 877 kbps | 182 kbps | Unserved | – | – | 1 kbps",
    "Ana | 878 kbps | 183 kbps | Readable | 1: 240p · 15 fps | 70.0 | –",
  ]
}

// The 480p curve takes over at 801 kbps, between Ana's 650 for video and Bo's 820.
test "the setting in a caller's row is the one that their speed for video carries" {
  project = Project { ..small_project(), callers: CallerList { text: "Ana, 1700\nBo, 2040" } }
  tab = open_project(project)
  set_aside(tab, 50, 200)
  tab.click("Everyone (2)")
  expect rows(tab).map(row => row.split_text(" | ").list()[4])
    == ["1: 240p · 15 fps", "2: 480p · 30 fps"]
}
