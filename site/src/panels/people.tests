import test_tabs { BrowserTab, css, open_tab }
import ../driver { open_project, slide }

with test_tabs

fn rows(tab: BrowserTab) -> List<Text> {
  tab.texts(css("tbody td")).chunks(6).map(cells => cells.join(" | "))
}

test "those who are left out are listed from the slowest, with what they lack" {
  tab = open_project()
  expect rows(tab) == [
    "Ana | 60 kbps | Unserved | – | – | 340 kbps",
    "Bo | 100 kbps | Unreadable | 1: 240p · 15 fps | 40.0 | 300 kbps",
    "Cy | 150 kbps | Unreadable | 1: 240p · 15 fps | 40.0 | 250 kbps",
  ]
  expect tab.texts(css(".why")) == [
    "No allowed setting is readable below 400 kbps, and the first readable step is at 400 kbps.",
  ]
}

test "anyone can be looked up" {
  tab = open_project()
  tab.click("Everyone (8)")
  tab.type("Find a caller", "hal")
  expect rows(tab) == ["Hal | 50,000 kbps | Readable | 3: 480p · 30 fps | 95.0 | –"]
}

test "the list says when nobody is left out, and when nothing is readable" {
  tab = open_project()
  slide(tab, "Minimum frame rate", 10)
  slide(tab, "Readable from", 50)
  expect tab.is_visible("Nobody is left out.")
  slide(tab, "Readable from", 99)
  expect tab.is_visible("Left out (8)")
    and tab.is_visible("No allowed setting is readable at any data rate.")
}

test "a later page doesn't go blank when the list gets shorter" {
  tab = open_tab("/")
  tab.click("Next page")
  slide(tab, "Readable from", 20)
  expect rows(tab).size > 0 and rows(tab).all(row => row.contains("Unserved"))
}
