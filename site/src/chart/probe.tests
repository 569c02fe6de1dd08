import test_tabs { css, open_tab }
import ../driver { open_project, point_at, set_aside }

with test_tabs

test "pointing at a speed compares the upper edge with what the ladder gives" {
  tab = open_project()
  point_at(tab, 900.0, 10.0)
  expect tab.texts(css(".readout dd"))
    == ["900 kbps", "74.2 with 480p · 30 fps", "60.0 with 240p · 15 fps", "5 of 8"]
  point_at(tab, 40.0, 50.0, band: css(".crowd"))
  expect tab.texts(css(".readout dd")) == ["40 kbps", "no picture", "no picture", "0 of 8"]
  tab.hover(css("h1"))
  expect tab.count(css(".readout")) == 0
}

test "the keys read the chart at any speed, as the pointer does" {
  tab = open_project()
  tab.focus("Connection speed to look at")
  expect tab.texts(css(".readout dd"))
    == ["100 kbps", "40.0 with 240p · 15 fps", "40.0 with 240p · 15 fps", "1 of 8"]
  for _ in 0..16 { tab.press("shift+right") }
  expect tab.texts(css(".readout dd"))
    == ["900 kbps", "74.2 with 480p · 30 fps", "60.0 with 240p · 15 fps", "5 of 8"]
  tab.press("left")
  expect tab.attribute("Connection speed to look at", "aria-valuetext") == "890 kbps"
  tab.press("tab")
  expect tab.count(css(".readout")) == 0 and tab.is_disabled("Undo")
}

test "once something is set aside, the readout gives the connection that a video rate needs" {
  tab = open_tab("/")
  tab.focus("Connection speed to look at")
  expect tab.texts(css(".readout dt"))
    == ["Connection", "Upper edge", "On the ladder", "Slower callers"]
  set_aside(tab, 20, 32)
  tab.focus("Video rate to look at")
  for _ in 0..18 { tab.press("shift+right") }
  expect tab.texts(css(".readout dt"))
    == ["Video rate", "Connection", "Upper edge", "On the ladder", "Can't carry it"]
  figures = tab.texts(css(".readout dd"))
  expect figures[..2] == ["500 kbps", "needs 665 kbps"] and figures[4] == "91 of 240"
}

test "up and down move the readout as right and left do, and no arrow does with Ctrl or Alt" {
  tab = open_project()
  tab.focus("Connection speed to look at")
  for name in ["shift+up", "down", "ctrl+right", "alt+up", "meta+left"] { tab.press(name) }
  expect tab.attribute("Connection speed to look at", "aria-valuetext") == "140 kbps"
}
