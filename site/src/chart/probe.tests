import test_tabs { css }
import ../driver { open_project, point_at }

with test_tabs

test "pointing at a speed compares the upper edge with what the ladder gives" {
  tab = open_project()
  point_at(tab, 900.0, 10.0)
  expect tab.texts(css(".readout dd"))
    == ["900 kbps", "74.2 with 480p · 30 fps", "60.0 with 240p · 15 fps", "5 of 8"]
  point_at(tab, 40.0, 50.0, band: css(".crowd"))
  expect tab.texts(css(".readout dd")) == ["40 kbps", "no picture", "no picture", "0 of 8"]
  tab.hover(css("h1"))
  expect tab.count(css(".readout")) == 0
}
