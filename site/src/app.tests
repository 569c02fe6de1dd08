import test_tabs { css, open_tab }
import ./driver { open_project }

with test_tabs

test "the first visit shows an example" { expect open_tab("/").count(css(".curve")) == 5 }

test "the chart says where each allowed setting takes over" {
  tab = open_project()
  expect tab.texts(css(".leaders li"))
    == ["240p · 15 fps from 100 kbps", "480p · 30 fps from 801 kbps"]
  expect tab.count(css(".crossing")) == 1 and tab.count(css(".barred.tone-0")) == 1
}

// Each doubling of the rate is 12.016% of the axis, which starts at 25 kbps.
test "the curves and their edge are drawn from the right data" {
  tab = open_project()
  curve = tab.attribute(css(".tone-2 .curve"), "d") else ""
  expect curve.starts_with("M36.05 80.00L") and curve.ends_with("L100.00 5.00")
  edge = tab.attribute(css(".edge"), "d") else ""
  expect edge.starts_with("M24.03 60.00L")
    and edge.contains("L60.10 30.00L")
    and edge.ends_with("L100.00 5.00")
}
