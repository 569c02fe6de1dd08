import test_tabs { css, open_tab }
import ../driver { open_project, outcomes, slide }

with test_tabs

test "with fewer steps, the readable callers come first" {
  tab = open_project()
  tab.click("At most 1 step")
  expect outcomes(tab) == "5 0 3" and tab.count(css(".tag")) == 1
}

// Five callers at 60 make 300 points among eight. The next steps add 2 × 40 at 100 kbps, 2 × 35 at
// 1,600, 14.2 at 900, 5.8 at 150 and 1.6 at 450. Then nobody has anything to gain.
test "each number of steps shows its average" {
  expect open_project().texts(css(".average"))
    == ["37.5", "47.5", "56.3", "58.0", "58.8", "59.0", "59.0", "59.0"]
}

test "the minimum frame rate bars settings, and lets them back in" {
  tab = open_project()
  slide(tab, "Minimum frame rate", 16)
  expect tab.texts(css(".leaders b")) == ["480p · 30 fps"] and outcomes(tab) == "3 2 3"
  slide(tab, "Minimum frame rate", 10)
  expect outcomes(tab) == "7 1 0" and tab.is_visible("10 fps")
  slide(tab, "Minimum frame rate", 31)
  expect outcomes(tab) == "0 0 8" and tab.count(css(".tag")) == 0
}

// With no limit, the eight callers would be on six steps.
test "the cards keep to each limit on steps, and to a frame rate that's just at the minimum" {
  tab = open_project()
  for steps in 1..=8 {
    tab.click("At most {steps.with_noun("step", "steps")}")
    expect tab.count(css(".step")) == min(steps, 6)
  }

  for (min_fps, slowest) in [
    (10, "180p · 10 fps"), (11, "240p · 15 fps"), (15, "240p · 15 fps"), (16, "480p · 30 fps"),
    (30, "480p · 30 fps"),
  ] {
    slide(tab, "Minimum frame rate", min_fps)
    expect tab.texts(css(".step > p")).min() == slowest
  }
}

test "raising the line leaves more callers out" {
  tab = open_project()
  slide(tab, "Readable from", 90)
  expect outcomes(tab) == "2 5 1" and tab.is_visible("Unreadable below 90.0")
}

test "changes are undone one at a time, and are kept after a reload" {
  tab = open_project()
  expect tab.is_disabled("Undo")
  slide(tab, "Readable from", 90)
  tab.click("At most 1 step")
  tab.click("Undo")
  expect outcomes(tab) == "2 5 1"
  tab.press("ctrl+z")
  expect outcomes(tab) == "5 2 1" and tab.is_disabled("Undo")
  tab.press("ctrl+shift+z")
  tab.reload()
  expect outcomes(tab) == "2 5 1" and tab.value("Readable from") == "90"
}

test "undo can't erase another tab's work" {
  tab = open_project()
  tab.click("At most 1 step")
  other = open_tab("/")
  other.click("At most 2 steps")
  expect tab.is_checked("At most 2 steps") and tab.is_disabled("Undo")
}
