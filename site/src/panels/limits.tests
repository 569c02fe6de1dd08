import json
import test_tabs { BrowserTab, css, open_tab }
import ../driver { open_project, outcomes, set_aside, slide, step_rates }
import ../rules/example { example }

with test_tabs

test "with fewer steps, the readable callers come first" {
  tab = open_project()
  tab.click("At most 1 step")
  expect outcomes(tab) == "5 0 3" and tab.count(css(".tag")) == 1
}

// Five callers at 60 make 300 points among eight. The next steps add 2 × 40 at 100 kbps, 2 × 35 at
// 1,600, 14.2 at 900, 5.8 at 150 and 1.6 at 450. Then nobody has anything to gain.
test "each number of steps shows its average" {
  expect open_project().texts(css(".average"))
    == ["37.5", "47.5", "56.3", "58.0", "58.8", "59.0", "59.0", "59.0"]
}

test "the minimum frame rate bars settings, and lets them back in" {
  tab = open_project()
  slide(tab, "Minimum frame rate", 16)
  expect tab.texts(css(".leaders b")) == ["480p · 30 fps"] and outcomes(tab) == "3 2 3"
  slide(tab, "Minimum frame rate", 10)
  expect outcomes(tab) == "7 1 0" and tab.is_visible("10 fps")
  slide(tab, "Minimum frame rate", 31)
  expect outcomes(tab) == "0 0 8" and tab.count(css(".tag")) == 0
}

// With no limit, the eight callers would be on six steps.
test "the cards keep to each limit on steps, and to a frame rate that's just at the minimum" {
  tab = open_project()
  for steps in 1..=8 {
    tab.click("At most {steps.with_noun("step", "steps")}")
    expect tab.count(css(".step")) == min(steps, 6)
  }

  for (min_fps, slowest) in [
    (10, "180p · 10 fps"), (11, "240p · 15 fps"), (15, "240p · 15 fps"), (16, "480p · 30 fps"),
    (30, "480p · 30 fps"),
  ] {
    slide(tab, "Minimum frame rate", min_fps)
    expect tab.texts(css(".step > p")).min() == slowest
  }
}

test "raising the line leaves more callers out" {
  tab = open_project()
  slide(tab, "Readable from", 90)
  expect outcomes(tab) == "2 5 1" and tab.is_visible("Unreadable below 90.0")
}

test "changes are undone one at a time, and are kept after a reload" {
  tab = open_project()
  expect tab.is_disabled("Undo")
  slide(tab, "Readable from", 90)
  tab.click("At most 1 step")
  tab.click("Undo")
  expect outcomes(tab) == "2 5 1"
  tab.press("ctrl+z")
  expect outcomes(tab) == "5 2 1" and tab.is_disabled("Undo")
  tab.press("ctrl+shift+z")
  tab.reload()
  expect outcomes(tab) == "2 5 1" and tab.value("Readable from") == "90"
}

test "undo can't erase another tab's work" {
  tab = open_project()
  tab.click("At most 1 step")
  other = open_tab("/")
  other.click("At most 2 steps")
  expect tab.is_checked("At most 2 steps") and tab.is_disabled("Undo")
}

fn expect_nothing_set_aside(tab: BrowserTab) {
  expect tab.texts(css("output"))[2..] == ["0% of a connection", "0 kbps of a connection"]
    and outcomes(tab) == "207 26 7"
  expect step_rates(tab) == ["83 kbps", "183 kbps", "430 kbps", "860 kbps", "1,700 kbps"]
}

fn expect_usual_set_aside(tab: BrowserTab) {
  expect tab.texts(css("output"))[2..] == ["20% of a connection", "32 kbps of a connection"]
    and outcomes(tab) == "195 25 20"
  expect tab.value("Headroom") == "20" and tab.value("Sound") == "32"
  expect step_rates(tab) == ["69 kbps", "130 kbps", "183 kbps", "450 kbps", "900 kbps"]
  expect tab.texts(css(".step .share"))
    == ["14 callers", "11 callers", "40 callers", "56 callers", "99 callers"]
  expect tab.texts(css(".average"))[4] == "72.8"
}

test "the ladder is planned for what headroom and sound leave, and a reload keeps them" {
  tab = open_tab("/")
  expect_nothing_set_aside(tab)
  set_aside(tab, 20, 32)
  expect_usual_set_aside(tab)
  tab.reload()
  expect_usual_set_aside(tab)
}

test "headroom and sound are undone one at a time" {
  tab = open_tab("/")
  set_aside(tab, 20, 32)
  tab.click("Undo")
  expect tab.value("Headroom") == "20" and tab.value("Sound") == "0"
  tab.click("Undo")
  expect_nothing_set_aside(tab)
  expect tab.is_disabled("Undo")
}

test "a project that was saved before there was headroom or sound has neither" {
  saved = json.encode(example).replace(`,"headroom":0,"sound":0`, "")
  expect not saved.contains("headroom") and not saved.contains("sound")
  tab = open_project()
  tab.store(:local, "project", saved)
  tab.reload()
  expect_nothing_set_aside(tab)
  expect tab.count(css(".alert.danger")) == 0
}
