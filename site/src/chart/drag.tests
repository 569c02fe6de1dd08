import test_tabs { BrowserTab, css, open_tab }
import ../driver { handles, open_project, outcomes, point_at, saved_project }
import ../rules/example { example }

with test_tabs

// Holds the 240p curve's first handle just above the readable line.
fn lift_first_handle(tab: BrowserTab) {
  point_at(tab, 100.0, 40.0)
  tab.pointer_down()
  point_at(tab, 90.0, 50.0)
  point_at(tab, 80.0, 65.0)
}

test "the verdict follows a handle as it's dragged, and the drag is undone in one step" {
  tab = open_project()
  lift_first_handle(tab)
  expect outcomes(tab) == "7 0 1" and handles(tab) == [(100, 40), (1600, 80)]
  tab.pointer_up()
  expect handles(tab) == [(80, 65), (1600, 80)]
  tab.click("Undo")
  expect outcomes(tab) == "5 2 1" and tab.is_disabled("Undo")
}

// Which of the example's curves are as they began. All of its ratings have to be.
fn unchanged_curves(tab: BrowserTab) -> List<Bool> {
  settings = saved_project(tab).settings
  expect settings.map(it => it.ratings) == example.settings.map(it => it.ratings)
  List.filled_by(settings.size, at => settings[at].curve == example.settings[at].curve)
}

test "shaping the example's 240p curve changes no other curve, and no rating" {
  tab = open_tab("/")
  handle = example.settings[1].curve.handles[1]
  point_at(tab, F64(handle.rate), F64(handle.score) / 10.0)
  tab.pointer_down()
  point_at(tab, F64(handle.rate), F64(handle.score) / 10.0 + 8.0)
  tab.pointer_up()
  expect unchanged_curves(tab) == [true, false, true, true, true]

  tab.focus(css("#handle-0"))
  for name in ["up", "delete"] {
    tab.press(name)
    expect unchanged_curves(tab) == [true, false, true, true, true]
  }
}

test "escape or undo abandons a drag, even if the pointer goes on moving" {
  tab = open_project()
  for shortcut in ["escape", "ctrl+z"] {
    lift_first_handle(tab)
    tab.press(shortcut)
    point_at(tab, 60.0, 70.0)
    tab.pointer_up()
    expect outcomes(tab) == "5 2 1" and tab.is_disabled("Undo")
  }
}

test "a neighbor that was pushed up springs back" {
  tab = open_project()
  lift_first_handle(tab)
  point_at(tab, 80.0, 140.0)
  point_at(tab, 80.0, 50.0)
  tab.pointer_up()
  expect handles(tab) == [(80, 50), (1600, 80)]
}

test "a click chooses a curve without moving it, and a drag slides all of it" {
  tab = open_project()
  point_at(tab, 283.0, 32.5)
  tab.pointer_down()
  point_at(tab, 285.0, 32.5)
  tab.pointer_up()
  expect handles(tab) == [(200, 20), (1600, 95)] and tab.is_disabled("Undo")

  tab.pointer_down()
  point_at(tab, 71.25, 22.5)
  tab.pointer_up()
  expect handles(tab) == [(50, 10), (400, 85)]
}

test "a touch that's interrupted changes nothing, and a second finger is ignored" {
  tab = open_project()
  tab.finger_down(css("#handle-0"), 14.0, 14.0)
  plot = tab.bounding_box(css(".plot"))
  tab.finger_move(css(".plot"), plot.width * 0.2, plot.height * 0.3)
  expect outcomes(tab) == "7 0 1"
  tab.finger_down(css("#handle-1"), 14.0, 14.0, finger: 2)
  tab.finger_up(finger: 2)
  expect tab.is_disabled("Undo")
  tab.cancel_touch()
  expect outcomes(tab) == "5 2 1" and tab.is_disabled("Undo")
}

test "a double click adds a handle" {
  tab = open_project()
  point_at(tab, 200.0, 75.0)
  tab.double_click(css(".plot"))
  expect handles(tab) == [(100, 40), (200, 75), (1600, 80)]
}

test "the keys move a handle and remove it, but not the last one" {
  tab = open_project()
  tab.focus(css("#handle-1"))
  for name in ["right", "shift+up", "down"] { tab.press(name) }
  expect tab.is_focused("Handle 2: 1,700 kbps, 84.0")
  tab.press("delete")
  expect tab.is_focused("Handle 1: 100 kbps, 40.0")
  tab.press("delete")
  expect handles(tab) == [(100, 40)]
}
