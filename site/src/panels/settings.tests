import test_tabs { BrowserTab, css }
import ../driver { handles, open_project, outcomes, slide, small_project }
import ../rules/curve { Point }
import ../rules/project { Project }
import ../rules/samples { setting_of }

with test_tabs

fn add_setting(tab: BrowserTab, size: Str, fps: Str) {
  tab.type("Picture height", size)
  tab.type("Frames a second", fps)
  tab.click("Add")
}

test "each setting says what the ladder makes of it" {
  tab = open_project()
  expect tab.texts(css(".settings small")) == ["under 15 fps", "steps 1, 2", "step 3"]
  slide(tab, "Minimum frame rate", 10)
  tab.click("At most 1 step")
  expect tab.texts(css(".settings small")) == ["step 1", "never the best", "no step"]
}

test "the chosen setting says where it's the best" {
  tab = open_project()
  expect tab.texts(css(".lead")) == ["It's the best from 100 to 800 kbps."]
  tab.click("480p · 30 fps")
  expect tab.texts(css(".lead")) == ["It's the best from 801 kbps up."]
  tab.click("180p · 10 fps")
  expect tab.texts(css(".lead")) == ["Its frame rate is below the minimum."]
}

test "a curve says how far it is from its ratings, and can be fitted to them" {
  var project = small_project()
  project.settings[1].ratings = [Point { rate: 100, score: 600 }, Point { rate: 400, score: 700 }]
  tab = open_project(project)
  expect tab.texts(css(".fit")) == ["This curve misses its 2 ratings by 15.0 on average."]
  tab.click("Fit to ratings")
  expect handles(tab) == [(100, 60), (400, 70)] and outcomes(tab) == "7 0 1"
  expect tab.texts(css(".fit b")) == ["0.0"]
  tab.click("480p · 30 fps")
  expect tab.is_disabled("Fit to ratings")
}

test "handles are added and removed with buttons too" {
  tab = open_project()
  expect tab.is_disabled("Remove handle")
  tab.click("Add handle")
  expect handles(tab) == [(100, 40), (400, 60), (1600, 80)]
  tab.click("Remove handle")
  tab.click("Undo")
  tab.click("Undo")
  expect handles(tab) == [(100, 40), (1600, 80)]
}

test "a setting is added in its place, but not twice or half filled in" {
  tab = open_project()
  tab.click("Add setting")
  add_setting(tab, "360", "")
  add_setting(tab, "3", "25")
  add_setting(tab, "240", "15")
  expect tab.is_visible("That setting is already on the chart.") and tab.count(css(".curve")) == 3
  add_setting(tab, "240", "30")
  expect tab.texts(css(".settings b"))
    == ["180p · 10 fps", "240p · 15 fps", "240p · 30 fps", "480p · 30 fps"]
  expect tab.texts(css("[aria-pressed=true] b")) == ["240p · 30 fps"]
}

test "removing every setting leaves every caller unserved" {
  tab = open_project()
  tab.click("Remove setting")
  expect outcomes(tab) == "3 2 3"
  tab.click("Remove setting")
  tab.click("Remove setting")
  expect outcomes(tab) == "0 0 8" and tab.count(css(".handle")) == 0
}

test "on a desktop, no setting in a long list is cut off" {
  for count in [8, 12] {
    settings = List.filled_by(count, id => setting_of(id, 240, 15 + id, [(100, 400), (1600, 800)]))
    tab = open_project(Project { ..small_project(), settings })
    tab.resize(1440, 900)
    list = tab.bounding_box(css(".settings"))
    last = tab.bounding_box(css(".settings li:last-child"))
    expect last.y + last.height <= list.y + list.height
  }
}
