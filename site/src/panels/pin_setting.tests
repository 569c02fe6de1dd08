import json
import test_tabs { BrowserTab, css, open_tab }
import ../driver {
  choose_setting, example_pinned, open_project, open_with_three_choices, outcomes, pick_up,
  pin_notice, point_at_rail, saved_project, set_aside, slide, step_rates,
}
import ../rules/curve { Point }

with test_tabs

fn choices(tab: BrowserTab) -> List<Text> { tab.texts(css(".pin-setting option:checked")) }

fn formats(tab: BrowserTab) -> List<Text> { tab.texts(css(".step > p:not(.needs)")) }

fn scores(tab: BrowserTab) -> List<Text> {
  tab.texts(css(".step .score")).map(text => "{text.cut(' ').0}")
}

fn callers(tab: BrowserTab) -> List<Text> {
  tab.texts(css(".step .share")).map(text => "{text.cut(' ').0}")
}

fn reason(tab: BrowserTab) -> Text { tab.texts(css(".unsent")).join("") }

fn open_with_480p_on_top() -> BrowserTab {
  tab = open_tab("/")
  tab.click("Pin step 5")
  choose_setting(tab, "1,700 kbps", "480p · 30 fps")
  tab
}

fn expect_best_on_top(tab: BrowserTab) {
  expect choices(tab) == ["Best"] and step_rates(tab).last() == "1,700 kbps"
  expect formats(tab).last() == "720p · 30 fps" and scores(tab).last() == "94.4"
}

fn expect_480p_on_top(tab: BrowserTab) {
  expect choices(tab) == ["480p · 30 fps"] and reason(tab) == ""
  expect formats(tab)[4] == "480p · 30 fps" and scores(tab)[4] == "91.6"
  expect step_rates(tab) == ["83 kbps", "183 kbps", "430 kbps", "860 kbps", "1,700 kbps"]
  expect outcomes(tab) == "207 26 7"
  expect pin_notice(tab)
    == "Your pins keep the same callers readable, and lower the average from 79.1 to 78.3."
  expect tab.texts(css(".settings small"))[3..] == ["steps 4, 5", "no step"]
  expect tab.texts(css(".leaders li")).last() == "720p · 30 fps from 1,300 kbps"
}

test "only a pinned step has a choice, which offers Best and every setting" {
  tab = open_tab("/")
  expect tab.count(css(".pin-setting")) == 0
  tab.click("Pin step 5")
  expect tab.texts(css(".step .pin-setting option"))
    == ["Best", "180p · 10 fps", "240p · 15 fps", "360p · 20 fps", "480p · 30 fps", "720p · 30 fps"]
  expect_best_on_top(tab)
  expect pin_notice(tab) == "Your pins cost nothing."
}

test "a step follows its choice, which is undone in one step, and kept after a reload" {
  tab = open_with_480p_on_top()
  expect_480p_on_top(tab)
  tab.click("Undo")
  expect_best_on_top(tab)
  tab.click("Redo")
  tab.reload()
  expect_480p_on_top(tab)
  choose_setting(tab, "1,700 kbps", "Best")
  expect_best_on_top(tab)
}

test "the other steps are placed round a choice, and unpinning forgets it" {
  tab = open_tab("/")
  tab.click("Pin step 4")
  choose_setting(tab, "860 kbps", "360p · 20 fps")
  expect step_rates(tab) == ["83 kbps", "183 kbps", "430 kbps", "860 kbps", "1,600 kbps"]
  expect scores(tab) == ["44.6", "70.0", "81.4", "84.2", "93.8"]
  expect callers(tab) == ["26", "36", "39", "57", "75"] and tab.texts(css(".average"))[4] == "77.9"
  tab.click("Pin step 4")
  tab.click("Pin step 4")
  expect choices(tab) == ["Best"] and step_rates(tab)[3] == "860 kbps"
  expect formats(tab)[3] == "480p · 30 fps" and scores(tab)[3] == "89.3"
}

test "the cost of pins includes the choice" {
  tab = open_project(example_pinned(1, [430]))
  choose_setting(tab, "430 kbps", "480p · 30 fps")
  expect scores(tab) == ["71.0"] and outcomes(tab) == "171 0 69"
  expect pin_notice(tab) == "Your pins cost 36 callers a readable picture."
  choose_setting(tab, "430 kbps", "720p · 30 fps")
  expect scores(tab) == ["36.1"] and outcomes(tab) == "0 171 69"
  expect pin_notice(tab) == "Your pins cost 207 callers a readable picture."
}

test "a whole ladder can be entered, and headroom and sound are judged with its choices" {
  tab = open_with_three_choices()
  expect scores(tab) == ["58.6", "77.7", "89.5"] and callers(tab) == ["42", "69", "95"]
  expect outcomes(tab) == "164 42 34" and tab.texts(css(".average"))[2] == "68.0"
  expect pin_notice(tab) == "Your pins cost 43 callers a readable picture."
  set_aside(tab, 20, 32)
  expect outcomes(tab) == "149 44 47"
  expect pin_notice(tab) == "Your pins cost 46 callers a readable picture."
  expect tab.texts(css(".reserve-cost"))
    == ["15 more callers would be readable with nothing set aside for headroom or sound."]
  tab.click("Project")
  tab.click("Download the ladder as CSV")
  expect tab.downloads()[0].text().lines()[2] == "2,500,480,30,77.7,71,665"
}

test "a pin that's moved below its setting's curve takes the best one, until it's moved back" {
  tab = open_project(example_pinned(1, [330]))
  choose_setting(tab, "330 kbps", "720p · 30 fps")
  expect scores(tab) == ["22.3"] and reason(tab) == ""
  tab.press_in("Step 1", "left")
  expect step_rates(tab) == ["320 kbps"] and formats(tab) == ["360p · 20 fps"]
  expect scores(tab) == ["76.1"] and outcomes(tab) == "188 0 52"
  expect choices(tab) == ["720p · 30 fps"]
  expect reason(tab) == "720p · 30 fps can't be sent at this rate. Its curve starts at 330 kbps."
  tab.press("right")
  expect formats(tab) == ["720p · 30 fps"] and scores(tab) == ["22.3"] and reason(tab) == ""
}

test "a pin takes the best setting while its own is under the minimum frame rate" {
  tab = open_project(example_pinned(1, [900]))
  choose_setting(tab, "900 kbps", "240p · 15 fps")
  slide(tab, "Minimum frame rate", 16)
  expect formats(tab) == ["480p · 30 fps"] and choices(tab) == ["240p · 15 fps"]
  expect reason(tab) == "240p · 15 fps can't be sent, as it's under the minimum of 16 fps."
  slide(tab, "Minimum frame rate", 15)
  expect formats(tab) == ["240p · 15 fps"] and reason(tab) == ""
}

test "the score follows the chosen curve as it's reshaped" {
  tab = open_project(example_pinned(1, [900]))
  choose_setting(tab, "900 kbps", "240p · 15 fps")
  expect scores(tab) == ["74.9"]
  tab.click("240p · 15 fps")
  tab.press_in("Handle 5: 900 kbps, 74.9", "shift+up")
  expect scores(tab) == ["79.9"]

  // The keys move by whole points, so the last tenth is put straight into the saved project.
  var project = saved_project(tab)
  project.settings[1].curve.move_handle(4, Point { rate: 900, score: 800 })
  tab.store(:local, "project", json.encode(project))
  expect scores(tab) == ["80.0"] and formats(tab) == ["240p · 15 fps"]
}

test "a pin whose setting is removed is on Best for good, unless that's undone" {
  tab = open_with_480p_on_top()
  tab.click("480p · 30 fps")
  tab.click("Remove setting")
  expect_best_on_top(tab)
  tab.click("Add setting")
  tab.type("Picture height", "480")
  tab.type("Frames a second", "30")
  tab.click("Add")
  expect tab.count(css(".pin-setting option", text: "480p · 30 fps")) == 1
  expect_best_on_top(tab)
  tab.click("Undo")
  tab.click("Undo")
  expect_480p_on_top(tab)
}

test "a pin that was saved before there was a choice is on Best" {
  saved = json.encode(example_pinned(1, [430])).replace(`,"pin_settings":[]`, "")
  expect saved.ends_with(`"pins":[430],"headroom":0,"sound":0}}`)
  tab = open_project()
  tab.store(:local, "project", saved)
  tab.reload()
  expect choices(tab) == ["Best"] and formats(tab) == ["360p · 20 fps"]
  expect scores(tab) == ["81.4"] and outcomes(tab) == "171 0 69"
}

// At 860 kbps, 240p scores 74.8, which is less than the pin at 430 has.
test "a pin that its choice leaves with no step says so, and can be chosen for again" {
  tab = open_project(example_pinned(2, [430, 860]))
  choose_setting(tab, "860 kbps", "240p · 15 fps")
  expect step_rates(tab).has("430 kbps") and not step_rates(tab).has("860 kbps")
  expect tab.texts(css(".unkept b")) == ["No step fits at 860 kbps."]
  expect choices(tab) == ["Best", "240p · 15 fps"]
  choose_setting(tab, "860 kbps", "360p · 20 fps")
  expect scores(tab) == ["81.4", "84.2"] and tab.count(css(".unkept")) == 0

  // A pin on Best is only reported under the chart, as ever.
  choose_setting(tab, "860 kbps", "Best")
  tab.click("At most 1 step")
  expect pin_notice(tab).ends_with("No step fits at 860 kbps.") and tab.count(css(".unkept")) == 0
}

test "the arrow keys go through every setting, though the pin changes cards or has none" {
  pin_lists: List<List<Rate>> = [[860], [430, 860]]
  for pins in pin_lists {
    tab = open_project(example_pinned(5, pins))
    tab.focus(css(".step:has(#setting-at-860) .pin"))
    tab.press("tab")
    for id in 0..5 {
      tab.press("down")
      expect saved_project(tab).limits.pin_settings.size == 1
      expect tab.value("Setting at 860 kbps") == "{id}" and tab.is_focused("Setting at 860 kbps")
    }

    for _ in 0..5 { tab.press("up") }
    expect choices(tab) == List<Text>.filled(pins.size, "Best")
      and tab.is_focused("Setting at 860 kbps")
  }
}

test "the choices fit a phone, with their reasons" {
  tab = open_project(example_pinned(8, [320, 430, 860]))
  tab.resize(320, 640)
  set_aside(tab, 20, 32)
  choose_setting(tab, "320 kbps of video", "720p · 30 fps")
  choose_setting(tab, "860 kbps of video", "240p · 15 fps")
  expect tab.count(css(".unkept")) == 1 and reason(tab).ends_with("starts at 330 kbps of video.")
  expect not tab.overflows_horizontally(css("html"))
  expect not tab.overflows_horizontally(css(".step:has(#setting-at-320)"))
}

test "a choice that's made with the keys is undone with them" {
  tab = open_project(example_pinned(1, [430]))
  tab.press_in("Setting at 430 kbps", "end")
  expect choices(tab) == ["720p · 30 fps"] and scores(tab) == ["36.1"]
  tab.press("ctrl+z")
  expect choices(tab) == ["Best"] and scores(tab) == ["81.4"]
}

// The small project's one step is pinned at 400 kbps, where 240p scores 60 and 480p scores 45.
fn open_with_480p_at_400() -> BrowserTab {
  tab = open_project()
  tab.click("At most 1 step")
  tab.click("Pin step 1")
  choose_setting(tab, "400 kbps", "480p · 30 fps")
  tab
}

test "the chart's steps and the callers follow a choice, and the upper edge doesn't" {
  edge = open_project().attribute(css(".edge"), "d")
  tab = open_with_480p_at_400()
  expect tab.attribute(css(".stairs"), "d") == "M48.07 100.00H48.07V55.00H100"
  expect tab.count(css(".tag.tone-2")) == 1 and tab.attribute(css(".edge"), "d") == edge
  tab.focus("Connection speed to look at")
  for _ in 0..6 { tab.press("shift+right") }
  expect tab.texts(css(".readout dd"))[..3]
    == ["400 kbps", "60.0 with 240p · 15 fps", "45.0 with 480p · 30 fps"]
  expect tab.texts(css(".people tbody tr:nth-child(4) :is(th, td)"))
    == ["Dee", "400 kbps", "Unreadable", "1: 480p · 30 fps", "45.0", "–"]
  tab.click("Project")
  tab.click("Download the callers as CSV")
  expect tab.downloads()[0].text().lines()[4] == "Dee,400,Unreadable,1,45.0,400"
}

test "a choice is dragged with its pin, even through rates where it can't be sent" {
  tab = open_with_480p_at_400()
  pick_up(tab, 400, 100)
  expect formats(tab) == ["240p · 15 fps"] and choices(tab) == ["480p · 30 fps"]
  point_at_rail(tab, 1600)
  tab.pointer_up()
  expect scores(tab) == ["95.0"] and choices(tab) == ["480p · 30 fps"]
  expect saved_project(tab).limits.pin_settings.keys() == [1600]
}

test "a drag doesn't bring back a choice whose setting another tab has removed" {
  tab = open_with_480p_at_400()
  pick_up(tab, 400, 100)
  tab.store(:local, "project", json.encode(saved_project(tab).without_setting(2)))
  point_at_rail(tab, 1600)
  tab.pointer_up()
  expect scores(tab) == ["80.0"] and choices(tab) == ["Best"]
}
