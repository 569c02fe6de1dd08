import test_tabs { BrowserTab, css, open_tab }
import ./driver {
  open_project, outcomes, paste_callers, paste_ratings, pin_notice, set_aside, slide, small_project,
  step_rates,
}
import ./rules/callers { CallerList }
import ./rules/project { Project }

with test_tabs

test "the first visit shows an example" { expect open_tab("/").count(css(".curve")) == 5 }

test "README.md's example goes from pasted ratings and callers to the ladder" {
  tab = open_tab("/")
  tab.click("Project")
  tab.click("Start empty")
  paste_ratings(tab, "240p, 15, 100, 40\n240p, 15, 1600, 80\n480p, 30, 200, 20\n480p, 30, 1600, 95")
  tab.click("Use 4 ratings")
  paste_callers(tab, "Name,Speed\nAna,60\nBo,400\nCy,800\nDee,2000")
  tab.click("Use 4 callers")

  expect tab.texts(css(".leaders li")).last() == "480p · 30 fps from 801 kbps"
  expect step_rates(tab) == ["400 kbps", "800 kbps", "1,600 kbps"]
  expect tab.texts(css(".step > p")) == ["240p · 15 fps", "240p · 15 fps", "480p · 30 fps"]
  expect tab.texts(css(".step .score")) == ["60.0 unreadable", "70.0 readable", "95.0 readable"]
  expect tab.texts(css(".verdict h2")) == ["2 of 4 callers would get readable signing"]
  expect tab.texts(css("tbody td")).chunks(6).map(cells => cells.join(" | ")) == [
    "Ana | 60 kbps | Unserved | – | – | 740 kbps",
    "Bo | 400 kbps | Unreadable | 1: 240p · 15 fps | 60.0 | 400 kbps",
  ]
}

test "the chart says where each allowed setting takes over" {
  tab = open_project()
  expect tab.texts(css(".leaders li"))
    == ["240p · 15 fps from 100 kbps", "480p · 30 fps from 801 kbps"]
  expect tab.count(css(".crossing")) == 1 and tab.count(css(".barred.tone-0")) == 1
}

// Each doubling of the rate is 12.016% of the axis, which starts at 25 kbps.
test "the curves and their edge are drawn from the right data" {
  tab = open_project()
  curve = tab.attribute(css(".tone-2 .curve"), "d") else ""
  expect curve.starts_with("M36.05 80.00L") and curve.ends_with("L100.00 5.00")
  edge = tab.attribute(css(".edge"), "d") else ""
  expect edge.starts_with("M24.03 60.00L")
    and edge.contains("L60.10 30.00L")
    and edge.ends_with("L100.00 5.00")
}

// The steps are at 100, 400 and 1,600 kbps, and score 40, 60 and 95.
test "each caller is counted once" {
  tab = open_project()
  expect tab.texts(css(".verdict h2")) == ["5 of 8 callers would get readable signing"]
  expect tab.texts(css(".verdict li")) == ["5 readable", "2 unreadable", "1 unserved"]
  expect tab.attribute(css(".stairs"), "d")
    == "M24.03 100.00H24.03V60.00H48.07V40.00H72.10V5.00H100"
}

test "each caller is one dot, at their speed and in their outcome's color" {
  tab = open_project()
  expect tab.attribute(css(".dots.unserved"), "d") == "M15.18 88.00h0"
  expect tab.attribute(css(".dots.unreadable"), "d") == "M24.03 88.00h0M31.06 88.00h0"
  expect tab.attribute(css(".dots.readable"), "d")
    == "M48.07 88.00h0M50.11 88.00h0M62.12 88.00h0M72.10 88.00h0M100.00 88.00h0"
}

// Half of each connection, less 25 kbps, is 0, 50, 100 and 400.
test "once something is set aside, the dots stand at the speeds for video, and the chart says so" {
  callers = CallerList { text: "Ana, 40\nBo, 150\nCy, 250\nDee, 850" }
  tab = open_project(Project { ..small_project(), callers })
  expect tab.count(css(".key-caller")) == 0 and tab.is_visible("Data rate in kbps")
  set_aside(tab, 50, 25)
  expect tab.attribute(css(".dots.unserved"), "d") == "M0.00 88.00h0M12.02 88.00h0"
  expect tab.attribute(css(".dots.unreadable"), "d") == "M24.03 88.00h0"
  expect tab.attribute(css(".dots.readable"), "d") == "M48.07 88.00h0"
  expect tab.texts(css(".key-caller")) == ["Caller, at their speed for video"]
  expect tab.is_visible("Video rate in kbps")
}

test "once something is set aside, each sentence says which kind of rate it gives" {
  tab = open_project()
  tab.click("Pin step 1")
  set_aside(tab, 20, 32)
  expect tab.texts(css(".lead")) == ["It's the best from 100 to 800 kbps of video."]
  expect tab.attribute("Step 1", "aria-valuetext") == "100 kbps of video, pinned"
  expect tab.texts(css(".why")) == [
    "No allowed setting is readable below 400 kbps of video, and the first readable step is at "
      + "680 kbps of video, which needs a connection of 890 kbps.",
  ]

  slide(tab, "Minimum frame rate", 30)
  expect pin_notice(tab) == "Your pins cost nothing. No step fits at 100 kbps of video."
  tab.click("Paste callers")
  expect tab.texts(css(".summary")) == [
    "The slowest is Ana with a connection of 60 kbps, "
      + "and the fastest is Hal with a connection of 50,000 kbps.",
  ]
}

// One number from an element's style, such as the 24 of "left: 24.03%", to the nearest whole one.
fn style_of(tab: BrowserTab, selector: Str, property: Str) -> Int? {
  for rule in (try tab.attribute(css(selector), "style")).split(';') {
    (name, value) = rule.cut(':')
    if name.trim() == property {
      return (try (try value).replace("%", "").trim().to_float()).round().to_int()
    }
  }

  none
}

test "the marks on the chart are where their numbers say" {
  tab = open_project()
  expect style_of(tab, ".crossing", "left") == 60 and style_of(tab, ".crossing", "top") == 30
  expect style_of(tab, ".leaders .tone-1", "left") == 24
  expect style_of(tab, ".leaders .tone-1", "right") == 40
  expect style_of(tab, "#step-2", "left") == 72 and style_of(tab, "#handle-1", "top") == 20
  slide(tab, "Readable from", 85)
  expect style_of(tab, ".too-low", "top") == 15
}

test "the bars are as long as their shares of the callers" {
  tab = open_project()
  expect style_of(tab, ".shares .readable", "flex-grow") == 5
  expect style_of(tab, ".shares .unreadable", "flex-grow") == 2
  expect style_of(tab, ".step .unreadable .track span", "width") == 25
}

test "the page fits a phone" {
  tab = open_tab("/")
  tab.resize(360, 740)
  tab.click("At most 8 steps")
  expect not tab.overflows_horizontally(css("html"))
}

test "the page fits a phone with the most set aside, and so does the readout" {
  tab = open_tab("/")
  tab.resize(320, 640)
  tab.click("At most 8 steps")
  set_aside(tab, 50, 256)
  tab.focus("Video rate to look at")
  expect not tab.overflows_horizontally(css("html")) and tab.bounding_box(css(".readout")).x >= 0.0
  tab.click("Paste callers")
  tab.type("Callers", "Name,Download (Mbps),Upload (kbps)\nAna,20,300\nBo,,90")
  expect not tab.overflows_horizontally(css("dialog"))
}

test "a saved project that can't be read is reported" {
  tab = open_project()
  expect tab.count(css(".alert.danger")) == 0
  tab.store(:local, "project", "damaged")
  expect tab.has_text(css(".alert.danger"), "couldn't be read") and outcomes(tab) == "5 2 1"
  tab.reload()
  expect tab.has_text(css(".alert.danger"), "couldn't be read") and tab.count(css(".curve")) == 5
  tab.click("At most 1 step")
  expect tab.count(css(".alert.danger")) == 0
}

test "the page goes on working when the browser's storage is full" {
  tab = open_project()
  tab.set_storage_full(true)
  tab.click("At most 1 step")
  expect outcomes(tab) == "5 0 3"
  tab.click("Undo")
  expect outcomes(tab) == "5 2 1"
}

// There's one caller at each speed from 0 to 9,999 kbps, and the one step is at 400.
test "ten thousand callers are all counted" {
  set_time_limit(120s)
  text = List.filled_by(10_000, speed => "{speed}").join("\n")
  tab = open_project(Project { ..small_project(), callers: CallerList { text } })
  tab.click("At most 1 step")
  expect outcomes(tab) == "9,600 0 400"
}

test "whatever is clicked, the cards rise and account for every caller" {
  set_time_limit(120s)
  tab = open_project()
  for _ in 0..12 {
    tab.run_random_steps(10)
    rates = numbers(tab.texts(css(".step h3")))
    scores = numbers(tab.texts(css(".step .score")))
    for at in 1..rates.size {
      expect rates[at - 1] < rates[at] and scores[at - 1] < scores[at]
    }

    if not rates.is_empty() {
      expect numbers(tab.texts(css(".share"))).sum() == numbers(tab.texts(css(".verdict li"))).sum()
    }
  }
}

// The digits of each text, as one number.
fn numbers(texts: [Text]) -> List<Int> {
  texts.map(
    text => text.bytes.filter(byte => byte.is_digit()).utf8_lossy().to_int()
      else panic("it has digits")
  )
}
