import csv
import test_tabs { BrowserTab, css, open_tab }
import ../driver {
  open_example_with, open_project, outcomes, saved_project, set_aside, small_project, step_rates,
}
import ../rules/callers { CallerList }
import ../rules/planner { Limits }

with test_tabs

fn pick(tab: BrowserTab, item: Str) {
  tab.click("Project")
  tab.click(item)
}

fn downloaded(tab: BrowserTab) -> Text {
  (tab.downloads().last() else panic("something was downloaded")).text()
}

fn sheet(tab: BrowserTab) -> List<Text> { csv.rows(downloaded(tab), ',').map(row => row.join("|")) }

fn open_file(tab: BrowserTab, text: Str) {
  tab.add_file("team.json", "application/json", text.bytes)
  tab.type(css("input[type=file]"), "team.json")
}

test "the ladder's sheet accounts for every caller" {
  tab = open_project()
  pick(tab, "Download the ladder as CSV")
  expect sheet(tab)[1..] == [
    "1|100|240|15|40.0|2|100", "2|400|240|15|60.0|3|400", "3|1600|480|30|95.0|2|1600",
    "Unserved|||||1|",
  ]
}

test "the callers' sheet has each outcome, and no name in it can run as a formula" {
  tab = open_project(Project {
    ..small_project(),
    callers: CallerList { text: "=A1, 60\nDee, 400" },
  })

  pick(tab, "Download the callers as CSV")
  expect sheet(tab)[1..] == ["'=A1|60|Unserved|||60", "Dee|400|Readable|1|60.0|400"]
}

test "the sheets end with what each step needs, and what each caller has for video" {
  tab = open_example_with("Ana, 269\nBo, 268\nCy, 30\nDee, 1000")
  tab.click("At most 1 step")
  set_aside(tab, 20, 32)
  pick(tab, "Download the ladder as CSV")
  expect sheet(tab) == [
    "Step|Data rate (kbps)|Height|Frame rate|Readability|Callers|Needs (kbps)",
    "1|183|240|15|70.0|2|269",
    "Unserved|||||2|",
  ]

  pick(tab, "Download the callers as CSV")
  expect sheet(tab) == [
    "Caller|Connection (kbps)|Picture|Step|Readability|For video (kbps)",
    "Ana|269|Readable|1|70.0|183",
    "Bo|268|Unserved|||182",
    "Cy|30|Unserved|||0",
    "Dee|1000|Readable|1|70.0|768",
  ]
}

test "a saved project opens as it was, and clearing can be undone" {
  tab = open_project()
  pick(tab, "Save to a file")
  pick(tab, "Start empty")
  tab.click("Replace it")
  expect tab.is_visible("No callers yet")
  open_file(tab, downloaded(tab))
  expect outcomes(tab) == "5 2 1"
  pick(tab, "Load the example")
  tab.click("Replace it")
  tab.click("Undo")
  expect outcomes(tab) == "5 2 1"
}

fn is_asking(tab: BrowserTab) -> Bool { tab.is_visible("Replace this project?") }

test "a project isn't cleared without asking, and can be saved to a file first" {
  tab = open_tab("/")
  tab.click("At most 2 steps")
  pick(tab, "Start empty")
  expect is_asking(tab) and tab.has_text(css("dialog"), "will be lost unless you save it to a file")
  tab.click("Cancel")
  expect tab.is_focused("Project")
  tab.reload()
  expect step_rates(tab).size == 2

  pick(tab, "Start empty")
  tab.click("Save it to a file")
  expect is_asking(tab) and step_rates(tab).size == 2
  tab.click("Replace it")
  expect tab.is_visible("No callers yet")
  tab.click("Undo")
  expect step_rates(tab).size == 2 and tab.is_disabled("Undo")
  tab.click("Redo")
  open_file(tab, downloaded(tab))
  expect not is_asking(tab) and step_rates(tab).size == 2

  pick(tab, "Load the example")
  tab.click("Replace it")
  expect step_rates(tab).size == 5
  pick(tab, "Start empty")
  expect not is_asking(tab) and tab.is_visible("No callers yet")
}

// Two that can be had again from the menu, and some of our own that only just differ from those.
fn projects() -> List<Project> {
  empty = Project.empty()
  [
    empty,
    example,
    small_project(),
    empty.with_limits(Limits { ..empty.limits, sound: 1 }),
    Project { ..empty, callers: CallerList { text: "300" } },
    example.with_pin(500),
  ]
}

type Way = start_empty | load_example | open(Project)

fn Way.replacement(self) -> Project {
  match self {
    :start_empty => Project.empty()
    :load_example => example
    :open(project) => project
  }
}

fn Way.begin(self, tab: BrowserTab) {
  match self {
    :start_empty => pick(tab, "Start empty")
    :load_example => pick(tab, "Load the example")
    :open(project) => open_file(tab, json.encode(project))
  }
}

test "however it's replaced, a project of our own stays saved until we agree to lose it" {
  set_time_limit(120s)
  at = each(0..6)
  current = projects()[at]
  tab = open_project(current)
  for way in [Way.start_empty, :load_example, :open(example), :open(small_project())] {
    is_changed = way.replacement() != current
    way.begin(tab)
    expect is_asking(tab) == (at >= 2 and is_changed)
    if is_asking(tab) {
      tab.press("escape")
      way.begin(tab)
      tab.click("Save it to a file")
      expect json.decode<Project>(downloaded(tab)) == current
      tab.click("Cancel")
      way.begin(tab)
      expect saved_project(tab) == current and tab.is_disabled("Undo")
      tab.click("Replace it")
    }

    expect saved_project(tab) == way.replacement() and not is_asking(tab)
    if is_changed { tab.click("Undo") }
    expect saved_project(tab) == current and tab.is_disabled("Undo")
  }
}

test "what's offered for saving has any change that another tab made while the page was asking" {
  tab = open_project()
  pick(tab, "Start empty")
  other = open_tab("/")
  other.click("At most 1 step")
  tab.click("Save it to a file")
  expect json.decode<Project>(downloaded(tab)).limits.steps == 1
}

test "a file that's damaged or breaks the rules is refused" {
  good = json.encode(small_project())
  for text in ["hello", good.replace(`"id":2`, `"id":1`), good.replace(`"steps":3`, `"steps":99`)] {
    tab = open_project()
    open_file(tab, text)
    expect tab.is_visible("team.json isn't a project that this page saved.")
    expect outcomes(tab) == "5 2 1" and tab.is_disabled("Undo") and not is_asking(tab)
  }
}

test "a file opens with the most headroom and sound, and is refused with more, or less than none" {
  tab = open_project()
  good = json.encode(small_project())
  for (headroom, sound) in [("51", "0"), ("0", "257"), ("-1", "0"), ("0", "-1"), ("20.5", "0")] {
    open_file(tab, with_reserve(good, headroom, sound))
    expect tab.is_visible("team.json isn't a project that this page saved.")
    expect outcomes(tab) == "5 2 1" and tab.is_disabled("Undo")
  }

  open_file(tab, with_reserve(good, "50", "256"))
  tab.click("Replace it")
  expect tab.value("Headroom") == "50" and tab.value("Sound") == "256" and outcomes(tab) == "2 1 5"
  pick(tab, "Start empty")
  tab.click("Replace it")
  expect tab.value("Headroom") == "0" and tab.value("Sound") == "0"
}

fn with_reserve(file: Str, headroom: Str, sound: Str) -> Text {
  file.replace(`"headroom":0,"sound":0`, "\"headroom\":{headroom},\"sound\":{sound}")
}

test "the page says which of its data is made up" {
  tab = open_tab("/")
  expect tab.texts(css(".example")) == ["Made-up ratings and callers"]
  tab.click("Paste callers")
  tab.type("Callers", "500")
  tab.click("Use 1 caller")
  expect tab.texts(css(".example")) == ["Made-up ratings"]
  pick(tab, "Start empty")
  tab.click("Replace it")
  expect tab.texts(css(".example")) == []
}
