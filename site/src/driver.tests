// Opens the page on a project that's small enough to work out by hand.
import json
import test_tabs { BrowserTab, css, open_tab }
import ./rules/callers { CallerList }
import ./rules/planner { Limits }
import ./rules/project { Project }
import ./rules/samples { three_settings }

pub fn small_project() -> Project {
  Project {
    settings: three_settings(),
    callers: CallerList { text: "Ana, 60\nBo, 100\nCy, 150\nDee, 400\nEd, 450\nFay, 900\nGus, 1600\nHal, 50000" },
    limits: Limits { steps: 3, min_fps: 15, line: 600 },
  }
}

pub fn open_project(project: Project = small_project()) -> BrowserTab {
  tab = open_tab("/")
  tab.store(:local, "project", json.encode(project))
  tab
}

// The callers who are readable, unreadable and unserved.
pub fn outcomes(tab: BrowserTab) -> Text { tab.texts(css(".verdict li b")).join(" ") }

// Moves a slider and lets go of it.
pub fn slide(tab: BrowserTab, slider: Str, to: Int) { tab.type(slider, "{to}") }
