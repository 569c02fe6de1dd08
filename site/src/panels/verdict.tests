import test_tabs { BrowserTab, css, open_tab }
import ../driver { open_example_with, open_pinned_at_430, set_aside }

with test_tabs

const ending = "would be readable with nothing set aside for headroom or sound."

fn cost(tab: BrowserTab) -> List<Text> { tab.texts(css(".reserve-cost")) }

test "the totals say what headroom and sound cost, unless both are 0" {
  tab = open_tab("/")
  expect cost(tab) == []
  set_aside(tab, 20, 32)
  expect cost(tab) == ["12 more callers {ending}"]
}

test "the cost is worked out with the same pins" {
  tab = open_pinned_at_430()
  set_aside(tab, 20, 32)
  expect cost(tab) == ["14 more callers {ending}"]
}

// Sound leaves Bo short of a readable step, so the one step is placed for Ana, far above his speed.
test "the cost is against a ladder that's planned afresh, and may be nobody" {
  tab = open_example_with("Ana, 1000\nBo, 183")
  tab.click("At most 1 step")
  set_aside(tab, 0, 1)
  expect cost(tab) == ["1 more caller {ending}"]
  tab.click("Pin step 1")
  expect cost(tab) == ["No more callers {ending}"]
}
