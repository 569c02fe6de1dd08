import test_tabs { BrowserTab, css, open_tab }
import ../driver { handles, open_project, outcomes, paste_ratings }

with test_tabs

test "a team's own ratings replace the example's, and get curves" {
  tab = open_tab("/")
  paste_ratings(tab, "360p, 20, 100, 40\n360p, 20, 400, 80\n540p, 25, 900, 90\nbad")
  expect tab.texts(css(".summary .success"))
    == ["360p · 20 fps: 2 ratings", "540p · 25 fps: 1 rating"]
  expect tab.count(css(".summary .danger")) == 4 and tab.is_visible("1 line will be left out")
  tab.click("Use 3 ratings")
  expect tab.texts(css(".leaders li"))
    == ["360p · 20 fps from 100 kbps", "540p · 25 fps from 900 kbps"]
  expect tab.attribute(css(".chosen .ratings"), "d") == "M24.03 60.00h0M48.07 20.00h0"
}

test "a curve that was shaped by hand is only refitted if its ratings change, and if that's wanted" {
  tab = open_project()
  paste_ratings(tab, "240p, 15, 100, 60\n240p, 15, 400, 70")
  tab.click("Refit the curves whose ratings change")
  tab.click("Use 2 ratings")
  expect handles(tab) == [(100, 40), (1600, 80)] and tab.count(css(".curve")) == 3

  tab.click("Paste ratings")
  expect tab.value("Ratings") == "240p, 15, 100, 60.0\n240p, 15, 400, 70.0\n"
  tab.type("Ratings", "240p, 15, 400, 70\n240p, 15, 100, 60")
  tab.click("Use 2 ratings")
  expect handles(tab) == [(100, 40), (1600, 80)]

  paste_ratings(tab, "240p, 15, 100, 60\n240p, 15, 400, 75")
  tab.click("Use 2 ratings")
  expect handles(tab) == [(100, 60), (400, 75)] and outcomes(tab) == "7 0 1"
}

test "ratings are placed by their headings" {
  tab = open_project()
  paste_ratings(tab, "Size,kbps,FPS,Rating\n360p,100,30,78")
  expect tab.texts(css(".summary .success")) == ["360p · 30 fps: 1 rating"]
}

test "a heading that doesn't name each column once can't be used, and the page says why" {
  tab = open_project()
  paste_ratings(tab, "Size,FPS,kbps,Viewer\n360p,25,400,7")
  expect tab.texts(css(".refusal p")) == ["No column is the rating. Head one “Rating” or “Score”."]
  expect tab.is_disabled("Use 0 ratings")

  tab.type("Ratings", "Frame size,FPS,Speed,Rating,Score\n360p,25,400,7,78")
  expect tab.texts(css(".refusal p")) == [
    "More than one column is the frame rate: “Frame size”, “FPS”.",
    "No column is the data rate. Head one “Bitrate”, “kbps” or “Mbps”.",
    "More than one column is the rating: “Rating”, “Score”.",
  ]

  // One column can't be two of the four.
  tab.type("Ratings", "Frame size,kbps,Rating\n120,400,78")
  expect tab.texts(css(".refusal p"))
    == ["No column is the frame rate. Head one “FPS” or “Frame rate”."]

  tab.type("Ratings", "Size,FPS,kbps,Rating\n360p,25,400,7")
  expect tab.count(css(".refusal")) == 0 and not tab.is_disabled("Use 1 rating")
}

test "a title that has the word “rating” is taken for the heading" {
  tab = open_project()
  paste_ratings(tab, "Rating study\nSize,FPS,kbps,Rating\n360p,25,400,78")
  expect tab.texts(css(".refusal p")).map(reason => "{reason.cut('.').0}") == [
    "No column is the picture size",
    "No column is the frame rate",
    "No column is the data rate",
  ]
  expect tab.is_disabled("Use 0 ratings")
}

test "the first four lines that are left out are explained, and the rest are only counted" {
  tab = open_tab("/")
  paste_ratings(tab, "a\nb\nc\nd\ne\nf\n360p,25,400,78")
  expect tab.is_visible("6 lines will be left out") and not tab.is_disabled("Use 1 rating")
  expect tab.texts(css(".problems p")).map(text => "{text.cut(',').0}")
    == ["Line 1", "Line 2", "Line 3", "Line 4"]
}

test "too many settings are refused, and nothing is changed" {
  tab = open_project()
  paste_ratings(tab, List.filled_by(10, at => "720p, {at + 1}, 500, 50").join("\n"))
  tab.click("Use 10 ratings")
  expect tab.is_visible("The chart has room for 12 settings.") and tab.count(css(".curve")) == 3
}

test "ratings that look as if they're out of 5 are queried" {
  tab = open_project()
  paste_ratings(tab, "360p, 25, 400, 4.5")
  expect tab.is_visible("No rating is above 10. Are they out of 100?")
}

test "a comment loses no rating" {
  tab = open_project()
  paste_ratings(
    tab,
    "Size,FPS,Comment,kbps,Rating\n360p,25,\"blurry\nhands\",200,30\n"
      + "360p,25,hands blur; face ok,400,70\n360p,25,\"ok; sharp\",800,85",
  )

  expect tab.count(css(".problems")) == 0
  tab.click("Use 3 ratings")
  tab.click("Paste ratings")
  expect tab.value("Ratings") == "360p, 25, 200, 30.0\n360p, 25, 400, 70.0\n360p, 25, 800, 85.0\n"
}
