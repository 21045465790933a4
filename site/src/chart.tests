import test_tabs { css }
import ./helpers { enter, open_heading }
import ./past_helpers {
  charted, fourth, look_at, on_saturday, open_with_a_past_week, open_with_five_weeks, patches,
  rename_work_and_remove_me,
}

with test_tabs, Clock = on_saturday()

test "an open heading's chart has its hours, oldest first, against its ideal" {
  tab = open_with_five_weeks()
  expect charted(tab) == [
    "Week of 7 Dec 2026: 34h 30m", "Week of 14 Dec 2026: 48h 30m", "Week of 21 Dec 2026: 49h 30m",
    "Week of 28 Dec 2026: 51h 30m", "Week of 4 Jan 2027: 53h 30m",
  ]
  expect tab.texts(css(".chart .ideal")) == ["Ideal: 55h 30m"]

  // Each pile is as high against the ideal's line as its hours are against the ideal.
  line = tab.bounding_boxes(css(".chart .aim"))[0]
  for i, pile in tab.bounding_boxes(css(".chart .pile")) {
    ideal_height = pile.y + pile.height - (line.y + line.height / 2.0)
    expect (55.5 * pile.height / ideal_height).is_near([34.5, 48.5, 49.5, 51.5, 53.5][i], 0.1)
  }
}

test "a chart follows a renamed heading, a new one has had no time, and a removed one has none" {
  tab = open_with_a_past_week()
  rename_work_and_remove_me(tab)
  open_heading(tab, "Job")
  tab.click("Remove Commute")
  enter(tab, "New heading", "Me")
  tab.click("Past weeks")
  expect charted(tab) == ["Week of 4 Jan 2027: 0h"]
  look_at(tab, fourth)
  open_heading(tab, "Work")
  expect charted(tab) == ["Week of 4 Jan 2027: 44h 30m"]
  expect tab.texts(css(".chart .ideal")) == ["Ideal: 32h"]
  open_heading(tab, "Me")
  expect patches(tab).size == 4 and tab.count(css(".chart")) == 0
}
