// Moving an activity to another heading, on the page.
import test_tabs { css, role }
import ./helpers { settle }
import ./past_helpers { distances, on_saturday, open_with_fullest_weeks }

with test_tabs, Clock = on_saturday()

test "in the fullest week, all eleven other headings fit a phone, and the last can be moved to" {
  set_time_limit(3m)
  tab = open_with_fullest_weeks()
  tab.resize(390, 800)
  tab.click(css(".heading:last-child .summary"))
  tab.click(css(".activity:first-child .remove"))
  tab.click(css(".heading:first-child .summary"))
  tab.click(css(".activity:first-child .move"))
  menu = tab.bounding_box(role(:menu))
  expect menu.x >= 0.0 and menu.x + menu.width <= 390.0
  expect menu.y >= 0.0 and menu.y + menu.height <= 800.0
  expect tab.count(role(:menuitem)) == 11 and not tab.overflows_horizontally(role(:menu))
  tab.click(role(:menuitem, "11".pad_start(40, 'W')))
  settle(tab)
  expect tab.texts(css(".heading:is(:first-child, :last-child) .hours")) == ["7h 20m", "17h 35m"]

  // The removal adds its 1h 5m to the 23h 50m, and the move adds nothing.
  expect distances(tab)[1..] == List.filled(103, "24h 55m")
}
