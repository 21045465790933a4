import test_tabs { css }
import ./helpers {
  add_activity, enter, listed, open_fort, open_heading, open_settings, settle, tags,
}

with test_tabs

test "the list has each heading's total, and the rest as bare floor" {
  expect listed(open_fort()) == [
    "Sleep 46h 30m", "Work 44h 30m", "Kids 22h 30m", "Chores 21h 30m", "Play 6h 30m", "Me 10h 15m",
    "Bare floor 16h 15m",
  ]
}

test "a new heading is ready for its first activity, which gives it a blanket" {
  tab = open_fort()
  enter(tab, "New heading", "Dog")
  expect tab.is_focused("New activity") and listed(tab)[6] == "Dog 0h"
  settle(tab)
  add_activity(tab, "Walks", "30m x 14")
  tab.click("Crawl out")
  settle(tab)
  expect tags(tab).starts_with("The living room: Bare floor 9h 15m, ")
    and tags(tab).ends_with(", Dog 7h")
}

test "a heading is renamed, recolored and removed, and its hours go back to the floor" {
  tab = open_fort()
  open_settings(tab, "Chores")
  enter(tab, "Heading’s name", "Housework")
  tab.click("Plum")
  expect listed(tab)[3] == "Housework 21h 30m" and tab.attribute("Plum", "aria-pressed") == "true"
  tab.click("Remove blanket")
  expect listed(tab)[3..] == ["Play 6h 30m", "Me 10h 15m", "Bare floor 37h 45m"]
  settle(tab)
  expect tags(tab).starts_with("The living room") and not tags(tab).contains("Housework")
}

test "the forms give way to a note at a dozen blankets, or a dozen patches" {
  tab = open_fort()
  for n in 7..=12 { enter(tab, "New heading", "H{n}") }
  expect tab.is_visible("The room holds up to 12 blankets.") and tab.count(css(".new-heading")) == 0
  for n in 1..=12 { enter(tab, "New activity", "A{n}") }
  expect tab.is_visible("A blanket holds up to 12 patches.")
    and tab.count(css(".new-activity")) == 0
}

test "a half-filled form doesn't follow the person to another heading" {
  tab = open_fort()
  open_heading(tab, "Sleep")
  tab.type("New activity", "Snoozing")
  open_heading(tab, "Work")
  expect tab.value("New activity") == ""
}
