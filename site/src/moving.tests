// Moving an activity to another heading, on the page.
import json
import test_tabs { BrowserTab, css, role }
import ./helpers {
  Screen, add_activity, choose, enter, last_notice, listed, move, open_fort, open_heading,
  open_with, phone, settle, shuffling, status, tags, under,
}
import ./past_helpers { distances, on_saturday, open_with_fullest_weeks }
import ./sample { sample_week }

with test_tabs, Clock = on_saturday()

fn offers(tab: BrowserTab, activity: Str) -> List<Text> {
  tab.click("Move {activity} to another heading")
  headings = tab.texts(role(:menuitem))
  tab.press("escape")
  headings
}

test "an activity moves to the end of another heading in both weeks, while I stay inside" {
  set_time_limit(2m)
  tab = open_fort(is_animated: true)
  open_heading(tab, "Me")
  settle(tab)
  expect offers(tab, "Running") == ["Sleep", "Work", "Kids", "Chores", "Play"]
  move(tab, "Running", "Play")
  expect last_notice(tab) == "Running is now under Play." and status(tab) == shuffling
  expect under(tab, 4) == "Park, Board games, Building forts, Date night, Running"
  settle(tab)
  expect tags(tab) == "Inside Me: Scrolling 6h, Showers 2h 30m, Reading 45m"
  expect listed(tab)[4..] == ["Play 7h 30m", "Me 9h 15m", "Bare floor 16h 15m"]
  tab.click("Ideal week")
  tab.click("Crawl out")
  settle(tab)
  expect listed(tab)[4..] == ["Play 20h 30m", "Me 9h 30m", "Bare floor 12h"]
  expect tags(tab).contains("Play 20h 30m (+13h), Me 9h 30m (+15m)")
}

test "a move in the ideal week is one step of Undo, is saved, and reaches another tab" {
  (tab, second) = (open_fort(), open_fort())
  tab.click("Ideal week")
  open_heading(tab, "Kids")
  move(tab, "School run", "Chores")
  expect listed(tab)[2..4] == ["Kids 19h", "Chores 16h 30m"]
  tab.click("This week")
  expect listed(tab)[2..4] == ["Kids 17h 30m", "Chores 26h 30m"]
  tab.click("Undo")
  expect under(tab, 2) == "Meals together, Bath and stories, School run, Homework, Finding shoes"
  expect tab.value("Time for School run") == "4h" and tab.is_disabled("Undo")
  tab.click("This week")
  expect tab.value("Time for School run") == "5h"
  tab.click("Redo")
  tab.reload()
  for it in [tab, second] {
    expect under(it, 2) == "Meals together, Bath and stories, Homework, Finding shoes"
    expect under(it, 3) == "Cooking, Laundry, Dishes, Tidying, Groceries, School run"
  }
}

test "an activity that's moved away and back comes last, and can still be changed" {
  tab = open_fort()
  this_week = listed(tab)
  tab.click("Ideal week")
  ideal_week = listed(tab)
  tab.click("This week")
  open_heading(tab, "Sleep")
  move(tab, "Nights", "Me")
  open_heading(tab, "Me")
  move(tab, "Nights", "Sleep")
  expect under(tab, 0) == "Lying awake, Naps, Nights" and listed(tab) == this_week
  tab.click("Ideal week")
  expect listed(tab) == ideal_week
  tab.click("This week")
  open_heading(tab, "Sleep")
  enter(tab, "Time for Nights", "45h")
  expect listed(tab)[0] == "Sleep 49h 30m"
}

test "a heading that loses its last activity stays in the list, with its blanket folded away" {
  tab = open_fort()
  open_heading(tab, "Sleep")
  for name in ["Nights", "Lying awake", "Naps"] { move(tab, name, "Me") }
  settle(tab)
  expect (listed(tab)[0], listed(tab)[5]) == ("Sleep 0h", "Me 56h 45m")
  expect tab.has_text(css(".caption"), "This blanket is folded away")
  expect tab.is_focused(css("#heading-1 .activities"))
  expect under(tab, 5) == "Scrolling, Showers, Running, Reading, Nights, Lying awake, Naps"
  tab.click("Crawl out")
  expect tags(tab).contains("Me 56h 45m") and not tags(tab).contains("Sleep")
  tab.click("Ideal week")
  expect (listed(tab)[0], listed(tab)[5]) == ("Sleep 0h", "Me 69h")
}

test "two activities of the same name are both kept" {
  tab = open_fort()
  open_heading(tab, "Kids")
  add_activity(tab, "Reading", "2h")
  open_heading(tab, "Me")
  move(tab, "Reading", "Kids")
  expect (listed(tab)[2], listed(tab)[5], listed(tab)[6])
    == ("Kids 25h 15m", "Me 9h 30m", "Bare floor 14h 15m")
  open_heading(tab, "Kids")
  expect under(tab, 2).ends_with("Finding shoes, Reading, Reading")
  expect [6, 7].map(n => tab.value(css(".activity:nth-child({n}) .time"))) == ["2h", "45m"]
  tab.click("Ideal week")
  expect [6, 7].map(n => tab.value(css(".activity:nth-child({n}) .time"))) == ["0h", "5h"]
}

test "an activity with only ideal time moves to a new heading" {
  tab = open_fort()
  enter(tab, "New heading", "Partner")
  open_heading(tab, "Play")
  move(tab, "Date night", "Partner")
  expect (listed(tab)[4], listed(tab)[6]) == ("Play 6h 30m", "Partner 0h")
  tab.click("Crawl out")
  tab.click("Ideal week")
  settle(tab)
  expect (listed(tab)[4], listed(tab)[6]) == ("Play 13h 30m", "Partner 3h")
  expect tags(tab).contains("Partner 3h (+3h)")
}

test "no move is offered until there's a second heading" {
  tab = open_fort()
  choose(tab, "Empty the room")
  enter(tab, "New heading", "Sleep")
  add_activity(tab, "Nights", "56h")
  expect tab.is_visible("Remove Nights") and not tab.is_visible("Move Nights to another heading")
  enter(tab, "New heading", "Rest")
  open_heading(tab, "Sleep")
  expect offers(tab, "Nights") == ["Rest"]
}

test "a full heading refuses a move, and says why" {
  var week = sample_week()
  for _ in 0..8 { _ = week.add_activity(22, "Tag") }
  tab = open_with(week)
  open_heading(tab, "Me")
  move(tab, "Running", "Play")
  expect last_notice(tab) == "Play already has 12 patches, which is all that it holds."
  expect tab.stored(:local, "week") == json.encode(week) and tab.is_disabled("Undo")
  expect tab.is_focused("Move Running to another heading")
}

test "when two tabs move one activity at once, it goes to just one heading" {
  var week = sample_week()
  week.move_activity(27, 30, 5)
  tab = open_fort()
  open_heading(tab, "Me")
  tab.store(:local, "week", json.encode(week), is_heard: false)
  move(tab, "Running", "Play")
  expect last_notice(tab) == "That has just been moved or removed in another tab."
  expect tab.stored(:local, "week") == json.encode(week) and under(tab, 1).ends_with("Running")
}

fn tab_to(tab: BrowserTab, target: Str) {
  for _ in 0..30 {
    if tab.is_focused(target) { return }
    tab.press("tab")
  }

  expect tab.is_focused(target)
}

test "on a phone, the keyboard alone moves an activity, and keeps its place in the list" {
  set_time_limit(2m)
  tab = open_fort(screen: Screen { ..phone, is_touch: each(false, true) })
  tab_to(tab, css("#heading-10 .summary"))
  tab.press("enter")
  tab_to(tab, "Move Bath and stories to another heading")
  expect not tab.overflows_horizontally(css("html, .pages, .activity, .activity input"))

  // Escape closes the menu, and doesn't crawl out.
  for key in ["enter", "escape"] { tab.press(key) }
  expect tab.is_focused("Move Bath and stories to another heading")
  for key in ["enter", "down", "down", "down", "enter"] { tab.press(key) }
  expect (listed(tab)[2], listed(tab)[4]) == ("Kids 17h 15m", "Play 11h 45m")
  expect tab.is_focused(css("#heading-10 .activities"))
  tab.press("tab")
  expect tab.is_focused(css("#heading-10 .activity:focus-within .quiet"))
}

test "on a touch screen, the names and times can be read in full, and taps move an activity" {
  tab = open_fort(screen: phone)
  tab.click("Ideal week")
  open_heading(tab, "Kids")
  expect not tab.overflows_horizontally(css("html, .pages, .activity, .activity input"))
  tab.tap("Move Bath and stories to another heading")
  tab.tap(role(:menuitem, "Play"))
  expect (listed(tab)[2], listed(tab)[4]) == ("Kids 16h", "Play 23h 30m")
}

test "in the fullest week, all eleven other headings fit a phone, and the last can be moved to" {
  set_time_limit(3m)
  tab = open_with_fullest_weeks()
  tab.resize(390, 800)
  tab.click(css(".heading:last-child .summary"))
  tab.click(css(".activity:first-child .remove"))
  tab.click(css(".heading:first-child .summary"))
  tab.click(css(".activity:first-child .move"))
  menu = tab.bounding_box(role(:menu))
  expect menu.x >= 0.0 and menu.x + menu.width <= 390.0
  expect menu.y >= 0.0 and menu.y + menu.height <= 800.0
  expect tab.count(role(:menuitem)) == 11 and not tab.overflows_horizontally(role(:menu))
  tab.click(role(:menuitem, "11".pad_start(40, 'W')))
  settle(tab)
  expect tab.texts(css(".heading:is(:first-child, :last-child) .hours")) == ["7h 20m", "17h 35m"]

  // The removal adds its 1h 5m to the 23h 50m, and the move adds nothing.
  expect distances(tab)[1..] == List.filled(103, "24h 55m")
}
