import test_tabs { css, role, wait }
import ./helpers {
  add_activity, caption, choose, click_floor, drag_floor, enter, listed, open_fort, open_heading,
  settle, shuffling, status, tags,
}
import ./past_helpers {
  date_field, distances, filed, fourth, look_at, on_saturday, open_with_104_weeks,
  open_with_a_past_week, open_with_five_weeks, patches, put_away_button, put_away_under,
  rename_work_and_remove_me, sample_hours, start_again_with_sleep, tagged, the_usual, titles,
}

with test_tabs, Clock = on_saturday()

test "with no past weeks, the tab says how to begin, and can begin" {
  tab = open_fort()
  tab.click("Past weeks")
  settle(tab)
  expect tab.has_text(css(".notebook"), "Nothing has been put away yet.") and listed(tab) == []
  expect caption(tab) == "The room is bare until a week has been put away."
  tab.press_in(put_away_button, "enter")
  expect titles(tab) == [the_usual, fourth] and tab.is_focused(css("#usual-week"))
}

test "a past week and the usual week settle with their hours, and a drag changes nothing" {
  tab = open_with_a_past_week()
  before = (tab.stored(:local, "week"), tab.stored(:local, "past-weeks"))
  for title in [the_usual, fourth] {
    look_at(tab, title)
    expect tab.texts(css("h2")) == [title] and listed(tab) == sample_hours
    expect tagged(tab) == sample_hours.sorted()
    drag_floor(tab, (166.0, 710.0), (1012.0, 275.0))
    wait(500ms)
    expect tab.count(css(".dragging")) == 0 and status(tab) != shuffling
    tab.pointer_up()
    expect (tab.stored(:local, "week"), tab.stored(:local, "past-weeks")) == before
  }

  tab.click("Undo")
  expect titles(tab) == [] and tab.is_disabled("Undo")
  tab.click("Redo")
  tab.reload()
  look_at(tab, fourth)
  expect titles(tab) == [the_usual, fourth] and listed(tab) == sample_hours
}

test "a past week can be crawled into, but has nothing to edit" {
  tab = open_with_a_past_week()
  look_at(tab, fourth)
  click_floor(tab, 1100.0, 200.0)
  expect tags(tab) == "Inside Work: Actual work 20h, Meetings 12h, Email 7h 30m, Commute 5h"
  expect patches(tab) == ["Actual work 20h", "Meetings 12h", "Email 7h 30m", "Commute 5h"]
  expect tab.count(css(".pages :is(input, form, details)")) == 0
  wait(500ms)
  tab.click(css("#room"))
  expect tab.is_focused(css(".past-activity", text: "Actual work 20h"))
}

test "a past week has its own names and times, and the usual week has today's names" {
  tab = open_with_a_past_week()
  rename_work_and_remove_me(tab)
  plum = tab.attribute(css("#heading-5 .swatch"), "style")
  look_at(tab, fourth)
  expect listed(tab) == sample_hours and tagged(tab) == sample_hours.sorted()
  expect tab.attribute(css("#heading-5 .swatch"), "style") == plum
  expect caption(tab) == "Week of 4 Jan 2027, as it was put away. Click a blanket to crawl inside."
  open_heading(tab, "Work")
  expect patches(tab)[2] == "Email 7h 30m"

  // Me isn't in the usual week, so there's nothing to stay inside.
  open_heading(tab, "Me")
  look_at(tab, the_usual)
  expect listed(tab) == [
    "Sleep 46h 30m", "Job 44h 30m", "Kids 22h 30m", "Chores 21h 30m", "Play 6h 30m",
    "Bare floor 26h 30m",
  ]
  expect tagged(tab) == listed(tab).sorted()
  expect caption(tab).ends_with("Time for anything since removed is counted as bare floor.")
}

test "the seams slide to a past week, which lies as this week does now" {
  set_time_limit(2m)
  tab = open_with_a_past_week(is_animated: true)
  drag_floor(tab, (166.0, 710.0), (1012.0, 275.0))
  tab.pointer_up()
  open_heading(tab, "Sleep")
  enter(tab, "Time for Nights", "38h")
  tab.click("Crawl out")
  settle(tab)
  tab.click("Past weeks")
  tab.click(css(".shelf .title", text: fourth))
  expect status(tab) == shuffling
  settle(tab)
  click_floor(tab, 1012.0, 275.0)
  expect tags(tab).starts_with("Inside Me")
}

test "each week says how far it is from today's ideal" {
  tab = open_with_a_past_week()
  expect distances(tab) == ["36h", "36h"]
  expect tab.name_of(css("#usual-week")) == "The usual week 36h from the ideal"
  tab.click("This week")
  rename_work_and_remove_me(tab)
  expect distances(tab) == ["28h 15m", "37h 30m"]
  start_again_with_sleep(tab)
  expect distances(tab) == ["56h", "151h 45m"]
}

test "the distances go newest first, and are left out while the ideal week has no time" {
  tab = open_with_five_weeks()
  expect distances(tab) == ["31h 45m", "31h 45m", "31h 45m", "33h", "34h", "48h"]
  choose(tab, "Empty the room")
  enter(tab, "New heading", "Sleep")
  add_activity(tab, "Nights", "56h")
  expect distances(tab) == [] and titles(tab).size == 6
}

test "the keyboard can pick each week and throw it out, without losing its place" {
  tab = open_with_a_past_week()
  put_away_under(tab, "2026-12-28")
  tab.press_in(role(:tab, "This week"), "end")
  tab.focus(css("#usual-week"))
  for title in [fourth, "Week of 28 Dec 2026"] {
    expect tab.is_focused(css("#usual-week"))
    tab.press("down")
    expect tab.texts(css("h2")) == [title]
    tab.press("tab")
    tab.press("enter")
  }

  expect filed(tab) == [] and tab.is_focused(date_field)
}

test "Undo's and Escape's keys work from the list of weeks" {
  tab = open_with_a_past_week()
  look_at(tab, fourth)
  open_heading(tab, "Sleep")
  expect tab.is_visible("Crawl out")
  tab.press_in(css(".shelf :checked"), "escape")
  expect not tab.is_visible("Crawl out")
  tab.press("ctrl+z")
  expect titles(tab) == []
}

test "Undo brings a week that's far down the list back into view" {
  tab = open_with_104_weeks()
  look_at(tab, "Week of 13 Jan 2025")
  tab.click("Throw out the Week of 13 Jan 2025")
  tab.click("Undo")
  wait(500ms)
  expect tab.bounding_box(css(".shelf")).overlaps(tab.bounding_box(css(".shelf :checked")))
}

test "a week that another tab throws out gives way to the usual one" {
  (first, second) = (open_with_a_past_week(), open_fort())
  put_away_under(second, "2026-12-28")
  for tab in [first, second] { look_at(tab, fourth) }
  second.click("Throw out the Week of 4 Jan 2027")
  expect titles(first) == [the_usual, "Week of 28 Dec 2026"]
  expect first.texts(css("h2")) == [the_usual] and first.is_checked(css("#usual-week"))
}

test "the past weeks and their chart fit narrow screens" {
  tab = open_with_104_weeks()
  open_heading(tab, "Sleep")
  for width in [320, 390, 910] {
    tab.resize(width, 800)
    for label in ["This week", "Past weeks"] {
      tab.click(role(:tab, label))
      expect not tab.overflows_horizontally(css("html, .pages, .shelf, .chart li, [role=tablist]"))
    }
  }
}

test "pressing things at random among the past weeks never breaks the page" {
  set_time_limit(3m)
  tab = open_with_five_weeks()
  tab.run_random_steps(80)
  settle(tab)
}
