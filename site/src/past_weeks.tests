import json
import random
import test_tabs { BrowserTab, css, role, wait }
import ./archive { Archive }
import ./furnishing { roomiest_home }
import ./helpers {
  add_activity, caption, choose, click_floor, date_field, drag_floor, enter, last_notice, listed,
  move, on_saturday, open_fort, open_heading, open_settings, open_with, put_away, remove_blanket,
  saved_week, settle, shuffling, status, tags,
}
import ./sample { sample_week }
import ./week { Name, Week }

with test_tabs, Clock = on_saturday()

// Each saved week's Monday, and its minutes of sleep.
fn saved(tab: BrowserTab) -> List<Text> {
  saved_archive(tab).weeks.map(it => "{it.monday} {it.week.headings[0].minutes(:actual)}")
}

test "putting this week away leaves it as it is, and is one step of Undo" {
  tab = open_fort()
  before = listed(tab)
  expect tab.value(date_field) == "2027-01-09"
  tab.click("Put this week away")
  expect last_notice(tab) == "Put away under Past weeks, as the Week of 4 Jan 2027."
  expect saved(tab) == ["2027-01-04 2790"] and listed(tab) == before
  tab.click("Undo")
  expect saved(tab) == [] and tab.is_disabled("Undo")
  tab.click("Redo")
  expect saved(tab) == ["2027-01-04 2790"]
}

test "a week that's filed is replaced, and one that hasn't begun is refused" {
  tab = open_fort()
  tab.click("Put this week away")
  open_heading(tab, "Sleep")
  enter(tab, "Time for Nights", "45h")
  put_away(tab, "2027-01-10")
  expect last_notice(tab).starts_with("This week replaced the Week of 4 Jan 2027.")
  expect saved(tab) == ["2027-01-04 2970"] and tab.value(date_field) == "2027-01-10"
  tab.click("Undo")
  tab.click("This week")
  expect saved(tab) == ["2027-01-04 2790"] and listed(tab)[0] == "Sleep 49h 30m"

  put_away(tab, "2027-01-11")
  expect last_notice(tab) == "That week hasn’t begun, so it can’t be put away yet."
  expect saved(tab) == ["2027-01-04 2790"] and tab.is_enabled("Redo")
  put_away(tab, "2027-01-03")
  expect last_notice(tab).contains("Week of 28 Dec 2026")
  expect saved(tab) == ["2027-01-04 2790", "2026-12-28 2970"]
}

test "putting away what's already there isn't a step of Undo, and leaves Redo alone" {
  tab = open_with_a_past_week()
  set_nights(tab, "45h")
  tab.click("Undo")
  tab.click("Put this week away")
  expect last_notice(tab) == "It’s already under Past weeks, as the Week of 4 Jan 2027."
  expect tab.is_enabled("Redo")
  tab.click("Undo")
  expect saved(tab) == [] and tab.is_disabled("Undo")
}

test "today goes by the local calendar, even on a page that's left open" {
  tab = open_fort(time_zone: "Pacific/Kiritimati")
  expect tab.value(date_field) == "2027-01-10"

  // It's now Monday there, and still Sunday in Greenwich.
  tab.hide()
  wait(23h)
  tab.show()
  tab.click("Put this week away")
  expect saved(tab) == ["2027-01-11 2790"]
}

test "two tabs share the past weeks, and neither's Undo erases the other's" {
  (first, second) = (open_fort(), open_fort())
  open_heading(first, "Sleep")
  enter(first, "Time for Nights", "45h")
  put_away(first, "2026-12-28")
  put_away(second, "2027-01-04")
  expect saved(first) == ["2027-01-04 2970", "2026-12-28 2970"]
  expect first.is_disabled("Undo") and second.is_enabled("Undo")
}

test "a tab that missed another's filing neither undoes it nor writes over it" {
  var archive = Archive()
  monday = Date { year: 2026, month: 12, day: 28 }
  _ = archive.put_away(sample_week(), monday, monday)
  tab = open_fort()
  tab.click("Put this week away")
  tab.store(:local, "past-weeks", json.encode(archive), is_heard: false)
  if each(false, true) {
    tab.click("Undo")
    expect saved(tab) == ["2026-12-28 2790"]
  } else {
    tab.click("Put this week away")
    tab.click("Undo")
    expect saved(tab) == ["2026-12-28 2790"] and tab.is_disabled("Undo")
  }
}

fn saved_ids(tab: BrowserTab) -> List<Int> { saved_week(tab).headings.map(it => it.id) }

test "starting over leaves past weeks alone, and shares no id with them" {
  tab = open_fort()
  tab.click("Put this week away")
  expect saved_ids(tab) == [1, 5, 10, 16, 22, 27]
  choose(tab, "Bring back the sample week")
  expect saved_ids(tab) == [32, 36, 41, 47, 53, 58] and tab.count(css(".sample-note")) == 1
  choose(tab, "Empty the room")
  enter(tab, "New heading", "Sleep")
  expect saved_ids(tab) == [32] and saved(tab) == ["2027-01-04 2790"]
}

test "the sample that stands in for a damaged or missing week starts afresh too" {
  (text, is_reloaded) = (each(some(`{"headings":7}`), none), each(false, true))
  tab = open_fort()
  tab.click("Put this week away")
  tab.store(:local, "week", text)
  if is_reloaded { tab.reload() }
  enter(tab, "New heading", "Dog")

  // A page that's open when the damage is done keeps the week that it had.
  is_kept = text is not none and not is_reloaded
  expect saved_ids(tab)
    == if is_kept { [1, 5, 10, 16, 22, 27, 32] } else { [32, 36, 41, 47, 53, 58, 63] }
}

const sample_hours: List<Text> = [
  "Sleep 46h 30m", "Work 44h 30m", "Kids 22h 30m", "Chores 21h 30m", "Play 6h 30m", "Me 10h 15m",
  "Bare floor 16h 15m",
]

const the_usual = "The usual week"
const fourth = "Week of 4 Jan 2027"

fn titles(tab: BrowserTab) -> List<Text> { tab.texts(css(".shelf .title")) }
fn patches(tab: BrowserTab) -> List<Text> { tab.texts(css(".past-activity")) }

fn look_at(tab: BrowserTab, title: Str) {
  tab.click(role(:tab, "Past weeks"))
  tab.click(css(".shelf .title", text: title))
  settle(tab)
}

// What the tags say, in no particular order.
fn tagged(tab: BrowserTab) -> List<Text> {
  (tags(tab).cut_text(": ").1 else "").split_text(", ").list().map(it => "{it}").sorted()
}

fn open_with_a_past_week(is_animated: Bool = false) -> BrowserTab {
  tab = open_fort(is_animated: is_animated)
  tab.click("Put this week away")
  tab
}

test "with no past weeks, the tab says how to begin, and can begin" {
  tab = open_fort()
  tab.click("Past weeks")
  settle(tab)
  expect tab.has_text(css(".notebook"), "Nothing has been put away yet.") and listed(tab) == []
  expect caption(tab) == "The room is bare until a week has been put away."
  tab.press_in("Put this week away", "enter")
  expect titles(tab) == [the_usual, fourth] and tab.is_focused(css("#usual-week"))
}

test "a past week and the usual week settle with their hours, and a drag changes nothing" {
  tab = open_with_a_past_week()
  before = (tab.stored(:local, "week"), tab.stored(:local, "past-weeks"))
  for title in [the_usual, fourth] {
    look_at(tab, title)
    expect tab.texts(css("h2")) == [title] and listed(tab) == sample_hours
    expect tagged(tab) == sample_hours.sorted()
    drag_floor(tab, (166.0, 710.0), (1012.0, 275.0))
    wait(500ms)
    expect tab.count(css(".dragging")) == 0 and status(tab) != shuffling
    tab.pointer_up()
    expect (tab.stored(:local, "week"), tab.stored(:local, "past-weeks")) == before
  }

  tab.click("Undo")
  expect titles(tab) == [] and tab.is_disabled("Undo")
  tab.click("Redo")
  tab.reload()
  look_at(tab, fourth)
  expect titles(tab) == [the_usual, fourth] and listed(tab) == sample_hours
}

test "a past week can be crawled into, but has nothing to edit" {
  tab = open_with_a_past_week()
  look_at(tab, fourth)
  click_floor(tab, 1100.0, 200.0)
  expect tags(tab) == "Inside Work: Actual work 20h, Meetings 12h, Email 7h 30m, Commute 5h"
  expect patches(tab) == ["Actual work 20h", "Meetings 12h", "Email 7h 30m", "Commute 5h"]
  expect tab.count(css(".pages :is(input, form, details)")) == 0
  wait(500ms)
  tab.click(css("#room"))
  expect tab.is_focused(css(".past-activity", text: "Actual work 20h"))
}

fn rename_work_and_remove_me(tab: BrowserTab) {
  open_settings(tab, "Work")
  enter(tab, "Time for Email", "3h")
  enter(tab, "Heading’s name", "Job")
  tab.click("Plum")
  remove_blanket(tab, "Me")
}

test "a past week has its own names and times, and the usual week has today's names" {
  tab = open_with_a_past_week()
  rename_work_and_remove_me(tab)
  plum = tab.attribute(css("#heading-5 .swatch"), "style")
  look_at(tab, fourth)
  expect listed(tab) == sample_hours and tagged(tab) == sample_hours.sorted()
  expect tab.attribute(css("#heading-5 .swatch"), "style") == plum
  expect caption(tab) == "Week of 4 Jan 2027, as it was put away. Click a blanket to crawl inside."
  open_heading(tab, "Work")
  expect patches(tab)[2] == "Email 7h 30m"

  // Me isn't in the usual week, so there's nothing to stay inside.
  open_heading(tab, "Me")
  look_at(tab, the_usual)
  expect listed(tab) == [
    "Sleep 46h 30m", "Job 44h 30m", "Kids 22h 30m", "Chores 21h 30m", "Play 6h 30m",
    "Bare floor 26h 30m",
  ]
  expect tagged(tab) == listed(tab).sorted()
  expect caption(tab).ends_with("Time for anything since removed is counted as bare floor.")
}

test "the seams slide to a past week, which lies as this week does now" {
  set_time_limit(2m)
  tab = open_with_a_past_week(is_animated: true)
  drag_floor(tab, (166.0, 710.0), (1012.0, 275.0))
  tab.pointer_up()
  open_heading(tab, "Sleep")
  enter(tab, "Time for Nights", "38h")
  tab.click("Crawl out")
  settle(tab)
  tab.click("Past weeks")
  tab.click(css(".shelf .title", text: fourth))
  expect status(tab) == shuffling
  settle(tab)
  click_floor(tab, 1012.0, 275.0)
  expect tags(tab).starts_with("Inside Me")
}

test "Undo goes to the past week that it changes, and back to this week for an edit" {
  tab = open_with_a_past_week()
  open_heading(tab, "Sleep")
  enter(tab, "Time for Nights", "45h")
  tab.click("Put this week away")
  tab.click("Undo")
  expect tab.texts(css("h2")) == [fourth] and listed(tab)[0] == "Sleep 46h 30m"
  tab.click("Redo")
  expect listed(tab)[0] == "Sleep 49h 30m"
  choose(tab, "Empty the room")
  tab.click("Past weeks")
  tab.click("Undo")
  expect tab.texts(css("h2")) == ["This week"] and listed(tab)[0] == "Sleep 49h 30m"
}

fn start_again_with_sleep(tab: BrowserTab) {
  choose(tab, "Empty the room")
  enter(tab, "New heading", "Sleep")
  add_activity(tab, "Nights", "56h")
  choose(tab, "Make the ideal week match this one")
}

test "after the room is emptied, a new Sleep isn't the old one" {
  tab = open_with_a_past_week()
  start_again_with_sleep(tab)
  look_at(tab, fourth)
  expect listed(tab) == sample_hours and tagged(tab) == sample_hours.sorted()
  look_at(tab, the_usual)
  expect listed(tab) == ["Sleep 0h", "Bare floor 168h"] and caption(tab).contains("since removed")
}

test "the usual week's spare minutes go to the first headings, and then to their first activities" {
  set_time_limit(2m)
  tab = open_fort()
  choose(tab, "Empty the room")
  rows = [
    ("Work", "Desk", "40h", "40h 1m"), ("Work", "Email", "5h", "5h 1m"),
    ("Home", "Cooking", "60h", "59h 59m"), ("Sleep", "Nights", "63h", "62h 59m"),
  ]

  for (heading, name, time, _) in rows {
    if name != "Email" { enter(tab, "New heading", heading) }
    add_activity(tab, name, time)
  }

  put_away(tab, "2026-12-28")
  for (heading, name, _, time) in rows.reversed() {
    if not tab.is_visible("Time for {name}") { open_heading(tab, heading) }
    enter(tab, "Time for {name}", time)
  }

  put_away(tab, "2027-01-04")
  look_at(tab, the_usual)
  expect listed(tab) == ["Work 45h 1m", "Home 60h", "Sleep 62h 59m", "Bare floor 0h"]
  expect patches(tab) == ["Desk 40h 1m", "Email 5h"]
  expect caption(tab) == "The usual week is the average of the latest 2. Each patch is an activity."
}

test "past weeks that are damaged are kept, and this week still opens" {
  tab = open_with_a_past_week()
  tab.store(:local, "past-weeks", `{"weeks":7}`)
  tab.reload()
  expect listed(tab) == sample_hours
  tab.click("Past weeks")
  expect tab.is_visible("Your past weeks couldn’t be read.")
  tab.click("Put this week away")
  expect tab.stored(:local, "past-weeks.unread") == `{"weeks":7}`
}

fn open_with_five_weeks() -> BrowserTab {
  tab = open_fort()
  open_heading(tab, "Sleep")
  for (nights, date) in [
    ("49h", "2027-01-04"), ("47h", "2026-12-28"), ("45h", "2026-12-21"), ("44h", "2026-12-14"),
    ("30h", "2026-12-07"),
  ] {
    enter(tab, "Time for Nights", nights)
    put_away(tab, date)
  }

  tab.click("Past weeks")
  tab
}

test "throwing a week out changes the usual one, and is one step of Undo" {
  tab = open_with_five_weeks()
  five = saved(tab)
  expect (patches(tab)[0], listed(tab)[0], listed(tab)[6])
    == ("Nights 46h 15m", "Sleep 50h 45m", "Bare floor 12h")
  look_at(tab, "Week of 21 Dec 2026")
  tab.click("Throw out the Week of 21 Dec 2026")
  expect titles(tab)
    == [the_usual, fourth, "Week of 28 Dec 2026", "Week of 14 Dec 2026", "Week of 7 Dec 2026"]
  expect (patches(tab)[0], listed(tab)[0], listed(tab)[6])
    == ("Nights 42h 30m", "Sleep 47h", "Bare floor 15h 45m")
  tab.click("Undo")
  expect tab.texts(css("h2")) == ["Week of 21 Dec 2026"] and saved(tab) == five
}

test "a new heading is folded away in the usual week, and throwing out the only week says so" {
  tab = open_with_a_past_week()
  enter(tab, "New heading", "Dog")
  tab.click("Past weeks")
  expect caption(tab)
    == "The usual week has just one week to go by so far. "
      + "This blanket is folded away, since it has no time."
  look_at(tab, fourth)
  tab.click("Throw out the Week of 4 Jan 2027")
  expect last_notice(tab) == "The Week of 4 Jan 2027 is thrown out. Undo brings it back."
}

test "the keyboard can pick each week and throw it out, without losing its place" {
  tab = open_with_a_past_week()
  put_away(tab, "2026-12-28")
  tab.press_in(role(:tab, "This week"), "end")
  tab.focus(css("#usual-week"))
  for title in [fourth, "Week of 28 Dec 2026"] {
    expect tab.is_focused(css("#usual-week"))
    tab.press("down")
    expect tab.texts(css("h2")) == [title]
    tab.press("tab")
    tab.press("enter")
  }

  expect saved(tab) == [] and tab.is_focused(date_field)
}

test "a week that another tab throws out gives way to the usual one" {
  (first, second) = (open_with_a_past_week(), open_fort())
  put_away(second, "2026-12-28")
  for tab in [first, second] { look_at(tab, fourth) }
  second.click("Throw out the Week of 4 Jan 2027")
  expect titles(first) == [the_usual, "Week of 28 Dec 2026"]
  expect first.texts(css("h2")) == [the_usual] and first.is_checked(css("#usual-week"))
}

fn distances(tab: BrowserTab) -> List<Text> {
  tab.click(role(:tab, "Past weeks"))
  tab.texts(css(".distance")).map(it => it.replace(" from the ideal", ""))
}

test "each week says how far it is from today's ideal" {
  tab = open_with_a_past_week()
  expect distances(tab) == ["36h", "36h"]
  expect tab.name_of(css("#usual-week")) == "The usual week 36h from the ideal"
  tab.click("This week")
  rename_work_and_remove_me(tab)
  expect distances(tab) == ["28h 15m", "37h 30m"]
  start_again_with_sleep(tab)
  expect distances(tab) == ["56h", "151h 45m"]
}

test "the distances go newest first, and are left out while the ideal week has no time" {
  tab = open_with_five_weeks()
  expect distances(tab) == ["31h 45m", "31h 45m", "31h 45m", "33h", "34h", "48h"]
  choose(tab, "Empty the room")
  enter(tab, "New heading", "Sleep")
  add_activity(tab, "Nights", "56h")
  expect distances(tab) == [] and titles(tab).size == 6
}

// What a screen reader gets.
fn charted(tab: BrowserTab) -> List<Text> { tab.texts(css(".chart .sr-only")) }

test "an open heading's chart has its hours, oldest first, against its ideal" {
  tab = open_with_five_weeks()
  expect charted(tab) == [
    "Week of 7 Dec 2026: 34h 30m", "Week of 14 Dec 2026: 48h 30m", "Week of 21 Dec 2026: 49h 30m",
    "Week of 28 Dec 2026: 51h 30m", "Week of 4 Jan 2027: 53h 30m",
  ]
  expect tab.texts(css(".chart .ideal")) == ["Ideal: 55h 30m"]

  // Each pile is as high against the ideal's line as its hours are against the ideal.
  line = tab.bounding_boxes(css(".chart .aim"))[0]
  for i, pile in tab.bounding_boxes(css(".chart .pile")) {
    ideal_height = pile.y + pile.height - (line.y + line.height / 2.0)
    expect (55.5 * pile.height / ideal_height).is_near([34.5, 48.5, 49.5, 51.5, 53.5][i], 0.1)
  }
}

test "a chart follows a renamed heading, a new one has had no time, and a removed one has none" {
  tab = open_with_a_past_week()
  rename_work_and_remove_me(tab)
  open_heading(tab, "Job")
  tab.click("Remove Commute")
  enter(tab, "New heading", "Me")
  tab.click("Past weeks")
  expect charted(tab) == ["Week of 4 Jan 2027: 0h"]
  look_at(tab, fourth)
  open_heading(tab, "Work")
  expect charted(tab) == ["Week of 4 Jan 2027: 44h 30m"]
  expect tab.texts(css(".chart .ideal")) == ["Ideal: 32h"]
  open_heading(tab, "Me")
  expect patches(tab).size == 4 and tab.count(css(".chart")) == 0
}

test "a moved activity stays put in a past week, and takes its time along in the usual one" {
  tab = open_with_a_past_week()
  filed = tab.stored(:local, "past-weeks")
  open_heading(tab, "Me")
  move(tab, "Running", "Play")
  expect distances(tab) == ["36h", "36h"] and tab.stored(:local, "past-weeks") == filed
  look_at(tab, fourth)
  expect listed(tab) == sample_hours and patches(tab)[2] == "Running 1h"
  expect not tab.is_visible("Move Running to another heading")
  look_at(tab, the_usual)
  open_heading(tab, "Play")
  expect listed(tab)[4..] == ["Play 7h 30m", "Me 9h 15m", "Bare floor 16h 15m"]
  expect patches(tab)[4] == "Running 1h" and caption(tab).ends_with("Each patch is an activity.")
  expect charted(tab) == ["Week of 4 Jan 2027: 6h 30m"]
  expect tab.texts(css(".chart .ideal")) == ["Ideal: 20h 30m"]
}

fn open_with_104_weeks() -> BrowserTab {
  var archive = Archive()
  (first, last) = (Date { year: 2025, month: 1, day: 13 }, Date { year: 2027, month: 1, day: 4 })
  for date in first.through(last).filter(it => it.weekday() == 1) {
    var week = sample_week()
    week.set_minutes(1, 2, :actual, 35 * 60 + date.day * 35)
    _ = archive.put_away(week, date, last)
  }

  tab = open_with(sample_week())
  tab.store(:local, "past-weeks", json.encode(archive))
  tab
}

test "with 104 weeks, one more is refused, one can be replaced, and the chart has twelve" {
  tab = open_with_104_weeks()
  full = saved(tab)
  put_away(tab, "2025-01-06")
  expect last_notice(tab) == "There’s room for 104 past weeks. Throw one out first."
  expect saved(tab) == full and full.size == 104 and tab.is_disabled("Undo")
  put_away(tab, "2027-01-04")
  expect last_notice(tab).contains("replaced") and saved(tab) == ["2027-01-04 2790"] + full[1..]
  open_heading(tab, "Sleep")
  tab.click("Past weeks")
  expect titles(tab).size == 105 and charted(tab).size == 12
  expect charted(tab)[0] == "Week of 19 Oct 2026: 50h 35m"
}

test "Undo brings a week that's far down the list back into view" {
  tab = open_with_104_weeks()
  look_at(tab, "Week of 13 Jan 2025")
  tab.click("Throw out the Week of 13 Jan 2025")
  tab.click("Undo")
  wait(500ms)
  expect tab.bounding_box(css(".shelf")).overlaps(tab.bounding_box(css(".shelf :checked")))
}

test "the past weeks and their chart fit narrow screens" {
  tab = open_with_104_weeks()
  open_heading(tab, "Sleep")
  for width in [320, 390, 910] {
    tab.resize(width, 800)
    for label in ["This week", "Past weeks"] {
      tab.click(role(:tab, label))
      expect not tab.overflows_horizontally(css("html, .pages, .shelf, .chart li, [role=tablist]"))
    }
  }
}

test "pressing things at random among the past weeks never breaks the page" {
  set_time_limit(3m)
  tab = open_with_five_weeks()
  tab.run_random_steps(80)
  settle(tab)
}

// All 144 activities, with names as long as a field takes.
fn fullest_week() -> Week {
  var week = Week()
  for n in 0..12 {
    name = Name("{n}".pad_start(40, 'W'))
    heading = week.add_heading(name, :teal, roomiest_home(week))
    for m in 0..12 {
      id = week.add_activity(heading, Name("{"猫".repeat(36)}{n.zero_pad(2)}{m.zero_pad(2)}"))
      week.set_minutes(heading, id, :actual, 10 + 5 * (n + m))
      week.set_minutes(heading, id, :ideal, 65)
    }
  }

  week
}

fn open_with_fullest_weeks() -> BrowserTab {
  var archive = Archive()
  last = Date { year: 2027, month: 1, day: 4 }
  for weeks_ago in 1..104 {
    date = Date.from_day_number(last.day_number() - 7 * weeks_ago)
    _ = archive.put_away(fullest_week(), date, last)
  }

  tab = open_with(fullest_week())
  tab.store(:local, "past-weeks", json.encode(archive))
  tab
}

test "104 of the fullest weeks are saved, and open again" {
  set_time_limit(3m)
  tab = open_with_fullest_weeks()
  tab.click("Put this week away")
  tab.reload()
  look_at(tab, fourth)
  expect distances(tab) == List.filled(105, "23h 50m") and listed(tab)[12] == "Bare floor 12h"
}

test "in the fullest week, all eleven other headings fit a phone, and the last can be moved to" {
  set_time_limit(3m)
  tab = open_with_fullest_weeks()
  tab.resize(390, 800)
  tab.click(css(".heading:last-child .summary"))
  tab.click(css(".activity:first-child .remove"))
  tab.click(css(".heading:first-child .summary"))
  tab.click(css(".activity:first-child .move"))
  menu = tab.bounding_box(role(:menu))
  expect menu.x >= 0.0 and menu.x + menu.width <= 390.0
  expect menu.y >= 0.0 and menu.y + menu.height <= 800.0
  expect tab.count(role(:menuitem)) == 11 and not tab.overflows_horizontally(role(:menu))
  tab.click(role(:menuitem, "11".pad_start(40, 'W')))
  settle(tab)
  expect tab.texts(css(".heading:is(:first-child, :last-child) .hours")) == ["7h 20m", "17h 35m"]

  // The removal adds its 1h 5m to the 23h 50m, and the move adds nothing.
  expect distances(tab)[1..] == List.filled(103, "24h 55m")
}

fn saved_archive(tab: BrowserTab) -> Archive {
  json.decode<Archive>(tab.stored(:local, "past-weeks") else return Archive())
}

// The model keeps the past weeks as they were after each step that Undo can reach.
test "in a drawn run, only a filing, or undoing or redoing one, changes the past weeks" {
  set_time_limit(3m)
  var rng = random.new(0)
  tab = open_fort()
  var done: List<Archive> = [Archive()], undone = List<Archive>()
  for n in 0..50 {
    roll = rng.below(8)
    if roll < 2 and done.size > 1 and done.pop() is some(version) {
      tab.click("Undo")
      undone.push(version)
    } else if roll == 2 and undone.pop() is some(version) {
      tab.click("Redo")
      done.push(version)
    } else {
      var expected = copy done[done.size - 1], is_step = true
      tab.click(role(:tab, "This week"))
      if roll < 5 or listed(tab).size > 9 {
        date = Date { year: 2026, month: 12, day: 1 + rng.below(21) }
        put_away(tab, "{date}")
        week = saved_week(tab)
        is_step = expected.put_away(week, date, date) != :already_there
      } else if roll == 5 and listed(tab).size > 1 {
        choose(tab, "Empty the room")
      } else {
        enter(tab, "New heading", "Heading {n}")
      }

      if is_step {
        done.push(expected)
        undone.clear()
      }
    }

    expect saved_archive(tab) == done[done.size - 1]
  }
}

test "Undo's and Escape's keys work from the list of weeks" {
  tab = open_with_a_past_week()
  look_at(tab, fourth)
  open_heading(tab, "Sleep")
  expect tab.is_visible("Crawl out")
  tab.press_in(css(".shelf :checked"), "escape")
  expect not tab.is_visible("Crawl out")
  tab.press("ctrl+z")
  expect titles(tab) == []
}

const put_away_button = "Put this week away"

fn set_nights(tab: BrowserTab, time: Str) {
  if not tab.is_visible("Time for Nights") { open_heading(tab, "Sleep") }
  enter(tab, "Time for Nights", time)
}

type Twice = double_click | double_tap | enter_then_click

fn put_away_twice(tab: BrowserTab, how: Twice) {
  match how {
    :double_click => tab.double_click(put_away_button)
    :double_tap => for _ in 0..2 { tab.tap(put_away_button) }
    :enter_then_click => {
      tab.press_in(date_field, "enter")
      tab.click(put_away_button)
    }
  }
}

test "putting a week away twice under an earlier date leaves today's past week alone" {
  set_time_limit(2m)
  tab = open_with_a_past_week()
  set_nights(tab, "10h")
  tab.type(date_field, "2026-12-28")
  put_away_twice(tab, each(Twice.all))
  expect saved(tab) == ["2027-01-04 2790", "2026-12-28 870"]
  expect not tab.screen().contains("replaced")
  look_at(tab, the_usual)
  expect listed(tab)[0] == "Sleep 30h 30m"
  tab.click("Undo")
  expect titles(tab) == [the_usual, fourth] and saved(tab) == ["2027-01-04 2790"]
}

test "a date that's been used stays until this week's hours change" {
  tab = open_fort()
  tab.type(date_field, "2026-12-28")
  tab.double_click(put_away_button)
  expect saved(tab) == ["2026-12-28 2790"] and tab.value(date_field) == "2026-12-28"
  set_nights(tab, "45h")
  expect tab.value(date_field) == "2027-01-09"
  tab.click(put_away_button)
  set_nights(tab, "44h")
  tab.click(put_away_button)
  expect last_notice(tab).starts_with("This week replaced the Week of 4 Jan 2027.")
  expect saved(tab) == ["2027-01-04 2910", "2026-12-28 2790"]
  tab.click("Undo")
  expect saved(tab) == ["2027-01-04 2970", "2026-12-28 2790"]
}

test "a used date gives way to today's when the click that files the week also saves a new time" {
  tab = open_fort()
  put_away(tab, "2026-12-28")
  open_heading(tab, "Sleep")
  tab.type("Time for Nights", "45")
  expect tab.value(date_field) == "2026-12-28"
  tab.click(put_away_button)
  expect last_notice(tab) == "Put away under Past weeks, as the Week of 4 Jan 2027."
  expect saved(tab) == ["2027-01-04 2970", "2026-12-28 2790"]
}

test "a used date outlasts an edit that leaves the hours alone, but not a move" {
  tab = open_fort()
  put_away(tab, "2026-12-28")
  enter(tab, "New heading", "Dog")
  add_activity(tab, "Walks", "0")
  open_heading(tab, "Me")
  expect tab.value(date_field) == "2026-12-28"
  move(tab, "Running", "Dog")
  expect tab.value(date_field) == "2027-01-09"
}

test "a used date gives way to another tab's hours, even while it has the focus" {
  (tab, second) = (open_fort(), open_fort())
  enter(tab, date_field, "2026-12-28")
  set_nights(second, "45h")
  expect tab.is_focused(date_field) and tab.value(date_field) == "2027-01-09"
}

test "a double click keeps its date when the first click finds another tab's hours" {
  var week = sample_week()
  week.set_minutes(1, 2, :actual, 600)
  tab = open_fort()
  tab.type(date_field, "2026-12-28")
  tab.store(:local, "week", json.encode(week), is_heard: false)
  tab.double_click(put_away_button)
  expect saved(tab) == ["2026-12-28 870"]
}

test "a chosen date outlasts an edit and a look at the other weeks, but not a reload" {
  tab = open_with_a_past_week()
  tab.type(date_field, "2026-12-28")
  set_nights(tab, "10h")
  for label in ["Past weeks", "Ideal week", "This week"] { tab.click(role(:tab, label)) }
  expect tab.value(date_field) == "2026-12-28"
  tab.click(put_away_button)
  expect saved(tab) == ["2027-01-04 2790", "2026-12-28 870"]
  tab.type(date_field, "2026-12-21")
  tab.reload()
  expect tab.value(date_field) == "2027-01-09"
}

test "with no past weeks, their tab has the same date as this week's, even a blank one" {
  tab = open_fort()
  tab.type(date_field, "")
  tab.click("Past weeks")
  tab.click(put_away_button)
  expect saved(tab) == [] and tab.value(date_field) == ""
  tab.type(date_field, "2026-12-28")
  tab.double_click(put_away_button)
  tab.click("This week")
  expect saved(tab) == ["2026-12-28 2790"] and tab.value(date_field) == "2026-12-28"
}

const copy_choice = "Make the ideal week match this one"

test "the ideal week can be made to match this one from its own tab or this week's, and no other" {
  tab = open_with_a_past_week()
  set_nights(tab, "10h")
  for title in [the_usual, fourth] {
    look_at(tab, title)
    tab.click("More")
    expect tab.is_disabled(copy_choice)
    tab.press("escape")
    expect tab.texts(css("h2")) == [title]
  }

  for label in ["This week", "Ideal week"] {
    tab.click(role(:tab, "Ideal week"))
    expect listed(tab)[0] == "Sleep 55h 30m"
    tab.click(role(:tab, label))
    choose(tab, copy_choice)
    expect tab.texts(css("h2")) == ["Ideal week"] and listed(tab)[0] == "Sleep 14h 30m"
    tab.click("Undo")
    expect listed(tab)[0] == "Sleep 55h 30m"
  }
}

// It presses whatever it finds. Starting over keeps no activity, and shows This week.
test "on Past weeks, no button or choice changes an activity of the weeks that are out of sight" {
  set_time_limit(3m)
  title = each(the_usual, fourth)
  tab = open_with_a_past_week()
  set_nights(tab, "10h")
  (week, past) = (saved_week(tab), tab.stored(:local, "past-weeks"))
  look_at(tab, title)
  tab.click("More")
  controls = ":is(main button, [role=menuitem]):enabled"
  labels = tab.texts(css(controls))
  tab.press("escape")
  expect labels.has("Empty the room") and labels.has("Crawl out")
  for label in labels {
    tab.store(:local, "week", json.encode(week))
    tab.store(:local, "past-weeks", past)
    look_at(tab, title)
    if not tab.is_visible("Crawl out") { open_heading(tab, "Sleep") }
    if tab.count(css(controls, text: label)) == 0 { tab.click("More") }
    tab.click(css(controls, text: label))
    after = saved_week(tab)
    for was in week.headings.flat_map(it => it.activities) {
      if after.activity(was.id) is some(now) { expect now == was }
    }
  }
}

// What the README's rules say about the date and the filings. A week is known by its minutes of
// Nights and by the name that Naps has.
type FilingModel {
  today: Date = Date { year: 2027, month: 1, day: 9 },
  chosen: Date? = none,
  is_used: Bool = false,
  now: ModelVersion = ModelVersion {},
  undoable: List<ModelVersion> = [],
}

data ModelVersion {
  nights: Int = 2520,
  ideal_nights: Int = 3150,
  naps: Text = "Naps",
  filed: Map<Date, (Int, Text)> = Map(),
}

fn FilingModel.date(self) -> Date { @chosen else @today }

fn FilingModel.become(edit self, next: ModelVersion) {
  if next.nights != @now.nights and @is_used { (@chosen, @is_used) = (none, false) }
  @now = next
}

fn FilingModel.change(edit self, next: ModelVersion) {
  if next == @now { return }
  @undoable.push(@now)
  @become(next)
}

// Returns whether a different week was there.
fn FilingModel.put_away(edit self) -> Bool {
  monday = @date().monday()
  week = (@now.nights, copy @now.naps)
  if monday > @today { return false }
  is_replacing = @now.filed.get(monday) is some(there) and there != week
  var next = copy @now
  next.filed[monday] = week
  @change(next)
  @is_used = true
  is_replacing
}

fn expect_filed(tab: BrowserTab, version: ModelVersion) {
  expect saved_archive(tab).weeks.map(it => {
    sleep = it.week.headings[0].activities
    (it.monday, (Int(sleep[0].actual), "{sleep[2].name}"))
  }) == version.filed.keys().sorted().reversed().map(monday => (monday, copy version.filed[monday]))
}

test "in drawn runs, a week is filed under just the date that was asked for, and only once" {
  set_time_limit(3m)
  var rng = random.new(each(0..3)), model = FilingModel {}
  tab = open_fort()
  for _ in 0..50 {
    if not tab.is_visible("Time for Nights") { open_heading(tab, "Sleep") }
    match rng.below(13) {
      0 | 1 => {
        date = Date.from_day_number(model.today.day_number() + 3 - rng.below(20))
        tab.type(date_field, "{date}")
        (model.chosen, model.is_used) = (date, false)
      }
      2 | 3 => {
        nights = 2400 + 60 * rng.below(3)
        set_nights(tab, "{nights}m")
        model.change(ModelVersion { ..model.now, nights })
      }
      4 => {
        naps = ["Naps", "Dozes"][rng.below(2)]
        enter(tab, "Name of {model.now.naps}", naps)
        model.change(ModelVersion { ..model.now, naps })
      }
      5 => {
        tab.click(role(:tab, "Past weeks"))
        tab.click(role(:tab, "This week"))
      }
      6 => {
        ideal_nights = 3000 + 60 * rng.below(3)
        tab.click(role(:tab, "Ideal week"))
        set_nights(tab, "{ideal_nights}m")
        tab.click(role(:tab, "This week"))
        model.change(ModelVersion { ..model.now, ideal_nights })
      }
      7 => if model.undoable.pop() is some(version) {
        tab.click("Undo")
        tab.click(role(:tab, "This week"))
        model.become(version)
      }
      8 => if rng.below(3) == 0 {
        tab.reload()
        model = FilingModel { today: model.today, now: model.now }
      } else {
        tab.hide()
        wait(24h)
        tab.show()
        model.today = Date.from_day_number(model.today.day_number() + 1)
      }
      9 | 10 => {
        put_away_twice(tab, Twice.all[rng.below(3)])
        _ = model.put_away()
      }
      else => {
        tab.click(put_away_button)
        expect last_notice(tab).contains("replaced") == model.put_away()
      }
    }

    expect_filed(tab, model.now)
    expect tab.value(date_field) == "{model.date()}"
  }

  for version in model.undoable.reversed() {
    tab.click("Undo")
    expect_filed(tab, version)
  }

  expect tab.is_disabled("Undo")
}
