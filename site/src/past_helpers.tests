// What the page tests of past weeks share. They're all run on Saturday 9 January 2027.
import clock { FakeClock }
import json
import test_tabs { BrowserTab, css, role }
import time { Date }
import ./archive { Archive }
import ./furnishing { roomiest_home }
import ./helpers {
  add_activity, choose, enter, open_fort, open_heading, open_settings, open_with, remove_blanket,
  settle, tags,
}
import ./sample { sample_week }
import ./week { Name, Week }

// Noon in Greenwich on Saturday 9 January 2027.
pub fn on_saturday() -> FakeClock { FakeClock { ms: 1_799_496_000_000 } }

pub const date_field = "A date in the week to put away"
pub const put_away_button = "Put this week away"
pub const the_usual = "The usual week"
pub const fourth = "Week of 4 Jan 2027"

pub const sample_hours: List<Text> = [
  "Sleep 46h 30m", "Work 44h 30m", "Kids 22h 30m", "Chores 21h 30m", "Play 6h 30m", "Me 10h 15m",
  "Bare floor 16h 15m",
]

pub fn put_away_under(tab: BrowserTab, date: Str) {
  tab.type(date_field, date)
  tab.click(put_away_button)
}

pub fn look_at(tab: BrowserTab, title: Str) {
  tab.click(role(:tab, "Past weeks"))
  tab.click(css(".shelf .title", text: title))
  settle(tab)
}

pub fn rename_work_and_remove_me(tab: BrowserTab) {
  open_settings(tab, "Work")
  enter(tab, "Time for Email", "3h")
  enter(tab, "Heading’s name", "Job")
  tab.click("Plum")
  remove_blanket(tab, "Me")
}

pub fn start_again_with_sleep(tab: BrowserTab) {
  choose(tab, "Empty the room")
  enter(tab, "New heading", "Sleep")
  add_activity(tab, "Nights", "56h")
  choose(tab, "Make the ideal week match this one")
}

pub fn saved_archive(tab: BrowserTab) -> Archive {
  json.decode<Archive>(tab.stored(:local, "past-weeks") else return Archive())
}

// Each saved week's Monday, and its minutes of sleep.
pub fn filed(tab: BrowserTab) -> List<Text> {
  saved_archive(tab).weeks.map(it => "{it.monday} {it.week.headings[0].minutes(:actual)}")
}

pub fn titles(tab: BrowserTab) -> List<Text> { tab.texts(css(".shelf .title")) }

pub fn patches(tab: BrowserTab) -> List<Text> { tab.texts(css(".past-activity")) }

// What the tags say, in no particular order.
pub fn tagged(tab: BrowserTab) -> List<Text> {
  (tags(tab).cut_text(": ").1 else "").split_text(", ").list().map(it => "{it}").sorted()
}

pub fn distances(tab: BrowserTab) -> List<Text> {
  tab.click(role(:tab, "Past weeks"))
  tab.texts(css(".distance")).map(it => it.replace(" from the ideal", ""))
}

// What a screen reader gets.
pub fn charted(tab: BrowserTab) -> List<Text> { tab.texts(css(".chart .sr-only")) }

pub fn open_with_a_past_week(is_animated: Bool = false) -> BrowserTab {
  tab = open_fort(is_animated: is_animated)
  tab.click(put_away_button)
  tab
}

pub fn open_with_five_weeks() -> BrowserTab {
  tab = open_fort()
  open_heading(tab, "Sleep")
  for (nights, date) in [
    ("49h", "2027-01-04"), ("47h", "2026-12-28"), ("45h", "2026-12-21"), ("44h", "2026-12-14"),
    ("30h", "2026-12-07"),
  ] {
    enter(tab, "Time for Nights", nights)
    put_away_under(tab, date)
  }

  tab.click("Past weeks")
  tab
}

pub fn open_with_104_weeks() -> BrowserTab {
  var archive = Archive()
  (first, last) = (Date { year: 2025, month: 1, day: 13 }, Date { year: 2027, month: 1, day: 4 })
  for date in first.through(last).filter(it => it.weekday() == 1) {
    var week = sample_week()
    week.set_minutes(1, 2, :actual, 35 * 60 + date.day * 35)
    _ = archive.put_away(week, date, last)
  }

  tab = open_with(sample_week())
  tab.store(:local, "past-weeks", json.encode(archive))
  tab
}

// All 144 activities, with names as long as a field takes.
fn fullest_week() -> Week {
  var week = Week()
  for n in 0..12 {
    name = Name("{n}".pad_start(40, 'W'))
    heading = week.add_heading(name, :teal, roomiest_home(week))
    for m in 0..12 {
      id = week.add_activity(heading, Name("{"猫".repeat(36)}{n.zero_pad(2)}{m.zero_pad(2)}"))
      week.set_minutes(heading, id, :actual, 10 + 5 * (n + m))
      week.set_minutes(heading, id, :ideal, 65)
    }
  }

  week
}

pub fn open_with_fullest_weeks() -> BrowserTab {
  var archive = Archive()
  last = Date { year: 2027, month: 1, day: 4 }
  for weeks_ago in 1..104 {
    date = Date.from_day_number(last.day_number() - 7 * weeks_ago)
    _ = archive.put_away(fullest_week(), date, last)
  }

  tab = open_with(fullest_week())
  tab.store(:local, "past-weeks", json.encode(archive))
  tab
}
