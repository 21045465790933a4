import json
import random
import test_tabs { BrowserTab, role, wait }
import ./helpers {
  add_activity, enter, last_notice, listed, move, open_fort, open_heading, set_nights,
}
import ./past_helpers {
  date_field, filed, fourth, look_at, on_saturday, open_with_a_past_week, put_away_button,
  put_away_under, saved_archive, the_usual, titles,
}
import ./sample { sample_week }

with test_tabs, Clock = on_saturday()

test "today goes by the local calendar, even on a page that's left open" {
  tab = open_fort(time_zone: "Pacific/Kiritimati")
  expect tab.value(date_field) == "2027-01-10"

  // It's now Monday there, and still Sunday in Greenwich.
  tab.hide()
  wait(23h)
  tab.show()
  tab.click(put_away_button)
  expect filed(tab) == ["2027-01-11 2790"]
}

test "a chosen date outlasts an edit and a look at the other weeks, but not a reload" {
  tab = open_with_a_past_week()
  tab.type(date_field, "2026-12-28")
  set_nights(tab, "10h")
  for label in ["Past weeks", "Ideal week", "This week"] { tab.click(role(:tab, label)) }
  expect tab.value(date_field) == "2026-12-28"
  tab.click(put_away_button)
  expect filed(tab) == ["2027-01-04 2790", "2026-12-28 870"]
  tab.type(date_field, "2026-12-21")
  tab.reload()
  expect tab.value(date_field) == "2027-01-09"
}

test "with no past weeks, their tab has the same date as this week's, even a blank one" {
  tab = open_fort()
  tab.type(date_field, "")
  tab.click("Past weeks")
  tab.click(put_away_button)
  expect filed(tab) == [] and tab.value(date_field) == ""
  tab.type(date_field, "2026-12-28")
  tab.double_click(put_away_button)
  tab.click("This week")
  expect filed(tab) == ["2026-12-28 2790"] and tab.value(date_field) == "2026-12-28"
}

test "a date that's been used stays until this week's hours change" {
  tab = open_fort()
  tab.type(date_field, "2026-12-28")
  tab.double_click(put_away_button)
  expect filed(tab) == ["2026-12-28 2790"] and tab.value(date_field) == "2026-12-28"
  set_nights(tab, "45h")
  expect tab.value(date_field) == "2027-01-09"
  tab.click(put_away_button)
  set_nights(tab, "44h")
  tab.click(put_away_button)
  expect last_notice(tab).starts_with("This week replaced the Week of 4 Jan 2027.")
  expect filed(tab) == ["2027-01-04 2910", "2026-12-28 2790"]
  tab.click("Undo")
  expect filed(tab) == ["2027-01-04 2970", "2026-12-28 2790"]
}

test "a used date outlasts an edit that leaves the hours alone, but not a move" {
  tab = open_fort()
  put_away_under(tab, "2026-12-28")
  enter(tab, "New heading", "Dog")
  add_activity(tab, "Walks", "0")
  open_heading(tab, "Me")
  expect tab.value(date_field) == "2026-12-28"
  move(tab, "Running", "Dog")
  expect tab.value(date_field) == "2027-01-09"
}

test "a used date gives way to today's when the click that files the week also saves a new time" {
  tab = open_fort()
  put_away_under(tab, "2026-12-28")
  open_heading(tab, "Sleep")
  tab.type("Time for Nights", "45")
  expect tab.value(date_field) == "2026-12-28"
  tab.click(put_away_button)
  expect last_notice(tab) == "Put away under Past weeks, as the Week of 4 Jan 2027."
  expect filed(tab) == ["2027-01-04 2970", "2026-12-28 2790"]
}

test "a used date gives way to another tab's hours, even while it has the focus" {
  (tab, second) = (open_fort(), open_fort())
  enter(tab, date_field, "2026-12-28")
  set_nights(second, "45h")
  expect tab.is_focused(date_field) and tab.value(date_field) == "2027-01-09"
}

test "a double click keeps its date when the first click finds another tab's hours" {
  var week = sample_week()
  week.set_minutes(1, 2, :actual, 600)
  tab = open_fort()
  tab.type(date_field, "2026-12-28")
  tab.store(:local, "week", json.encode(week), is_heard: false)
  tab.double_click(put_away_button)
  expect filed(tab) == ["2026-12-28 870"]
}

type Twice = double_click | double_tap | enter_then_click

fn put_away_twice(tab: BrowserTab, how: Twice) {
  match how {
    :double_click => tab.double_click(put_away_button)
    :double_tap => for _ in 0..2 { tab.tap(put_away_button) }
    :enter_then_click => {
      tab.press_in(date_field, "enter")
      tab.click(put_away_button)
    }
  }
}

test "putting a week away twice under an earlier date leaves today's past week alone" {
  set_time_limit(2m)
  tab = open_with_a_past_week()
  set_nights(tab, "10h")
  tab.type(date_field, "2026-12-28")
  put_away_twice(tab, each(Twice.all))
  expect filed(tab) == ["2027-01-04 2790", "2026-12-28 870"]
  expect not tab.screen().contains("replaced")
  look_at(tab, the_usual)
  expect listed(tab)[0] == "Sleep 30h 30m"
  tab.click("Undo")
  expect titles(tab) == [the_usual, fourth] and filed(tab) == ["2027-01-04 2790"]
}

// What the README's rules say about the date and the filings. A week is known by its minutes of
// Nights and by the name that Naps has.
type FilingModel {
  today: Date = Date { year: 2027, month: 1, day: 9 },
  chosen: Date? = none,
  is_used: Bool = false,
  now: ModelVersion = ModelVersion {},
  undoable: List<ModelVersion> = [],
}

data ModelVersion {
  nights: Int = 2520,
  ideal_nights: Int = 3150,
  naps: Text = "Naps",
  filed: Map<Date, (Int, Text)> = Map(),
}

fn FilingModel.date(self) -> Date { @chosen else @today }

fn FilingModel.become(edit self, next: ModelVersion) {
  if next.nights != @now.nights and @is_used { (@chosen, @is_used) = (none, false) }
  @now = next
}

fn FilingModel.change(edit self, next: ModelVersion) {
  if next == @now { return }
  @undoable.push(@now)
  @become(next)
}

// Returns whether a different week was there.
fn FilingModel.put_away(edit self) -> Bool {
  monday = @date().monday()
  week = (@now.nights, copy @now.naps)
  if monday > @today { return false }
  is_replacing = @now.filed.get(monday) is some(there) and there != week
  var next = copy @now
  next.filed[monday] = week
  @change(next)
  @is_used = true
  is_replacing
}

fn expect_filed(tab: BrowserTab, version: ModelVersion) {
  expect saved_archive(tab).weeks.map(it => {
    sleep = it.week.headings[0].activities
    (it.monday, (Int(sleep[0].actual), "{sleep[2].name}"))
  }) == version.filed.keys().sorted().reversed().map(monday => (monday, copy version.filed[monday]))
}

test "in drawn runs, a week is filed under just the date that was asked for, and only once" {
  set_time_limit(3m)
  var rng = random.new(each(0..3)), model = FilingModel {}
  tab = open_fort()
  for _ in 0..50 {
    if not tab.is_visible("Time for Nights") { open_heading(tab, "Sleep") }
    match rng.below(13) {
      0 | 1 => {
        date = Date.from_day_number(model.today.day_number() + 3 - rng.below(20))
        tab.type(date_field, "{date}")
        (model.chosen, model.is_used) = (date, false)
      }
      2 | 3 => {
        nights = 2400 + 60 * rng.below(3)
        set_nights(tab, "{nights}m")
        model.change(ModelVersion { ..model.now, nights })
      }
      4 => {
        naps = ["Naps", "Dozes"][rng.below(2)]
        enter(tab, "Name of {model.now.naps}", naps)
        model.change(ModelVersion { ..model.now, naps })
      }
      5 => {
        tab.click(role(:tab, "Past weeks"))
        tab.click(role(:tab, "This week"))
      }
      6 => {
        ideal_nights = 3000 + 60 * rng.below(3)
        tab.click(role(:tab, "Ideal week"))
        set_nights(tab, "{ideal_nights}m")
        tab.click(role(:tab, "This week"))
        model.change(ModelVersion { ..model.now, ideal_nights })
      }
      7 => if model.undoable.pop() is some(version) {
        tab.click("Undo")
        tab.click(role(:tab, "This week"))
        model.become(version)
      }
      8 => if rng.below(3) == 0 {
        tab.reload()
        model = FilingModel { today: model.today, now: model.now }
      } else {
        tab.hide()
        wait(24h)
        tab.show()
        model.today = Date.from_day_number(model.today.day_number() + 1)
      }
      9 | 10 => {
        put_away_twice(tab, Twice.all[rng.below(3)])
        _ = model.put_away()
      }
      else => {
        tab.click(put_away_button)
        expect last_notice(tab).contains("replaced") == model.put_away()
      }
    }

    expect_filed(tab, model.now)
    expect tab.value(date_field) == "{model.date()}"
  }

  for version in model.undoable.reversed() {
    tab.click("Undo")
    expect_filed(tab, version)
  }

  expect tab.is_disabled("Undo")
}
