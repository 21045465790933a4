import json
import test_tabs { BrowserTab, css, open_blank_tab, wait }
import ./archive { Archive }
import ./helpers {
  choose, date_field, enter, last_notice, listed, on_saturday, open_fort, open_heading, put_away,
}
import ./sample { sample_week }
import ./week { Week }

with test_tabs, Clock = on_saturday()

// Each saved week's Monday, and its minutes of sleep.
fn saved(tab: BrowserTab) -> List<Text> {
  archive = json.decode<Archive>(tab.stored(:local, "past-weeks") else return [])
  archive.weeks.map(it => "{it.monday} {it.week.headings[0].minutes(:actual)}")
}

test "putting this week away leaves it as it is, and is one step of Undo" {
  tab = open_fort()
  before = listed(tab)
  expect tab.value(date_field) == "2027-01-09"
  tab.click("Put this week away")
  expect last_notice(tab) == "Put away under Past weeks, as the Week of 4 Jan 2027."
  expect saved(tab) == ["2027-01-04 2790"] and listed(tab) == before
  tab.click("Undo")
  expect saved(tab) == [] and tab.is_disabled("Undo")
  tab.click("Redo")
  expect saved(tab) == ["2027-01-04 2790"]
}

test "a week that's filed is replaced, and one that hasn't begun is refused" {
  tab = open_fort()
  tab.click("Put this week away")
  open_heading(tab, "Sleep")
  enter(tab, "Time for Nights", "45h")
  put_away(tab, "2027-01-10")
  expect last_notice(tab).starts_with("This week replaced the Week of 4 Jan 2027.")
  expect saved(tab) == ["2027-01-04 2970"] and tab.value(date_field) == "2027-01-09"
  tab.click("Undo")
  tab.click("This week")
  expect saved(tab) == ["2027-01-04 2790"] and listed(tab)[0] == "Sleep 49h 30m"

  put_away(tab, "2027-01-11")
  expect last_notice(tab) == "That week hasn’t begun, so it can’t be put away yet."
  expect saved(tab) == ["2027-01-04 2790"] and tab.is_enabled("Redo")
  put_away(tab, "2027-01-03")
  expect last_notice(tab).contains("Week of 28 Dec 2026")
  expect saved(tab) == ["2027-01-04 2790", "2026-12-28 2970"]
}

test "replacing a week with one that's the same is a step of Undo too" {
  tab = open_fort()
  for _ in 0..2 { tab.click("Put this week away") }
  tab.click("Undo")
  expect saved(tab) == ["2027-01-04 2790"] and tab.is_enabled("Undo")
}

test "today goes by the local calendar, even on a page that's left open" {
  tab = open_blank_tab()
  tab.set_reduced_motion(true)
  tab.set_time_zone("Pacific/Kiritimati")
  tab.visit("/")
  expect tab.value(date_field) == "2027-01-10"

  // It's now Monday there, and still Sunday in Greenwich.
  tab.hide()
  wait(23h)
  tab.show()
  tab.click("Put this week away")
  expect saved(tab) == ["2027-01-11 2790"]
}

test "two tabs share the past weeks, and neither's Undo erases the other's" {
  (first, second) = (open_fort(), open_fort())
  open_heading(first, "Sleep")
  enter(first, "Time for Nights", "45h")
  put_away(first, "2026-12-28")
  put_away(second, "2027-01-04")
  expect saved(first) == ["2027-01-04 2970", "2026-12-28 2970"]
  expect first.is_disabled("Undo") and second.is_enabled("Undo")
}

test "a tab that missed another's filing neither undoes it nor writes over it" {
  var archive = Archive()
  monday = Date { year: 2026, month: 12, day: 28 }
  _ = archive.put_away(sample_week(), monday, monday)
  tab = open_fort()
  tab.click("Put this week away")
  tab.store(:local, "past-weeks", json.encode(archive), is_heard: false)
  if each(false, true) {
    tab.click("Undo")
    expect saved(tab) == ["2026-12-28 2790"]
  } else {
    tab.click("Put this week away")
    tab.click("Undo")
    expect saved(tab) == ["2026-12-28 2790"] and tab.is_disabled("Undo")
  }
}

fn saved_ids(tab: BrowserTab) -> List<Int> {
  json.decode<Week>(tab.stored(:local, "week") else "").headings.map(it => it.id)
}

test "starting over leaves past weeks alone, and shares no id with them" {
  tab = open_fort()
  tab.click("Put this week away")
  expect saved_ids(tab) == [1, 5, 10, 16, 22, 27]
  choose(tab, "Bring back the sample week")
  expect saved_ids(tab) == [32, 36, 41, 47, 53, 58] and tab.count(css(".sample-note")) == 1
  choose(tab, "Empty the room")
  enter(tab, "New heading", "Sleep")
  expect saved_ids(tab) == [32] and saved(tab) == ["2027-01-04 2790"]
}

test "the sample that stands in for a damaged or missing week starts afresh too" {
  (text, is_reloaded) = (each(some(`{"headings":7}`), none), each(false, true))
  tab = open_fort()
  tab.click("Put this week away")
  tab.store(:local, "week", text)
  if is_reloaded { tab.reload() }
  enter(tab, "New heading", "Dog")

  // A page that's open when the damage is done keeps the week that it had.
  is_kept = text is not none and not is_reloaded
  expect saved_ids(tab)
    == if is_kept { [1, 5, 10, 16, 22, 27, 32] } else { [32, 36, 41, 47, 53, 58, 63] }
}
