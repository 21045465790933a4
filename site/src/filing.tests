import json
import random
import test_tabs { css, role }
import ./archive { Archive }
import ./helpers {
  choose, enter, last_notice, listed, open_fort, open_heading, saved_week, set_nights,
}
import ./past_helpers {
  charted, date_field, distances, filed, fourth, look_at, on_saturday, open_with_104_weeks,
  open_with_a_past_week, open_with_five_weeks, open_with_fullest_weeks, patches, put_away_button,
  put_away_under, saved_archive, the_usual, titles,
}
import ./sample { sample_week }

with test_tabs, Clock = on_saturday()

test "putting this week away leaves it as it is, and is one step of Undo" {
  tab = open_fort()
  before = listed(tab)
  expect tab.value(date_field) == "2027-01-09"
  tab.click(put_away_button)
  expect last_notice(tab) == "Put away under Past weeks, as the Week of 4 Jan 2027."
  expect filed(tab) == ["2027-01-04 2790"] and listed(tab) == before
  tab.click("Undo")
  expect filed(tab) == [] and tab.is_disabled("Undo")
  tab.click("Redo")
  expect filed(tab) == ["2027-01-04 2790"]
}

test "a week that's filed is replaced, and one that hasn't begun is refused" {
  tab = open_fort()
  tab.click(put_away_button)
  open_heading(tab, "Sleep")
  enter(tab, "Time for Nights", "45h")
  put_away_under(tab, "2027-01-10")
  expect last_notice(tab).starts_with("This week replaced the Week of 4 Jan 2027.")
  expect filed(tab) == ["2027-01-04 2970"] and tab.value(date_field) == "2027-01-10"
  tab.click("Undo")
  tab.click("This week")
  expect filed(tab) == ["2027-01-04 2790"] and listed(tab)[0] == "Sleep 49h 30m"

  put_away_under(tab, "2027-01-11")
  expect last_notice(tab) == "That week hasn’t begun, so it can’t be put away yet."
  expect filed(tab) == ["2027-01-04 2790"] and tab.is_enabled("Redo")
  put_away_under(tab, "2027-01-03")
  expect last_notice(tab).contains("Week of 28 Dec 2026")
  expect filed(tab) == ["2027-01-04 2790", "2026-12-28 2970"]
}

test "putting away what's already there isn't a step of Undo, and leaves Redo alone" {
  tab = open_with_a_past_week()
  set_nights(tab, "45h")
  tab.click("Undo")
  tab.click(put_away_button)
  expect last_notice(tab) == "It’s already under Past weeks, as the Week of 4 Jan 2027."
  expect tab.is_enabled("Redo")
  tab.click("Undo")
  expect filed(tab) == [] and tab.is_disabled("Undo")
}

test "throwing a week out changes the usual one, and is one step of Undo" {
  tab = open_with_five_weeks()
  five = filed(tab)
  expect (patches(tab)[0], listed(tab)[0], listed(tab)[6])
    == ("Nights 46h 15m", "Sleep 50h 45m", "Bare floor 12h")
  look_at(tab, "Week of 21 Dec 2026")
  tab.click("Throw out the Week of 21 Dec 2026")
  expect titles(tab)
    == [the_usual, fourth, "Week of 28 Dec 2026", "Week of 14 Dec 2026", "Week of 7 Dec 2026"]
  expect (patches(tab)[0], listed(tab)[0], listed(tab)[6])
    == ("Nights 42h 30m", "Sleep 47h", "Bare floor 15h 45m")
  tab.click("Undo")
  expect tab.texts(css("h2")) == ["Week of 21 Dec 2026"] and filed(tab) == five
}

test "Undo goes to the past week that it changes, and back to this week for an edit" {
  tab = open_with_a_past_week()
  open_heading(tab, "Sleep")
  enter(tab, "Time for Nights", "45h")
  tab.click(put_away_button)
  tab.click("Undo")
  expect tab.texts(css("h2")) == [fourth] and listed(tab)[0] == "Sleep 46h 30m"
  tab.click("Redo")
  expect listed(tab)[0] == "Sleep 49h 30m"
  choose(tab, "Empty the room")
  tab.click("Past weeks")
  tab.click("Undo")
  expect tab.texts(css("h2")) == ["This week"] and listed(tab)[0] == "Sleep 49h 30m"
}

test "with 104 weeks, one more is refused, one can be replaced, and the chart has twelve" {
  tab = open_with_104_weeks()
  full = filed(tab)
  put_away_under(tab, "2025-01-06")
  expect last_notice(tab) == "There’s room for 104 past weeks. Throw one out first."
  expect filed(tab) == full and full.size == 104 and tab.is_disabled("Undo")
  put_away_under(tab, "2027-01-04")
  expect last_notice(tab).contains("replaced") and filed(tab) == ["2027-01-04 2790"] + full[1..]
  open_heading(tab, "Sleep")
  tab.click("Past weeks")
  expect titles(tab).size == 105 and charted(tab).size == 12
  expect charted(tab)[0] == "Week of 19 Oct 2026: 50h 35m"
}

test "104 of the fullest weeks are saved, and open again" {
  set_time_limit(3m)
  tab = open_with_fullest_weeks()
  tab.click(put_away_button)
  tab.reload()
  look_at(tab, fourth)
  expect distances(tab) == List.filled(105, "23h 50m") and listed(tab)[12] == "Bare floor 12h"
}

test "two tabs share the past weeks, and neither's Undo erases the other's" {
  (first, second) = (open_fort(), open_fort())
  open_heading(first, "Sleep")
  enter(first, "Time for Nights", "45h")
  put_away_under(first, "2026-12-28")
  put_away_under(second, "2027-01-04")
  expect filed(first) == ["2027-01-04 2970", "2026-12-28 2970"]
  expect first.is_disabled("Undo") and second.is_enabled("Undo")
}

test "a tab that missed another's filing neither undoes it nor writes over it" {
  var archive = Archive()
  monday = Date { year: 2026, month: 12, day: 28 }
  _ = archive.put_away(sample_week(), monday, monday)
  tab = open_fort()
  tab.click(put_away_button)
  tab.store(:local, "past-weeks", json.encode(archive), is_heard: false)
  if each(false, true) {
    tab.click("Undo")
    expect filed(tab) == ["2026-12-28 2790"]
  } else {
    tab.click(put_away_button)
    tab.click("Undo")
    expect filed(tab) == ["2026-12-28 2790"] and tab.is_disabled("Undo")
  }
}

// The model keeps the past weeks as they were after each step that Undo can reach.
test "in a drawn run, only a filing, or undoing or redoing one, changes the past weeks" {
  set_time_limit(3m)
  var rng = random.new(0)
  tab = open_fort()
  var done: List<Archive> = [Archive()], undone = List<Archive>()
  for n in 0..50 {
    roll = rng.below(8)
    if roll < 2 and done.size > 1 and done.pop() is some(version) {
      tab.click("Undo")
      undone.push(version)
    } else if roll == 2 and undone.pop() is some(version) {
      tab.click("Redo")
      done.push(version)
    } else {
      var expected = copy done[done.size - 1], is_step = true
      tab.click(role(:tab, "This week"))
      if roll < 5 or listed(tab).size > 9 {
        date = Date { year: 2026, month: 12, day: 1 + rng.below(21) }
        put_away_under(tab, "{date}")
        week = saved_week(tab)
        is_step = expected.put_away(week, date, date) != :already_there
      } else if roll == 5 and listed(tab).size > 1 {
        choose(tab, "Empty the room")
      } else {
        enter(tab, "New heading", "Heading {n}")
      }

      if is_step {
        done.push(expected)
        undone.clear()
      }
    }

    expect saved_archive(tab) == done[done.size - 1]
  }
}
