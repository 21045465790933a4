// The usual week as the page shows it. usual.tests has the tests of its sums.
import test_tabs { css }
import ./helpers {
  add_activity, caption, choose, enter, last_notice, listed, move, open_fort, open_heading,
}
import ./past_helpers {
  charted, distances, fourth, look_at, on_saturday, open_with_a_past_week, patches, put_away_under,
  sample_hours, start_again_with_sleep, tagged, the_usual,
}

with test_tabs, Clock = on_saturday()

test "the usual week's spare minutes go to the first headings, and then to their first activities" {
  set_time_limit(2m)
  tab = open_fort()
  choose(tab, "Empty the room")
  rows = [
    ("Work", "Desk", "40h", "40h 1m"), ("Work", "Email", "5h", "5h 1m"),
    ("Home", "Cooking", "60h", "59h 59m"), ("Sleep", "Nights", "63h", "62h 59m"),
  ]

  for (heading, name, time, _) in rows {
    if name != "Email" { enter(tab, "New heading", heading) }
    add_activity(tab, name, time)
  }

  put_away_under(tab, "2026-12-28")
  for (heading, name, _, time) in rows.reversed() {
    if not tab.is_visible("Time for {name}") { open_heading(tab, heading) }
    enter(tab, "Time for {name}", time)
  }

  put_away_under(tab, "2027-01-04")
  look_at(tab, the_usual)
  expect listed(tab) == ["Work 45h 1m", "Home 60h", "Sleep 62h 59m", "Bare floor 0h"]
  expect patches(tab) == ["Desk 40h 1m", "Email 5h"]
  expect caption(tab) == "The usual week is the average of the latest 2. Each patch is an activity."
}

test "a new heading is folded away in the usual week, and throwing out the only week says so" {
  tab = open_with_a_past_week()
  enter(tab, "New heading", "Dog")
  tab.click("Past weeks")
  expect caption(tab)
    == "The usual week has just one week to go by so far. "
      + "This blanket is folded away, since it has no time."
  look_at(tab, fourth)
  tab.click("Throw out the Week of 4 Jan 2027")
  expect last_notice(tab) == "The Week of 4 Jan 2027 is thrown out. Undo brings it back."
}

test "a moved activity stays put in a past week, and takes its time along in the usual one" {
  tab = open_with_a_past_week()
  before = tab.stored(:local, "past-weeks")
  open_heading(tab, "Me")
  move(tab, "Running", "Play")
  expect distances(tab) == ["36h", "36h"] and tab.stored(:local, "past-weeks") == before
  look_at(tab, fourth)
  expect listed(tab) == sample_hours and patches(tab)[2] == "Running 1h"
  expect not tab.is_visible("Move Running to another heading")
  look_at(tab, the_usual)
  open_heading(tab, "Play")
  expect listed(tab)[4..] == ["Play 7h 30m", "Me 9h 15m", "Bare floor 16h 15m"]
  expect patches(tab)[4] == "Running 1h" and caption(tab).ends_with("Each patch is an activity.")
  expect charted(tab) == ["Week of 4 Jan 2027: 6h 30m"]
  expect tab.texts(css(".chart .ideal")) == ["Ideal: 20h 30m"]
}

test "after the room is emptied, a new Sleep isn't the old one" {
  tab = open_with_a_past_week()
  start_again_with_sleep(tab)
  look_at(tab, fourth)
  expect listed(tab) == sample_hours and tagged(tab) == sample_hours.sorted()
  look_at(tab, the_usual)
  expect listed(tab) == ["Sleep 0h", "Bare floor 168h"] and caption(tab).contains("since removed")
}
