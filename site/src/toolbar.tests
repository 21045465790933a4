import json
import test_tabs { becomes_true, css, role }
import ./helpers {
  add_activity, choose, enter, last_notice, listed, open_fort, open_heading, remove_blanket,
  saved_week, set_nights, settle, tags,
}
import ./past_helpers { fourth, look_at, on_saturday, open_with_a_past_week, the_usual }

with test_tabs, Clock = on_saturday()

test "a parent starts with an empty room, and builds both weeks" {
  tab = open_fort()
  tab.click("start with an empty room")
  settle(tab)
  expect tags(tab) == "The living room: Bare floor 168h" and tab.is_focused("New heading")
  expect tab.count(css(".sample-note")) == 0
  expect tab.is_visible("The floor is the week’s 168 hours, and the cat has all of them.")

  enter(tab, "New heading", "Sleep")
  add_activity(tab, "Nights", "6:30 x 7")
  tab.click("Ideal week")
  expect listed(tab) == ["Sleep 0h", "Bare floor 168h"]
  tab.click("Start from this week’s hours")
  expect listed(tab) == ["Sleep 45h 30m", "Bare floor 122h 30m"]
  enter(tab, "Time for Nights", "8 x 7")
  tab.click("Crawl out")
  expect tab.is_visible("Sleep (+10h 30m) swallowed the floor.")
  settle(tab)
}

test "emptying the room can be undone, and the sample can be brought back" {
  tab = open_fort()
  open_heading(tab, "Sleep")
  enter(tab, "Time for Naps", "2")
  choose(tab, "Empty the room")
  expect listed(tab) == ["Bare floor 168h"]
  tab.click("Undo")
  expect listed(tab)[0] == "Sleep 47h 30m"
  choose(tab, "Bring back the sample week")
  expect listed(tab)[0] == "Sleep 46h 30m"
  settle(tab)
}

test "emptying the room offers Undo unless it was the sample, and shows This week" {
  tab = open_fort()
  choose(tab, "Empty the room")
  expect listed(tab) == ["Bare floor 168h"] and last_notice(tab) == ""
  tab.click("Undo")
  remove_blanket(tab, "Me")
  expect last_notice(tab) == "The blanket is gone from both weeks. Undo brings it back."
  tab.click("Past weeks")
  choose(tab, "Empty the room")
  expect tab.texts(css("h2")) == ["This week"] and last_notice(tab) == "Undo brings your week back."
  tab.click("Undo")
  expect tab.texts(css("h2")) == ["This week"] and listed(tab)[5..] == ["Bare floor 26h 30m"]
}

test "the ideal week can be made to match this one" {
  tab = open_fort()
  this_week = listed(tab)
  choose(tab, "Make the ideal week match this one")
  expect tab.is_visible("Every blanket is the same size as it is this week.")
  expect listed(tab) == this_week
}

const copy_choice = "Make the ideal week match this one"

test "the ideal week can be made to match this one from its own tab or this week's, and no other" {
  tab = open_with_a_past_week()
  set_nights(tab, "10h")
  for title in [the_usual, fourth] {
    look_at(tab, title)
    tab.click("More")
    expect tab.is_disabled(copy_choice)
    tab.press("escape")
    expect tab.texts(css("h2")) == [title]
  }

  for label in ["This week", "Ideal week"] {
    tab.click(role(:tab, "Ideal week"))
    expect listed(tab)[0] == "Sleep 55h 30m"
    tab.click(role(:tab, label))
    choose(tab, copy_choice)
    expect tab.texts(css("h2")) == ["Ideal week"] and listed(tab)[0] == "Sleep 14h 30m"
    tab.click("Undo")
    expect listed(tab)[0] == "Sleep 55h 30m"
  }
}

// It presses whatever it finds. Starting over keeps no activity, and shows This week.
test "on Past weeks, no button or choice changes an activity of the weeks that are out of sight" {
  set_time_limit(3m)
  title = each(the_usual, fourth)
  tab = open_with_a_past_week()
  set_nights(tab, "10h")
  (week, past) = (saved_week(tab), tab.stored(:local, "past-weeks"))
  look_at(tab, title)
  tab.click("More")
  controls = ":is(main button, [role=menuitem]):enabled"
  labels = tab.texts(css(controls))
  tab.press("escape")
  expect labels.has("Empty the room") and labels.has("Crawl out")
  for label in labels {
    tab.store(:local, "week", json.encode(week))
    tab.store(:local, "past-weeks", past)
    look_at(tab, title)
    if not tab.is_visible("Crawl out") { open_heading(tab, "Sleep") }
    if tab.count(css(controls, text: label)) == 0 { tab.click("More") }
    tab.click(css(controls, text: label))
    after = saved_week(tab)
    for was in week.headings.flat_map(it => it.activities) {
      if after.activity(was.id) is some(now) { expect now == was }
    }
  }
}

test "a picture of the fort can be saved" {
  tab = open_fort()
  settle(tab)
  choose(tab, "Save a picture")
  expect becomes_true(5s, () => tab.downloads().size == 1)
  expect tab.downloads()[0].name == "blanket-fort.png"
    and tab.downloads()[0].body[1..4] == "PNG".bytes
}
