import test_tabs { css, wait }
import ./helpers {
  Screen, add_activity, enter, listed, open_fort, open_heading, phone, pixel_at, settle, shuffling,
  status, tags, tap_at,
}
import ./past_helpers { on_saturday }

with test_tabs

test "the README's example runs as it's shown" with Clock = on_saturday() {
  tab = open_fort()
  tab.click("start with an empty room")
  for (heading, activity, time) in [("Sleep", "Nights", "7 x 7h"), ("Work", "Desk", "5 x 9h")] {
    enter(tab, "New heading", heading)
    add_activity(tab, activity, time)
  }

  expect listed(tab) == ["Sleep 49h", "Work 45h", "Bare floor 74h"]
  tab.click("Ideal week")
  tab.click("Start from this week’s hours")
  enter(tab, "Time for Desk", "40")
  open_heading(tab, "Sleep")
  enter(tab, "Time for Nights", "7 x 8h")
  tab.click("Crawl out")
  expect listed(tab) == ["Sleep 56h", "Work 40h", "Bare floor 72h"]
  expect tab.texts(css(".caption"))
    == ["Sleep (+7h) swallowed the floor. Work (−5h) gave some back."]
  tab.click("This week")
  tab.click("Put this week away")
  tab.click("Past weeks")
  expect tab.texts(css(".shelf label"))
    == ["The usual week 7h from the ideal", "Week of 4 Jan 2027 7h from the ideal"]
}

test "the blankets spread out before they're called settled" {
  tab = open_fort(is_animated: true)
  wait(750ms)
  expect status(tab) == shuffling
  settle(tab)
}

test "switching to the ideal week unsettles the room at once, and shows who swallowed the floor" {
  tab = open_fort(is_animated: true)
  settle(tab)
  expect tab.count(css(".gain")) == 0
  tab.click("Ideal week")
  expect status(tab) == shuffling
  expect listed(tab) == [
    "Sleep 55h 30m", "Work 35h", "Kids 23h", "Chores 12h 30m", "Play 16h 30m", "Me 13h 30m",
    "Bare floor 12h",
  ]
  expect tab.texts(css(".gain")) == ["+9h", "−9h 30m", "+30m", "−9h", "+10h", "+3h 15m", "−4h 15m"]
  expect tab.texts(css(".gain.grown")) == ["+9h", "+30m", "+10h", "+3h 15m"]
  expect tab.has_text(
    css(".caption"),
    "Play (+10h), Sleep (+9h), Me (+3h 15m) and Kids (+30m) swallowed",
  )
  settle(tab)
  expect tags(tab).starts_with("The living room: Bare floor 12h (−4h 15m), Sleep 55h 30m (+9h), ")
}

test "switching back and forth in the middle of a slide still settles" {
  tab = open_fort(is_animated: true)
  for label in ["Ideal week", "This week", "Ideal week", "This week"] {
    wait(300ms)
    tab.click(label)
  }

  settle(tab)
}

test "a time belongs to the week that it was typed in, which is where Undo returns" {
  tab = open_fort()
  open_heading(tab, "Sleep")
  tab.type("Time for Naps", "3")
  tab.click("Ideal week")
  expect tab.value("Time for Naps") == "2h"
  expect tab.texts(css(".was")) == ["This week: 42h", "This week: 3h 30m", "This week: 3h"]
  enter(tab, "Time for Naps", "5")
  tab.click("This week")
  expect tab.value("Time for Naps") == "3h"
  tab.click("Undo")
  expect tab.texts(css("h2")) == ["Ideal week"] and tab.value("Time for Naps") == "2h"
}

test "a heading that has no time in the ideal week is folded away there" {
  tab = open_fort()
  enter(tab, "New heading", "Taxes")
  add_activity(tab, "Forms", "3")
  expect tab.is_visible("Each patch is an activity. Click one to change its time.")
  tab.click("Ideal week")
  settle(tab)
  expect tab.is_visible("This blanket is folded away until one of its activities has some time.")
  expect tags(tab) == "Inside Taxes"
}

test "on a phone the page fits, and a tap crawls in without pressing what scrolls under it" {
  tab = open_fort(screen: Screen { ..phone, width: 360, height: 740 })
  settle(tab)
  tap_at(tab, pixel_at(tab, 1100.0, 760.0))
  wait(500ms)
  expect tags(tab).starts_with("Inside Chores") and tab.is_disabled("Undo")
  expect not tab.overflows_horizontally(css("html"))

  // The room stays in sight, and the heading isn't hidden behind it.
  (room, heading) = (tab.bounding_box(css("#room")), tab.bounding_box(css(".open")))
  expect room.y >= 0.0 and not room.overlaps(heading)
}

test "pressing things at random never breaks the page, and it always settles again" {
  set_time_limit(3m)
  tab = open_fort()
  open_heading(tab, "Kids")
  tab.run_random_steps(120)
  settle(tab)
}

test "the steppers and the form change only the ideal week while that's on show" {
  tab = open_fort()
  tab.click("Ideal week")
  open_heading(tab, "Sleep")
  tab.click("15 minutes more for Naps")
  add_activity(tab, "Lie-ins", "2")
  expect listed(tab)[0] == "Sleep 57h 45m"
  tab.click("This week")
  expect listed(tab)[0] == "Sleep 46h 30m" and tab.value("Time for Lie-ins") == "0h"
}

test "from inside, the ideal week's caption names the patches that changed, even dropped ones" {
  tab = open_fort()
  tab.click("Ideal week")
  open_heading(tab, "Work")
  enter(tab, "Time for Email", "0")
  expect tab.texts(css(".caption")) == [
    "Actual work (+4h) gained time. Email (−7h 30m), Meetings (−7h) and Commute (−2h) lost some.",
  ]

  for name in ["Actual work", "Meetings", "Commute"] { enter(tab, "Time for {name}", "0") }
  expect tab.texts(css(".caption")) == [
    "This blanket is folded away until one of its activities has some time. "
      + "Actual work (−20h), Meetings (−12h), Email (−7h 30m) and Commute (−5h) lost time.",
  ]
}
