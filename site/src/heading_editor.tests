import test_tabs { css }
import ./helpers {
  add_activity, click_floor, enter, last_notice, listed, open_fort, open_heading, settle, tags,
}

with test_tabs

test "a new time changes the heading, the floor and the patch, and is saved" {
  tab = open_fort()
  open_heading(tab, "Work")
  enter(tab, "Time for Email", "47m x 5")
  expect tab.value("Time for Email") == "3h 55m"
  expect listed(tab)[1] == "Work 40h 55m" and listed(tab)[6] == "Bare floor 19h 50m"
  expect tab.texts(css(".covered")) == ["148h 10m of 168h under blankets"]
  settle(tab)
  expect tags(tab) == "Inside Work: Actual work 20h, Meetings 12h, Email 3h 55m, Commute 5h"
  tab.reload()
  expect listed(tab)[1] == "Work 40h 55m"
}

test "a daily habit can be typed with its number of times first" {
  tab = open_fort()
  open_heading(tab, "Sleep")
  enter(tab, "Time for Nights", "7 x 8h")
  expect tab.value("Time for Nights") == "56h"
  enter(tab, "Time for Nights", "8h x 7h")
  expect last_notice(tab).contains("isn’t a length of time")
    and tab.value("Time for Nights") == "56h"
  open_heading(tab, "Work")
  enter(tab, "Time for Commute", "5 x 45m")
  expect tab.value("Time for Commute") == "3h 45m"
}

test "a time that can't be read or doesn't fit is explained, and the field goes back" {
  tab = open_fort()
  open_heading(tab, "Work")
  enter(tab, "Time for Email", "ages")
  expect last_notice(tab) == "“ages” isn’t a length of time. Try 1h 30m, 45m or 8h x 7."
  expect tab.value("Time for Email") == "7h 30m"
  enter(tab, "Time for Email", "23h 46m")
  expect last_notice(tab) == "A week has only 168 hours, so there’s room for 23h 45m at most."
  expect tab.value("Time for Email") == "7h 30m"
  enter(tab, "Time for Email", "9h x 999999999999999999")
  expect last_notice(tab).starts_with("“9h x 999999999999999999” isn’t a length of time.")
  enter(tab, "Time for Email", "9999999999999999")
  expect last_notice(tab) == "A week has only 168 hours, so there’s room for 23h 45m at most."
  enter(tab, "Time for Email", "7.5")
  expect tab.value("Time for Email") == "7h 30m" and listed(tab)[1] == "Work 44h 30m"
}

test "an empty time means none, and isn't a mistake" {
  tab = open_fort()
  open_heading(tab, "Sleep")
  enter(tab, "Time for Naps", "")
  expect tab.value("Time for Naps") == "0h" and last_notice(tab) == ""
  expect (listed(tab)[0], listed(tab)[6]) == ("Sleep 45h 30m", "Bare floor 17h 15m")
}

test "the steppers stop at no time, and at the last of the floor" {
  tab = open_fort()
  open_heading(tab, "Work")
  enter(tab, "Time for Email", "20m")
  tab.click("15 minutes less for Email")
  expect tab.value("Time for Email") == "5m"
  tab.click("15 minutes less for Email")
  expect tab.value("Time for Email") == "0h"

  enter(tab, "Time for Email", "23h 25m")
  tab.click("15 minutes more for Email")
  expect tab.value("Time for Email") == "23h 40m"
  tab.click("15 minutes more for Email")
  expect tab.value("Time for Email") == "23h 45m" and listed(tab)[6] == "Bare floor 0h"
  tab.click("15 minutes more for Email")
  expect last_notice(tab).starts_with("There’s no bare floor left.")
  settle(tab)
}

test "an activity is sewn on, renamed and removed" {
  tab = open_fort()
  open_heading(tab, "Sleep")
  expect tab.is_disabled("Sew on")
  add_activity(tab, " Snoozing ", "9m x 7")
  expect listed(tab)[0] == "Sleep 47h 33m"
  expect tab.is_focused("New activity") and tab.value("Its time") == ""

  enter(tab, "Name of Snoozing", "  ")
  expect last_notice(tab) == "That needs a name." and tab.value("Name of Snoozing") == "Snoozing"
  enter(tab, "Name of Snoozing", "Dozing")
  tab.click("Remove Lying awake")
  settle(tab)
  expect tags(tab) == "Inside Sleep: Nights 42h, Naps 1h, Dozing 1h 3m"
}

test "an activity that doesn't fit isn't half added, and stays in the form" {
  tab = open_fort()
  open_heading(tab, "Sleep")
  add_activity(tab, "Hibernating", "17")
  expect last_notice(tab) == "A week has only 168 hours, so there’s room for 16h 15m at most."
  expect tab.count(css(".activity")) == 3 and tab.value("New activity") == "Hibernating"
  tab.click("Sew on")
  tab.click("15 minutes more for Naps")
  expect tab.count(css(".activity")) == 3
}

test "clicking a patch goes to its time" {
  tab = open_fort()
  settle(tab)
  click_floor(tab, 200.0, 300.0)
  settle(tab)
  tab.click(css("#room"))
  expect tab.is_focused("Time for Nights")
}
