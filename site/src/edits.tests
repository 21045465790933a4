import random
import test_tabs { css, role }
import ./helpers { choose, enter, listed, open_fort, open_heading, open_settings, settle }
import ./showing { Tab }

with test_tabs

test "Undo and Redo go through the changes, and skip any that changed nothing" {
  tab = open_fort()
  expect tab.is_disabled("Undo")
  open_heading(tab, "Sleep")
  enter(tab, "Time for Naps", "2")
  enter(tab, "Time for Naps", "120m")
  enter(tab, "Time for Naps", "500")
  tab.click("Remove Nights")
  expect listed(tab)[0] == "Sleep 5h 30m"
  tab.click("Undo")
  expect listed(tab)[0] == "Sleep 47h 30m"
  tab.press("ctrl+z")
  expect listed(tab)[0] == "Sleep 46h 30m" and tab.is_disabled("Undo")
  tab.press("ctrl+shift+z")
  tab.reload()
  expect listed(tab)[0] == "Sleep 47h 30m"
}

test "two tabs share the week, and neither's Undo erases the other's work" {
  (first, second) = (open_fort(), open_fort())
  open_heading(first, "Sleep")
  open_heading(second, "Work")
  enter(first, "Time for Naps", "11")
  enter(second, "Time for Email", "20")
  enter(second, "Time for Email", "10")
  expect listed(first) == listed(second)
  expect listed(first)[..2] == ["Sleep 56h 30m", "Work 47h"]
  expect first.is_disabled("Undo") and second.is_enabled("Undo")
}

test "a blanket that another tab removes lets out whoever was in it" {
  (first, second) = (open_fort(), open_fort())
  open_heading(first, "Sleep")
  open_settings(second, "Sleep")
  expect first.is_visible("Crawl out")
  second.click("Remove blanket")
  expect not first.is_visible("Crawl out")
  settle(first)
}

test "a saved week that's damaged gives the sample, and is kept" {
  tab = open_fort(stored: `{"headings":7}`)
  expect tab.is_visible("Your saved week couldn’t be read.")
  open_heading(tab, "Sleep")
  enter(tab, "Time for Naps", "2")
  expect listed(tab)[0] == "Sleep 47h 30m"
  expect tab.stored(:local, "week.unread") == `{"headings":7}`
}

test "when the browser can't save, the page says so" {
  tab = open_fort()
  tab.set_storage_full(true)
  open_heading(tab, "Sleep")
  enter(tab, "Time for Naps", "2")
  expect tab.screen().contains("saved")
}

test "Redo shows the week that it changes" {
  tab = open_fort()
  tab.click("Ideal week")
  open_heading(tab, "Sleep")
  enter(tab, "Time for Naps", "3")
  tab.click("This week")
  tab.click("Undo")
  tab.click("Redo")
  expect tab.texts(css("h2")) == ["Ideal week"] and tab.value("Time for Naps") == "3h"
}

test "Undo doesn't crawl into a blanket that was never opened" {
  tab = open_fort()
  tab.click("start with an empty room")
  enter(tab, "New heading", "Dog")
  tab.click("Undo")
  tab.click("Undo")
  expect listed(tab)[0] == "Sleep 46h 30m" and not tab.is_visible("Crawl out")
}

// Each change is to a time, so it shows in the week that it was made in and in no other.
test "Undo and Redo always show the week that they change, whichever was on show before" {
  set_time_limit(2m)
  var rng = random.new(0)
  tab = open_fort()
  open_heading(tab, "Sleep")
  var done = List<Text>(), undone = List<Text>()
  for _ in 0..40 {
    shown = Tab.all[rng.below(2)].label
    tab.click(role(:tab, shown))
    roll = rng.below(5)
    if roll < 2 and done.pop() is some(changed) {
      tab.click("Undo")
      expect tab.texts(css("h2")) == [changed]
      undone.push(changed)
    } else if roll < 4 and undone.pop() is some(changed) {
      tab.click("Redo")
      expect tab.texts(css("h2")) == [changed]
      done.push(changed)
    } else {
      tab.click("15 minutes more for Naps")
      done.push(shown)
      undone.clear()
    }
  }
}

test "a blanket that has gone stays closed, whatever comes to have its id" {
  set_time_limit(2m)
  for is_other_tab in [false, true] {
    (first, second) = (open_fort(), open_fort())
    open_heading(first, "Sleep")
    actor = if is_other_tab { second } else { first }
    choose(actor, "Empty the room")
    enter(actor, "New heading", "Dog")
    expect first.is_visible("Crawl out") != is_other_tab
    actor.click("Undo")
    actor.click("Undo")
    expect listed(first)[0] == "Sleep 46h 30m" and not first.is_visible("Crawl out")
    first.close()
    second.close()
  }
}

test "Undo goes back 200 steps, and no further" {
  set_time_limit(5m)
  tab = open_fort()
  open_heading(tab, "Sleep")
  tab.click("Remove Nights")
  for _ in 0..100 {
    for way in ["more", "less"] { tab.click("15 minutes {way} for Naps") }
  }

  for _ in 0..200 { tab.click("Undo") }
  expect tab.is_disabled("Undo")
  expect (listed(tab)[0], listed(tab)[6]) == ("Sleep 4h 30m", "Bare floor 58h 15m")
}
