import random
import test_tabs { css, role }
import ./helpers { enter, listed, open_fort, open_heading }

with test_tabs

test "Undo and Redo go through the changes, and skip any that changed nothing" {
  tab = open_fort()
  expect tab.is_disabled("Undo")
  open_heading(tab, "Sleep")
  enter(tab, "Time for Naps", "2")
  enter(tab, "Time for Naps", "120m")
  enter(tab, "Time for Naps", "500")
  tab.click("Remove Nights")
  expect listed(tab)[0] == "Sleep 5h 30m"
  tab.click("Undo")
  expect listed(tab)[0] == "Sleep 47h 30m"
  tab.press("ctrl+z")
  expect listed(tab)[0] == "Sleep 46h 30m" and tab.is_disabled("Undo")
  tab.press("ctrl+shift+z")
  tab.reload()
  expect listed(tab)[0] == "Sleep 47h 30m"
}

test "Undo goes back 200 steps, and no further" {
  set_time_limit(5m)
  tab = open_fort()
  open_heading(tab, "Sleep")
  tab.click("Remove Nights")
  for _ in 0..100 {
    for way in ["more", "less"] { tab.click("15 minutes {way} for Naps") }
  }

  for _ in 0..200 { tab.click("Undo") }
  expect tab.is_disabled("Undo")
  expect (listed(tab)[0], listed(tab)[6]) == ("Sleep 4h 30m", "Bare floor 58h 15m")
}

test "Redo shows the week that it changes" {
  tab = open_fort()
  tab.click("Ideal week")
  open_heading(tab, "Sleep")
  enter(tab, "Time for Naps", "3")
  tab.click("This week")
  tab.click("Undo")
  tab.click("Redo")
  expect tab.texts(css("h2")) == ["Ideal week"] and tab.value("Time for Naps") == "3h"
}

// Each change is to a time, so it shows in the week that it was made in and in no other.
test "Undo and Redo always show the week that they change, whichever was on show before" {
  set_time_limit(2m)
  var rng = random.new(0)
  tab = open_fort()
  open_heading(tab, "Sleep")
  var done = List<Text>(), undone = List<Text>()
  for _ in 0..40 {
    shown = Tab.all[rng.below(2)].label
    tab.click(role(:tab, shown))
    roll = rng.below(5)
    if roll < 2 and done.pop() is some(changed) {
      tab.click("Undo")
      expect tab.texts(css("h2")) == [changed]
      undone.push(changed)
    } else if roll < 4 and undone.pop() is some(changed) {
      tab.click("Redo")
      expect tab.texts(css("h2")) == [changed]
      done.push(changed)
    } else {
      tab.click("15 minutes more for Naps")
      done.push(shown)
      undone.clear()
    }
  }
}
