import test_tabs { css, open_blank_tab }
import ./helpers { enter, listed, open_fort, open_heading, settle }

with test_tabs

test "Undo and Redo go through the changes, and skip any that changed nothing" {
  tab = open_fort()
  expect tab.is_disabled("Undo")
  open_heading(tab, "Sleep")
  enter(tab, "Time for Naps", "2")
  enter(tab, "Time for Naps", "120m")
  enter(tab, "Time for Naps", "500")
  tab.click("Remove Nights")
  expect listed(tab)[0] == "Sleep 5h 30m"
  tab.click("Undo")
  expect listed(tab)[0] == "Sleep 47h 30m"
  tab.press("ctrl+z")
  expect listed(tab)[0] == "Sleep 46h 30m" and tab.is_disabled("Undo")
  tab.press("ctrl+shift+z")
  tab.reload()
  expect listed(tab)[0] == "Sleep 47h 30m"
}

test "two tabs share the week, and neither's Undo erases the other's work" {
  (first, second) = (open_fort(), open_fort())
  open_heading(first, "Sleep")
  open_heading(second, "Work")
  enter(first, "Time for Naps", "11")
  enter(second, "Time for Email", "20")
  enter(second, "Time for Email", "10")
  expect listed(first) == listed(second)
  expect listed(first)[..2] == ["Sleep 56h 30m", "Work 47h"]
  expect first.is_disabled("Undo") and second.is_enabled("Undo")
}

test "a blanket that another tab removes lets out whoever was in it" {
  (first, second) = (open_fort(), open_fort())
  open_heading(first, "Sleep")
  open_heading(second, "Sleep")
  expect first.is_visible("Crawl out")
  second.click("Rename, recolor, move or remove")
  second.click("Remove blanket")
  expect not first.is_visible("Crawl out")
  settle(first)
}

test "a saved week that's damaged gives the sample, and is kept" {
  tab = open_blank_tab()
  tab.set_reduced_motion(true)
  tab.store(:local, "week", `{"headings":7}`)
  tab.visit("/")
  expect tab.is_visible("Your saved week couldn’t be read.")
  open_heading(tab, "Sleep")
  enter(tab, "Time for Naps", "2")
  expect listed(tab)[0] == "Sleep 47h 30m"
  expect tab.stored(:local, "week.unread") == `{"headings":7}`
}

test "when the browser can't save, the page says so" {
  tab = open_fort()
  tab.set_storage_full(true)
  open_heading(tab, "Sleep")
  enter(tab, "Time for Naps", "2")
  expect tab.screen().contains("saved")
}

test "Redo shows the week that it changes" {
  tab = open_fort()
  tab.click("Ideal week")
  open_heading(tab, "Sleep")
  enter(tab, "Time for Naps", "3")
  tab.click("This week")
  tab.click("Undo")
  tab.click("Redo")
  expect tab.texts(css("h2")) == ["Ideal week"] and tab.value("Time for Naps") == "3h"
}

test "Undo doesn't crawl into a blanket that was never opened" {
  tab = open_fort()
  tab.click("start with an empty room")
  enter(tab, "New heading", "Dog")
  tab.click("Undo")
  tab.click("Undo")
  expect listed(tab)[0] == "Sleep 46h 30m" and not tab.is_visible("Crawl out")
}
