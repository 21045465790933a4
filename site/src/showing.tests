import test_tabs
import ./helpers { choose, enter, listed, open_fort, open_heading, open_settings, settle }

with test_tabs

test "a blanket that another tab removes lets out whoever was in it" {
  (first, second) = (open_fort(), open_fort())
  open_heading(first, "Sleep")
  open_settings(second, "Sleep")
  expect first.is_visible("Crawl out")
  second.click("Remove blanket")
  expect not first.is_visible("Crawl out")
  settle(first)
}

test "Undo doesn't crawl into a blanket that was never opened" {
  tab = open_fort()
  tab.click("start with an empty room")
  enter(tab, "New heading", "Dog")
  tab.click("Undo")
  tab.click("Undo")
  expect listed(tab)[0] == "Sleep 46h 30m" and not tab.is_visible("Crawl out")
}

test "a blanket that has gone stays closed, whatever comes to have its id" {
  set_time_limit(2m)
  for is_other_tab in [false, true] {
    (first, second) = (open_fort(), open_fort())
    open_heading(first, "Sleep")
    actor = if is_other_tab { second } else { first }
    choose(actor, "Empty the room")
    enter(actor, "New heading", "Dog")
    expect first.is_visible("Crawl out") != is_other_tab
    actor.click("Undo")
    actor.click("Undo")
    expect listed(first)[0] == "Sleep 46h 30m" and not first.is_visible("Crawl out")
    first.close()
    second.close()
  }
}
