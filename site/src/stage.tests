import test_tabs { css, wait }
import ./helpers { click_floor, open_fort, settle, tags }

with test_tabs

const whole_room =
  "The living room: Bare floor 16h 15m, Sleep 46h 30m, Work 44h 30m, Kids 22h 30m, "
    + "Chores 21h 30m, Play 6h 30m, Me 10h 15m"

test "clicking a blanket crawls inside, and there are three ways out" {
  tab = open_fort()
  settle(tab)
  expect tags(tab) == whole_room
  click_floor(tab, 1100.0, 200.0)
  expect tags(tab) == "Inside Work: Actual work 20h, Meetings 12h, Email 7h 30m, Commute 5h"
  tab.click("Crawl out")
  expect tags(tab) == whole_room

  wait(2s)
  click_floor(tab, 100.0, 200.0)
  expect tags(tab) == "Inside Sleep: Nights 42h, Lying awake 3h 30m, Naps 1h"
  tab.press("escape")
  expect tags(tab) == whole_room

  wait(2s)
  click_floor(tab, 100.0, 200.0)
  wait(2s)
  tab.point_at(css("#room"), 5.0, 300.0)
  tab.pointer_down()
  tab.pointer_up()
  expect tags(tab) == whole_room
}

test "there's no crawling into the bare floor or the sofa" {
  tab = open_fort()
  settle(tab)
  click_floor(tab, 560.0, 760.0)
  click_floor(tab, 600.0, -60.0)
  expect tags(tab) == whole_room and not tab.is_visible("Crawl out")
}
