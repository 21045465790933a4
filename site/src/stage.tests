import test_tabs { BrowserTab, css, role, wait }
import ./helpers {
  click_at, click_floor, drag_floor, open_fort, pixel_at, point_at, saved_week, settle, tags,
}
import ./sample { sample_week }
import ./week { Home }

with test_tabs

const whole_room =
  "The living room: Bare floor 16h 15m, Sleep 46h 30m, Work 44h 30m, Kids 22h 30m, "
    + "Chores 21h 30m, Play 6h 30m, Me 10h 15m"

test "clicking a blanket crawls inside, and there are three ways out" {
  tab = open_fort()
  settle(tab)
  expect tags(tab) == whole_room
  click_floor(tab, 1100.0, 200.0)
  expect tags(tab) == "Inside Work: Actual work 20h, Meetings 12h, Email 7h 30m, Commute 5h"
  tab.click("Crawl out")
  expect tags(tab) == whole_room

  wait(2s)
  click_floor(tab, 100.0, 200.0)
  expect tags(tab) == "Inside Sleep: Nights 42h, Lying awake 3h 30m, Naps 1h"
  tab.press("escape")
  expect tags(tab) == whole_room

  wait(2s)
  click_floor(tab, 100.0, 200.0)
  wait(2s)
  click_at(tab, Point { x: 5.0, y: 300.0 })
  expect tags(tab) == whole_room
}

test "there's no crawling into the bare floor or the sofa" {
  tab = open_fort()
  settle(tab)
  click_floor(tab, 560.0, 760.0)
  click_floor(tab, 600.0, -60.0)
  expect tags(tab) == whole_room and not tab.is_visible("Crawl out")
}

// Crawls in to find out whose blanket is at a place, and out again.
fn heading_at(tab: BrowserTab, x: F64, y: F64) -> Text {
  wait(500ms)
  click_floor(tab, x, y)
  name = tab.texts(css(".open .name")).join("")
  tab.press("escape")
  wait(500ms)
  name
}

fn drag_chores_to_far_left(tab: BrowserTab) {
  drag_floor(tab, (1100.0, 700.0), (600.0, 400.0))
  wait(500ms)
  point_at(tab, pixel_at(tab, 40.0, 40.0))
  wait(500ms)
}

test "a dragged blanket stays where it's dropped, with the same hours, until that's undone" {
  tab = open_fort()
  drag_chores_to_far_left(tab)
  tab.pointer_up()
  settle(tab)
  expect tags(tab) == whole_room
  expect heading_at(tab, 60.0, 60.0) == "Chores"
  tab.click("Undo")
  expect heading_at(tab, 60.0, 60.0) == "Sleep"
  tab.click("Redo")
  tab.reload()
  expect heading_at(tab, 60.0, 60.0) == "Chores"
}

test "Me lands on the middle of Sleep, in one step of Undo" {
  tab = open_fort()
  drag_floor(tab, (166.0, 710.0), (227.0, 317.0))
  tab.pointer_up()
  settle(tab)
  expect heading_at(tab, 227.0, 317.0) == "Me" and tags(tab) == whole_room
  tab.click("Undo")
  expect heading_at(tab, 227.0, 317.0) == "Sleep"
  expect saved_week(tab) == sample_week() and tab.is_disabled("Undo")
  tab.click("Redo")
  tab.reload()
  expect heading_at(tab, 227.0, 317.0) == "Me"
}

test "in either week, the page says that it's settled only once the blanket has got there" {
  set_time_limit(2m)
  tab = open_fort(is_animated: true)
  tab.click(role(:tab, each("This week", "Ideal week")))
  drag_floor(tab, (166.0, 740.0), (1012.0, 275.0))
  tab.pointer_up()
  settle(tab)
  click_floor(tab, 1012.0, 275.0)
  expect tags(tab).starts_with("Inside Me")
}

test "Escape puts every blanket back, with nothing to undo" {
  set_time_limit(2m)
  tab = open_fort()
  drag_floor(tab, (1012.0, 667.0), (1012.0, 275.0))
  wait(500ms)
  tab.press("escape")
  tab.pointer_up()
  for (name, x, y) in [
    ("Sleep", 227.0, 317.0), ("Work", 1012.0, 275.0), ("Kids", 600.0, 190.0),
    ("Chores", 1012.0, 667.0), ("Play", 620.0, 495.0), ("Me", 166.0, 710.0),
  ] {
    expect heading_at(tab, x, y) == name
  }

  expect tab.is_disabled("Undo")
}

test "Escape calls off a drag" {
  tab = open_fort()
  drag_chores_to_far_left(tab)
  tab.press("escape")
  tab.pointer_up()
  expect tags(tab) == whole_room and tab.is_disabled("Undo")
  expect heading_at(tab, 1100.0, 700.0) == "Chores"
}

test "an interrupted touch moves nothing, and a second finger is ignored" {
  tab = open_fort()
  settle(tab)
  (chores, sleep) = (pixel_at(tab, 1100.0, 700.0), pixel_at(tab, 200.0, 300.0))
  tab.finger_down(css("#room"), chores.x, chores.y)
  tab.finger_move(css("#room"), sleep.x, chores.y)
  expect tab.count(css(".dragging")) == 1
  tab.finger_down(css("#room"), sleep.x, sleep.y, finger: 2)
  tab.finger_up(finger: 2)
  expect tags(tab) == whole_room
  tab.cancel_touch()
  expect tab.count(css(".dragging")) == 0 and tab.is_disabled("Undo")
}

// Whose blankets are by the left wall, and just right of the middle.
fn arrangement(tab: BrowserTab) -> List<Text> {
  settle(tab)
  [heading_at(tab, 60.0, 300.0), heading_at(tab, 740.0, 480.0)]
}

test "the room is as it was left when the page is opened again" {
  tab = open_fort()
  drag_floor(tab, (200.0, 300.0), (630.0, 400.0))
  tab.pointer_up()
  wait(500ms)
  left = arrangement(tab)
  tab.reload()
  expect arrangement(tab) == left
}

// Presses a button in an open heading's settings, with only the keyboard.
fn move_by_keys(tab: BrowserTab, heading: Str, ways: [Str], presses: Int) {
  tab.press_in(css("button.summary", showing: heading), "enter")
  tab.press_in(css(".blanket-settings summary"), "enter")
  for way in ways {
    tab.focus(way)
    for _ in 0..presses { tab.press("enter") }
  }

  tab.press("escape")
  settle(tab)
}

test "the keyboard can move a blanket, as a drag does" {
  tab = open_fort()
  move_by_keys(tab, "Chores", ["Move left", "Move up"], 8)
  expect heading_at(tab, 60.0, 60.0) == "Chores" and tags(tab) == whole_room
}

test "the keyboard can take a blanket to each corner that a drag can, and changes nothing else" {
  set_time_limit(2m)
  chores = sample_week().headings[3].id
  tab = open_fort()
  for (ways, home) in [
    (["Move left", "Move up"], Home { across: 0, down: 0 }),
    (["Move right", "Move up"], Home { across: 100, down: 0 }),
    (["Move right", "Move down"], Home { across: 100, down: 100 }),
    (["Move left", "Move down"], Home { across: 0, down: 100 }),
  ] {
    move_by_keys(tab, "Chores", ways, 10)
    var expected = sample_week()
    expected.set_home(chores, home)
    expect saved_week(tab) == expected
  }
}
