// Steps that several files of page tests share.
import clock { FakeClock }
import json
import test_tabs { BrowserTab, becomes_true, css, open_blank_tab, role }
import ./camera { Camera }
import ./point { Point }
import ./week { Week }

pub const settled = "Settled: every area is within 1% of its hours"
pub const shuffling = "Shuffling until every area is within 1% of its hours"

// Painting is what takes a test's time, so this has few frames, and no animation unless it's asked
// for.
pub fn open_fort(is_animated: Bool = false) -> BrowserTab {
  tab = open_blank_tab()
  tab.set_frame_rate(4)
  tab.set_reduced_motion(not is_animated)
  tab.visit("/")
  tab
}

// Opens the page with this week saved, and waits for it to settle.
pub fn open_with(week: Week, pixel_ratio: F64 = 1.0) -> BrowserTab {
  tab = open_blank_tab()
  tab.set_frame_rate(4)
  tab.set_reduced_motion(true)
  tab.resize(1280, 800, pixel_ratio: pixel_ratio)
  tab.store(:local, "week", json.encode(week))
  tab.visit("/")
  settle(tab)
  tab
}

pub fn status(tab: BrowserTab) -> Text { tab.texts(css(".settling")).join("") }

pub fn settle(tab: BrowserTab) { expect becomes_true(8s, () => status(tab) == settled) }

// What the tags in the picture say.
pub fn tags(tab: BrowserTab) -> Text { tab.name_of(css("#room")) }

// Points at a place in the room, while all of it is in view. (0, 0) is the floor's far left corner,
// and (1260, 800) is its near right.
pub fn point_at_floor(tab: BrowserTab, x: F64, y: F64) {
  pixel = pixel_at(tab, x, y)
  tab.point_at(css("#room"), pixel.x, pixel.y)
}

pub fn click_floor(tab: BrowserTab, x: F64, y: F64) {
  point_at_floor(tab, x, y)
  tab.pointer_down()
  tab.pointer_up()
}

pub fn pixel_at(tab: BrowserTab, x: F64, y: F64) -> Point {
  box = tab.bounding_box(css("#room"))
  Camera.whole_room().lens(Point { x: box.width, y: box.height }).to_screen(Point { x, y })
}

// Each heading's name and hours in the list, and then the bare floor's.
pub fn listed(tab: BrowserTab) -> List<Text> {
  hours = tab.texts(css(".summary .hours"))
  names = tab.texts(css(".summary .name"))
  List.filled_by(names.size, i => "{names[i]} {hours[i]}")
}

pub fn open_heading(tab: BrowserTab, name: Str) { tab.click(css(".summary .name", text: name)) }

pub fn enter(tab: BrowserTab, field: Str, text: Str) {
  tab.type(field, text)
  tab.press("enter")
}

pub fn choose(tab: BrowserTab, item: Str) {
  tab.click("More")
  tab.click(item)
}

pub fn move(tab: BrowserTab, activity: Str, heading: Str) {
  tab.click("Move {activity} to another heading")
  tab.click(role(:menuitem, heading))
}

// The newest toast's words, without its close button.
pub fn last_notice(tab: BrowserTab) -> Text {
  (tab.texts(css(".toast")).first() else "").replace(" ×", "")
}

// Noon in Greenwich on Saturday 9 January 2027.
pub fn on_saturday() -> FakeClock { FakeClock { ms: 1_799_496_000_000 } }

pub const date_field = "A date in the week to put away"

pub fn put_away(tab: BrowserTab, date: Str) {
  tab.type(date_field, date)
  tab.click("Put this week away")
}
