// Steps that several files of page tests share.
import json
import test_tabs { BrowserTab, becomes_true, css, open_blank_tab, role }
import ./camera { Camera }
import ./point { Point }
import ./week { Week }

pub const settled = "Settled: every area is within 1% of its hours"
pub const shuffling = "Shuffling until every area is within 1% of its hours"

// A touch screen has larger letters and buttons.
pub data Screen {
  width: Int = 1280,
  height: Int = 800,
  pixel_ratio: F64 = 1.0,
  is_touch: Bool = false,
}

pub const phone = Screen { width: 390, is_touch: true }

// Painting is what takes a test's time, so this has few frames, and no animation unless it's asked
// for. `stored` is what the browser has for the week.
pub fn open_fort(
  is_animated: Bool = false,
  screen: Screen = Screen {},
  time_zone: Str? = none,
  stored: Str? = none,
) -> BrowserTab {
  tab = open_blank_tab()
  tab.set_frame_rate(4)
  tab.set_reduced_motion(not is_animated)
  if screen.is_touch { tab.add_touch_screen() }
  tab.resize(screen.width, screen.height, pixel_ratio: screen.pixel_ratio)
  if time_zone is some(zone) { tab.set_time_zone(zone) }
  if stored is some(text) { tab.store(:local, "week", text) }
  tab.visit("/")
  tab
}

// Opens the page with this week saved, and waits for it to settle.
pub fn open_with(week: Week, pixel_ratio: F64 = 1.0) -> BrowserTab {
  tab = open_fort(screen: Screen { pixel_ratio }, stored: json.encode(week))
  settle(tab)
  tab
}

pub fn saved_week(tab: BrowserTab) -> Week { json.decode<Week>(tab.stored(:local, "week") else "") }

pub fn caption(tab: BrowserTab) -> Text { tab.texts(css(".caption")).join("") }
pub fn status(tab: BrowserTab) -> Text { tab.texts(css(".settling")).join("") }

pub fn settle(tab: BrowserTab) { expect becomes_true(8s, () => status(tab) == settled) }

// What the tags in the picture say.
pub fn tags(tab: BrowserTab) -> Text { tab.name_of(css("#room")) }

// The pixel for a place in the room, while all of it is in view. (0, 0) is the floor's far left
// corner, and (1260, 800) is its near right.
pub fn pixel_at(tab: BrowserTab, x: F64, y: F64) -> Point {
  box = tab.bounding_box(css("#room"))
  Camera.whole_room().lens(Point { x: box.width, y: box.height }).to_screen(Point { x, y })
}

pub fn point_at(tab: BrowserTab, pixel: Point) { tab.point_at(css("#room"), pixel.x, pixel.y) }

pub fn click_at(tab: BrowserTab, pixel: Point) {
  point_at(tab, pixel)
  tab.pointer_down()
  tab.pointer_up()
}

pub fn tap_at(tab: BrowserTab, pixel: Point) {
  tab.finger_down(css("#room"), pixel.x, pixel.y)
  tab.finger_up()
}

pub fn click_floor(tab: BrowserTab, x: F64, y: F64) { click_at(tab, pixel_at(tab, x, y)) }

// This leaves the button down, so the test says how the drag ends.
pub fn drag(tab: BrowserTab, from: Point, to: Point) {
  point_at(tab, from)
  tab.pointer_down()
  point_at(tab, to)
}

// The same between two places in the room, once that has settled.
pub fn drag_floor(tab: BrowserTab, from: (F64, F64), to: (F64, F64)) {
  settle(tab)
  drag(tab, pixel_at(tab, from.0, from.1), pixel_at(tab, to.0, to.1))
}

// Each heading's name and hours in the list, and then the bare floor's.
pub fn listed(tab: BrowserTab) -> List<Text> {
  hours = tab.texts(css(".summary .hours"))
  names = tab.texts(css(".summary .name"))
  List.filled_by(names.size, i => "{names[i]} {hours[i]}")
}

// The activities of the heading at this place in the list, counting from 0.
pub fn under(tab: BrowserTab, place: Int) -> Text {
  tab.texts(css(".heading .summary small"))[place]
}

pub fn open_heading(tab: BrowserTab, name: Str) { tab.click(css(".summary .name", text: name)) }

pub fn enter(tab: BrowserTab, field: Str, text: Str) {
  tab.type(field, text)
  tab.press("enter")
}

pub fn set_nights(tab: BrowserTab, time: Str) {
  if not tab.is_visible("Time for Nights") { open_heading(tab, "Sleep") }
  enter(tab, "Time for Nights", time)
}

// A heading has to be open.
pub fn add_activity(tab: BrowserTab, name: Str, time: Str) {
  tab.type("New activity", name)
  enter(tab, "Its time", time)
}

pub fn open_settings(tab: BrowserTab, heading: Str) {
  open_heading(tab, heading)
  tab.click("Rename, recolor, move or remove")
}

pub fn remove_blanket(tab: BrowserTab, heading: Str) {
  open_settings(tab, heading)
  tab.click("Remove blanket")
}

pub fn choose(tab: BrowserTab, item: Str) {
  tab.click("More")
  tab.click(item)
}

pub fn move(tab: BrowserTab, activity: Str, heading: Str) {
  tab.click("Move {activity} to another heading")
  tab.click(role(:menuitem, heading))
}

// The newest toast's words, without its close button.
pub fn last_notice(tab: BrowserTab) -> Text {
  (tab.texts(css(".toast")).first() else "").replace(" ×", "")
}
