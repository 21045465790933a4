import random
import test_tabs { BrowserTab, css, role }
import ./helpers {
  choose, click_at, enter, last_notice, listed, move, open_fort, open_heading, open_settings, phone,
  remove_blanket, settle, tap_at,
}
import ./point { Point }

with test_tabs

pub fn open_every_field() -> BrowserTab {
  tab = open_fort()
  show_every_field(tab)
  tab
}

// The first heading may have been renamed.
pub fn show_every_field(tab: BrowserTab) { open_settings(tab, tab.texts(css(".summary .name"))[0]) }

const saved_fields: List<Text> = [
  ".activity:first-child .quiet",
  ".activity:first-child .time",
  "details input",
]

// Every kind of field that takes a name or a time. This fails if the page gains another.
pub fn text_fields(tab: BrowserTab) -> List<Text> {
  fields = saved_fields + ["#new-activity", ".new-activity .time", "#new-heading"]
  expect tab.count(css("input:not([type=date], .activity + .activity input)")) == fields.size
  fields.map(it => css(it))
}

// A real browser tells the field that it's been left, although it keeps the focus, and `hide`
// doesn't.
fn look_away(tab: BrowserTab) {
  for event in ["change", "blur"] { tab.fire_event(css("input:focus"), event) }
  tab.hide()
}

pub fn glance(tab: BrowserTab) {
  look_away(tab)
  tab.show()
}

fn press_all(tab: BrowserTab, keys: [Str]) {
  for key in keys { tab.press(key) }
}

test "a time that's typed but not entered counts when the person clicks away" {
  tab = open_fort()
  open_heading(tab, "Work")
  tab.type("Time for Email", "1h")
  tab.click("15 minutes more for Email")
  expect tab.value("Time for Email") == "1h 15m"
  tab.type("Time for Email", "2h")
  tab.click("Crawl out")
  expect listed(tab)[1] == "Work 39h"
}

test "a click or a tap that leaves the blanket saves what's typed first" {
  tab = open_fort(screen: phone)
  open_heading(tab, "Sleep")
  settle(tab)
  tab.type("Time for Nights", "45")
  corner = Point { x: tab.bounding_box(css("#room")).width - 20.0, y: 20.0 }
  if each(false, true) { tap_at(tab, corner) } else { click_at(tab, corner) }
  expect listed(tab)[0] == "Sleep 49h 30m" and tab.count(css("#heading-1.open")) == 0
}

test "a time that's typed but not entered outlasts a reload" {
  tab = open_fort()
  open_heading(tab, "Sleep")
  tab.type("Time for Naps", "3")
  tab.reload()
  expect listed(tab)[0] == "Sleep 48h 30m"
}

type Leaving = reload | hide | close

// Each text suits both a name and a time, and is written back the same.
test "what's typed in any kind of field is saved, however the page is left" {
  set_time_limit(3m)
  for i, leaving in Leaving.all {
    for j, field in saved_fields {
      typed = "{i + 1}h {j + 1}m"
      tab = open_every_field()
      tab.type(css(field), typed)
      match leaving {
        :reload => tab.reload()
        :hide => tab.hide()
        :close => tab.close()
      }

      later = open_every_field()
      expect later.value(css(field)) == typed
      later.close()
      if leaving != :close { tab.close() }
    }
  }
}

test "a field that's half typed keeps the focus while the page is hidden" {
  tab = open_fort()
  open_heading(tab, "Sleep")
  tab.type("New activity", "Snoo")
  tab.hide()
  tab.show()
  expect tab.is_focused("New activity") and tab.value("New activity") == "Snoo"
  expect tab.is_disabled("Undo")
}

test "a half-typed time can be finished after a glance at another tab" {
  tab = open_fort()
  open_heading(tab, "Sleep")
  tab.type("Time for Nights", "4")
  glance(tab)
  expect tab.value("Time for Nights") == "4"
  press_all(tab, ["5", "enter"])
  expect tab.value("Time for Nights") == "45h"
  expect (listed(tab)[0], listed(tab)[6]) == ("Sleep 49h 30m", "Bare floor 13h 15m")
  tab.type("Time for Nights", "8h x")
  glance(tab)
  press_all(tab, ["7", "enter"])
  expect tab.value("Time for Nights") == "56h" and last_notice(tab) == ""
  expect (listed(tab)[0], listed(tab)[6]) == ("Sleep 60h 30m", "Bare floor 2h 15m")
}

test "a half-typed name keeps its space, and a time is saved for someone who never comes back" {
  tab = open_fort()
  open_heading(tab, "Sleep")
  tab.type("Name of Naps", "Long ")
  glance(tab)
  press_all(tab, ["n", "a", "p", "enter"])
  expect tab.value("Time for Long nap") == "1h"
  tab.type("Time for Nights", "4")
  look_away(tab)
  tab.close()
  expect listed(open_fort())[0] == "Sleep 8h 30m"
}

// Texts that are saved as they are, tidied or refused, whether as a name or as a time.
const half_typed: List<Text> = ["4", "4h", " 90m ", "8h x", "500", "", " "]

test "in any field, a glance at another tab changes neither the text nor the cursor" {
  set_time_limit(3m)
  var rng = random.new(0)
  tab = open_every_field()
  for field in text_fields(tab) {
    for text in half_typed {
      tab.type(field, text)
      var expected = copy text
      cursor = rng.below(text.size + 1)
      for _ in cursor..text.size { tab.press("left") }
      for n in 0..2 {
        notices = tab.count(css(".toast"))
        glance(tab)
        expect tab.value(field) == expected and tab.is_focused(field)
        expect tab.count(css(".toast")) <= notices
        tab.press("1")
        expected = "{text[..cursor]}{"1".repeat(n + 1)}{text[cursor..]}"
        expect tab.value(field) == expected
      }
    }
  }
}

test "after a glance, typing is finished or refused as ever, and Undo takes back what was saved" {
  tab = open_fort()
  open_heading(tab, "Sleep")
  tab.type("Time for Nights", "4")
  glance(tab)
  press_all(tab, ["2", "h", "shift+enter"])
  expect listed(tab)[0] == "Sleep 46h 30m"
  tab.type("Time for Nights", "8h x")
  glance(tab)
  tab.press("tab")
  expect last_notice(tab).starts_with("“8h x” isn’t") and tab.value("Time for Nights") == "42h"
  tab.type("Time for Nights", "5")
  glance(tab)
  tab.press("escape")
  expect listed(tab)[0] == "Sleep 9h 30m"
  tab.click("Undo")
  expect listed(tab)[0] == "Sleep 46h 30m"
}

test "what a glance at another tab saves is a step of Undo of its own" {
  tab = open_fort()
  open_heading(tab, "Sleep")
  tab.type("Time for Nights", "4")
  glance(tab)
  press_all(tab, ["5", "enter"])
  expect tab.value("Time for Nights") == "45h"
  for earlier in ["4h", "42h"] {
    tab.click("Undo")
    expect tab.value("Time for Nights") == earlier
  }

  expect tab.is_disabled("Undo")
}

test "typing gives way to another tab's change to the same field, and to no other" {
  set_time_limit(3m)
  (tab, second) = (open_every_field(), open_every_field())
  for i, field in saved_fields.map(it => css(it)) {
    for j, other in saved_fields.map(it => css(it)) {
      for k, text in ["4 ", " "] + if i == 1 { ["8h x"] } else { [] } {
        theirs = "{j + 1}h {10 * i + k + 1}m"
        tab.type(field, text)
        look_away(tab)
        enter(second, other, theirs)
        tab.show()
        expect tab.value(field) == if i == j { theirs } else { text }
        tab.press("enter")
        expect tab.value(other) == theirs and tab.value(field) == second.value(field)
      }
    }
  }
}

test "typing in a sample that's never been saved outlasts another tab's putting it away" {
  (tab, second) = (open_fort(), open_fort())
  open_heading(tab, "Sleep")
  tab.type("Time for Nights", "8h x")
  look_away(tab)
  second.click("Put this week away")
  tab.show()
  expect tab.is_focused("Time for Nights") and tab.value("Time for Nights") == "8h x"
}

type Errand =
  | put_away
  | throw_out
  | copy_to_ideal
  | add_heading
  | remove_heading
  | move_in
  | remove_row

fn run_errand(tab: BrowserTab, errand: Errand) {
  match errand {
    :put_away => tab.click("Put this week away")
    :throw_out => {
      run_errand(tab, :put_away)
      tab.click(role(:tab, "Past weeks"))
      tab.click(css(".shelf label:last-child .title"))
      tab.click(css("button", text: "Throw out"))
    }
    :copy_to_ideal => choose(tab, "Make the ideal week match this one")
    :add_heading => enter(tab, "New heading", "Dog")
    :remove_heading => remove_blanket(tab, "Work")
    :move_in => {
      open_heading(tab, "Me")
      move(tab, "Reading", "Sleep")
    }
    :remove_row => {
      open_heading(tab, "Sleep")
      tab.click("Remove Nights")
    }
  }
}

test "typing outlasts any other errand in another tab, and its Undo, whether or not it's saved" {
  set_time_limit(2m)
  (errand, text) = (each(Errand.all), each("8h x", "4"))
  (tab, second) = (open_fort(), open_fort())
  open_heading(tab, "Sleep")
  tab.type("Time for Naps", text)
  look_away(tab)
  run_errand(second, errand)
  second.click("Undo")
  tab.show()
  expect tab.is_focused("Time for Naps") and tab.value("Time for Naps") == text
}
