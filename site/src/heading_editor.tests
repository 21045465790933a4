import json
import random
import test_tabs { BrowserTab, css, role, wait }
import ./helpers {
  Screen, add_activity, choose, click_at, click_floor, enter, last_notice, listed, move, open_fort,
  open_heading, open_settings, open_with, phone, remove_blanket, settle, shuffling, status, tags,
  tap_at,
}
import ./point { Point }
import ./sample { sample_week }

with test_tabs

test "a new time changes the heading, the floor and the patch, and is saved" {
  tab = open_fort()
  open_heading(tab, "Work")
  enter(tab, "Time for Email", "47m x 5")
  expect tab.value("Time for Email") == "3h 55m"
  expect listed(tab)[1] == "Work 40h 55m" and listed(tab)[6] == "Bare floor 19h 50m"
  expect tab.texts(css(".covered")) == ["148h 10m of 168h under blankets"]
  settle(tab)
  expect tags(tab) == "Inside Work: Actual work 20h, Meetings 12h, Email 3h 55m, Commute 5h"
  tab.reload()
  expect listed(tab)[1] == "Work 40h 55m"
}

test "a time that can't be read or doesn't fit is explained, and the field goes back" {
  tab = open_fort()
  open_heading(tab, "Work")
  enter(tab, "Time for Email", "ages")
  expect last_notice(tab) == "“ages” isn’t a length of time. Try 1h 30m, 45m or 8h x 7."
  expect tab.value("Time for Email") == "7h 30m"
  enter(tab, "Time for Email", "23h 46m")
  expect last_notice(tab) == "A week has only 168 hours, so there’s room for 23h 45m at most."
  expect tab.value("Time for Email") == "7h 30m"
  enter(tab, "Time for Email", "9h x 999999999999999999")
  expect last_notice(tab).starts_with("“9h x 999999999999999999” isn’t a length of time.")
  enter(tab, "Time for Email", "9999999999999999")
  expect last_notice(tab) == "A week has only 168 hours, so there’s room for 23h 45m at most."
  enter(tab, "Time for Email", "7.5")
  expect tab.value("Time for Email") == "7h 30m" and listed(tab)[1] == "Work 44h 30m"
}

test "an empty time means none, and isn't a mistake" {
  tab = open_fort()
  open_heading(tab, "Sleep")
  enter(tab, "Time for Naps", "")
  expect tab.value("Time for Naps") == "0h" and last_notice(tab) == ""
  expect (listed(tab)[0], listed(tab)[6]) == ("Sleep 45h 30m", "Bare floor 17h 15m")
}

test "the steppers stop at no time, and at the last of the floor" {
  tab = open_fort()
  open_heading(tab, "Work")
  enter(tab, "Time for Email", "20m")
  tab.click("15 minutes less for Email")
  expect tab.value("Time for Email") == "5m"
  tab.click("15 minutes less for Email")
  expect tab.value("Time for Email") == "0h"

  enter(tab, "Time for Email", "23h 25m")
  tab.click("15 minutes more for Email")
  expect tab.value("Time for Email") == "23h 40m"
  tab.click("15 minutes more for Email")
  expect tab.value("Time for Email") == "23h 45m" and listed(tab)[6] == "Bare floor 0h"
  tab.click("15 minutes more for Email")
  expect last_notice(tab).starts_with("There’s no bare floor left.")
  settle(tab)
}

test "a time that's typed but not entered counts when the person clicks away" {
  tab = open_fort()
  open_heading(tab, "Work")
  tab.type("Time for Email", "1h")
  tab.click("15 minutes more for Email")
  expect tab.value("Time for Email") == "1h 15m"
  tab.type("Time for Email", "2h")
  tab.click("Crawl out")
  expect listed(tab)[1] == "Work 39h"
}

test "an activity is sewn on, renamed and removed" {
  tab = open_fort()
  open_heading(tab, "Sleep")
  expect tab.is_disabled("Sew on")
  add_activity(tab, " Snoozing ", "9m x 7")
  expect listed(tab)[0] == "Sleep 47h 33m"
  expect tab.is_focused("New activity") and tab.value("Its time") == ""

  enter(tab, "Name of Snoozing", "  ")
  expect last_notice(tab) == "That needs a name." and tab.value("Name of Snoozing") == "Snoozing"
  enter(tab, "Name of Snoozing", "Dozing")
  tab.click("Remove Lying awake")
  settle(tab)
  expect tags(tab) == "Inside Sleep: Nights 42h, Naps 1h, Dozing 1h 3m"
}

test "an activity that doesn't fit isn't half added, and stays in the form" {
  tab = open_fort()
  open_heading(tab, "Sleep")
  add_activity(tab, "Hibernating", "17")
  expect last_notice(tab) == "A week has only 168 hours, so there’s room for 16h 15m at most."
  expect tab.count(css(".activity")) == 3 and tab.value("New activity") == "Hibernating"
  tab.click("Sew on")
  tab.click("15 minutes more for Naps")
  expect tab.count(css(".activity")) == 3
}

test "clicking a patch goes to its time" {
  tab = open_fort()
  settle(tab)
  click_floor(tab, 200.0, 300.0)
  settle(tab)
  tab.click(css("#room"))
  expect tab.is_focused("Time for Nights")
}

test "a time that's typed but not entered outlasts a reload" {
  tab = open_fort()
  open_heading(tab, "Sleep")
  tab.type("Time for Naps", "3")
  tab.reload()
  expect listed(tab)[0] == "Sleep 48h 30m"
}

type Leaving = reload | hide | close

// Each text suits both a name and a time, and is written back the same.
test "what's typed in any kind of field is saved, however the page is left" {
  set_time_limit(3m)
  for i, leaving in Leaving.all {
    for j, field in saved_fields {
      typed = "{i + 1}h {j + 1}m"
      tab = open_every_field()
      tab.type(css(field), typed)
      match leaving {
        :reload => tab.reload()
        :hide => tab.hide()
        :close => tab.close()
      }

      later = open_every_field()
      expect later.value(css(field)) == typed
      later.close()
      if leaving != :close { tab.close() }
    }
  }
}

fn open_every_field() -> BrowserTab {
  tab = open_fort()
  show_every_field(tab)
  tab
}

// The first heading may have been renamed.
fn show_every_field(tab: BrowserTab) { open_settings(tab, tab.texts(css(".summary .name"))[0]) }

test "a field that's half typed keeps the focus while the page is hidden" {
  tab = open_fort()
  open_heading(tab, "Sleep")
  tab.type("New activity", "Snoo")
  tab.hide()
  tab.show()
  expect tab.is_focused("New activity") and tab.value("New activity") == "Snoo"
  expect tab.is_disabled("Undo")
}

// A real browser tells the field that it's been left, although it keeps the focus, and `hide`
// doesn't.
fn look_away(tab: BrowserTab) {
  for event in ["change", "blur"] { tab.fire_event(css("input:focus"), event) }
  tab.hide()
}

fn glance(tab: BrowserTab) {
  look_away(tab)
  tab.show()
}

fn press_all(tab: BrowserTab, keys: [Str]) {
  for key in keys { tab.press(key) }
}

test "a half-typed time can be finished after a glance at another tab" {
  tab = open_fort()
  open_heading(tab, "Sleep")
  tab.type("Time for Nights", "4")
  glance(tab)
  expect tab.value("Time for Nights") == "4"
  press_all(tab, ["5", "enter"])
  expect tab.value("Time for Nights") == "45h"
  expect (listed(tab)[0], listed(tab)[6]) == ("Sleep 49h 30m", "Bare floor 13h 15m")
  tab.type("Time for Nights", "8h x")
  glance(tab)
  press_all(tab, ["7", "enter"])
  expect tab.value("Time for Nights") == "56h" and last_notice(tab) == ""
  expect (listed(tab)[0], listed(tab)[6]) == ("Sleep 60h 30m", "Bare floor 2h 15m")
}

test "a half-typed name keeps its space, and a time is saved for someone who never comes back" {
  tab = open_fort()
  open_heading(tab, "Sleep")
  tab.type("Name of Naps", "Long ")
  glance(tab)
  press_all(tab, ["n", "a", "p", "enter"])
  expect tab.value("Time for Long nap") == "1h"
  tab.type("Time for Nights", "4")
  look_away(tab)
  tab.close()
  expect listed(open_fort())[0] == "Sleep 8h 30m"
}

const saved_fields: List<Text> = [
  ".activity:first-child .quiet",
  ".activity:first-child .time",
  "details input",
]

// Every kind of field that takes a name or a time. This fails if the page gains another.
fn text_fields(tab: BrowserTab) -> List<Text> {
  fields = saved_fields + ["#new-activity", ".new-activity .time", "#new-heading"]
  expect tab.count(css("input:not([type=date], .activity + .activity input)")) == fields.size
  fields.map(it => css(it))
}

// Texts that are saved as they are, tidied or refused, whether as a name or as a time.
const half_typed: List<Text> = ["4", "4h", " 90m ", "8h x", "500", "", " "]

test "in any field, a glance at another tab changes neither the text nor the cursor" {
  set_time_limit(3m)
  var rng = random.new(0)
  tab = open_every_field()
  for field in text_fields(tab) {
    for text in half_typed {
      tab.type(field, text)
      var expected = copy text
      cursor = rng.below(text.size + 1)
      for _ in cursor..text.size { tab.press("left") }
      for n in 0..2 {
        notices = tab.count(css(".toast"))
        glance(tab)
        expect tab.value(field) == expected and tab.is_focused(field)
        expect tab.count(css(".toast")) <= notices
        tab.press("1")
        expected = "{text[..cursor]}{"1".repeat(n + 1)}{text[cursor..]}"
        expect tab.value(field) == expected
      }
    }
  }
}

test "typing gives way to another tab's change to the same field, and to no other" {
  set_time_limit(3m)
  (tab, second) = (open_every_field(), open_every_field())
  for i, field in saved_fields.map(it => css(it)) {
    for j, other in saved_fields.map(it => css(it)) {
      for k, text in ["4 ", " "] + if i == 1 { ["8h x"] } else { [] } {
        theirs = "{j + 1}h {10 * i + k + 1}m"
        tab.type(field, text)
        look_away(tab)
        enter(second, other, theirs)
        tab.show()
        expect tab.value(field) == if i == j { theirs } else { text }
        tab.press("enter")
        expect tab.value(other) == theirs and tab.value(field) == second.value(field)
      }
    }
  }
}

test "after a glance, typing is finished or refused as ever, and Undo takes back what was saved" {
  tab = open_fort()
  open_heading(tab, "Sleep")
  tab.type("Time for Nights", "4")
  glance(tab)
  press_all(tab, ["2", "h", "shift+enter"])
  expect listed(tab)[0] == "Sleep 46h 30m"
  tab.type("Time for Nights", "8h x")
  glance(tab)
  tab.press("tab")
  expect last_notice(tab).starts_with("“8h x” isn’t") and tab.value("Time for Nights") == "42h"
  tab.type("Time for Nights", "5")
  glance(tab)
  tab.press("escape")
  expect listed(tab)[0] == "Sleep 9h 30m"
  tab.click("Undo")
  expect listed(tab)[0] == "Sleep 46h 30m"
}

test "what a glance at another tab saves is a step of Undo of its own" {
  tab = open_fort()
  open_heading(tab, "Sleep")
  tab.type("Time for Nights", "4")
  glance(tab)
  press_all(tab, ["5", "enter"])
  expect tab.value("Time for Nights") == "45h"
  for earlier in ["4h", "42h"] {
    tab.click("Undo")
    expect tab.value("Time for Nights") == earlier
  }

  expect tab.is_disabled("Undo")
}

test "a click or a tap that leaves the blanket saves what's typed first" {
  tab = open_fort(screen: phone)
  open_heading(tab, "Sleep")
  settle(tab)
  tab.type("Time for Nights", "45")
  corner = Point { x: tab.bounding_box(css("#room")).width - 20.0, y: 20.0 }
  if each(false, true) { tap_at(tab, corner) } else { click_at(tab, corner) }
  expect listed(tab)[0] == "Sleep 49h 30m" and tab.count(css("#heading-1.open")) == 0
}

test "typing in a sample that's never been saved outlasts another tab's putting it away" {
  (tab, second) = (open_fort(), open_fort())
  open_heading(tab, "Sleep")
  tab.type("Time for Nights", "8h x")
  look_away(tab)
  second.click("Put this week away")
  tab.show()
  expect tab.is_focused("Time for Nights") and tab.value("Time for Nights") == "8h x"
}

type Errand =
  | put_away
  | throw_out
  | copy_to_ideal
  | add_heading
  | remove_heading
  | move_in
  | remove_row

fn run_errand(tab: BrowserTab, errand: Errand) {
  match errand {
    :put_away => tab.click("Put this week away")
    :throw_out => {
      run_errand(tab, :put_away)
      tab.click(role(:tab, "Past weeks"))
      tab.click(css(".shelf label:last-child .title"))
      tab.click(css("button", text: "Throw out"))
    }
    :copy_to_ideal => choose(tab, "Make the ideal week match this one")
    :add_heading => enter(tab, "New heading", "Dog")
    :remove_heading => remove_blanket(tab, "Work")
    :move_in => {
      open_heading(tab, "Me")
      move(tab, "Reading", "Sleep")
    }
    :remove_row => {
      open_heading(tab, "Sleep")
      tab.click("Remove Nights")
    }
  }
}

test "typing outlasts any other errand in another tab, and its Undo, whether or not it's saved" {
  set_time_limit(2m)
  (errand, text) = (each(Errand.all), each("8h x", "4"))
  (tab, second) = (open_fort(), open_fort())
  open_heading(tab, "Sleep")
  tab.type("Time for Naps", text)
  look_away(tab)
  run_errand(second, errand)
  second.click("Undo")
  tab.show()
  expect tab.is_focused("Time for Naps") and tab.value("Time for Naps") == text
}

fn rest_on(tab: BrowserTab, target: Str) {
  tab.hover(target)
  wait(1s)
  expect tab.is_visible(role(:tooltip))
}

test "one Escape drops a time or a name while a tooltip shows" {
  tab = open_fort()
  open_heading(tab, "Sleep")
  tab.type("Time for Nights", "4")
  rest_on(tab, "Move Nights to another heading")
  expect tab.texts(role(:tooltip)) == ["Move to another heading"]
  tab.press("escape")
  expect not tab.is_visible("Crawl out") and listed(tab)[0] == "Sleep 46h 30m"
  open_heading(tab, "Sleep")
  tab.type("Name of Naps", "Doze")
  rest_on(tab, "Remove Naps")
  tab.press("escape")
  open_heading(tab, "Work")
  expect under(tab, 0) == "Nights, Lying awake, Naps" and tab.is_disabled("Undo")
}

test "Escape drops a new heading's name" {
  tab = open_fort()
  tab.type("New heading", "Dog")
  tab.press("escape")
  expect tab.value("New heading") == "" and tab.is_focused("New heading")
  tab.press("enter")
  expect tab.is_disabled("Undo")
}

test "in any field, one Escape drops all that hasn't been saved, whatever else is showing" {
  set_time_limit(3m)
  (has_glanced, has_tooltip) = (each(false, true), each(false, true))
  tab = open_every_field()

  // A scroll would hide the tooltip, so everything has to fit.
  tab.resize(1280, 1200)
  fields = text_fields(tab)
  for field in fields {
    tab.type(field, "4")
    if has_glanced { glance(tab) }
    before = (tab.stored(:local, "week"), listed(tab))
    tab.press("5")
    if has_tooltip { rest_on(tab, "Remove Naps") }
    tab.press("escape")
    expect not tab.is_visible("Crawl out") and not tab.is_visible(role(:tooltip))

    // Each of these would save it, if it were still there.
    tab.press("enter")
    tab.hide()
    tab.show()
    show_every_field(tab)
    expect (tab.stored(:local, "week"), listed(tab)) == before
    expect fields.all(it => tab.value(it) != "45")
  }
}

test "a daily habit can be typed with its number of times first" {
  tab = open_fort()
  open_heading(tab, "Sleep")
  enter(tab, "Time for Nights", "7 x 8h")
  expect tab.value("Time for Nights") == "56h"
  enter(tab, "Time for Nights", "8h x 7h")
  expect last_notice(tab).contains("isn’t a length of time")
    and tab.value("Time for Nights") == "56h"
  open_heading(tab, "Work")
  enter(tab, "Time for Commute", "5 x 45m")
  expect tab.value("Time for Commute") == "3h 45m"
}

// The activities of the heading at this place in the list, counting from 0.
fn under(tab: BrowserTab, place: Int) -> Text { tab.texts(css(".heading .summary small"))[place] }

fn offers(tab: BrowserTab, activity: Str) -> List<Text> {
  tab.click("Move {activity} to another heading")
  headings = tab.texts(role(:menuitem))
  tab.press("escape")
  headings
}

test "an activity moves to the end of another heading in both weeks, while I stay inside" {
  set_time_limit(2m)
  tab = open_fort(is_animated: true)
  open_heading(tab, "Me")
  settle(tab)
  expect offers(tab, "Running") == ["Sleep", "Work", "Kids", "Chores", "Play"]
  move(tab, "Running", "Play")
  expect last_notice(tab) == "Running is now under Play." and status(tab) == shuffling
  expect under(tab, 4) == "Park, Board games, Building forts, Date night, Running"
  settle(tab)
  expect tags(tab) == "Inside Me: Scrolling 6h, Showers 2h 30m, Reading 45m"
  expect listed(tab)[4..] == ["Play 7h 30m", "Me 9h 15m", "Bare floor 16h 15m"]
  tab.click("Ideal week")
  tab.click("Crawl out")
  settle(tab)
  expect listed(tab)[4..] == ["Play 20h 30m", "Me 9h 30m", "Bare floor 12h"]
  expect tags(tab).contains("Play 20h 30m (+13h), Me 9h 30m (+15m)")
}

test "a move in the ideal week is one step of Undo, is saved, and reaches another tab" {
  (tab, second) = (open_fort(), open_fort())
  tab.click("Ideal week")
  open_heading(tab, "Kids")
  move(tab, "School run", "Chores")
  expect listed(tab)[2..4] == ["Kids 19h", "Chores 16h 30m"]
  tab.click("This week")
  expect listed(tab)[2..4] == ["Kids 17h 30m", "Chores 26h 30m"]
  tab.click("Undo")
  expect under(tab, 2) == "Meals together, Bath and stories, School run, Homework, Finding shoes"
  expect tab.value("Time for School run") == "4h" and tab.is_disabled("Undo")
  tab.click("This week")
  expect tab.value("Time for School run") == "5h"
  tab.click("Redo")
  tab.reload()
  for it in [tab, second] {
    expect under(it, 2) == "Meals together, Bath and stories, Homework, Finding shoes"
    expect under(it, 3) == "Cooking, Laundry, Dishes, Tidying, Groceries, School run"
  }
}

test "an activity that's moved away and back comes last, and can still be changed" {
  tab = open_fort()
  this_week = listed(tab)
  tab.click("Ideal week")
  ideal_week = listed(tab)
  tab.click("This week")
  open_heading(tab, "Sleep")
  move(tab, "Nights", "Me")
  open_heading(tab, "Me")
  move(tab, "Nights", "Sleep")
  expect under(tab, 0) == "Lying awake, Naps, Nights" and listed(tab) == this_week
  tab.click("Ideal week")
  expect listed(tab) == ideal_week
  tab.click("This week")
  open_heading(tab, "Sleep")
  enter(tab, "Time for Nights", "45h")
  expect listed(tab)[0] == "Sleep 49h 30m"
}

test "a heading that loses its last activity stays in the list, with its blanket folded away" {
  tab = open_fort()
  open_heading(tab, "Sleep")
  for name in ["Nights", "Lying awake", "Naps"] { move(tab, name, "Me") }
  settle(tab)
  expect (listed(tab)[0], listed(tab)[5]) == ("Sleep 0h", "Me 56h 45m")
  expect tab.has_text(css(".caption"), "This blanket is folded away")
  expect tab.is_focused(css("#heading-1 .activities"))
  expect under(tab, 5) == "Scrolling, Showers, Running, Reading, Nights, Lying awake, Naps"
  tab.click("Crawl out")
  expect tags(tab).contains("Me 56h 45m") and not tags(tab).contains("Sleep")
  tab.click("Ideal week")
  expect (listed(tab)[0], listed(tab)[5]) == ("Sleep 0h", "Me 69h")
}

test "two activities of the same name are both kept" {
  tab = open_fort()
  open_heading(tab, "Kids")
  add_activity(tab, "Reading", "2h")
  open_heading(tab, "Me")
  move(tab, "Reading", "Kids")
  expect (listed(tab)[2], listed(tab)[5], listed(tab)[6])
    == ("Kids 25h 15m", "Me 9h 30m", "Bare floor 14h 15m")
  open_heading(tab, "Kids")
  expect under(tab, 2).ends_with("Finding shoes, Reading, Reading")
  expect [6, 7].map(n => tab.value(css(".activity:nth-child({n}) .time"))) == ["2h", "45m"]
  tab.click("Ideal week")
  expect [6, 7].map(n => tab.value(css(".activity:nth-child({n}) .time"))) == ["0h", "5h"]
}

test "an activity with only ideal time moves to a new heading" {
  tab = open_fort()
  enter(tab, "New heading", "Partner")
  open_heading(tab, "Play")
  move(tab, "Date night", "Partner")
  expect (listed(tab)[4], listed(tab)[6]) == ("Play 6h 30m", "Partner 0h")
  tab.click("Crawl out")
  tab.click("Ideal week")
  settle(tab)
  expect (listed(tab)[4], listed(tab)[6]) == ("Play 13h 30m", "Partner 3h")
  expect tags(tab).contains("Partner 3h (+3h)")
}

test "no move is offered until there's a second heading" {
  tab = open_fort()
  choose(tab, "Empty the room")
  enter(tab, "New heading", "Sleep")
  add_activity(tab, "Nights", "56h")
  expect tab.is_visible("Remove Nights") and not tab.is_visible("Move Nights to another heading")
  enter(tab, "New heading", "Rest")
  open_heading(tab, "Sleep")
  expect offers(tab, "Nights") == ["Rest"]
}

test "a full heading refuses a move, and says why" {
  var week = sample_week()
  for _ in 0..8 { _ = week.add_activity(22, "Tag") }
  tab = open_with(week)
  open_heading(tab, "Me")
  move(tab, "Running", "Play")
  expect last_notice(tab) == "Play already has 12 patches, which is all that it holds."
  expect tab.stored(:local, "week") == json.encode(week) and tab.is_disabled("Undo")
  expect tab.is_focused("Move Running to another heading")
}

test "when two tabs move one activity at once, it goes to just one heading" {
  var week = sample_week()
  week.move_activity(27, 30, 5)
  tab = open_fort()
  open_heading(tab, "Me")
  tab.store(:local, "week", json.encode(week), is_heard: false)
  move(tab, "Running", "Play")
  expect last_notice(tab) == "That has just been moved or removed in another tab."
  expect tab.stored(:local, "week") == json.encode(week) and under(tab, 1).ends_with("Running")
}

fn tab_to(tab: BrowserTab, target: Str) {
  for _ in 0..30 {
    if tab.is_focused(target) { return }
    tab.press("tab")
  }

  expect tab.is_focused(target)
}

test "on a phone, the keyboard alone moves an activity, and keeps its place in the list" {
  set_time_limit(2m)
  tab = open_fort(screen: Screen { ..phone, is_touch: each(false, true) })
  tab_to(tab, css("#heading-10 .summary"))
  tab.press("enter")
  tab_to(tab, "Move Bath and stories to another heading")
  expect not tab.overflows_horizontally(css("html, .pages, .activity, .activity input"))

  // Escape closes the menu, and doesn't crawl out.
  for key in ["enter", "escape"] { tab.press(key) }
  expect tab.is_focused("Move Bath and stories to another heading")
  for key in ["enter", "down", "down", "down", "enter"] { tab.press(key) }
  expect (listed(tab)[2], listed(tab)[4]) == ("Kids 17h 15m", "Play 11h 45m")
  expect tab.is_focused(css("#heading-10 .activities"))
  tab.press("tab")
  expect tab.is_focused(css("#heading-10 .activity:focus-within .quiet"))
}

test "on a touch screen, the names and times can be read in full, and taps move an activity" {
  tab = open_fort(screen: phone)
  tab.click("Ideal week")
  open_heading(tab, "Kids")
  expect not tab.overflows_horizontally(css("html, .pages, .activity, .activity input"))
  tab.tap("Move Bath and stories to another heading")
  tab.tap(role(:menuitem, "Play"))
  expect (listed(tab)[2], listed(tab)[4]) == ("Kids 16h", "Play 23h 30m")
}
