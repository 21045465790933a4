import test_tabs { BrowserTab, role, wait }
import ./helpers { listed, open_fort, open_heading, under }
import ./past_helpers { date_field }
import ./typing { glance, open_every_field, show_every_field, text_fields }

with test_tabs

fn rest_on(tab: BrowserTab, target: Str) {
  tab.hover(target)
  wait(1s)
  expect tab.is_visible(role(:tooltip))
}

test "one Escape drops a time or a name while a tooltip shows" {
  tab = open_fort()
  open_heading(tab, "Sleep")
  tab.type("Time for Nights", "4")
  rest_on(tab, "Move Nights to another heading")
  expect tab.texts(role(:tooltip)) == ["Move to another heading"]
  tab.press("escape")
  expect not tab.is_visible("Crawl out") and listed(tab)[0] == "Sleep 46h 30m"
  open_heading(tab, "Sleep")
  tab.type("Name of Naps", "Doze")
  rest_on(tab, "Remove Naps")
  tab.press("escape")
  open_heading(tab, "Work")
  expect under(tab, 0) == "Nights, Lying awake, Naps" and tab.is_disabled("Undo")
}

test "Escape drops a new heading's name" {
  tab = open_fort()
  tab.type("New heading", "Dog")
  tab.press("escape")
  expect tab.value("New heading") == "" and tab.is_focused("New heading")
  tab.press("enter")
  expect tab.is_disabled("Undo")
}

test "Escape anywhere else leaves a new heading's name, and a chosen date, as they are" {
  tab = open_fort()
  tab.type("New heading", "Dog")
  tab.type(date_field, "2026-12-28")
  for place in ["Time for Naps", "15 minutes more for Naps", date_field] {
    open_heading(tab, "Sleep")
    tab.press_in(place, "escape")
    expect not tab.is_visible("Crawl out")
    expect tab.value("New heading") == "Dog" and tab.value(date_field) == "2026-12-28"
  }
}

test "in any field, one Escape drops all that hasn't been saved, whatever else is showing" {
  set_time_limit(3m)
  (has_glanced, has_tooltip) = (each(false, true), each(false, true))
  tab = open_every_field()

  // A scroll would hide the tooltip, so everything has to fit.
  tab.resize(1280, 1200)
  fields = text_fields(tab)
  for field in fields {
    tab.type(field, "4")
    if has_glanced { glance(tab) }
    before = (tab.stored(:local, "week"), listed(tab))
    tab.press("5")
    if has_tooltip { rest_on(tab, "Remove Naps") }
    tab.press("escape")
    expect not tab.is_visible("Crawl out") and not tab.is_visible(role(:tooltip))

    // Each of these would save it, if it were still there.
    tab.press("enter")
    tab.hide()
    tab.show()
    show_every_field(tab)
    expect (tab.stored(:local, "week"), listed(tab)) == before
    expect fields.all(it => tab.value(it) != "45")
  }
}
