import test_tabs { BrowserTab, css }
import ./helpers { choose, enter, listed, open_fort, open_heading, saved_week }
import ./past_helpers { filed, on_saturday, open_with_a_past_week, put_away_button, sample_hours }

with test_tabs, Clock = on_saturday()

test "two tabs share the week, and neither's Undo erases the other's work" {
  (first, second) = (open_fort(), open_fort())
  open_heading(first, "Sleep")
  open_heading(second, "Work")
  enter(first, "Time for Naps", "11")
  enter(second, "Time for Email", "20")
  enter(second, "Time for Email", "10")
  expect listed(first) == listed(second)
  expect listed(first)[..2] == ["Sleep 56h 30m", "Work 47h"]
  expect first.is_disabled("Undo") and second.is_enabled("Undo")
}

test "when the browser can't save, the page says so" {
  tab = open_fort()
  tab.set_storage_full(true)
  open_heading(tab, "Sleep")
  enter(tab, "Time for Naps", "2")
  expect tab.screen().contains("saved")
}

test "a saved week that's damaged gives the sample, and is kept" {
  tab = open_fort(stored: `{"headings":7}`)
  expect tab.is_visible("Your saved week couldn’t be read.")
  open_heading(tab, "Sleep")
  enter(tab, "Time for Naps", "2")
  expect listed(tab)[0] == "Sleep 47h 30m"
  expect tab.stored(:local, "week.unread") == `{"headings":7}`
}

test "past weeks that are damaged are kept, and this week still opens" {
  tab = open_with_a_past_week()
  tab.store(:local, "past-weeks", `{"weeks":7}`)
  tab.reload()
  expect listed(tab) == sample_hours
  tab.click("Past weeks")
  expect tab.is_visible("Your past weeks couldn’t be read.")
  tab.click(put_away_button)
  expect tab.stored(:local, "past-weeks.unread") == `{"weeks":7}`
}

fn saved_ids(tab: BrowserTab) -> List<Int> { saved_week(tab).headings.map(it => it.id) }

test "starting over leaves past weeks alone, and shares no id with them" {
  tab = open_fort()
  tab.click(put_away_button)
  expect saved_ids(tab) == [1, 5, 10, 16, 22, 27]
  choose(tab, "Bring back the sample week")
  expect saved_ids(tab) == [32, 36, 41, 47, 53, 58] and tab.count(css(".sample-note")) == 1
  choose(tab, "Empty the room")
  enter(tab, "New heading", "Sleep")
  expect saved_ids(tab) == [32] and filed(tab) == ["2027-01-04 2790"]
}

test "the sample that stands in for a damaged or missing week starts afresh too" {
  (text, is_reloaded) = (each(some(`{"headings":7}`), none), each(false, true))
  tab = open_fort()
  tab.click(put_away_button)
  tab.store(:local, "week", text)
  if is_reloaded { tab.reload() }
  enter(tab, "New heading", "Dog")

  // A page that's open when the damage is done keeps the week that it had.
  is_kept = text is not none and not is_reloaded
  expect saved_ids(tab)
    == if is_kept { [1, 5, 10, 16, 22, 27, 32] } else { [32, 36, 41, 47, 53, 58, 63] }
}
