import test_tabs { BrowserTab, css }
import ./helpers { choose, enter, listed, open_fort, saved_week }
import ./past_helpers { filed, on_saturday, open_with_a_past_week, put_away_button, sample_hours }

with test_tabs, Clock = on_saturday()

test "past weeks that are damaged are kept, and this week still opens" {
  tab = open_with_a_past_week()
  tab.store(:local, "past-weeks", `{"weeks":7}`)
  tab.reload()
  expect listed(tab) == sample_hours
  tab.click("Past weeks")
  expect tab.is_visible("Your past weeks couldn’t be read.")
  tab.click(put_away_button)
  expect tab.stored(:local, "past-weeks.unread") == `{"weeks":7}`
}

fn saved_ids(tab: BrowserTab) -> List<Int> { saved_week(tab).headings.map(it => it.id) }

test "starting over leaves past weeks alone, and shares no id with them" {
  tab = open_fort()
  tab.click(put_away_button)
  expect saved_ids(tab) == [1, 5, 10, 16, 22, 27]
  choose(tab, "Bring back the sample week")
  expect saved_ids(tab) == [32, 36, 41, 47, 53, 58] and tab.count(css(".sample-note")) == 1
  choose(tab, "Empty the room")
  enter(tab, "New heading", "Sleep")
  expect saved_ids(tab) == [32] and filed(tab) == ["2027-01-04 2790"]
}

test "the sample that stands in for a damaged or missing week starts afresh too" {
  (text, is_reloaded) = (each(some(`{"headings":7}`), none), each(false, true))
  tab = open_fort()
  tab.click(put_away_button)
  tab.store(:local, "week", text)
  if is_reloaded { tab.reload() }
  enter(tab, "New heading", "Dog")

  // A page that's open when the damage is done keeps the week that it had.
  is_kept = text is not none and not is_reloaded
  expect saved_ids(tab)
    == if is_kept { [1, 5, 10, 16, 22, 27, 32] } else { [32, 36, 41, 47, 53, 58, 63] }
}
