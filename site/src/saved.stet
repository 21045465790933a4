// The week that's being planned and the past ones, as they're saved in the browser. Whatever
// changes them does so inside `history.step`, so that it can be undone.
import storage
import ./archive { Archive }
import ./history
import ./sample { sample_week }
import ./week { Refusal, Week }

// Once another tab has made a change, Undo here would erase it. The past weeks have a slot of their
// own, so that an edit to this week doesn't save them all again.
live past_store = storage.slot("past-weeks", Archive(), on.outside_change: history.clear())
pub live archive = @past_store.value
pub live are_past_weeks_unreadable = @past_store.is_unreadable

live store =
  storage.slot("week", @archive.afresh(sample_week()), on.outside_change: history.clear())

pub live week = @store.value
pub live is_unreadable = @store.is_unreadable

pub live is_sample =
  @week.headings.first() is some(first) and @week == sample_week().numbered_after(first.id - 1)

// These find any change that another tab has made, and that this one hasn't yet heard of.
pub fn read_week_again() { @store.read_again() }

pub fn read_all_again() {
  @store.read_again()
  @past_store.read_again()
}

pub fn set_week(week: Week) { @store.set(week) }
pub fn set_archive(archive: Archive) { @past_store.set(archive) }

pub fn change_week(make_change: pure fn(edit Week) fails Refusal) { @store.change(make_change) }
pub fn change_archive(make_change: pure fn(edit Archive)) { @past_store.change(make_change) }
