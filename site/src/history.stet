// Undo and Redo.
import time { Date }
import extra/undo
import ./archive { Archive }
import ./saved
import ./showing { Tab }
import ./week { Week }

// What a step changes: the week as it's seen on one tab, or the past week that has this Monday.
// Undo and Redo go there, so that their effect can be seen.
pub type Place = week(Tab) | past_week(monday: Date)

data Version { week: Week, archive: Archive, made_in: Place }

var versions = undo.History<Version>.new(max_steps: 200)
var made_in = Place.week(:this_week)

pub live can_undo = @versions.can_undo()
pub live can_redo = @versions.can_redo()

pub fn clear() { @versions.clear() }

fn current_version() -> Version {
  Version { week: saved.week, archive: saved.archive, made_in: @made_in }
}

// Does some work on the newest that's saved, as one step of Undo unless it changes nothing. The
// past weeks can be megabytes, so an edit to the week neither reads nor compares them.
pub fn step<E>(place: Place, work: fn() fails E) fails E {
  if place is :week(_) { saved.read_week_again() } else { saved.read_all_again() }
  before = current_version()
  work()
  is_changed = match place {
    :week(_) => saved.week != before.week
    :past_week(_) => saved.archive != before.archive
  }

  if not is_changed { return }
  @versions.record(before)
  @made_in = place
}

pub type Direction = back | forward

pub fn travel(direction: Direction) {
  saved.read_all_again()
  var version = current_version()
  has_moved = match direction {
    :back => @versions.undo(edit version)
    :forward => @versions.redo(edit version)
  }

  if not has_moved { return }
  if version.archive != saved.archive { saved.set_archive(version.archive) }
  if version.week != saved.week { saved.set_week(version.week) }
  go_to(if direction == :back { @made_in } else { version.made_in })
  @made_in = version.made_in
}

fn go_to(place: Place) {
  match place {
    :week(tab) => showing.show(tab)
    :past_week(monday) => {
      showing.show(:past_weeks)
      showing.pick(monday)
    }
  }
}
