// How the ideal week differs from this one.
import ./minutes { signed }
import ./week { Activity, Heading, Week }

pub data Change { name: Text, gain: Int }

fn change_of(heading: Heading) -> Change { Change { name: heading.name, gain: heading.gain() } }

// The headings whose time differs, with the largest gain first.
pub fn changes(week: Week) -> List<Change> {
  // What the blankets gain between them is just what the bare floor loses.
  claim result.sum(change => change.gain) == week.bare_floor(:actual) - week.bare_floor(:ideal)
  claim every heading in week.headings { result.has(change_of(heading)) == (heading.gain() != 0) }
  claim every i in 1..result.size { result[i - 1].gain >= result[i].gain }

  proof gains_add_up(week.headings)
  week.headings.map(change_of).filter(change => change.gain != 0).sorted_by(change => -change.gain)
}

proof fn gains_add_up(headings: [Heading]) {
  claim headings.map(change_of).filter(change => change.gain != 0).sum(change => change.gain)
    == headings.sum(it => it.minutes(:ideal)) - headings.sum(it => it.minutes(:actual))

  if headings.size > 0 { gains_add_up(headings[1..]) }
}

// Says which blankets swallowed the floor, and which gave some back.
pub fn story(week: Week) -> Text {
  (grown, shrunk) = grown_and_shrunk(changes(week))
  match (grown.is_empty(), shrunk.is_empty()) {
    (true, true) => "Every blanket is the same size as it is this week."
    (false, true) => "{listed(grown)} swallowed the floor."
    (true, false) => "{listed(shrunk)} gave some floor back."
    (false, false) => "{listed(grown)} swallowed the floor. {listed(shrunk)} gave some back."
  }
}

fn patch_change_of(activity: Activity) -> Change {
  Change { name: activity.name, gain: activity.gain() }
}

// The activities whose time differs, with the largest gain first.
fn patch_changes(heading: Heading) -> List<Change> {
  // Even one that the ideal week drops is there, though it has no patch to show it.
  claim every it in heading.activities {
    result.has(Change { name: it.name, gain: it.ideal - it.actual }) == (it.ideal != it.actual)
  }

  claim every i in 1..result.size { result[i - 1].gain >= result[i].gain }

  heading.activities.map(patch_change_of).filter(it => it.gain != 0).sorted_by(it => -it.gain)
}

// Says which of a blanket's patches gained time, and which lost it.
pub fn patch_story(heading: Heading) -> Text {
  (grown, shrunk) = grown_and_shrunk(patch_changes(heading))
  match (grown.is_empty(), shrunk.is_empty()) {
    (true, true) => "Every patch is the same size as it is this week."
    (false, true) => "{listed(grown)} gained time."
    (true, false) => "{listed(shrunk)} lost time."
    (false, false) => "{listed(grown)} gained time. {listed(shrunk)} lost some."
  }
}

// Each list starts with its largest change.
fn grown_and_shrunk(all: [Change]) -> (List<Change>, List<Change>) {
  (all.filter(change => change.gain > 0), all.filter(change => change.gain < 0).reversed())
}

fn listed(all: [Change]) -> Text {
  require not all.is_empty()

  named = all.map(change => "{change.name} ({signed(change.gain)})")

  // The list of hours has them all, and the caption has room for only a few.
  parts = if named.size > 4 { named[..3] + ["{named.size - 3} more"] } else { named }
  last = parts.size - 1
  if last == 0 { parts[0] } else { "{parts[..last].join(", ")} and {parts[last]}" }
}
