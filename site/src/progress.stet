// Whether the past weeks are nearing today's ideal.
import ./week { Heading, Week }

// The time that would have to move for the past week to be the ideal. There's no answer while the
// ideal week has no time.
pub fn distance(past: Week, today: Week) -> Int? {
  claim (result is none) == (today.assigned(:ideal) == 0)
  claim if result is some(minutes) { 0 <= minutes <= 10_080 }

  if today.assigned(:ideal) == 0 { return none }
  past.headings.sum(heading => excess(heading, today))
    + max(0, past.bare_floor(:actual) - today.bare_floor(:ideal))
}

// What its activities have beyond their ideals. One that's been removed has an ideal of zero.
fn excess(heading: Heading, today: Week) -> Int {
  claim 0 <= result <= heading.minutes(:actual)

  heading.activities.sum(
    it => max(0, it.actual - (today.minutes_of(heading.id, it.id, :ideal) else 0))
  )
}
