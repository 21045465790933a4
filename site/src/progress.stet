// Whether the past weeks are nearing today's ideal.
import time { Date }
import ./archive { Archive }
import ./week { Heading, Week }

const weeks_charted = 12

pub data Reading { key monday: Date, minutes: Int }

// The time that would have to move for the past week to be the ideal. There's no answer while the
// ideal week has no time.
pub fn distance(past: Week, today: Week) -> Int? {
  claim (result is none) == (today.assigned(:ideal) == 0)
  claim if result is some(minutes) { 0 <= minutes <= 10_080 }

  if today.assigned(:ideal) == 0 { return none }
  past.headings.sum(heading => excess(heading, today))
    + max(0, past.bare_floor(:actual) - today.bare_floor(:ideal))
}

// What its activities have beyond their ideals. One that's been removed has an ideal of zero.
fn excess(heading: Heading, today: Week) -> Int {
  claim 0 <= result <= heading.minutes(:actual)

  heading.activities.sum(it => max(0, it.actual - (today.activity(it.id)?.ideal else 0)))
}

// A heading's time in the latest past weeks, oldest first.
pub fn trend(archive: Archive, heading_id: Int) -> List<Reading> {
  claim result.size == min(12, archive.weeks.size) and every i, reading in result {
    past = archive.weeks[result.size - 1 - i]
    reading.monday == past.monday and match past.week.heading(heading_id) {
      some(heading) => reading.minutes == heading.activities.sum(it => it.actual)
      none => reading.minutes == 0
    }
  }

  archive.latest(weeks_charted).reversed().map(past => {
    Reading { monday: past.monday, minutes: past.week.heading(heading_id)?.minutes(:actual) else 0 }
  })
}
