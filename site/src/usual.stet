// The usual week, which is the average of the latest past ones.
import ./archive { Archive, PastWeek }
import ./minutes { minutes_in_week }
import ./rounding { WeekCount, averages, most_weeks_averaged }
import ./week { Heading, Week, keeps_all_but_times }

// What each of a heading's activities had in these weeks together, under any heading.
fn totals_of(heading: Heading, recent: [PastWeek]) -> List<Int> {
  heading.activities.map(it => recent.sum(past => past.week.activity(it.id)?.actual else 0))
}

// It has today's headings and activities, so the time of any that's been removed is bare floor.
pub fn usual_week(archive: Archive, today: Week) -> Week? {
  claim (result is none) == archive.weeks.is_empty()
  claim if result is some(usual) { keeps_all_but_times(today, usual) }

  // Each activity and each heading is less than a minute from its exact average.
  claim if result is some(usual) {
    latest = archive.weeks[..min(4, archive.weeks.size)]
    every i, heading in today.headings {
      exact = totals_of(heading, latest)
      (usual.headings[i].minutes(:actual) * latest.size - exact.sum()).abs() < latest.size
        and every j, total in exact {
          (usual.headings[i].activities[j].actual * latest.size - total).abs() < latest.size
        }
    }
  }

  recent = archive.latest(most_weeks_averaged)
  count = try WeekCount.of(recent.size)
  totals = today.headings.map(heading => totals_of(heading, recent))
  sums = totals.map(row => row.sum())
  shares = averages(sums + [count * minutes_in_week - sums.sum()], count, minutes_in_week)
  today.with_times(List.filled_by(totals.size, i => averages(totals[i], count, shares[i])))
}

// Whether any of the usual week's bare floor is the time of something that's been removed.
pub fn has_removed_time(archive: Archive, today: Week) -> Bool {
  archive.latest(most_weeks_averaged).any(past => {
    past.week.headings.any(heading => {
      heading.activities.any(it => it.actual > 0 and today.activity(it.id) is none)
    })
  })
}
