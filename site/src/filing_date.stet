// The date that this week will be put away under. It follows the calendar until one is chosen, and
// a chosen one stays until it has been used and this week's hours have then changed.
import locale
import time { Date }
import ./saved

// A date that's been used knows the hours that were put away under it.
type DateSource = calendar | chosen | used(hours_filed: List<ActivityTime>)

data ActivityTime { heading_id: Int, activity_id: Int, minutes: Int }

// These outlast the field, which goes whenever another week is on show. A blank date is none.
pub var current: Date? = today()
var date_source = DateSource.calendar

// This week's hours, apart from their names, and from any activity that has none.
live hours_to_file: List<ActivityTime> = saved.week.headings.flat_map(
  heading => heading.activities
    .filter(it => it.actual > 0)
    .map(it => ActivityTime { heading_id: heading.id, activity_id: it.id, minutes: it.actual })
)

pub fn today() -> Date {
  locale.local_date(Clock.now()) else panic("the browser doesn't know its own time zone")
}

pub fn mark_used() {
  if @date_source != :calendar { @date_source = :used(@hours_to_file) }
}

// The page may be left open from one week to the next.
task follow_the_calendar {
  run while @date_source == :calendar

  loop {
    @current = today()
    await sleep(10s)
  }
}

task give_up_used_date {
  run while @date_source is :used(hours_filed) and hours_filed != @hours_to_file

  @date_source = :calendar
}

// The field is tied to the date, which only this file can change.
pub view DateField(...input) {
  <input ... type="date" required value={edit @current} on.input={@date_source = :chosen}/>
}
