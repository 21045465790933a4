// Putting this week away among the past ones, and throwing one of those out.
import time { Date }
import ./filing_date
import ./history
import ./notices
import ./saved
import ./showing
import ./week { Refusal }

// Returns false if it's refused, or if the date is blank.
pub fn put_away() -> Bool {
  date = filing_date.current else return false
  notices.attempt(() => history.step(:past_week(date.monday()), () => {
    var archive = copy saved.archive
    filing = archive.put_away(saved.week, date, filing_date.today())

    // A sample that had never been saved would otherwise start afresh, apart from its own past
    // week. It goes first, or another tab would see that happen, and lose what's being typed there.
    saved.set_week(saved.week)
    saved.set_archive(archive)
    filing_date.mark_used()
    notices.show(:put_away(filing, date.monday()))
  }))
}

pub fn throw_out(monday: Date) {
  notices.attempt(() => history.step(:past_week(monday), () => {
    if saved.archive.filed(monday) is none { fail Refusal.gone }
    saved.change_archive(it => it.throw_out(monday))
    showing.pick(none)
    notices.show(:thrown_out(monday))
  }))
}
