// The weeks that have been put away, each under its Monday.
import json { Json }
import time { Date }
import ./week { Week }

pub const max_past_weeks = 104

// The week is frozen, so that the steps of Undo can share it. Its ideal minutes aren't used.
pub data PastWeek { key monday: Date, week: Frozen<Week> }

pub type Archive { pub readonly weeks: List<PastWeek> }
  claim @weeks.size <= max_past_weeks
  // The newest comes first, and no Monday has two.
  // allow(slow-guard): There are at most 104 weeks.
  claim every later in 0..@weeks.size {
    every earlier in 0..later { is_older(@weeks[later].monday, @weeks[earlier].monday) }
  }

pub PastWeek is Json
pub Archive is Json

pub type Filing = added | replaced | already_there
pub type FilingRefusal = not_begun | full

fn is_older(date: Date, other: Date) -> Bool { date.day_number() < other.day_number() }

pub fn Archive.new() -> Archive { Archive { weeks: [] } }

pub fn Archive.filed(self, monday: Date) -> read PastWeek? {
  @weeks.first_where(it => it.monday == monday)
}

// Newest first.
pub fn Archive.latest(self, count: Size) -> [PastWeek] { @weeks[..min(count, @weeks.size)] }

// A week to start over with. Things are known by their ids, so it gets ones that no past week has.
pub fn Archive.afresh(self, week: Week) -> Week {
  // Nothing in it, or that's added to it, is taken for something in a past week.
  claim every past in @weeks {
    result.next_id >= past.week.next_id and every heading in result.headings {
      past.week.heading(heading.id) is none
        and heading.activities.all(it => past.week.activity(it.id) is none)
    }
  }

  week.numbered_after(@weeks.map(it => it.week.next_id - 1).max() else 0)
}

// Every week under any other Monday is just as it was, and none has come or gone.
spec fn keeps_others(before: Archive, after: Archive, monday: Date) -> Bool {
  before.weeks.all(it => it.monday == monday or after.weeks.has(it))
    and after.weeks.all(it => it.monday == monday or before.weeks.has(it))
}

// They agree in all that a past week can show, which is everything but the ideal minutes.
fn is_same_record(one: Week, other: Week) -> Bool {
  one.headings.size == other.headings.size and every i, ours in one.headings {
    theirs = other.headings[i]
    (ours.id, ours.name, ours.fabric, ours.home)
        == (theirs.id, theirs.name, theirs.fabric, theirs.home)
      and ours.activities.size == theirs.activities.size
      and every j, it in ours.activities {
        twin = theirs.activities[j]
        (it.id, it.name, it.actual) == (twin.id, twin.name, twin.actual)
      }
  }
}

// Files the week under the Monday on or before the date.
pub fn Archive.put_away(edit self, week: Week, date: Date, today: Date) -> Filing {
  spec was_filed = (old @weeks).any(it => it.monday == date.monday())
  spec was_there =
    (old @weeks).any(it => it.monday == date.monday() and is_same_record(it.week.value, week))
  claim fails
    == (date.monday().day_number() > today.day_number()
      or (not was_filed and old @weeks.size == 104))
  claim if fails { identical(self, old self) }
  claim if succeeds {
    result == if was_there { :already_there } else if was_filed { :replaced } else { :added }
  }

  claim if was_there { identical(self, old self) }
  claim if succeeds and not was_there {
    @weeks.any(it => it.monday == date.monday() and it.week.value == week)
  }

  // It's then there, so doing it twice comes to the same as once.
  claim if succeeds {
    @weeks.any(it => it.monday == date.monday() and is_same_record(it.week.value, week))
  }

  claim keeps_others(old self, self, date.monday())

  past = PastWeek { monday: date.monday(), week: Frozen.of(week) }
  if is_older(today, past.monday) { fail FilingRefusal.not_begun }
  if @weeks.find_where(it => it.monday == past.monday) is some(at) {
    if is_same_record(@weeks[at].week.value, week) { return :already_there }
    @weeks[at] = past
    return :replaced
  }

  if @weeks.size == max_past_weeks { fail FilingRefusal.full }
  @weeks.insert(@weeks.find_where(it => is_older(it.monday, past.monday)) else @weeks.size, past)
  :added
}

pub fn Archive.throw_out(edit self, monday: Date) {
  claim @weeks.all(it => it.monday != monday)
  claim keeps_others(old self, self, monday)

  if @weeks.find_where(it => it.monday == monday) is some(at) { _ = @weeks.remove(at) }
}

pub fn short_month(date: Date) -> Text { time.month_names[date.month - 1][..3] }

// As in "Week of 4 Jan 2027".
pub fn week_of(monday: Date) -> Text { "Week of {monday.day} {short_month(monday)} {monday.year}" }
