import random
import time { Date }
import ./minutes { written }
import ./sample { sample_week }
import ./week { Home }

const saturday = Date { year: 2027, month: 1, day: 9 }
const middle = Home { across: 50, down: 50 }

fn file(edit archive: Archive, week: Week, weeks_ago: Int) {
  _ = archive.put_away(week, Date.from_day_number(saturday.day_number() - 7 * weeks_ago), saturday)
}

fn usual_of(archive: Archive, today: Week) -> Week {
  usual_week(archive, today) else panic("there's no usual week")
}

// Each heading's hours, and then the bare floor's.
fn hours(week: Week) -> List<Text> {
  week.headings.map(it => written(it.minutes(:actual))) + [written(week.bare_floor(:actual))]
}

test "there's no usual week until one is put away, and then it's that one" {
  var archive = Archive()
  expect usual_week(archive, sample_week()) is none
  file(edit archive, sample_week(), 0)
  expect usual_week(archive, sample_week()) == sample_week()
}

test "the usual week averages the four latest by date, whichever was put away last" {
  var archive = Archive(), week = sample_week()
  for weeks_ago, nights in [49, 47, 45, 44, 30] {
    week.set_minutes(1, 2, :actual, nights * 60)
    file(edit archive, week, weeks_ago)
  }

  usual = usual_of(archive, week)
  expect usual.minutes_of(1, 2, :actual) == 46 * 60 + 15
  expect (hours(usual)[0], hours(usual)[6]) == ("50h 45m", "12h")
}

test "the headings are rounded before their activities, and ties go to the first" {
  var archive = Archive(), week = Week()
  for activities in [2, 1, 1] {
    heading = week.add_heading("Heading", :teal, middle)
    for _ in 0..activities { _ = week.add_activity(heading, "Activity") }
  }

  file(edit archive, week.with_times([[2400, 300], [3600], [3780]]), 1)
  file(edit archive, week.with_times([[2401, 301], [3599], [3779]]), 0)
  expect usual_of(archive, week) == week.with_times([[2401, 300], [3600], [3779]])
}

test "in rounding the usual week, the floor loses a tie, and wins with a larger fraction" {
  var archive = Archive(), week = Week()
  _ = week.add_activity(week.add_heading("Tea", :teal, middle), "Sipping")
  for weeks_ago, minutes in [1, 0] { file(edit archive, week.with_times([[minutes]]), weeks_ago) }
  expect hours(usual_of(archive, week)) == ["1m", "167h 59m"]
  file(edit archive, week, 2)
  expect hours(usual_of(archive, week)) == ["0h", "168h"]
}

test "removed time is bare floor, and something new by the same name has none" {
  var archive = Archive(), today = sample_week()
  file(edit archive, today, 0)
  today.remove_activity(22, 26)
  expect not has_removed_time(archive, today)
  today.remove_activity(1, 4)
  today.set_minutes(1, today.add_activity(1, "Naps"), :actual, 60)
  expect has_removed_time(archive, today)
  expect (hours(usual_of(archive, today))[0], hours(usual_of(archive, today))[6])
    == ("45h 30m", "17h 15m")
  for weeks_ago in 0..4 {
    file(edit archive, sample_week(), 4)
    file(edit archive, today, weeks_ago)
  }

  expect not has_removed_time(archive, today)
}

test "a moved activity's past time counts under today's heading, even if its old one has gone" {
  var archive = Archive(), today = sample_week()
  file(edit archive, today, 1)
  today.move_activity(27, 30, 22)
  today.set_minutes(22, 30, :actual, 180)
  file(edit archive, today, 0)
  expect hours(usual_of(archive, today))[4..] == ["8h 30m", "9h 15m", "15h 15m"]
  expect not has_removed_time(archive, today)
  today.remove_heading(27)
  expect hours(usual_of(archive, today))[4..] == ["8h 30m", "24h 30m"]
}

// The rounding that README.md gives for the usual week, word for word, in twelfths of a minute.
fn plainly_rounded(twelfths: [Int], whole: Int) -> List<Int> {
  var minutes = twelfths.map(it => it / 12)
  order = List.filled_by(twelfths.size, i => i).sorted_by(i => (-(twelfths[i] % 12), i))
  for i in order[..whole - minutes.sum()] { minutes[i] += 1 }
  minutes
}

// Each heading's activities' minutes.
fn plain_usual(latest: [Week], today: Week) -> List<List<Int>> {
  var exact = Map<Int, Int>(), floor = 0
  for heading in today.headings {
    for it in heading.activities { exact[it.id] = 0 }
  }

  for week in latest {
    floor += week.bare_floor(:actual) * 12 / latest.size
    for it in week.headings.flat_map(heading => heading.activities) {
      twelfths = it.actual * 12 / latest.size
      if exact.has(it.id) { exact[it.id] += twelfths } else { floor += twelfths }
    }
  }

  rows = today.headings.map(heading => heading.activities.map(it => exact[it.id]))
  wholes = plainly_rounded(rows.map(row => row.sum()) + [floor], 10_080)
  List.filled_by(rows.size, i => plainly_rounded(rows[i], wholes[i]))
}

type Few = Int where 0 <= it <= 5

type Step =
  | put_away(weeks_ago: Few)
  | shuffle_times(seed: u8)
  | add_activity(Few)
  | remove_activity(Few)
  | move_activity(from: Few, to: Few)
  | replace_heading(Few)
  | start_over

fn take_step(edit today: Week, archive: Archive, step: Step) {
  match step {
    :put_away(_) => {}
    :start_over => today = archive.afresh(sample_week())
    :add_activity(n) => if today.headings[n].activities.size < 12 {
      _ = today.add_activity(today.headings[n].id, "Naps")
    }
    :remove_activity(n) => if today.headings[n].activities.first()?.id is some(id) {
      today.remove_activity(today.headings[n].id, id)
    }
    :move_activity(from, to) => if from != to
        and today.headings[to].activities.size < 12
        and today.headings[from].activities.first()?.id is some(id) {
      today.move_activity(today.headings[from].id, id, today.headings[to].id)
    }
    :replace_heading(n) => {
      today.remove_heading(today.headings[n].id)
      _ = today.add_activity(today.add_heading("Sleep", :teal, middle), "Nights")
    }
    :shuffle_times(seed) => {
      var rng = random.new(seed)
      for heading in copy today.headings {
        for it in heading.activities {
          minutes = min(rng.below(900), it.actual + today.bare_floor(:actual))
          today.set_minutes(heading.id, it.id, :actual, minutes)
        }
      }
    }
  }
}

test "the usual week agrees with a plain reading of the rule" (steps: List<Step>) {
  var archive = Archive(), today = sample_week(), filed = Map<Int, Week>()
  for step in [Step.put_away(3), :shuffle_times(0), :put_away(2), :shuffle_times(1)] + steps {
    take_step(edit today, archive, step)
    if step is :put_away(weeks_ago) {
      file(edit archive, today, weeks_ago)
      filed[weeks_ago] = today
    }

    latest = filed.keys().sorted()[..min(filed.size, 4)].map(weeks_ago => filed[weeks_ago])
    expect usual_of(archive, today) == today.with_times(plain_usual(latest, today))
  }
}
