import ./sample { sample_week }
import ./week { Activity, Heading }

const saturday = Date { year: 2027, month: 1, day: 9 }

fn on(text: Str) -> Date { Date.parse(text) else panic("{text} isn't a date") }
fn titles(archive: Archive) -> List<Text> { archive.weeks.map(it => week_of(it.monday)) }

// The minutes tell one week from another.
fn week_with(minutes: Int) -> Week {
  var week = sample_week()
  week.set_minutes(1, 2, :actual, minutes)
  week
}

test "a week is filed under the Monday on or before its date, newest first" {
  var archive = Archive()
  for date in ["2027-01-03", "2024-03-01", "2027-01-04", "2026-09-09"] {
    expect archive.put_away(sample_week(), on(date), saturday) == :added
  }

  expect titles(archive)
    == ["Week of 4 Jan 2027", "Week of 28 Dec 2026", "Week of 7 Sep 2026", "Week of 26 Feb 2024"]
}

test "tomorrow is in a week that has begun, and next Monday isn't until it comes" {
  var archive = Archive()
  expect archive.put_away(week_with(1), saturday, saturday) == :added
  expect archive.put_away(week_with(2), on("2027-01-10"), saturday) == :replaced
  for date in ["2027-01-11", "9999-12-31"] {
    expect archive.put_away(week_with(3), on(date), on("2027-01-10")) fails FilingRefusal.not_begun
  }

  expect archive.weeks.map(it => it.week.value) == [week_with(2)]
  expect archive.put_away(week_with(3), on("2027-01-17"), on("2027-01-11")) == :added
}

test "the 105th week is refused, but a full archive's week can be replaced" {
  var archive = Archive()
  for date in on("2025-01-13").through(saturday) {
    if date.weekday() == 1 { _ = archive.put_away(sample_week(), date, saturday) }
  }

  full = copy archive
  expect archive.put_away(week_with(1), on("2025-01-06"), saturday) fails FilingRefusal.full
  expect archive == full and archive.weeks.size == 104
  expect archive.put_away(week_with(1), on("2027-01-04"), saturday) == :replaced
  archive.throw_out(on("2026-12-21"))
  expect archive.put_away(week_with(1), on("2025-01-06"), saturday) == :added
}

test "a week replaces one that differs in anything but its ideal minutes" {
  var week = sample_week(), archive = Archive()
  _ = archive.put_away(week, saturday, saturday)
  week.set_minutes(1, 2, :ideal, 0)
  week.remove_activity(1, week.add_activity(1, "Gone again"))
  expect archive.put_away(week, saturday, saturday) == :already_there
  match each(0..10) {
    0 => week.set_minutes(27, 31, :actual, 46)
    1 => week.rename_activity(27, 31, "Books")
    2 => week.rename_heading(27, "Myself")
    3 => week.set_fabric(27, :teal)
    4 => week.set_home(27, week.headings[0].home)
    5 => week.move_activity(22, 26, 27)
    6 => week.remove_heading(27)
    7 => _ = week.add_activity(27, "Baths")
    8 => _ = week.add_heading("Dog", :teal, week.headings[0].home)
    else => week = archive.afresh(week)
  }

  expect archive.put_away(week, saturday, saturday) == :replaced
}

type DaysAgo = Int where -12 <= it <= 30
type Step = put_away(DaysAgo, u8) | throw_out(DaysAgo)

test "an archive agrees with a plain map from Mondays to weeks" (steps: List<Step>) {
  var archive = Archive(), model = Map<Int, Int>()
  for step in steps {
    days_ago = match step {
      :put_away(days, _) | :throw_out(days) => days
    }

    // The week that Saturday is in began five days ago.
    weeks_ago = (days_ago + 1).floor_div(7)
    date = Date.from_day_number(saturday.day_number() - days_ago)
    match step {
      :put_away(_, _) if weeks_ago < 0 =>
        expect archive.put_away(sample_week(), date, saturday) fails FilingRefusal.not_begun
      :put_away(_, minutes) => {
        expect archive.put_away(week_with(minutes), date, saturday) == match model.get(weeks_ago) {
          none => Filing.added
          some(there) => if there == minutes { :already_there } else { :replaced }
        }

        model[weeks_ago] = minutes
      }
      :throw_out(_) => {
        archive.throw_out(date.monday())
        _ = model.swap_remove(weeks_ago)
      }
    }

    expect archive.weeks.map(it => (time.days_between(it.monday, saturday), it.week.value))
      == model.keys().sorted().map(ago => (5 + 7 * ago, week_with(model[ago])))
  }
}

test "a saved archive reads back, unless it's been edited to break the rules" {
  var archive = Archive()
  for date in ["2026-12-28", "2027-01-04"] {
    _ = archive.put_away(sample_week(), on(date), saturday)
  }

  saved = json.encode(archive)
  expect json.try_decode<Archive>(saved) == archive
  expect json.try_decode<Archive>(saved.replace("2026-12-28", "2027-01-04")) is none
  expect json.try_decode<Archive>(saved.replace(`"actual":2520`, `"actual":9000`)) is none
}

test "starting afresh keeps the names and times, and changes no id while nothing is filed" {
  var archive = Archive()
  expect archive.afresh(sample_week()) == sample_week()
  _ = archive.put_away(sample_week(), saturday, saturday)
  for i, heading in archive.afresh(sample_week()).headings {
    was = sample_week().headings[i]
    expect Heading { ..heading, id: was.id, activities: was.activities } == was
    expect heading.activities.map(it => Activity { ..it, id: it.id - 31 }) == was.activities
  }
}
