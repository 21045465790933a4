import ./sample { sample_week }

const middle = Home { across: 50, down: 50 }

test "the sample's headings and bare floor add up as they do by hand" {
  week = sample_week()
  expect week.headings.map(it => it.minutes(:actual)) == [2790, 2670, 1350, 1290, 390, 615]
  expect week.headings.map(it => it.minutes(:ideal)) == [3330, 2100, 1380, 750, 990, 810]
  expect week.bare_floor(:actual) == 975 and week.bare_floor(:ideal) == 720
}

test "an activity can take the whole floor, and not a minute more" {
  var week = Week()
  work = week.add_heading("Work", :teal, middle)
  email = week.add_activity(work, "Email")
  calls = week.add_activity(work, "Calls")
  week.set_minutes(work, email, :actual, 80)
  expect week.set_minutes(work, calls, :actual, 10_001) fails Refusal.no_room(10_000)
  week.set_minutes(work, calls, :actual, 10_000)
  expect week.bare_floor(:actual) == 0 and week.bare_floor(:ideal) == 10_080
}

test "a heading that's been removed can't be changed, and its id isn't used again" {
  var week = Week()
  work = week.add_heading("Work", :teal, middle)
  week.remove_heading(work)
  expect week.add_heading("Play", :rose, middle) != work
  expect week.add_activity(work, "Email") fails Refusal.gone
  expect week.rename_heading(work, "Job") fails Refusal.gone
}

test "there's room for a dozen headings, each with a dozen activities" {
  var week = Week()
  for _ in 0..12 {
    heading = week.add_heading("Heading", :teal, middle)
    for _ in 0..12 { _ = week.add_activity(heading, "Activity") }
    expect week.add_activity(heading, "Activity") fails Refusal.too_many
  }

  expect week.add_heading("Heading", :teal, middle) fails Refusal.too_many
}

test "a saved week reads back, unless it's been edited to break the rules" {
  saved = json.encode(sample_week())
  expect json.try_decode<Week>(saved) == sample_week()
  expect json.try_decode<Week>(saved.replace(`"actual":2520`, `"actual":9000`)) is none
  expect json.try_decode<Week>(saved.replace(`"actual":2520`, `"actual":2520.5`)) is none
  expect json.try_decode<Week>(saved.replace(`"id":3,`, `"id":2,`)) is none
  expect json.try_decode<Week>(saved.replace(`"id":6,`, `"id":2,`)) is none
}

test "an activity is found by its id alone, and a heading's id finds none" {
  week = sample_week()
  expect week.activity(30) == Activity { id: 30, name: "Running", actual: 60, ideal: 240 }
  expect week.activity(27) is none and week.activity(32) is none
}

test "a past week keeps its names and times in today's fabrics and homes" {
  var today = sample_week(), expected = sample_week()
  today.rename_heading(5, "Job")
  today.set_minutes(5, 8, :actual, 180)
  today.remove_heading(27)
  _ = today.add_heading("Me", :sky, middle)
  today.set_fabric(5, :plum)
  today.set_home(1, middle)
  expected.set_fabric(5, :plum)
  expected.set_home(1, middle)
  expect sample_week().dressed_like(today) == expected
}

fn names(heading: Heading) -> List<Text> { heading.activities.map(it => it.name) }

test "a moved activity goes last with both of its times, and is saved there" {
  var week = sample_week()
  week.move_activity(10, 13, 16)
  expect names(week.headings[2])
    == ["Meals together", "Bath and stories", "Homework", "Finding shoes"]
  expect week.headings[3].activities
    == sample_week().headings[3].activities
      + [Activity { id: 13, name: "School run", actual: 300, ideal: 240 }]
  expect json.try_decode<Week>(json.encode(week)) == week
}

test "a move is refused if its heading is full, or if anything that it names has gone" {
  var week = sample_week()
  for _ in 0..9 { _ = week.add_activity(1, "Dozing") }
  before = copy week
  expect week.move_activity(27, 30, 1) fails Refusal.full("Sleep")
  for (from, id, to) in [(99, 30, 22), (27, 99, 22), (27, 30, 99), (5, 30, 22)] {
    expect week.move_activity(from, id, to) fails Refusal.gone
  }

  expect week == before
  week.move_activity(1, 2, 27)
  week.move_activity(27, 30, 1)
  expect names(week.headings[0]).last() == "Running"
}

type Row = Int where 0 <= it <= 24
type Choice = Int where 0 <= it <= 5

// The model is one list of all the activities, each with its heading.
test "moves agree with a plain list of the activities" (moves: List<(Row, Choice)>) {
  var week = sample_week()
  var rows = week.headings.flat_map(heading => heading.activities.map(it => (heading.id, it)))
  for (row, choice) in moves {
    ((from, activity), to) = (copy rows[row], week.headings[choice].id)
    if from == to { continue }
    if rows.count(it => it.0 == to) == 12 {
      expect week.move_activity(from, activity.id, to) fails Refusal.full(_)
    } else {
      week.move_activity(from, activity.id, to)
      _ = rows.remove(row)
      rows.push((to, activity))
    }

    expect week.headings == sample_week().headings.map(heading => Heading {
      ..heading,
      activities: rows.filter(it => it.0 == heading.id).map(it => it.1),
    })
  }
}
