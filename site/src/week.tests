import ./sample { sample_week }

const middle = Home { across: 50, down: 50 }

test "the sample's headings and bare floor add up as they do by hand" {
  week = sample_week()
  expect week.headings.map(it => it.minutes(:actual)) == [2790, 2670, 1350, 1290, 390, 615]
  expect week.headings.map(it => it.minutes(:ideal)) == [3330, 2100, 1380, 750, 990, 810]
  expect week.bare_floor(:actual) == 975 and week.bare_floor(:ideal) == 720
}

test "an activity can take the whole floor, and not a minute more" {
  var week = Week()
  work = week.add_heading("Work", :teal, middle)
  email = week.add_activity(work, "Email")
  calls = week.add_activity(work, "Calls")
  week.set_minutes(work, email, :actual, 80)
  expect week.set_minutes(work, calls, :actual, 10_001) fails Refusal.no_room(10_000)
  week.set_minutes(work, calls, :actual, 10_000)
  expect week.bare_floor(:actual) == 0 and week.bare_floor(:ideal) == 10_080
}

test "a heading that's been removed can't be changed, and its id isn't used again" {
  var week = Week()
  work = week.add_heading("Work", :teal, middle)
  week.remove_heading(work)
  expect week.add_heading("Play", :rose, middle) != work
  expect week.add_activity(work, "Email") fails Refusal.gone
  expect week.rename_heading(work, "Job") fails Refusal.gone
}

test "there's room for a dozen headings, each with a dozen activities" {
  var week = Week()
  for _ in 0..12 {
    heading = week.add_heading("Heading", :teal, middle)
    for _ in 0..12 { _ = week.add_activity(heading, "Activity") }
    expect week.add_activity(heading, "Activity") fails Refusal.too_many
  }

  expect week.add_heading("Heading", :teal, middle) fails Refusal.too_many
}

test "a saved week reads back, unless it's been edited to break the rules" {
  saved = json.encode(sample_week())
  expect json.try_decode<Week>(saved) == sample_week()
  expect json.try_decode<Week>(saved.replace(`"actual":2520`, `"actual":9000`)) is none
  expect json.try_decode<Week>(saved.replace(`"actual":2520`, `"actual":2520.5`)) is none
  expect json.try_decode<Week>(saved.replace(`"id":3,`, `"id":2,`)) is none
  expect json.try_decode<Week>(saved.replace(`"id":6,`, `"id":2,`)) is none
}

test "an activity is found by its id alone, and a heading's id finds none" {
  week = sample_week()
  expect week.activity(30) == Activity { id: 30, name: "Running", actual: 60, ideal: 240 }
  expect week.activity(27) is none and week.activity(32) is none
}

test "a past week keeps its names and times in today's fabrics and homes" {
  var today = sample_week(), expected = sample_week()
  today.rename_heading(5, "Job")
  today.set_minutes(5, 8, :actual, 180)
  today.remove_heading(27)
  _ = today.add_heading("Me", :sky, middle)
  today.set_fabric(5, :plum)
  today.set_home(1, middle)
  expected.set_fabric(5, :plum)
  expected.set_home(1, middle)
  expect sample_week().dressed_like(today) == expected
}
