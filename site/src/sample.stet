// The week that a first visit shows.
import ./week { Home, Name, Week }

data Row { name: Name, actual: Int, ideal: Int }

fn row(name: Name, actual_hours: F64, ideal_hours: F64) -> Row {
  Row {
    name,
    actual: (actual_hours * 60.0).to_int_clamped(),
    ideal: (ideal_hours * 60.0).to_int_clamped(),
  }
}

pub fn sample_week() -> Week {
  build() catch _ { panic("the sample doesn't fit in a week") }
}

fn build() -> Week {
  var sample = Week()
  fill(edit sample, sample.add_heading("Sleep", :midnight, Home { across: 18, down: 34 }), [
    row("Nights", 42.0, 52.5),
    row("Lying awake", 3.5, 1.0),
    row("Naps", 1.0, 2.0),
  ])
  fill(edit sample, sample.add_heading("Work", :teal, Home { across: 84, down: 30 }), [
    row("Actual work", 20.0, 24.0),
    row("Meetings", 12.0, 5.0),
    row("Email", 7.5, 3.0),
    row("Commute", 5.0, 3.0),
  ])
  fill(edit sample, sample.add_heading("Kids", :tomato, Home { across: 51, down: 20 }), [
    row("Meals together", 8.0, 9.0),
    row("Bath and stories", 5.25, 7.0),
    row("School run", 5.0, 4.0),
    row("Homework", 3.0, 2.5),
    row("Finding shoes", 1.25, 0.5),
  ])
  fill(edit sample, sample.add_heading("Chores", :mustard, Home { across: 82, down: 82 }), [
    row("Cooking", 7.0, 5.0),
    row("Laundry", 4.5, 2.0),
    row("Dishes", 3.5, 2.0),
    row("Tidying", 4.0, 2.0),
    row("Groceries", 2.5, 1.5),
  ])
  fill(edit sample, sample.add_heading("Play", :rose, Home { across: 48, down: 54 }), [
    row("Park", 3.0, 6.0),
    row("Board games", 2.0, 3.5),
    row("Building forts", 1.5, 4.0),
    row("Date night", 0.0, 3.0),
  ])
  fill(edit sample, sample.add_heading("Me", :moss, Home { across: 16, down: 86 }), [
    row("Scrolling", 6.0, 1.5),
    row("Showers", 2.5, 3.0),
    row("Running", 1.0, 4.0),
    row("Reading", 0.75, 5.0),
  ])
  sample
}

fn fill(edit sample: Week, heading: Int, rows: [Row]) {
  for it in rows {
    id = sample.add_activity(heading, it.name)
    sample.set_minutes(heading, id, :actual, it.actual)
    sample.set_minutes(heading, id, :ideal, it.ideal)
  }
}
