import ./layout { Across, Corner, strip }
import ./week { Home }

// The week has 42 hours of email, which is a quarter of the room: 315 of its 1260 units.
const quarter = 315 * ticks
const work = 1
const email = 2

fn in_minutes(measured: Int) -> F64 { F64(measured) / F64(area_of_a_minute) }

fn email_week() -> Week {
  var week = Week()
  _ = week.add_heading("Work", :teal, Home { across: 0, down: 0 })
  _ = week.add_activity(work, "Email")
  week.set_minutes(work, email, :actual, 42 * 60)
  week
}

// The seam is well clear of the blanket, which leaves the floor a little small but within 0.75%.
fn room(blanket: Across, patch: Across, floor_ends: Across = room_width * ticks) -> Layout {
  Layout([
    Blanket { piece: strip(work, 0, 0, blanket), patches: [strip(email, 0, 0, patch)] },
    Blanket { piece: strip(floor_id, 640 * ticks, 321 * ticks, floor_ends) },
  ])
}

test "a quarter of the room measures 42 hours" {
  expect in_minutes(blanket_area(room(quarter, quarter / 2), work)) == 2520.0
  expect in_minutes(patch_area(room(quarter, quarter / 2), work, email)) == 1260.0
}

// The last quarter of the 1% is left for the billowing.
test "a blanket that's exactly 0.75% off is settled, and one that's a tick more isn't" {
  for (width, expected) in [
    (3_173_625, true), (3_173_626, false), (3_126_375, true), (3_126_374, false),
  ] {
    expect is_settled(room(width, 3_126_375), email_week(), :actual) == expected
  }
}

test "one wrong patch, a wrong floor or the wrong week isn't settled" {
  expect is_settled(room(quarter, quarter), email_week(), :actual)
  expect not is_settled(room(quarter, quarter / 2), email_week(), :actual)
  expect not is_settled(room(quarter, quarter, floor_ends: 1200 * ticks), email_week(), :actual)
  expect not is_settled(room(quarter, quarter), email_week(), :ideal)
  expect not is_settled(Layout([]), email_week(), :actual)
}

test "the last scrap of a removed blanket isn't settled" {
  floor = Blanket { piece: strip(floor_id, 2 * ticks, 2 * ticks, room_width * ticks) }
  expect is_settled(Layout([floor]), Week(), :actual)
  expect not is_settled(Layout([floor, Blanket { piece: strip(work, 0, 0, 9) }]), Week(), :actual)
}

// Email has all of Work but ten minutes, which go to Calls.
fn is_settled_with_calls(left: Across, right: Across) -> Bool {
  var week = email_week()
  calls = week.add_activity(work, "Calls")
  week.set_minutes(work, email, :actual, 2510)
  week.set_minutes(work, calls, :actual, 10)
  layout = Layout([
    Blanket {
      piece: strip(work, 0, 0, quarter),
      patches: [strip(email, 0, 0, 3_137_000), strip(calls, 6_274_500, left, right)],
    },
    Blanket { piece: strip(floor_id, 640 * ticks, 321 * ticks, room_width * ticks) },
  ])

  expect heading_fits(layout, week.headings[0], :actual)
  expect fits(blanket_area(layout, floor_id), 7560)
  is_settled(layout, week, :actual)
}

test "a patch that's hidden in the gap beside its blanket isn't settled" {
  expect is_settled_with_calls(3_137_500, 3_150_000)
  expect not is_settled_with_calls(3_160_000, 3_172_500)
}

test "a patch may be a thousandth of a unit over its blanket's edge, and not a tick more" {
  expect is_settled_with_calls(3_137_500, 3_150_010)
  expect not is_settled_with_calls(3_137_500, 3_150_011)
}

test "the hair is no longer at the tip of a sliver" {
  sliver = [Corner { x: 0, y: 0 }, Corner { x: 9_000_000, y: 500 }, Corner { x: 0, y: 1000 }]
  expect holds(sliver, Corner { x: 9_000_010, y: 500 })
  expect not holds(sliver, Corner { x: 9_000_011, y: 500 })
  expect not holds([], Corner { x: 0, y: 0 })
}
