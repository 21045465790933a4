import ./breeze { Breeze, gentle_breeze }
import ./fort_helpers { at_rest, blanket_of }
import ./furnishing { roomiest_home }
import ./huddle { outline_of }
import ./measure
import ./polygon { Polygon }
import ./sample { sample_week }

// A blanket's outline on a page that's opened with this week.
fn settled_outline(week: Week, plan: Plan, id: Int) -> Polygon {
  opened = at_rest(week, plan)
  expect measure.is_settled(opened.layout, week, plan)
  outline_of(blanket_of(opened, id).piece)
}

fn dropped(take week: Week, plan: Plan, id: Int, spot: Point) -> Polygon {
  land(edit week, plan, id, spot)
  settled_outline(week, plan, id)
}

test "each sample blanket lands on the middle of each other, and stays there in the breeze" {
  set_time_limit(3m)
  week = sample_week()
  for plan in Plan.all {
    for other in week.headings {
      spot = settled_outline(week, plan, other.id).center() else panic("it has no area")
      for own in week.headings.filter(it => it.id != other.id) {
        outline = dropped(week, plan, own.id, spot)
        expect every second in 0..63 {
          outline.clearance(Breeze { time: F64(second), strength: gentle_breeze }.unbend(spot))
            > 0.0
        }
      }
    }
  }
}

test "a drop outside the floor lands on the nearest spot of it" {
  set_time_limit(3m)
  for plan in Plan.all {
    for heading in sample_week().headings {
      for (spot, nearest) in [
        (Point { x: 400.0, y: -150.0 }, Point { x: 400.0 }),
        (Point { x: 630.0, y: 900.0 }, Point { x: 630.0, y: 800.0 }),
        (Point { x: 1500.0, y: 300.0 }, Point { x: 1260.0, y: 300.0 }),
        (Point { x: -40.0, y: -40.0 }, Point {}),
      ] {
        expect dropped(sample_week(), plan, heading.id, spot).clearance(nearest) >= 0.0
      }
    }
  }
}

// Up to a dozen very uneven headings, which fill at least half of each week. In the ideal one, each
// has from a third to three times its share.
fn drawn_week(edit rng: Rng) -> Week {
  actual = List.filled_by(1 + rng.below(12), _ => (rng.normal() * 1.4).exp())
  ideal = actual.map(size => size * (2.2 * rng.float() - 1.1).exp())
  var week = Week()
  for _ in actual {
    heading = week.add_heading("Heading", :teal, roomiest_home(week))
    _ = week.add_activity(heading, "Activity")
  }

  for (plan, sizes) in [(Plan.actual, actual), (Plan.ideal, ideal)] {
    scale = (5040.0 + 5028.0 * rng.float()) / sizes.sum(size => size)
    for i, heading in copy week.headings {
      minutes = (sizes[i] * scale).to_int_clamped(1)
      week.set_minutes(heading.id, heading.activities[0].id, plan, minutes)
    }
  }

  week
}

fn drawn_drop(seed: Int, plan: Plan) -> Drop {
  var rng = random.new(seed)
  week = drawn_week(edit rng)
  id = week.headings[rng.below(week.headings.size)].id
  minutes = week.heading(id)?.minutes(plan) else 0
  Drop { week, plan, id, minutes, spot: Point { x: 1260.0 * rng.float(), y: 800.0 * rng.float() } }
}

fn miss_of(it: Drop) -> F64 {
  dropped(it.week, it.plan, it.id, it.spot).distance_to(it.spot)
}

// The minutes of the largest piece that has to get out of the way.
fn largest_other(it: Drop) -> Int {
  others = it.week.headings.filter(heading => heading.id != it.id)
  max(it.week.bare_floor(it.plan), others.map(heading => heading.minutes(it.plan)).max() else 0)
}

test "a drawn blanket of ten hours lands, unless another piece has over two fifths of the room" {
  set_time_limit(5m)
  for seed in 0..100 {
    for plan in Plan.all {
      it = drawn_drop(seed, plan)
      if it.minutes >= 600 and largest_other(it) <= 4032 { expect miss_of(it) == 0.0 }
    }
  }
}

test "any drop settles, and leaves its blanket no farther from the spot" (seed: Int, plan: Plan) {
  set_time_limit(5m)
  it = drawn_drop(seed, plan)
  expect miss_of(it) < settled_outline(it.week, plan, it.id).distance_to(it.spot) + 0.1
}

// The floor is convex, so a lone blanket is cut off by one line. As a strip along a long wall,
// this one is 320 from the middle, and in its corner it's farther.
test "a blanket that can't reach the middle of the bare floor comes about as near as it can" {
  var week = Week()
  id = week.add_heading("Work", :teal, roomiest_home(week))
  week.set_minutes(id, week.add_activity(id, "Email"), :actual, 1008)
  middle = Point { x: 630.0, y: 400.0 }
  expect dropped(week, :actual, id, middle).distance_to(middle) < 321.0
}

test "a blanket that's folded away or gone by the time that it's dropped does no harm" {
  var week = Week()
  id = week.add_heading("Work", :teal, roomiest_home(week))
  land(edit week, :actual, id, Point { x: 630.0, y: 900.0 })
  expect week.headings[0].home == Home { across: 50, down: 100 }
  expect land(edit week, :actual, id + 1, Point {}) fails Refusal.gone
}
