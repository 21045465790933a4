// What several files of tests need to make up a week, lay its fort out, and find things in that.
import random
import ./camera { Camera, Lens }
import ./fort { Blueprint, Fort }
import ./furnishing { roomiest_home }
import ./huddle { outline_of }
import ./layout { Blanket }
import ./minutes { Minutes }
import ./point { Point }
import ./polygon { Polygon }
import ./stage { button_headroom }
import ./week { Home, Plan, Week }

// The fort on a page that's opened with this week, once it has stopped moving.
pub fn at_rest(week: Week, plan: Plan) -> Fort {
  var fort = Fort()
  fort.come_to_rest(Blueprint { week, plan })
  fort
}

pub fn blanket_of(fort: Fort, id: Int) -> Blanket {
  fort.layout.blanket(id) else panic("there's no such blanket")
}

pub fn center_of(fort: Fort, id: Int) -> Point {
  outline_of(blanket_of(fort, id).piece).center() else panic("the blanket has no area")
}

pub fn farthest_move(from: Fort, to: Fort, week: Week) -> F64 {
  shown = week.headings.filter(heading => heading.minutes(:actual) > 0)
  shown.map(it => center_of(from, it.id).distance_to(center_of(to, it.id))).max() else 0.0
}

// The view from inside the blanket that has this outline, on a canvas of this size.
pub fn lens_inside(outline: Polygon, size: Point) -> Lens {
  Camera.around(outline).with_headroom(button_headroom, size).lens(size)
}

// A Layout trims a patch that strays over a seam, so this looks for missing cloth too.
pub fn expect_patches_in_blankets(fort: Fort) {
  for blanket in fort.layout.blankets {
    outline = outline_of(blanket.piece)
    for patch in blanket.patches {
      expect outline_of(patch).corners.all(corner => is_inside(corner, outline))
    }

    quilted = blanket.patches.sum(patch => outline_of(patch).area())
    expect blanket.patches.is_empty() or quilted.is_near(outline.area(), 5.0)
  }
}

// Rounding bends a very short edge, so this looks at areas and not at the edges' directions.
fn is_inside(point: Point, outline: Polygon) -> Bool {
  every i in 0..outline.corners.size {
    (from, to) = outline.edge(i)
    (to - from).cross(point - from) > -0.5
  }
}

pub data Plot { home: Home, activities: List<(Minutes, Minutes)> }

// An activity that doesn't fit takes what's left, so many of these weeks have no bare floor.
pub fn week_of(plots: [Plot]) -> Week {
  var week = Week()
  for plot in plots[..min(plots.size, 12)] {
    heading = week.add_heading("Heading", :teal, plot.home)
    for (actual, ideal) in plot.activities[..min(plot.activities.size, 12)] {
      id = week.add_activity(heading, "Activity")
      week.set_minutes(heading, id, :actual, min(actual, week.bare_floor(:actual)))
      week.set_minutes(heading, id, :ideal, min(ideal, week.bare_floor(:ideal)))
    }
  }

  week
}

// The week that a parent gets by adding headings to an empty room. Each has its minutes in this
// week and in the ideal one.
pub fn furnished(times: [(Int, Int)]) -> Week {
  var week = Week()
  for (actual, ideal) in times {
    heading = week.add_heading("Heading", :teal, roomiest_home(week))
    id = week.add_activity(heading, "Activity")
    week.set_minutes(heading, id, :actual, actual)
    week.set_minutes(heading, id, :ideal, ideal)
  }

  week
}

// Up to a dozen headings of very uneven sizes, which fill at least half of this week. Each changes
// by up to a quarter in the ideal one, as far as the floor allows.
pub fn drawn_times(seed: Int) -> List<(Int, Int)> {
  var rng = random.new(seed)
  count = 1 + rng.below(12)
  sizes = List.filled_by(count, _ => (rng.normal() * 1.2).exp())
  scale = (5040.0 + 5028.0 * rng.float()) / sizes.sum(size => size)
  var times = sizes.map(size => (size * scale).to_int_clamped(1)).map(it => (it, it - it / 4))
  var floor = 10_080 - times.sum(it => it.1)
  for edit time in times {
    more = min(floor, rng.below(time.0 / 2 + 1))
    time.1 += more
    floor -= more
  }

  times
}

// All 144 activities. The ideal week hands out the same times in reverse, so it needs steering.
pub fn full_week(sizes: [Int]) -> Week {
  var week = Week()
  for n, size in sizes {
    heading = week.add_heading("Heading", :teal, roomiest_home(week))
    for twelfths in 6..18 {
      id = week.add_activity(heading, "Activity")
      week.set_minutes(heading, id, :actual, size * twelfths / 12)
      week.set_minutes(heading, id, :ideal, sizes[sizes.size - 1 - n] * twelfths / 12)
    }
  }

  week
}
