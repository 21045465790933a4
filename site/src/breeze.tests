import random
import ./fort_helpers { at_rest }
import ./furnishing { roomiest_home }
import ./huddle { outline_of }
import ./layout { Piece, floor_id }
import ./measure
import ./week { Home, Percent, Week }

type Across = Int where 0 <= it <= room_width
type Down = Int where 0 <= it <= room_depth

fn gale(tenths: u8) -> Breeze { Breeze { time: F64(tenths) / 10.0, strength: 0.8 } }

test "a bent point stays in the room, and can be found again" (x: Across, y: Down, time: u8) {
  point = Point { x: F64(x), y: F64(y) }
  bent = gale(time).bend(point)
  expect 0.0 <= bent.x <= F64(room_width) and 0.0 <= bent.y <= F64(room_depth)
  expect gale(time).unbend(bent).distance_to(point) < 1e-9
}

test "bending changes no area" (x: Across, y: Down, time: u8) {
  corner = Point { x: F64(x), y: F64(y) }
  square = Polygon.rectangle(150.0, 150.0).traced(0.5)
  bent = Polygon { corners: square.map(point => gale(time).bend(corner + point)) }
  expect bent.area().is_near(22_500.0, 1.0)
}

test "the gentle breeze keeps within its sway" {
  for second in 0..63 {
    breeze = Breeze { time: F64(second), strength: gentle_breeze }
    places = List.filled_by(63 * 40, i => Point { x: F64(i % 63), y: F64(i / 63) } * 20.0)
    expect (places.map(it => breeze.bend(it).distance_to(it)).max() else 0.0) < gentle_sway
  }
}

test "the breeze moves a seam as time passes" {
  point = Point { x: 150.0, y: 100.0 }
  expect gale(10).bend(point).distance_to(gale(40).bend(point)) > 10.0
}

// Points along the curves, close enough together that the lines between them add no error.
fn flattened(curves: [Curve]) -> Polygon {
  var corners = List<Point>()
  for i, curve in curves {
    start = curves[(i + curves.size - 1) % curves.size].end
    for step in 0..24 {
      along = F64(step) / 24.0
      corners.push(
        start.toward(curve.control, along).toward(curve.control.toward(curve.end, along), along)
      )
    }
  }

  Polygon { corners }
}

// A settled layout may be off by 0.75%, so the painting must add less than a quarter of 1%. No two
// outlines overlap, so two painted pieces can do so only as far as they stray from their own.
fn expect_true_to_size(piece: Piece, minutes: Int, breeze: Breeze) {
  outline = outline_of(piece)
  painted = flattened(breeze.billow(outline))
  expect (painted.area() / outline.area() - 1.0).abs() < 0.0024
  expect (painted.area() / (F64(minutes) * 100.0) - 1.0).abs() < 0.01
  expect painted.corners.all(point => outline.clearance(breeze.unbend(point)) > -0.15)
}

fn expect_all_true_to_size(week: Week, breeze: Breeze) {
  fort = at_rest(week, :actual)
  expect measure.is_settled(fort.layout, week, :actual)
  for blanket in fort.layout.blankets {
    id = blanket.piece.id
    minutes = if id == floor_id {
      some(Int(week.bare_floor(:actual)))
    } else {
      week.heading(id)?.minutes(:actual)
    }

    expect_true_to_size(blanket.piece, minutes else 0, breeze)
    for patch in blanket.patches {
      expect_true_to_size(patch, week.minutes_of(id, patch.id, :actual) else 0, breeze)
    }
  }
}

// Many of its activities take only a minute or two, and lie beside ones that take days.
fn lopsided_week(seed: Int) -> Week {
  var rng = random.new(seed), week = Week()
  for _ in 0..=rng.below(12) {
    heading = week.add_heading("Heading", :teal, roomiest_home(week))
    spread = 1.0 + 7.5 * rng.float()
    for _ in 0..=rng.below(12) {
      minutes = min((spread * rng.float()).exp().to_int_clamped(), week.bare_floor(:actual))
      week.set_minutes(heading, week.add_activity(heading, "Activity"), :actual, minutes)
    }
  }

  week
}

fn strongest(tenths: u8) -> Breeze { Breeze { time: F64(tenths) / 10.0, strength: gust } }

test "every piece is painted to its own size, within its own outline" (seed: Int, time: u8) {
  set_time_limit(3m)
  expect_all_true_to_size(lopsided_week(seed), strongest(time))
}

test "one minute of bare floor is painted to its own size, as a wedge or as a thread" (
  across: Percent,
  down: Percent,
  time: u8,
) {
  for home in [Home { across, down }, Home { across: 50, down }] {
    var week = Week()
    heading = week.add_heading("Heading", :teal, home)
    week.set_minutes(heading, week.add_activity(heading, "Activity"), :actual, 10_079)
    expect_all_true_to_size(week, strongest(time))
  }
}

test "a minute's thread between two blankets is painted to its own size, across the room" (
  time: u8,
) {
  var week = Week()
  for (across, minutes) in [(20, 4000), (50, 1), (80, 6079)] {
    heading = week.add_heading("Heading", :teal, Home { across: Percent(across), down: 50 })
    week.set_minutes(heading, week.add_activity(heading, "Activity"), :actual, minutes)
  }

  expect_all_true_to_size(week, strongest(time))
}

fn dragged_about(take week: Week, seed: Int) -> Week {
  var rng = random.new(seed)
  for heading in copy week.headings {
    week.set_home(heading.id, Home {
      across: Percent(rng.below(101)),
      down: Percent(rng.below(101)),
    })
  }

  week
}

// With longer curves, these paint a minute over 0.25% off, or stray by over 0.15.
test "the pieces of three weeks that need the shortest curves are painted to their own sizes" {
  for seed in [1090, 2041, 19_559] {
    expect_all_true_to_size(dragged_about(lopsided_week(seed), seed), strongest(u8.wrap(seed)))
  }
}

test "every piece is painted to its own size, wherever the blankets are dragged" (
  seed: Int,
  time: u8,
) {
  set_time_limit(3m)
  expect_all_true_to_size(dragged_about(lopsided_week(seed), seed), strongest(time))
}
