// The draft that makes the blankets billow.
//
// It bends the whole floor at once, by twisting round eddies of it to and fro. A twist only slides
// each ring of an eddy along itself, so it changes no area and never puts two points in one place.
// No eddy crosses a wall. So the billowing undoes nothing that's true of the Layout, as far as
// the painted curves follow it.
import ./layout { room_depth, room_width }
import ./point { Point }
import ./polygon { Polygon }

// Its strength in a settled room, and while the blankets are shuffling.
pub const gentle_breeze = 0.26
pub const gust = 0.45

// The gentle breeze carries no point farther than this.
pub const gentle_sway = 26.0

// `strength` is the most that an eddy's middle turns, in radians.
pub data Breeze { time: F64 = 0.0, strength: F64 = 0.0 }

// A grid of eddies. One that's shifted by half an eddy covers the gaps in one that isn't.
data Grid { columns: F64, rows: F64, shift: F64, force: F64 }

const grids = [
  Grid { columns: 3.0, rows: 2.0, shift: 0.0, force: 0.7 },
  Grid { columns: 3.0, rows: 2.0, shift: 0.5, force: 0.6 },
  Grid { columns: 6.0, rows: 4.0, shift: 0.0, force: 0.8 },
  Grid { columns: 6.0, rows: 4.0, shift: 0.5, force: 0.8 },
]

pub fn Breeze.bend(self, point: Point) -> Point {
  var bent = point
  for grid in grids { bent = grid.twist(bent, @time, @strength) }
  bent
}

pub fn Breeze.unbend(self, bent: Point) -> Point {
  var point = bent
  for grid in reverse grids { point = grid.twist(point, @time, -@strength) }
  point
}

// A quadratic curve, which starts where the one before it ends.
pub data Curve { control: Point, end: Point }

// The edge that's painted for a piece. Straight lines between bent points would cut across the
// bends, and make a small piece a few percent too large or too small. A thin or small piece has
// less to spare, so it gets shorter curves.
pub fn Breeze.billow(self, outline: Polygon) -> List<Curve> {
  if outline.area() <= 0.0 { return [] }

  thickness = 2.0 * outline.area() / outline.perimeter()
  step = min(5.0 * thickness.sqrt(), 0.5 * outline.area().sqrt())
  points = outline.traced(step.clamp(1.25, 10.0))
  bent = points.map(point => @bend(point))
  List.filled_by(points.size, i => {
    next = (i + 1) % points.size
    middle = @bend(points[i].toward(points[next], 0.5))
    Curve { control: middle * 2.0 - bent[i].toward(bent[next], 0.5), end: bent[next] }
  })
}

fn Grid.twist(self, point: Point, time: F64, strength: F64) -> Point {
  (width, depth) = (F64(room_width) / @columns, F64(room_depth) / @rows)
  column = (point.x / width - @shift).floor() + @shift
  row = (point.y / depth - @shift).floor() + @shift
  if not (0.0 <= column <= @columns - 1.0 and 0.0 <= row <= @rows - 1.0) { return point }

  center = Point { x: (column + 0.5) * width, y: (row + 0.5) * depth }
  radius = min(width, depth) / 2.0
  arm = point - center
  nearness = 1.0 - arm.dot(arm) / (radius * radius)
  if nearness <= 0.0 { return point }

  // The phases make a wave that rolls across the room.
  sway = (time * (0.4 + 0.1 * @columns) - column * 1.9 - row * 2.6).sin()
  center + arm.turned(strength * @force * sway * nearness * nearness)
}
