// The draft that makes the blankets billow.
//
// It bends the whole floor at once, by twisting round eddies of it to and fro. A twist only slides
// each ring of an eddy along itself, so it changes no area and never puts two points in one place.
// No eddy crosses a wall. So the billowing undoes nothing that's true of the Layout.
import ./layout { room_depth, room_width }
import ./point { Point }

// `strength` is the most that an eddy's middle turns, in radians.
pub data Breeze { time: F64 = 0.0, strength: F64 = 0.0 }

// The eddies lie in two grids, the second over the gaps in the first.
const spacing = Point { x: F64(room_width) / 6.0, y: F64(room_depth) / 4.0 }
const radius = min(spacing.x, spacing.y) / 2.0

pub fn Breeze.bend(self, point: Point) -> Point { @twist(@twist(point, 0.0, 1.0), 0.5, 1.0) }
pub fn Breeze.unbend(self, point: Point) -> Point { @twist(@twist(point, 0.5, -1.0), 0.0, -1.0) }

fn Breeze.twist(self, point: Point, shift: F64, direction: F64) -> Point {
  column = (point.x / spacing.x - shift).floor() + shift
  row = (point.y / spacing.y - shift).floor() + shift
  if not (0.0 <= column <= 5.0 and 0.0 <= row <= 3.0) { return point }

  center = Point { x: (column + 0.5) * spacing.x, y: (row + 0.5) * spacing.y }
  arm = point - center
  nearness = 1.0 - arm.dot(arm) / (radius * radius)
  if nearness <= 0.0 { return point }

  // The phases make a wave that rolls across the room.
  sway = (@time * 0.9 - column * 1.9 - row * 2.6).sin()
  center + arm.turned(direction * @strength * sway * nearness * nearness)
}
