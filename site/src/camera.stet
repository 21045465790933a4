// Which part of the room is in view.
import ./layout { room_depth, room_width }
import ./point { Point }
import ./polygon { Polygon }

// The back wall stands above the floor, where y is negative.
pub const wall_height = 200.0

// The camera shows at least the box between these corners.
pub data Camera { low: Point, high: Point }

// Turns places in the room into pixels on the canvas.
pub data Lens { scale: F64, origin: Point, size: Point }

// Nearer than this, the breeze would carry a tiny blanket out of view.
const least_reach = 60.0

pub fn Camera.whole_room() -> Camera {
  Camera {
    low: Point { x: -16.0, y: -wall_height - 16.0 },
    high: Point { x: F64(room_width) + 16.0, y: F64(room_depth) + 16.0 },
  }
}

pub fn Camera.around(outline: Polygon) -> Camera {
  (low, high) = outline.bounds()
  middle = low.toward(high, 0.5)
  half = (high - low) * 0.55 + Point { x: 12.0, y: 12.0 }
  reach = Point { x: max(half.x, least_reach), y: max(half.y, least_reach) }
  Camera { low: middle - reach, high: middle + reach }
}

// The same view, with this many pixels to spare above it on a canvas of this size.
pub fn Camera.with_headroom(self, pixels: F64, size: Point) -> Camera {
  scale = @lens(Point { ..size, y: max(size.y - pixels, 1.0) }).scale
  Camera { ..self, low: @low - Point { y: pixels / scale } }
}

pub fn Camera.toward(self, goal: Camera, fraction: F64) -> Camera {
  Camera { low: @low.toward(goal.low, fraction), high: @high.toward(goal.high, fraction) }
}

pub fn Camera.is_near(self, other: Camera) -> Bool {
  @low.distance_to(other.low) < 1.0 and @high.distance_to(other.high) < 1.0
}

// `size` is the canvas's, in pixels.
pub fn Camera.lens(self, size: Point) -> Lens {
  scale = min(size.x / (@high.x - @low.x), size.y / (@high.y - @low.y))
  Lens { scale, origin: size / 2.0 - @low.toward(@high, 0.5) * scale, size }
}

pub fn Lens.to_screen(self, point: Point) -> Point { @origin + point * @scale }
pub fn Lens.to_room(self, pixel: Point) -> Point { (pixel - @origin) / @scale }

test "a wide canvas has the box in its middle, as large as fits" {
  lens = Camera { low: Point { x: 10.0 }, high: Point { x: 110.0, y: 50.0 } }.lens(Point {
    x: 400.0,
    y: 100.0,
  })

  expect lens.to_screen(Point { x: 10.0 }) == Point { x: 100.0 }
  expect lens.to_room(Point { x: 300.0, y: 100.0 }) == Point { x: 110.0, y: 50.0 }
}
