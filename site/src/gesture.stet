// A press on the canvas, which turns out to be either a click or a drag.
import ./point { Point }
import ./scene { Spot }

// A hand wobbles by a few pixels during a click.
const slack = 8.0

pub type Gesture {
  pub readonly pointer_id: Int,
  pub readonly spot: Spot?,
  pub readonly pixel: Point,
  start: Point,
  has_strayed: Bool = false,
}

pub fn Gesture.new(pointer_id: Int, pixel: Point, spot: Spot?) -> Gesture {
  Gesture { pointer_id, spot, pixel, start: pixel }
}

pub fn Gesture.move_to(edit self, pixel: Point) {
  @pixel = pixel
  if pixel.distance_to(@start) > slack { @has_strayed = true }
}

pub fn Gesture.is_click(self) -> Bool { not @has_strayed }

// The heading whose blanket is being dragged.
pub fn Gesture.dragged(self) -> Int? {
  if @has_strayed and @spot is some(:blanket(id)) { id } else { none }
}

test "a wobble is a click, and a drag stays a drag even if it comes back" {
  var gesture = Gesture(1, Point {}, :blanket(7))
  gesture.move_to(Point { x: 5.0, y: 5.0 })
  expect gesture.is_click() and gesture.dragged() is none
  gesture.move_to(Point { x: 40.0 })
  gesture.move_to(Point {})
  expect not gesture.is_click() and gesture.dragged() == 7
}
