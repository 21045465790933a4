// The area of a piece, and the proof that it counts each bit of the piece just once.
import ./layout { Across, Corner, Down, is_convex, turn }

// Areas are in half square ticks, which makes every polygon's a whole number. This is the shoelace
// formula.
pub fn area(corners: [Corner]) -> Int {
  claim result == fan_area(corners)

  var total = 0
  for i, from in corners {
    invariant total
      == if i == 0 {
        0
      } else if i < corners.size {
        fan_area(corners[..i + 1]) + corners[0].x * corners[i].y - corners[i].x * corners[0].y
      } else {
        fan_area(corners)
      }

    to = corners[(i + 1) % corners.size]
    total += from.x * to.y - to.x * from.y
  }

  total
}

// Cuts the piece into a fan of triangles that meet at its first corner, and adds those up.
pub spec fn fan_area(corners: [Corner]) -> Int {
  claim if is_convex(corners) { result >= 0 and (result > 0) == (corners.size >= 3) }

  last = corners.size - 1
  if last < 2 { return 0 }
  fan_area(corners[..last]) + triangle_area(corners[0], corners[last - 1], corners[last])
}

// Each side has a trapezoid between it and the top wall. The triangle is what's left of those below
// it when those above it are taken away.
spec fn triangle_area(a: Corner, b: Corner, c: Corner) -> Int {
  (a.x - b.x) * (a.y + b.y) + (b.x - c.x) * (b.y + c.y) + (c.x - a.x) * (c.y + a.y)
}

pub proof fn triangle_is_half_base_times_height(a: Corner, b: Corner, c: Corner) {
  claim if a.y == b.y { triangle_area(a, b, c) == (b.x - a.x) * (c.y - a.y) }
}

pub proof fn rectangle_is_width_times_depth(left: Across, right: Across, top: Down, bottom: Down) {
  claim fan_area([
    Corner { x: left, y: top },
    Corner { x: right, y: top },
    Corner { x: right, y: bottom },
    Corner { x: left, y: bottom },
  ]) == 2 * (right - left) * (bottom - top)
}

// Any point, even one between ticks. It's at (x, y) / parts.
pub data Place { x: Int, y: Int, parts: Int } where parts > 0

// This is positive if the place is to the right of someone who walks from one corner to the other.
pub spec fn side(from: Corner, to: Corner, place: Place) -> Int {
  (to.x - from.x) * (place.y - from.y * place.parts)
    - (to.y - from.y) * (place.x - from.x * place.parts)
}

spec fn is_in_piece(corners: [Corner], place: Place) -> Bool {
  side(corners[corners.size - 1], corners[0], place) >= 0
    and every i in 1..corners.size { side(corners[i - 1], corners[i], place) >= 0 }
}

// How far a place is inside the fan's triangle that ends at this corner. It's zero on an edge.
spec fn depth(corners: [Corner], end: Int, place: Place) -> Int {
  require 2 <= end < corners.size

  (a, b, c) = (corners[0], corners[end - 1], corners[end])
  min(side(a, b, place), min(side(b, c, place), side(c, a, place)))
}

// No part of a piece is left out of its area.
pub proof fn fan_covers_piece(corners: [Corner], place: Place) {
  require corners.size >= 3, is_in_piece(corners, place)

  claim any end in 2..corners.size { depth(corners, end, place) >= 0 }

  last = corners.size - 1
  if last > 2 and side(corners[0], corners[last - 1], place) < 0 {
    fan_covers_piece(corners[..last], place)
  }
}

// No part of it is counted twice.
pub proof fn fan_never_overlaps(corners: [Corner], i: Int, j: Int, place: Place) {
  require is_convex(corners), 2 <= i < j < corners.size

  claim depth(corners, i, place) <= 0 or depth(corners, j, place) <= 0

  if depth(corners, i, place) > 0 and i < j - 1 {
    spokes_keep_order(corners[0], corners[i - 1], corners[i], corners[j - 1], place)
  }
}

// A place that's between the spokes from the hub to a and b is short of any later spoke.
proof fn spokes_keep_order(hub: Corner, a: Corner, b: Corner, later: Corner, place: Place) {
  require turn(hub, a, b) > 0, turn(hub, b, later) > 0, turn(hub, a, later) > 0
  require side(hub, a, place) > 0, side(b, hub, place) > 0

  claim side(hub, later, place) < 0

  prove turn(hub, a, b) * side(hub, later, place)
      + turn(hub, b, later) * side(hub, a, place)
      + turn(hub, a, later) * side(b, hub, place)
    == 0
}

// Nothing that's outside it is counted.
pub proof fn fan_stays_in_piece(corners: [Corner], end: Int, place: Place) {
  require is_convex(corners), 2 <= end < corners.size, depth(corners, end, place) >= 0

  claim is_in_piece(corners, place)

  (a, b, c) = (corners[0], corners[end - 1], corners[end])
  triangle_keeps_to_side(a, b, c, corners[corners.size - 1], corners[0], place)
  prove every i in 1..corners.size { side(corners[i - 1], corners[i], place) >= 0 } by {
    triangle_keeps_to_side(a, b, c, corners[i - 1], corners[i], place)
  }
}

// If a triangle's corners are to the right of a line, so is all of it.
proof fn triangle_keeps_to_side(
  a: Corner,
  b: Corner,
  c: Corner,
  from: Corner,
  to: Corner,
  place: Place,
) {
  require turn(a, b, c) > 0
  require turn(from, to, a) >= 0, turn(from, to, b) >= 0, turn(from, to, c) >= 0
  require side(a, b, place) >= 0, side(b, c, place) >= 0, side(c, a, place) >= 0

  claim side(from, to, place) >= 0

  prove turn(a, b, c) * side(from, to, place)
    == turn(from, to, a) * side(b, c, place)
      + turn(from, to, b) * side(c, a, place)
      + turn(from, to, c) * side(a, b, place)
}
