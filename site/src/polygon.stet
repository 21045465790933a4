// Convex polygons, whose corners run clockwise on the screen.
import ./point { Point }

pub data Polygon { corners: List<Point> = [] }

// Rounding can turn an edge that's shorter than this in any direction.
const shortest_edge = 0.01

// A straight line. Its normal has a length of one, and points to the side that's cut away.
pub data Line { normal: Point, offset: F64 }

// How far beyond the line a point is. It's negative on the side that's kept.
pub fn Line.overshoot(self, point: Point) -> F64 { @normal.dot(point) - @offset }

pub fn Polygon.rectangle(width: F64, height: F64) -> Polygon {
  Polygon {
    corners: [Point {}, Point { x: width }, Point { x: width, y: height }, Point { y: height }],
  }
}

// The edge that starts at this corner.
pub fn Polygon.edge(self, index: Int) -> (Point, Point) {
  (@corners[index], @corners[if index + 1 == @corners.size { 0 } else { index + 1 }])
}

pub fn Polygon.area(self) -> F64 {
  var doubled = 0.0
  for i in 2..@corners.size {
    doubled += (@corners[i - 1] - @corners[0]).cross(@corners[i] - @corners[0])
  }

  doubled / 2.0
}

pub fn Polygon.perimeter(self) -> F64 {
  List.filled_by(@corners.size, i => @edge(i)).sum(((from, to)) => from.distance_to(to))
}

// The center of mass, or none if there's no area.
pub fn Polygon.center(self) -> Point? {
  var total = 0.0, moment = Point {}
  for i in 2..@corners.size {
    (a, b) = (@corners[i - 1] - @corners[0], @corners[i] - @corners[0])
    total += a.cross(b)
    moment = moment + (a + b) * a.cross(b)
  }

  if total > 0.0 { @corners[0] + moment / (3.0 * total) } else { none }
}

// How far a point is from the nearest edge. It's negative outside the polygon.
pub fn Polygon.clearance(self, point: Point) -> F64 {
  if @corners.size < 3 { return -F64.infinity() }

  var nearest = F64.infinity()
  for i in 0..@corners.size {
    (from, to) = @edge(i)
    length = from.distance_to(to)

    // An edge this short has no direction that can be trusted.
    if length > 1e-9 {
      nearest = min(nearest, (to - from).cross(point - from) / length)
    }
  }

  nearest
}

// How far a point is from the nearest part of the polygon. It's zero inside.
pub fn Polygon.distance_to(self, point: Point) -> F64 {
  if @clearance(point) >= 0.0 { return 0.0 }

  var nearest = F64.infinity()
  for i in 0..@corners.size {
    (from, to) = @edge(i)
    if from == to { continue }
    along = (point - from).dot(to - from) / (to - from).dot(to - from)
    nearest = min(nearest, point.distance_to(from.toward(to, along.clamp(0.0, 1.0))))
  }

  nearest
}

// Cuts away whatever is beyond the line.
pub fn Polygon.cut(edit self, line: Line) {
  if @corners.all(corner => line.overshoot(corner) <= 0.0) { return }

  var kept = List<Point>()
  for i in 0..@corners.size {
    (from, to) = @edge(i)
    (a, b) = (line.overshoot(from), line.overshoot(to))
    if a <= 0.0 { kept.push(from) }
    if (a < 0.0 and b > 0.0) or (a > 0.0 and b < 0.0) { kept.push(from.toward(to, a / (a - b))) }
  }

  @corners = kept
}

// How much of the outline lies along the line.
pub fn Polygon.length_along(self, line: Line) -> F64 {
  var length = 0.0
  for i in 0..@corners.size {
    (from, to) = @edge(i)
    if line.overshoot(from).abs() < 1e-7 and line.overshoot(to).abs() < 1e-7 {
      length += from.distance_to(to)
    }
  }

  length
}

// The top left and bottom right corners of the smallest box around it.
pub fn Polygon.bounds(self) -> (Point, Point) {
  var low = @corners.first() else Point {}
  var high = low
  for corner in @corners {
    low = Point { x: min(low.x, corner.x), y: min(low.y, corner.y) }
    high = Point { x: max(high.x, corner.x), y: max(high.y, corner.y) }
  }

  (low, high)
}

// Points all round the outline, no more than `step` apart.
pub fn Polygon.traced(self, step: F64) -> List<Point> {
  var points = List<Point>()
  for i in 0..@corners.size {
    (from, to) = @edge(i)
    count = (from.distance_to(to) / step).ceil().to_int_clamped(1)
    for n in 0..count { points.push(from.toward(to, F64(n) / F64(count))) }
  }

  points
}

// The same shape with every edge moved inward by `distance`.
pub fn Polygon.inset(self, distance: F64) -> Polygon {
  var smaller = copy self
  for i in 0..@corners.size {
    (from, to) = @edge(i)
    length = from.distance_to(to)
    if length < shortest_edge { continue }
    normal = Point { x: to.y - from.y, y: from.x - to.x } / length
    smaller.cut(Line { normal, offset: normal.dot(from) - distance })
  }

  smaller
}

// This many points, evenly spaced round the outline.
pub fn Polygon.spaced(self, count: Int) -> List<Point> {
  edges = List.filled_by(@corners.size, i => @edge(i))
  step = @perimeter() / F64(count)
  var points = List<Point>(), along = 0.0
  for (from, to) in edges {
    length = from.distance_to(to)
    while along < length and points.size < count {
      points.push(from.toward(to, along / length))
      along += step
    }

    along -= length
  }

  points
}
