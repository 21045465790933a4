fn triangle() -> Polygon {
  var shape = Polygon.rectangle(6.0, 6.0)
  shape.cut(diagonal())
  shape
}

fn diagonal() -> Line {
  Line { normal: Point { x: 1.0, y: 1.0 } / 2.0.sqrt(), offset: 6.0 / 2.0.sqrt() }
}

test "cutting a square from corner to corner leaves a triangle" {
  expect triangle().area().is_near(18.0, 1e-9)
  expect triangle().length_along(diagonal()).is_near(72.0.sqrt(), 1e-9)
  center = triangle().center() else panic("a triangle has a center")
  expect center.distance_to(Point { x: 2.0, y: 2.0 }) < 1e-9
}

test "clearance is positive inside and negative outside" {
  expect triangle().clearance(Point { x: 1.0, y: 2.0 }).is_near(1.0, 1e-9)
  expect triangle().clearance(Point { x: 5.0, y: 5.0 }) < 0.0
}

test "the distance to a polygon is to its nearest edge or corner" {
  expect triangle().distance_to(Point { x: 1.0, y: 2.0 }) == 0.0
  expect triangle().distance_to(Point { x: 3.0, y: -2.0 }).is_near(2.0, 1e-9)
  expect triangle().distance_to(Point { x: -3.0, y: -4.0 }).is_near(5.0, 1e-9)
}

test "a polygon that's cut away altogether has no area, center or inside" {
  var shape = triangle()
  shape.cut(Line { normal: Point { x: 1.0 }, offset: -1.0 })
  expect shape.area() == 0.0 and shape.center() is none
  expect shape.clearance(Point {}) < 0.0
}

test "an inset square stays inside the square" {
  square = Polygon.rectangle(10.0, 10.0)
  expect square.inset(2.0).area() == 36.0
  expect square.inset(2.0).corners.all(corner => square.clearance(corner).is_near(2.0, 1e-9))
}

test "points are spaced evenly, round corners too" {
  expect Polygon.rectangle(4.0, 2.0).spaced(4).map(point => (point.x, point.y))
    == [(0.0, 0.0), (3.0, 0.0), (4.0, 2.0), (1.0, 2.0)]
}
