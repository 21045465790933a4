import ./polygon { Polygon }

type Across = Int where 0 <= it <= room_width
type Down = Int where 0 <= it <= room_depth

fn gale(tenths: u8) -> Breeze { Breeze { time: F64(tenths) / 10.0, strength: 0.8 } }

test "a bent point stays in the room, and can be found again" (x: Across, y: Down, time: u8) {
  point = Point { x: F64(x), y: F64(y) }
  bent = gale(time).bend(point)
  expect 0.0 <= bent.x <= F64(room_width) and 0.0 <= bent.y <= F64(room_depth)
  expect gale(time).unbend(bent).distance_to(point) < 1e-9
}

test "bending changes no area" (x: Across, y: Down, time: u8) {
  corner = Point { x: F64(x), y: F64(y) }
  square = Polygon.rectangle(150.0, 150.0).traced(0.5)
  bent = Polygon { corners: square.map(point => gale(time).bend(corner + point)) }
  expect bent.area().is_near(22_500.0, 1.0)
}

test "a seam really does move" {
  point = Point { x: 150.0, y: 100.0 }
  expect gale(10).bend(point).distance_to(gale(40).bend(point)) > 10.0
}
