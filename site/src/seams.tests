type Share = Int where 1 <= it <= 10_080

fn pin_at(x: F64, y: F64) -> Pin { Pin { at: Point { x, y } } }

fn balanced_areas(take pins: List<Pin>, shares: [F64]) -> List<F64> {
  region = Polygon.rectangle(1000.0, 600.0)
  balance(region, edit pins, shares)
  cells(region, pins).map(cell => cell.area())
}

test "two pins side by side push their seam to where the areas fit" {
  areas = balanced_areas([pin_at(100.0, 300.0), pin_at(200.0, 300.0)], [3.0, 1.0])
  expect areas.map(area => area.round()) == [450_000.0, 150_000.0]
}

test "one pin gets everything, and no pins get nothing" {
  expect balanced_areas([pin_at(500.0, 300.0)], [7.0]) == [600_000.0]
  expect balanced_areas([], []) == []
}

test "pins get their shares from anywhere, even outside the region" (wishes: [(u8, u8, Share)]) {
  var pins = List<Pin>(), shares = List<F64>()
  for (x, y, share) in wishes[..min(wishes.size, 13)] {
    pin = pin_at(F64(x) * 6.0 - 200.0, F64(y) * 4.0 - 200.0)
    if pins.has(pin) { continue }
    pins.push(pin)
    shares.push(F64(share))
  }

  for i, area in balanced_areas(pins, shares) {
    wanted = 600_000.0 * shares[i] / shares.sum(share => share)
    expect (area - wanted).abs() <= wanted * 1e-4
  }
}

test "a pin that starts with only a speck in a corner still gets its share" {
  pins = [pin_at(1066.0, 652.0), pin_at(-200.0, -200.0), pin_at(916.0, 604.0)]
  expect balanced_areas(pins, [2.0, 1.0, 17.0]).map(area => (area / 100.0).round())
    == [600.0, 300.0, 5100.0]
}
