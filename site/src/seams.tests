import random

type Share = Int where 1 <= it <= 10_080

fn pin_at(x: F64, y: F64) -> Pin { Pin { at: Point { x, y } } }

fn balanced_areas(take pins: List<Pin>, shares: [F64]) -> List<F64> {
  region = Polygon.rectangle(1000.0, 600.0)
  balance(region, edit pins, shares)
  cells(region, pins).map(cell => cell.area())
}

test "two pins side by side push their seam to where the areas fit" {
  areas = balanced_areas([pin_at(100.0, 300.0), pin_at(200.0, 300.0)], [3.0, 1.0])
  expect areas.map(area => area.round()) == [450_000.0, 150_000.0]
}

test "one pin gets everything, and no pins get nothing" {
  expect balanced_areas([pin_at(500.0, 300.0)], [7.0]) == [600_000.0]
  expect balanced_areas([], []) == []
}

fn pins_and_shares(wishes: [(u8, u8, Share)]) -> (List<Pin>, List<F64>) {
  var pins = List<Pin>(), shares = List<F64>()
  for (x, y, share) in wishes[..min(wishes.size, 13)] {
    pin = pin_at(F64(x) * 6.0 - 200.0, F64(y) * 4.0 - 200.0)
    if pins.has(pin) { continue }
    pins.push(pin)
    shares.push(F64(share))
  }

  (pins, shares)
}

fn expect_to_balance(pins: [Pin], shares: [F64]) {
  for i, area in balanced_areas(pins, shares) {
    wanted = 600_000.0 * shares[i] / shares.sum(share => share)
    expect (area - wanted).abs() <= wanted * 1e-4
  }
}

test "pins get their shares from anywhere, even outside the region" (wishes: [(u8, u8, Share)]) {
  (pins, shares) = pins_and_shares(wishes)
  expect_to_balance(pins, shares)
}

// Finds by bisection the weight that leaves the first pin this much area.
fn squeezed(take pins: List<Pin>, area: F64) -> List<Pin> {
  var low = -1e7, high = 1e7
  for _ in 0..50 {
    pins[0].weight = (low + high) / 2.0
    has_more = cells(Polygon.rectangle(1000.0, 600.0), pins)[0].area() > area
    if has_more { high = pins[0].weight } else { low = pins[0].weight }
  }

  pins
}

test "pins get their shares, however little one of them has at first" {
  var rng = random.new(0)
  for _ in 0..1000 {
    (pins, shares) = pins_and_shares(List.filled_by(3 + rng.below(4), _ => {
      (u8(rng.below(256)), u8(rng.below(256)), Share(1 + rng.below(10_080)))
    }))

    expect_to_balance(squeezed(pins, 1000.0 * 0.1.pow(10.0 * rng.float())), shares)
  }
}

test "a pin that starts with only a speck in a corner still gets its share" {
  pins = [pin_at(1066.0, 652.0), pin_at(-200.0, -200.0), pin_at(916.0, 604.0)]
  expect balanced_areas(pins, [2.0, 1.0, 17.0]).map(area => (area / 100.0).round())
    == [600.0, 300.0, 5100.0]
}
