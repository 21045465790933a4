// Divides a region among pins, so that each gets the area that it wants.
//
// A point belongs to the pin for which its squared distance, less the pin's weight, is least. This
// is known as a power diagram. The seam between two pins is straight, and a heavier pin pushes it
// away. For any pins and any areas there are weights that fit, and Newton's method finds them.
import ./point { Point }
import ./polygon { Line, Polygon }

pub data Pin { at: Point, weight: F64 = 0.0 }

const most_rounds = 80
const close_enough = 1e-5
const least_start = 1e-3

fn seam(own: Pin, other: Pin) -> Line {
  distance = own.at.distance_to(other.at)
  normal = (other.at - own.at) / distance
  middle = own.at.toward(other.at, 0.5)
  Line { normal, offset: normal.dot(middle) + (own.weight - other.weight) / (2.0 * distance) }
}

// Each pin's part of the region, kept back from its seams by `hem`. No two pins may be in the same
// place.
pub fn cells(region: Polygon, pins: [Pin], hem: F64 = 0.0) -> List<Polygon> {
  List.filled_by(pins.size, i => {
    var cell = copy region
    for j, other in pins {
      if j == i { continue }
      line = seam(pins[i], other)
      cell.cut(Line { ..line, offset: line.offset - hem })
    }

    cell
  })
}

// Changes the weights until the cells' areas are in proportion to `shares`, which are positive.
pub fn balance(region: Polygon, edit pins: List<Pin>, shares: [F64]) {
  require shares.size == pins.size

  if region.area() <= 0.0 { return }
  scale = region.area() / shares.sum(share => share)
  wanted = shares.map(share => share * scale)

  // Newton's method can't grow a cell that's been squeezed to nothing, and its steps shrink with a
  // cell that nearly has.
  current = cells(region, pins)
  if any i in 0..pins.size { current[i].area() < least_start * wanted[i] } {
    start_over(region, edit pins)
  }

  for _ in 0..most_rounds {
    if not improve(region, edit pins, wanted) { return }
  }
}

// Picks weights that leave every pin some area. They give the cells that the pins would have if
// they had no weights, and were drawn together until all were inside the region.
fn start_over(region: Polygon, edit pins: List<Pin>) {
  center = region.center() else return
  farthest = pins.map(pin => pin.at.distance_to(center)).max() else return
  shrink = min(1.0, 0.9 * region.clearance(center) / farthest)
  for edit pin in pins {
    pin.weight = (1.0 - shrink) * (pin.at - center).dot(pin.at - center)
  }
}

// Takes one step of Newton's method, and returns false if there's nothing more to gain. The step is
// halved until it helps and crushes no cell, which is what makes the method converge from any start
// (Kitagawa, Mérigot and Thibert, 2019).
fn improve(region: Polygon, edit pins: List<Pin>, wanted: [F64]) -> Bool {
  current = cells(region, pins)
  lacking = shortfalls(current, wanted)
  if every i in 0..pins.size { lacking[i].abs() <= close_enough * wanted[i] } { return false }

  least_area = 0.5 * ((current.map(cell => cell.area()) + wanted).min() else 0.0)
  step = solve(stiffness(pins, current), lacking)
  var fraction = 1.0
  while fraction > 1e-6 {
    moved = List.filled_by(pins.size, i => {
      Pin { ..pins[i], weight: pins[i].weight + fraction * step[i] }
    })

    trial = cells(region, moved)
    if trial.all(cell => cell.area() >= least_area)
        and norm(shortfalls(trial, wanted)) <= (1.0 - fraction / 2.0) * norm(lacking) {
      pins = moved
      return true
    }

    fraction /= 2.0
  }

  false
}

fn shortfalls(current: [Polygon], wanted: [F64]) -> List<F64> {
  List.filled_by(wanted.size, i => wanted[i] - current[i].area())
}

fn norm(values: [F64]) -> F64 { values.sum(value => value * value).sqrt() }

// Row i, column j is how fast cell i's area changes with pin j's weight.
fn stiffness(pins: [Pin], current: [Polygon]) -> List<List<F64>> {
  var rows = List.filled(pins.size, List.filled(pins.size, 0.0))
  for i, own in pins {
    for j, other in pins {
      if j == i { continue }
      rate = current[i].length_along(seam(own, other)) / (2.0 * own.at.distance_to(other.at))
      rows[i][j] = -rate
      rows[i][i] += rate
    }
  }

  rows
}

// Solves by Gaussian elimination, which needs no pivoting as each diagonal entry outweighs its row.
// Only the differences between weights matter, so the last unknown is left at zero.
fn solve(take rows: List<List<F64>>, take right: List<F64>) -> List<F64> {
  count = right.size - 1
  for pivot in 0..count {
    for row in pivot + 1..count {
      factor = rows[row][pivot] / rows[pivot][pivot]
      for column in pivot..count { rows[row][column] -= factor * rows[pivot][column] }
      right[row] -= factor * right[pivot]
    }
  }

  var answer = List.filled(right.size, 0.0)
  for row in reverse 0..count {
    var rest = right[row]
    for column in row + 1..count { rest -= rows[row][column] * answer[column] }
    answer[row] = rest / rows[row][row]
  }

  answer
}
