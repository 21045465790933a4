// Decides where each tag goes on the canvas. It ignores the breeze and the pointer, so that neither
// can make a tag hop.
import ./board { Board, Rect, least_gap }
import ./breeze { Breeze, gentle_sway }
import ./camera { Lens }
import ./point { Point }
import ./scene { Tag }

const least_type_size = 10.0
const hanging_type_size = 12.0

// A hanging tag keeps this many pixels from its own piece's middle, and would rather keep half as
// far from another's.
const shortest_string = 20.0

// A string would rather be this much longer than take another tag's place, or hide a string.
const cost_of_crowding = 80.0
const cost_of_hiding = 200.0

// A tag's measurements in pixels, at one size of type. `width` and `below` allow for its shadow and
// its badge, and `below` is from the middle of the paper.
pub data Cut { type_size: F64, paper: Point, badge: Point, width: F64, below: F64 }

// `center` is the piece's, in the room, and `offset` is the pixels from there to the paper's
// middle.
pub data Placement { tag: Tag, cut: Cut, center: Point, offset: Point, leeway: F64, is_tied: Bool }

// A tag that wants a place. `knot` is the pixel at its piece's center, and its cuts run from large
// to small. Other tags would rather stay off its `plot`.
data Label { tag: Tag, center: Point, knot: Point, cuts: List<Cut>, fitting: List<Cut>, plot: Rect }
data Seat { cut: Cut, middle: Point, is_hanging: Bool }

// Each of these makes room for more tags than the one before it, and looks worse.
type Packing = roomy | small | in_rows

// Where there's no room for all, the smallest pieces go without, and the bare floor never does.
pub fn place(
  tags: [Tag],
  lens: Lens,
  empty: Board,
  cut_at: fn(Tag, F64) -> Cut,
) -> List<Placement> {
  labels = tags
    .sorted_by(tag => (tag.spot != :floor, -tag.minutes))
    .filter_map(tag => label_for(tag, lens, cut_at))

  var best = List<Placement>()
  for packing in Packing.all {
    if best.size == labels.size { break }
    placed = packed(labels, lens, empty, packing)
    if placed.size > best.size { best = placed }
  }

  best
}

// Where the paper's middle is just now. It rides the breeze, as far as its neighbors allow.
pub fn Placement.middle(self, lens: Lens, breeze: Breeze) -> Point {
  sway = (breeze.bend(@center) - @center) * lens.scale
  allowed = Point { x: sway.x.clamp(-@leeway, @leeway), y: sway.y.clamp(-@leeway, @leeway) }
  lens.to_screen(@center) + @offset + allowed
}

fn label_for(tag: Tag, lens: Lens, cut_at: fn(Tag, F64) -> Cut) -> Label? {
  center = try tag.outline.center()
  var cuts = List<Cut>(), type_size = (lens.size.x / 46.0).clamp(11.0, 20.0).round()
  while type_size >= least_type_size {
    cuts.push(cut_at(tag, type_size))
    type_size -= 1.0
  }

  fitting = cuts.filter(cut => {
    // A large tag leaves room around it, and a small one may hang over the edge.
    half = cut.paper * (cut.type_size * 0.03 / lens.scale)
    mirrored = Point { x: half.x, y: -half.y }
    [half, -half, mirrored, -mirrored].all(arm => tag.outline.clearance(center + arm) > 0.0)
  })

  knot = lens.to_screen(center)
  plot = fitting.last()?.rect_at(knot) else square_round(knot, shortest_string / 2.0)
  Label { tag, center, knot, cuts, fitting, plot }
}

// Seats the labels in order, until there's no room for one.
fn packed(labels: [Label], lens: Lens, take board: Board, packing: Packing) -> List<Placement> {
  var seats = List<Seat>()
  for label in labels {
    found = match packing {
      :roomy => lying(label, labels, board, F64.infinity())
        else hanging(label, labels, seats, board, hanging_type_size)
      :small => lying(label, labels, board, least_type_size)
        else hanging(label, labels, seats, board, least_type_size)
      :in_rows => in_a_row(label, labels, board)
    }

    seat = found else break
    if not board.add(seat.cut.rect_at(seat.middle)) { break }
    seats.push(seat)
  }

  List.filled_by(seats.size, i => {
    (label, seat, leeway) = (labels[i], seats[i], F64(board.leeway(i)))

    // A small piece can blow out from under a tag that has no room to follow it.
    hold = label.tag.outline.clearance(lens.to_room(seat.middle))
    is_tied = seat.is_hanging or hold <= 0.0 or hold + leeway / lens.scale < gentle_sway
    offset = seat.middle - label.knot
    Placement { tag: label.tag, cut: seat.cut, center: label.center, offset, leeway, is_tied }
  })
}

// On its own piece, as large as fits without covering the middle of another.
fn lying(label: Label, labels: [Label], board: Board, most_type_size: F64) -> Seat? {
  for cut in label.fitting {
    middle = cut.in_view(label.knot, board)
    rect = cut.rect_at(middle)
    if cut.type_size <= most_type_size
        and board.has_room_for(rect)
        and labels.all(
          other => other.tag.spot == label.tag.spot or not hides(rect, other.knot, other.knot)
        ) {
      return Seat { cut, middle, is_hanging: false }
    }
  }

  none
}

// On the shortest string that keeps it out of the way. Such a place is in line with the knot or up
// against something, both across and down, so only those are tried.
fn hanging(label: Label, labels: [Label], seats: [Seat], board: Board, type_size: F64) -> Seat? {
  cut = try label.cuts.first_where(it => it.type_size <= type_size)
  own = square_round(label.knot, shortest_string)
  others = labels.filter_map(it => if it.tag.spot == label.tag.spot {
    none
  } else {
    some((it.plot, it.knot))
  })

  var obstacles = [own] + board.taken + others.map(it => it.0)
  if board.button is some(button) { obstacles.push(button) }
  stops =
    ([label.knot] + obstacles.flat_map(it => cut.up_against(it))).map(it => cut.in_view(it, board))
  columns = nearest_first(stops.map(it => it.x), label.knot.x)

  var best: Seat? = none, least_cost = F64.infinity()
  for y in nearest_first(stops.map(it => it.y), label.knot.y) {
    for x in columns {
      middle = Point { x, y }
      var cost = middle.distance_to(label.knot)
      if cost >= least_cost { break }
      rect = cut.rect_at(middle)
      if rect.gap_to(own) < 0 or not board.has_room_for(rect) { continue }

      for (plot, knot) in others {
        if rect.gap_to(plot) >= least_gap { continue }
        cost += cost_of_crowding + (if hides(rect, knot, knot) { cost_of_hiding } else { 0.0 })
      }

      for i, seat in seats {
        if cost >= least_cost { break }
        if hides(board.taken[i], label.knot, middle) { cost += cost_of_hiding }
        if hides(rect, labels[i].knot, seat.middle) { cost += cost_of_hiding }
      }

      if cost < least_cost {
        (best, least_cost) = (Seat { cut, middle, is_hanging: true }, cost)
      }
    }
  }

  best
}

fn nearest_first(values: [F64], goal: F64) -> List<F64> {
  whole = Set.of(values.map(pixels))
  var sorted = List<Int>()
  for value in whole { sorted.push(value) }
  sorted.sorted_by(value => (value - pixels(goal)).abs()).map(value => F64(value))
}

// In the nearest free cell of a grid, whose cells hold the largest of the tags in the least type.
fn in_a_row(label: Label, labels: [Label], board: Board) -> Seat? {
  cut = try label.cuts.last()
  rects = labels.filter_map(it => it.cuts.last()?.rect_at(Point {}))
  width = (try rects.map(it => it.right - it.left).max()) + least_gap
  height = (try rects.map(it => it.bottom - it.top).max()) + least_gap
  (columns, rows) = ((board.width - least_gap) / width, (board.height - least_gap) / height)
  own = cut.rect_at(Point {})
  cells = List.filled_by(max(columns * rows, 0), i => {
    // The columns are spread out, and the rows stand on the bottom edge, away from the button.
    left = least_gap + i % columns * (board.width - least_gap - width) / max(columns - 1, 1)
    bottom = board.height - least_gap - i / columns * height
    Point { x: F64(left + (width - least_gap) / 2), y: F64(bottom - own.bottom) }
  })

  free = cells.filter(it => board.has_room_for(cut.rect_at(it)))
  Seat { cut, middle: try free.min_by(it => it.distance_to(label.knot)), is_hanging: true }
}

// Whether any of a string would be under the rectangle, or right beside it.
fn hides(rect: Rect, from: Point, to: Point) -> Bool {
  half_width = F64(rect.right - rect.left) / 2.0 + 2.0
  half_height = F64(rect.bottom - rect.top) / 2.0 + 2.0
  (across, down) = ((to.x - from.x) / 2.0, (to.y - from.y) / 2.0)
  x = from.x + across - F64(rect.left + rect.right) / 2.0
  y = from.y + down - F64(rect.top + rect.bottom) / 2.0
  x.abs() <= half_width + across.abs()
    and y.abs() <= half_height + down.abs()
    and (x * down - y * across).abs() <= half_width * down.abs() + half_height * across.abs()
}

fn pixels(length: F64) -> Int { length.round().to_int_clamped() }

fn square_round(middle: Point, reach: F64) -> Rect {
  (x, y, half) = (pixels(middle.x), pixels(middle.y), pixels(reach))
  Rect { left: x - half, top: y - half, right: x + half, bottom: y + half }
}

// The extra pixel covers the rounding of both the middle and the size.
fn Cut.rect_at(self, middle: Point) -> Rect {
  (x, y, half) = (pixels(middle.x), pixels(middle.y), pixels(@width / 2.0) + 1)
  Rect {
    left: x - half,
    top: y - pixels(@paper.y / 2.0) - 1,
    right: x + half,
    bottom: y + pixels(@below) + 1,
  }
}

// The middles that put it just above and left of an obstacle, and just below and right.
fn Cut.up_against(self, obstacle: Rect) -> List<Point> {
  own = @rect_at(Point {})
  gap = Point { x: F64(least_gap), y: F64(least_gap) }
  [
    Point { x: F64(obstacle.left - own.right), y: F64(obstacle.top - own.bottom) } - gap,
    Point { x: F64(obstacle.right - own.left), y: F64(obstacle.bottom - own.top) } + gap,
  ]
}

// The nearest middle at which none of it is cut off.
fn Cut.in_view(self, middle: Point, board: Board) -> Point {
  own = @rect_at(Point {})
  Point {
    x: max(F64(least_gap - own.left), min(middle.x, F64(board.width - least_gap - own.right))),
    y: max(F64(least_gap - own.top), min(middle.y, F64(board.height - least_gap - own.bottom))),
  }
}
