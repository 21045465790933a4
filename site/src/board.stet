// The parts of the canvas that tags have taken, in whole pixels so that nothing is rounded.

pub data Rect { left: Int, top: Int, right: Int, bottom: Int }

// The least space that's left round a tag.
pub const least_gap = 3

// The width of the clear band between the two, which is negative if they overlap.
pub fn Rect.gap_to(self, other: Rect) -> Int {
  max(max(other.left - @right, @left - other.right), max(other.top - @bottom, @top - other.bottom))
}

spec fn Rect.has(self, x: Int, y: Int) -> Bool { @left <= x <= @right and @top <= y <= @bottom }

// `button` is where Crawl out lies over the canvas.
pub type Board {
  pub readonly width: Int,
  pub readonly height: Int,
  pub readonly button: Rect?,
  pub readonly taken: List<Rect> = [],
}
  claim every it in @taken {
    0 <= it.left and it.right <= @width and 0 <= it.top and it.bottom <= @height
  }
  claim if @button is some(button) {
    every it in @taken { it.gap_to(button) >= least_gap }
  }
  claim every i, own in @taken {
    every j, other in @taken { i == j or own.gap_to(other) >= least_gap }
  }

pub fn Board.new(width: Int, height: Int, button: Rect?) -> Board {
  Board { width, height, button }
}

fn Board.gap_to_edge(self, rect: Rect) -> Int {
  min(min(rect.left, @width - rect.right), min(rect.top, @height - rect.bottom))
}

pub fn Board.has_room_for(self, rect: Rect) -> Bool {
  if @button is some(button) and rect.gap_to(button) < least_gap { return false }
  @gap_to_edge(rect) >= least_gap and @taken.all(other => rect.gap_to(other) >= least_gap)
}

// Returns false if there's no room for it.
pub fn Board.add(edit self, rect: Rect) -> Bool {
  claim result == (old self).has_room_for(rect)
  claim if result { @taken == old @taken + [rect] } else { identical(self, old self) }

  if not @has_room_for(rect) { return false }
  @taken.push(rect)
  true
}

// How far a tag may sway, both across and down. Two neighbors share the gap between them.
pub fn Board.leeway(self, index: Size) -> Int {
  require index < @taken.size

  claim 0 <= result <= @gap_to_edge(@taken[index])
  claim if @button is some(button) { result < @taken[index].gap_to(button) }
  claim every j, other in @taken { j == index or 2 * result < @taken[index].gap_to(other) }

  own = @taken[index]
  var leeway = @gap_to_edge(own)
  if @button is some(button) { leeway = min(leeway, own.gap_to(button) - 1) }
  for j, other in @taken {
    if j != index { leeway = min(leeway, (own.gap_to(other) - 1) / 2) }
  }

  leeway
}

// The tag covers this point, after a sway that's within its leeway.
spec fn Board.sways_onto(self, index: Size, sway: (Int, Int), x: Int, y: Int) -> Bool {
  index < @taken.size
    and max(sway.0.abs(), sway.1.abs()) <= @leeway(index)
    and @taken[index].has(x - sway.0, y - sway.1)
}

// However they sway, every point of a tag is in view, and isn't under the button or on another tag.
pub proof fn tags_stay_clear(
  board: Board,
  i: Size,
  sway: (Int, Int),
  j: Size,
  other_sway: (Int, Int),
  x: Int,
  y: Int,
) {
  require board.sways_onto(i, sway, x, y)

  claim 0 <= x <= board.width and 0 <= y <= board.height
  claim if board.button is some(button) { not button.has(x, y) }
  claim i == j or not board.sways_onto(j, other_sway, x, y)
}

test "a board takes only what's clear, and neighbors share the gap between them" {
  var board = Board(300, 200, Rect { left: 0, top: 0, right: 50, bottom: 20 })
  first = Rect { left: 60, top: 80, right: 120, bottom: 110 }
  expect board.add(first) and board.leeway(0) == 59
  expect not board.add(Rect { ..first, left: 122, right: 180 })
  expect not board.add(Rect { ..first, left: 240, right: 298 })
  expect not board.add(Rect { left: 10, top: 22, right: 70, bottom: 50 })
  expect board.add(Rect { ..first, left: 131, right: 180 })
  expect (board.leeway(0), board.leeway(1)) == (5, 5)
}
