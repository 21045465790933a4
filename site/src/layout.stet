// Where every blanket and patch lies at one instant, in whole numbers so that nothing is rounded.
//
// The simulation works in floats, and only proposes outlines. What's drawn and measured is a
// Layout, which can't be made with pieces that overlap, or that aren't convex.

// The room is 1260 by 800, so a minute of the week covers exactly 10 by 10.
pub const room_width = 1260
pub const room_depth = 800
pub const floor_per_minute = 100.0

// A Layout counts in ticks, of which there are this many to each unit of the room.
pub const ticks = 10_000

pub type Across = Int where 0 <= it <= room_width * ticks
pub type Down = Int where 0 <= it <= room_depth * ticks
pub data Corner { x: Across, y: Down }

// A pin and its weight, as in seams.stet. Two of them define a straight seam.
pub data Stake { at: Corner, weight: Weight }
pub type Weight = Int where -max_weight <= it <= max_weight

// This is several times the square of the room's diagonal, which no useful weight exceeds.
pub const max_weight = 1_000_000_000_000_000

// In a Layout, its corners run once round a convex shape, clockwise on the screen.
pub data Piece { id: Int, stake: Stake, corners: List<Corner> }

// The id is a heading's, and the patches' ids are its activities'. The bare floor is laid out as a
// blanket too, which has `floor_id` and no patches.
pub data Blanket { piece: Piece, patches: List<Piece> = [] }

pub const floor_id = 0

pub type Layout { pub readonly blankets: List<Blanket> }
  // Each blanket, with all its patches, is strictly on its own side of its seam with any other.
  claim every i, own in @blankets {
    every j, other in @blankets { i == j or own.stays_clear_of(other.piece.stake) }
  }
  // The same goes for the patches of one blanket.
  claim every blanket in @blankets { are_apart(blanket.patches) }
  claim every blanket in @blankets { blanket.is_convex() }

// This is positive if going from a to b to c turns clockwise on the screen.
pub fn turn(a: Corner, b: Corner, c: Corner) -> Int {
  (b.x - a.x) * (c.y - a.y) - (b.y - a.y) * (c.x - a.x)
}

// Any three corners, taken in order, turn clockwise. Looking only at neighbors would let in a star,
// or an outline that goes round twice.
pub fn is_convex(corners: [Corner]) -> Bool {
  every k in 0..corners.size {
    every j in 0..k {
      every i in 0..j { turn(corners[i], corners[j], corners[k]) > 0 }
    }
  }
}

spec fn Blanket.is_convex(self) -> Bool {
  is_convex(@piece.corners) and every patch in @patches { is_convex(patch.corners) }
}

// A corner is on the side of the stake for which this is less.
pub fn Stake.power(self, corner: Corner) -> Int {
  (across, down) = (corner.x - @at.x, corner.y - @at.y)
  across * across + down * down - @weight
}

pub spec fn is_on_own_side(corners: [Corner], own: Stake, other: Stake) -> Bool {
  every corner in corners { own.power(corner) < other.power(corner) }
}

spec fn Blanket.stays_clear_of(self, other: Stake) -> Bool {
  is_on_own_side(@piece.corners, @piece.stake, other)
    and every patch in @patches { is_on_own_side(patch.corners, @piece.stake, other) }
}

spec fn are_apart(pieces: [Piece]) -> Bool {
  every i, own in pieces {
    every j, other in pieces {
      i == j or is_on_own_side(own.corners, own.stake, other.stake)
    }
  }
}

// Takes the proposed outlines, less any corner that has strayed onto a seam or over it, or that
// makes a dent. A piece that loses much by that is the wrong size, which shows when it's measured.
pub fn Layout.new(proposed: [Blanket]) -> Layout {
  claim result.blankets.size == proposed.size
  claim every i, blanket in proposed { result.blankets[i].has_ids_of(blanket) }

  stakes = proposed.map(blanket => blanket.piece.stake)
  Layout { blankets: List.filled_by(proposed.size, i => trim_blanket(proposed[i], stakes, i)) }
}

spec fn Blanket.has_ids_of(self, other: Blanket) -> Bool {
  @piece.id == other.piece.id
    and @patches.size == other.patches.size
    and every i, patch in @patches { patch.id == other.patches[i].id }
}

fn trim_blanket(blanket: Blanket, stakes: [Stake], own: Size) -> Blanket {
  require own < stakes.size

  claim result.piece.stake == blanket.piece.stake and are_apart(result.patches)
  claim result.is_convex() and result.has_ids_of(blanket)
  claim if blanket.piece.stake == stakes[own] {
    every i, other in stakes { i == own or result.stays_clear_of(other) }
  }

  inner = blanket.patches.map(patch => patch.stake)
  Blanket {
    piece: made_convex(trim(blanket.piece, stakes, own)),
    patches: List.filled_by(inner.size, i => {
      made_convex(trim(trim(blanket.patches[i], inner, i), stakes, own))
    }),
  }
}

// Keeps the corners that belong to stakes[own].
fn trim(piece: Piece, stakes: [Stake], own: Size) -> Piece {
  require own < stakes.size

  Piece { ..piece, corners: piece.corners.filter(corner => belongs(corner, stakes, own)) }
}

fn belongs(corner: Corner, stakes: [Stake], own: Size) -> Bool {
  require own < stakes.size

  every i, other in stakes { i == own or stakes[own].power(corner) < other.power(corner) }
}

// Rounding to ticks can double a corner, or make a dent. An outline with worse faults is dropped.
fn made_convex(take piece: Piece) -> Piece {
  claim is_convex(result.corners) and result.id == (old piece).id
  claim result.stake == (old piece).stake
  claim every corner in result.corners { (old piece).corners.has(corner) }
  claim if is_convex((old piece).corners) { result == old piece }

  while not is_convex(piece.corners) {
    if first_dent(piece.corners) is some(at) {
      _ = piece.corners.remove(at)
    } else {
      piece.corners.clear()
    }
  }

  piece
}

fn first_dent(corners: [Corner]) -> Size? {
  count = corners.size
  for i in 0..count {
    if turn(corners[(i + count - 1) % count], corners[i], corners[(i + 1) % count]) <= 0 {
      return i
    }
  }

  none
}

pub fn Layout.blanket(self, id: Int) -> read Blanket? {
  @blankets.first_where(blanket => blanket.piece.id == id)
}
