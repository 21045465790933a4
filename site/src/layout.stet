// Where every blanket and patch lies at one instant, in whole numbers so that nothing is rounded.
//
// The simulation works in floats, and only proposes outlines. What's drawn and measured is a
// Layout, which can't be made with pieces that overlap.

// The room is 1260 by 800, so a minute of the week covers exactly 10 by 10.
pub const room_width = 1260
pub const room_depth = 800
pub const floor_per_minute = 100.0

// A Layout counts in ticks, of which there are this many to each unit of the room.
pub const ticks = 10_000

pub type Across = Int where 0 <= it <= room_width * ticks
pub type Down = Int where 0 <= it <= room_depth * ticks
pub data Corner { x: Across, y: Down }

// A pin and its weight, as in seams.stet. Two of them define a straight seam.
pub data Stake { at: Corner, weight: Weight }
pub type Weight = Int where -max_weight <= it <= max_weight

// This is several times the square of the room's diagonal, which no useful weight exceeds.
pub const max_weight = 1_000_000_000_000_000

// A convex shape, whose corners run clockwise on the screen.
pub data Piece { id: Int, stake: Stake, corners: List<Corner> }

// The id is a heading's, and the patches' ids are its activities'. The bare floor is laid out as a
// blanket too, which has `floor_id` and no patches.
pub data Blanket { piece: Piece, patches: List<Piece> = [] }

pub const floor_id = 0

pub type Layout { pub readonly blankets: List<Blanket> }
  // Each blanket, with all its patches, is strictly on its own side of its seam with any other.
  claim every i, own in @blankets {
    every j, other in @blankets { i == j or own.stays_clear_of(other.piece.stake) }
  }
  // The same goes for the patches of one blanket.
  claim every blanket in @blankets { are_apart(blanket.patches) }

// A corner is on the side of the stake for which this is less.
pub fn Stake.power(self, corner: Corner) -> Int {
  (across, down) = (corner.x - @at.x, corner.y - @at.y)
  across * across + down * down - @weight
}

pub spec fn is_on_own_side(corners: [Corner], own: Stake, other: Stake) -> Bool {
  every corner in corners { own.power(corner) < other.power(corner) }
}

spec fn Blanket.stays_clear_of(self, other: Stake) -> Bool {
  is_on_own_side(@piece.corners, @piece.stake, other)
    and every patch in @patches { is_on_own_side(patch.corners, @piece.stake, other) }
}

spec fn are_apart(pieces: [Piece]) -> Bool {
  every i, own in pieces {
    every j, other in pieces {
      i == j or is_on_own_side(own.corners, own.stake, other.stake)
    }
  }
}

// Takes the proposed outlines, less any corner that has strayed onto a seam or over it. A piece
// that loses a corner is too small, which shows when it's measured.
pub fn Layout.new(proposed: [Blanket]) -> Layout {
  claim result.blankets.size == proposed.size

  stakes = proposed.map(blanket => blanket.piece.stake)
  Layout { blankets: List.filled_by(proposed.size, i => trim_blanket(proposed[i], stakes, i)) }
}

fn trim_blanket(blanket: Blanket, stakes: [Stake], own: Size) -> Blanket {
  require own < stakes.size

  claim result.piece.stake == blanket.piece.stake and are_apart(result.patches)
  claim if blanket.piece.stake == stakes[own] {
    every i, other in stakes { i == own or result.stays_clear_of(other) }
  }

  inner = blanket.patches.map(patch => patch.stake)
  Blanket {
    piece: trim(blanket.piece, stakes, own),
    patches: List.filled_by(inner.size, i => trim(trim(blanket.patches[i], inner, i), stakes, own)),
  }
}

// Keeps the corners that belong to stakes[own].
fn trim(piece: Piece, stakes: [Stake], own: Size) -> Piece {
  require own < stakes.size

  Piece { ..piece, corners: piece.corners.filter(corner => belongs(corner, stakes, own)) }
}

fn belongs(corner: Corner, stakes: [Stake], own: Size) -> Bool {
  require own < stakes.size

  every i, other in stakes { i == own or stakes[own].power(corner) < other.power(corner) }
}

pub fn Layout.blanket(self, id: Int) -> read Blanket? {
  @blankets.first_where(blanket => blanket.piece.id == id)
}
