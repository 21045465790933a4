// A strip across the room's depth, from one number of ticks to another.
pub fn strip(id: Int, stake_x: Across, left: Across, right: Across) -> Piece {
  bottom = room_depth * ticks
  Piece {
    id,
    stake: Stake { at: Corner { x: stake_x, y: 0 }, weight: 0 },
    corners: [
      Corner { x: left, y: 0 },
      Corner { x: right, y: 0 },
      Corner { x: right, y: bottom },
      Corner { x: left, y: bottom },
    ],
  }
}

test "pieces that keep to their own sides are left whole" {
  proposed = [
    Blanket { piece: strip(1, 0, 0, 49), patches: [strip(3, 0, 0, 19), strip(4, 40, 21, 49)] },
    Blanket { piece: strip(2, 100, 51, 100) },
  ]

  expect Layout(proposed).blankets == proposed
}

test "a corner that's on a seam or over it is dropped" {
  trimmed = Layout([
    Blanket { piece: strip(1, 0, 0, 50), patches: [strip(3, 0, 0, 70)] },
    Blanket { piece: strip(2, 100, 51, 100) },
  ])

  expect trimmed.blankets[0].piece.corners.map(corner => corner.x) == [0, 0]
  expect trimmed.blankets[0].patches[0].corners.map(corner => corner.x) == [0, 0]
  expect trimmed.blankets[1].piece.corners.size == 4
}

fn kept(places: [(Across, Down)]) -> List<(Int, Int)> {
  piece = Piece { ..strip(1, 0, 0, 1), corners: places.map(((x, y)) => Corner { x, y }) }
  layout = Layout([Blanket { piece, patches: [piece] }])
  expect layout.blankets[0].patches == [layout.blankets[0].piece]
  layout.blankets[0].piece.corners.map(corner => (Int(corner.x), Int(corner.y)))
}

test "a doubled corner, a straight one or a dent is dropped, and the rest are kept" {
  square = [(0, 0), (90, 0), (90, 90), (0, 90)]
  expect kept([(0, 0), (0, 0), (90, 0), (90, 90), (0, 90)]) == square
  expect kept([(0, 0), (90, 0), (90, 40), (90, 90), (0, 90), (0, 0)]).sorted() == square.sorted()
  expect kept([(40, 1), (90, 0), (90, 90), (0, 90), (0, 0)]).sorted() == square.sorted()
}

test "an outline that goes round twice, or backward, or in a star, covers nothing" {
  expect kept([(0, 0), (90, 0), (0, 90), (0, 0), (90, 0), (0, 90)]) == []
  expect kept([(0, 0), (0, 90), (90, 90), (90, 0)]).size < 3
  expect kept([(50, 0), (80, 90), (0, 35), (100, 35), (20, 90)]) == []
}
