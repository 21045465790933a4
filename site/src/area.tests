fn outline(places: [(Across, Down)]) -> List<Corner> { places.map(((x, y)) => Corner { x, y }) }

test "a house is its walls and its roof, whichever corner comes first" {
  // The walls are 6 by 4, and the roof is 6 wide and 3 high. That's 33 squares, or 66 halves.
  house = outline([(1, 5), (3, 2), (7, 5), (7, 9), (1, 9)])
  for first in 0..5 { expect area(house[first..] + house[..first]) == 66 }
}

test "fewer than three corners have no area" {
  for count in 0..3 { expect area(outline([(1, 5), (3, 2)])[..count]) == 0 }
}
