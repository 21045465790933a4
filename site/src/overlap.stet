// Proves that the seams which a Layout keeps really do stop its pieces from overlapping. None of
// this is compiled into the page.
import ./layout { Corner, Layout, Stake, is_on_own_side }

// Any point of a convex shape is a blend of three of its corners. This one is at (x, y) / total.
pub data Blend { a: Corner, b: Corner, c: Corner, of_a: Size, of_b: Size, of_c: Size }

spec fn Blend.total(self) -> Int { @of_a + @of_b + @of_c }
spec fn Blend.x(self) -> Int { @of_a * @a.x + @of_b * @b.x + @of_c * @c.x }
spec fn Blend.y(self) -> Int { @of_a * @a.y + @of_b * @b.y + @of_c * @c.y }

spec fn Blend.lies_in(self, corners: [Corner]) -> Bool {
  @total() > 0 and corners.has(@a) and corners.has(@b) and corners.has(@c)
}

// Any two fractions can be written over the same total, so this leaves no pair of points out.
spec fn are_same_point(p: Blend, q: Blend) -> Bool {
  p.total() == q.total() and p.x() == q.x() and p.y() == q.y()
}

// No point is in two blankets, or in a blanket and the bare floor.
pub proof fn blankets_never_overlap(layout: Layout, i: Size, j: Size, p: Blend, q: Blend) {
  require i < layout.blankets.size, j < layout.blankets.size, i != j
  require p.lies_in(layout.blankets[i].piece.corners), q.lies_in(layout.blankets[j].piece.corners)

  claim not are_same_point(p, q)

  seam_separates(layout.blankets[i].piece.stake, layout.blankets[j].piece.stake, p, q)
}

// No point is in two patches, whether they're in the same blanket or not.
pub proof fn patches_never_overlap(
  layout: Layout,
  i: Size,
  m: Size,
  j: Size,
  n: Size,
  p: Blend,
  q: Blend,
) {
  require i < layout.blankets.size, m < layout.blankets[i].patches.size
  require j < layout.blankets.size, n < layout.blankets[j].patches.size
  require (i, m) != (j, n)
  require p.lies_in(layout.blankets[i].patches[m].corners)
  require q.lies_in(layout.blankets[j].patches[n].corners)

  claim not are_same_point(p, q)

  if i == j {
    seam_separates(layout.blankets[i].patches[m].stake, layout.blankets[i].patches[n].stake, p, q)
  } else {
    seam_separates(layout.blankets[i].piece.stake, layout.blankets[j].piece.stake, p, q)
  }
}

// No patch strays onto another blanket, or onto the bare floor.
pub proof fn patches_stay_home(layout: Layout, i: Size, m: Size, j: Size, p: Blend, q: Blend) {
  require i < layout.blankets.size, m < layout.blankets[i].patches.size
  require j < layout.blankets.size, i != j
  require p.lies_in(layout.blankets[i].patches[m].corners)
  require q.lies_in(layout.blankets[j].piece.corners)

  claim not are_same_point(p, q)

  seam_separates(layout.blankets[i].piece.stake, layout.blankets[j].piece.stake, p, q)
}

proof fn seam_separates(own: Stake, other: Stake, p: Blend, q: Blend) {
  require p.total() > 0, q.total() > 0
  require is_on_own_side([p.a, p.b, p.c], own, other), is_on_own_side([q.a, q.b, q.c], other, own)

  claim not are_same_point(p, q)

  blend_stays_on_side(own, other, p)
  blend_stays_on_side(other, own, q)
}

// The squares of a point's own coordinates cancel between two powers, which leaves a straight line.
spec fn overshoot(own: Stake, other: Stake, x: Int, y: Int, total: Int) -> Int {
  2 * (other.at.x - own.at.x) * x
    + 2 * (other.at.y - own.at.y) * y
    + (own.power(Corner { x: 0, y: 0 }) - other.power(Corner { x: 0, y: 0 })) * total
}

// A blend's overshoot is the same blend of its corners' overshoots, which are all negative.
proof fn blend_stays_on_side(own: Stake, other: Stake, p: Blend) {
  require p.total() > 0, is_on_own_side([p.a, p.b, p.c], own, other)

  claim overshoot(own, other, p.x(), p.y(), p.total()) < 0

  power_is_straight(own, other, p.a)
  power_is_straight(own, other, p.b)
  power_is_straight(own, other, p.c)
  spec at_a = overshoot(own, other, p.a.x, p.a.y, 1)
  spec at_b = overshoot(own, other, p.b.x, p.b.y, 1)
  spec at_c = overshoot(own, other, p.c.x, p.c.y, 1)
  prove overshoot(own, other, p.x(), p.y(), p.total())
    == p.of_a * at_a + p.of_b * at_b + p.of_c * at_c
}

proof fn power_is_straight(own: Stake, other: Stake, corner: Corner) {
  claim own.power(corner) - other.power(corner) == overshoot(own, other, corner.x, corner.y, 1)
}
