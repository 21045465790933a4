// Cloths that push against each other to fill a region: the blankets in the room, or the patches in
// a blanket.
import ./layout { Corner, Piece, Stake, max_weight, room_depth, room_width, ticks }
import ./point { Point }
import ./polygon { Polygon }
import ./seams { Pin }

pub data Wish { id: Int, minutes: Int, home: Point }

// `girth` is the square root of the minutes that it covers just now. Easing that, and not the
// minutes, moves its seams at an even pace.
pub data Cloth { wish: Wish, girth: F64, pin: Pin, outline: Polygon = Polygon {} }

// `loyalty` is how near a pin stays to its home, from 0 to 1. The rest of it follows its cloth's
// center, which keeps the cloth plump. `fidgeting` adds up the steps since a wish last changed.
pub data Huddle {
  loyalty: F64,
  cloths: List<Cloth> = [],
  fidgeting: F64 = 0.0,
  is_still: Bool = false,
}

// A tiny cloth can creep along a wall for minutes, so the pins stop after about six seconds.
const most_fidgeting = 20.0

// The loyalty of a pin that goes right to its home.
pub const pegged = 1.0

// A cloth appears at this girth, and goes when it has shrunk below it.
const least_girth = 0.3

// Rounding moves a corner by less than a tick, so a hem of one tick keeps it off the seams.
const hem = 1.0 / F64(ticks)

// Moves everything a fraction of the way to where it's going, and then fits the seams.
pub fn Huddle.advance(edit self, region: Polygon, wishes: [Wish], fraction: F64) {
  @take_wishes(wishes)
  @fidgeting += fraction
  @is_still = true
  for edit cloth in @cloths {
    has_grown = cloth.grow(fraction)
    has_drifted = @fidgeting < most_fidgeting and cloth.drift(@loyalty, fraction)
    if has_grown or has_drifted { @is_still = false }
  }

  @cloths.retain(cloth => cloth.girth >= least_girth)
  @fit_seams(region)
}

pub fn Huddle.cloth(self, id: Int) -> read Cloth? {
  @cloths.first_where(cloth => cloth.wish.id == id)
}

fn Huddle.take_wishes(edit self, wishes: [Wish]) {
  for edit cloth in @cloths {
    wish = wishes.first_where(it => it.id == cloth.wish.id) else Wish { ..cloth.wish, minutes: 0 }
    if wish != cloth.wish { @fidgeting = 0.0 }
    cloth.wish = wish
  }

  for wish in wishes {
    if wish.minutes > 0 and not @cloths.any(cloth => cloth.wish.id == wish.id) {
      @cloths.push(Cloth { wish, girth: least_girth, pin: Pin { at: wish.home } })
      @fidgeting = 0.0
    }
  }
}

// Returns false if it was already the right size.
fn Cloth.grow(edit self, fraction: F64) -> Bool {
  wanted = F64(@wish.minutes).sqrt()
  if @girth == wanted { return false }
  @girth = if @girth.is_near(wanted, 0.02) { wanted } else { @girth + (wanted - @girth) * fraction }
  true
}

// Returns false if the pin was already about where it belongs.
fn Cloth.drift(edit self, loyalty: F64, fraction: F64) -> Bool {
  goal = in_room((@outline.center() else @pin.at).toward(@wish.home, loyalty))
  if @pin.at.distance_to(goal) < 0.5 {
    // A pegged pin lands exactly, so that it doesn't matter which way it came.
    if loyalty == pegged { @pin.at = goal }
    return false
  }

  @pin.at = @pin.at.toward(goal, fraction)
  true
}

fn Huddle.fit_seams(edit self, region: Polygon) {
  var pins = List<Pin>()
  for cloth in @cloths {
    pins.push(Pin { ..cloth.pin, at: free_place(cloth.pin.at, pins) })
  }

  seams.balance(region, edit pins, @cloths.map(cloth => cloth.girth * cloth.girth))
  for i, outline in seams.cells(region, pins, hem: hem) {
    @cloths[i].pin = pins[i]
    @cloths[i].outline = outline
  }
}

// Two pins in one place have no seam, so a pin gives way to those before it. It's put on a whole
// tick, so that the Layout sees the same seams.
fn free_place(wanted: Point, taken: [Pin]) -> Point {
  var place = to_point(to_corner(wanted))
  nudge = Point { x: if place.x < F64(room_width) / 2.0 { 0.02 } else { -0.02 } }
  while taken.any(pin => pin.at.distance_to(place) < 0.01) { place = place + nudge }
  place
}

pub fn in_room(point: Point) -> Point { to_point(to_corner(point)) }

pub fn Cloth.piece(self) -> Piece {
  weight = (@pin.weight * F64(ticks * ticks)).round().to_int_clamped(-max_weight, max_weight)
  Piece {
    id: @wish.id,
    stake: Stake { at: to_corner(@pin.at), weight },
    corners: @outline.corners.map(to_corner),
  }
}

fn to_corner(point: Point) -> Corner {
  Corner {
    x: (point.x * F64(ticks)).round().to_int_clamped(0, room_width * ticks),
    y: (point.y * F64(ticks)).round().to_int_clamped(0, room_depth * ticks),
  }
}

fn to_point(corner: Corner) -> Point { Point { x: F64(corner.x), y: F64(corner.y) } / F64(ticks) }

pub fn outline_of(piece: Piece) -> Polygon { Polygon { corners: piece.corners.map(to_point) } }
