// The fort as it moves: blankets that spread over the room, each with its patches.
import math { pi }
import ./huddle { Cloth, Huddle, Wish, pegged }
import ./layout { Blanket, Layout, floor_id, room_depth, room_width }
import ./pegs { Pegging }
import ./point { Point }
import ./polygon { Line, Polygon }
import ./week { Heading, Home, Plan, Week }

pub const floor_home = Home { across: 50, down: 96 }

const whole_floor = Polygon.rectangle(F64(room_width), F64(room_depth))
const patch_loyalty = 0.35

// Each second, what's left of a move shrinks by a factor of e this many times.
const briskness = 3.2
const seconds_to_unfold = 1.6

// Where each activity's patch lies in its blanket. After the middle come the corners, since a small
// patch is a plump triangle there, and would be a thin strip along a side.
const patch_homes = [
  (0, 0), (-4, -4), (4, -4), (4, 4), (-4, 4), (0, -4), (4, 0), (0, 4), (-4, 0), (1, -2), (1, 2),
  (-2, 1),
]

// What a fort is laid out for. The pegging is rough while a blanket is being dragged, when speed
// matters more than the exact places. A past week is laid out `near` this week, which it doesn't
// hold as the ideal one does.
pub data Blueprint { week: Week, plan: Plan, pegging: Pegging = :steered, near: Week? = none }

// The wishes are those of the blueprint, which is the one that the last step was for.
pub type Fort {
  blueprint: Blueprint? = none,
  wishes: List<Wish> = [],
  blankets: Huddle = Huddle { loyalty: pegged },
  patches: Map<Int, Huddle> = Map(),
  age: F64 = 0.0,
  pub readonly layout: Layout = Layout([]),
}

pub fn Fort.new() -> Fort { Fort {} }

// Whether the last step was for this blueprint and moved nothing, so there's no need for another.
pub fn Fort.is_at_rest(self, blueprint: Blueprint) -> Bool {
  @age >= seconds_to_unfold
    and @blankets.is_still
    and @patches.all((_, huddle) => huddle.is_still)
    and @blueprint == blueprint
}

// Whether the blankets have got to where this week's homes put them. Their areas are right all the
// way there, so measuring those wouldn't tell.
pub fn Fort.has_arrived(self, week: Week) -> Bool {
  @blueprint is some(blueprint)
    and blueprint.pegging == :steered
    and blueprint.week.headings.map(it => it.home) == week.headings.map(it => it.home)
    and @blankets.cloths.all(cloth => cloth.pin.at.distance_to(cloth.wish.home) < 1.0)
}

pub fn Fort.advance(edit self, blueprint: Blueprint, seconds: F64) {
  fraction = 1.0 - (-briskness * seconds).exp()
  if @blueprint != blueprint {
    (@blueprint, @wishes) = (blueprint, blueprint.pegged_wishes())
  }

  @age += seconds
  @blankets.advance(whole_floor, @wishes, fraction)
  @patches.retain((id, _) => @blankets.cloths.any(cloth => cloth.wish.id == id))

  var proposed = List<Blanket>()
  for cloth in @blankets.cloths {
    spread = unfolded(cloth, @age)
    edit patches = @patches.get_or_insert(cloth.wish.id, Huddle { loyalty: patch_loyalty })
    heading = blueprint.week.heading(cloth.wish.id)
    wishes = heading.map(it => patch_wishes(it, blueprint.plan, spread.outline)) else []
    patches.advance(spread.outline, wishes, fraction)
    proposed.push(Blanket { piece: spread.piece(), patches: patches.cloths.map(it => it.piece()) })
  }

  @layout = Layout(proposed)
}

// Skips the animation, for someone who has asked for less motion.
pub fn Fort.come_to_rest(edit self, blueprint: Blueprint) {
  for _ in 0..200 {
    @advance(blueprint, 0.25)
    if @is_at_rest(blueprint) { return }
  }
}

// The same during a drag, in one long step.
pub fn Fort.leap(edit self, blueprint: Blueprint) {
  if @blueprint != blueprint { @advance(blueprint, 3.0) }
}

// Where the blankets would come to rest, without their patches.
pub fn resting_blankets(blueprint: Blueprint) -> Huddle {
  var blankets = Huddle { loyalty: pegged }
  blankets.advance(whole_floor, blueprint.pegged_wishes(), 1.0)
  blankets
}

fn Blueprint.pegged_wishes(self) -> List<Wish> {
  this_week = blanket_wishes(@near else @week, :actual)
  pegs.peg(whole_floor, this_week, blanket_wishes(@week, @plan), @pegging)
}

fn blanket_wishes(week: Week, plan: Plan) -> List<Wish> {
  floor = Wish { id: floor_id, minutes: week.bare_floor(plan), home: place_of(floor_home) }
  [floor] + week.headings.map(heading => {
    Wish { id: heading.id, minutes: heading.minutes(plan), home: place_of(heading.home) }
  })
}

fn patch_wishes(heading: Heading, plan: Plan, outline: Polygon) -> List<Wish> {
  center = outline.center() else return []
  reach = outline.area().sqrt() / 8.0
  List.filled_by(heading.activities.size, i => {
    (x, y) = patch_homes[i]
    Wish {
      id: heading.activities[i].id,
      minutes: heading.activities[i].minutes(plan),
      home: center + Point { x: F64(x), y: F64(y) } * reach,
    }
  })
}

// When the page opens, each blanket is a small square that grows until it meets its neighbors.
fn unfolded(cloth: Cloth, age: F64) -> Cloth {
  if age >= seconds_to_unfold or cloth.wish.id == floor_id { return cloth }

  center = cloth.outline.center() else return cloth
  farthest = cloth.outline.corners.map(corner => corner.distance_to(center)).max() else 0.0
  progress = 0.05 + 0.95 * age / seconds_to_unfold
  var outline = copy cloth.outline
  for side in 0..4 {
    normal = Point.at_angle(F64(cloth.wish.id) + progress * 0.6 + F64(side) * pi / 2.0)
    outline.cut(Line { normal, offset: normal.dot(center) + farthest * progress })
  }

  Cloth { ..cloth, outline }
}

pub fn place_of(home: Home) -> Point {
  Point { x: F64(home.across * room_width), y: F64(home.down * room_depth) } / 100.0
}

// The home that's nearest to a place, which may be outside the room.
pub fn home_at(place: Point) -> Home {
  Home {
    across: (place.x * 100.0 / F64(room_width)).round().to_int_clamped(0, 100),
    down: (place.y * 100.0 / F64(room_depth)).round().to_int_clamped(0, 100),
  }
}
