// Finds homes for the blankets that put a dropped one on the spot where it was let go.
//
// A blanket is only drawn toward its home, and its neighbors decide where it ends up. So this tries
// shoving the homes about, and keeps each shove that helps. Only the homes are saved, so where the
// blankets lie depends on nothing but the week.
import math { tau }
import random { Rng }
import ./fort { Blueprint, floor_home, home_at, place_of, resting_blankets }
import ./huddle { Huddle, in_room }
import ./minutes { minutes_in_week }
import ./pegs { Pegging }
import ./point { Point }
import ./week { Home, Percent, Plan, Refusal, Week, keeps_all_but_homes }

// The blanket should reach this far round the spot, so that the breeze doesn't blow it off.
const widest_margin = 30.0

// The page waits for the search, so it has to end soon. A round that has to steer is far slower.
const most_starts = 6
const rough_rounds = 20
const steered_rounds = 1

data Drop { week: Week, plan: Plan, id: Int, minutes: Int, spot: Point }

// `miss` is how far the blanket is from the spot, and `shortfall` is how far it is from covering
// the margin too.
data Attempt { homes: List<Home>, blankets: Huddle, center: Point, miss: F64, shortfall: F64 }

// Whose homes a shove moves.
type Shove = own | all_others | those_in_the_way | any_one | everyone

// If no arrangement is found that covers the spot, this takes the nearest that was.
pub fn land(edit week: Week, plan: Plan, id: Int, spot: Point) {
  claim keeps_all_but_homes(old week, week)

  minutes = week.heading(id)?.minutes(plan) else fail Refusal.gone
  if minutes == 0 { return week.set_home(id, home_at(spot)) }
  homes = Drop { week, plan, id, minutes, spot: in_room(spot) }.best_homes()
  week.set_homes(homes)
}

// The first start leaves the others where they are, and is usually the only one.
fn Drop.best_homes(self) -> List<Home> {
  var rng = random.new(0)
  var best = @attempt(@week.headings.map(heading => heading.home), :steered)
  for start in 0..most_starts {
    homes = if start == 0 { @homes_in_hand() } else { @fanned_out(best.blankets, edit rng) }
    var found = @improved(homes, :rough, edit rng)

    // This week is never steered, so there a rough answer is exact.
    if @plan == :ideal { found = @improved(found.homes, :steered, edit rng) }
    if not best.is_better_than(found) { best = found }
    if best.miss == 0.0 and best.shortfall < @margin() / 3.0 { break }
  }

  best.homes
}

fn Drop.homes_in_hand(self) -> List<Home> {
  @week.headings.map(it => if it.id == @id { home_at(@spot) } else { it.home })
}

// For a small blanket, it's a quarter of the side of a square of its size.
fn Drop.margin(self) -> F64 { min(widest_margin, 2.5 * F64(@minutes).sqrt()) }

fn Drop.attempt(self, homes: [Home], pegging: Pegging) -> Attempt {
  var week = copy @week
  week.set_homes(homes)
  blankets = resting_blankets(Blueprint { week, plan: @plan, pegging })
  outline = blankets.cloth(@id)?.outline else panic("a heading with time has no blanket")
  ring = List.filled_by(8, i => in_room(@spot + Point.at_angle(F64(i) * tau / 8.0) * @margin()))
  Attempt {
    homes,
    blankets,
    center: outline.center() else panic("a blanket with time has no area"),
    miss: outline.distance_to(@spot),
    shortfall: ring.map(it => outline.distance_to(it)).max() else 0.0,
  }
}

fn Attempt.is_better_than(self, other: Attempt) -> Bool {
  @miss < other.miss or (@miss == other.miss and @shortfall < other.shortfall)
}

fn Drop.improved(self, homes: [Home], pegging: Pegging, edit rng: Rng) -> Attempt {
  var best = @attempt(homes, pegging)
  rounds = if pegging == :rough { rough_rounds } else { steered_rounds }
  for _ in 0..rounds {
    if best.miss == 0.0 and best.shortfall == 0.0 { break }
    a = @attempt(@shoved(best, edit rng), pegging)
    b = @attempt(@shoved(best, edit rng), pegging)
    blend = @attempt(@blended(best, a, b), pegging)
    for trial in [a, b, blend] {
      if trial.is_better_than(best) { best = trial }
    }
  }

  best
}

// Most shoves are roughly along the way that the blanket has to go, and roughly as long.
fn Drop.shoved(self, from: Attempt, edit rng: Rng) -> List<Home> {
  shove = Shove.all[rng.below(Shove.all.size)]
  size = 1.5 * (-2.5 * rng.float()).exp()
  step = (@spot - from.center).turned((rng.float() - 0.5) * 1.5) * size
  chosen = rng.below(from.homes.size)
  List.filled_by(from.homes.size, i => {
    id = @week.headings[i].id
    is_near = from.blankets.cloth(id) is some(it) and it.outline.distance_to(@spot) < @margin()
    way = match shove {
      :own if id == @id => step
      :all_others if id != @id => -step
      :those_in_the_way if id != @id and is_near => -step.turned((rng.float() - 0.5) * 3.0)
      :any_one if i == chosen => any_way(edit rng) * (900.0 * (-4.0 * rng.float()).exp())
      :everyone => any_way(edit rng) * (step.length() * rng.float())
      else => Point {}
    }

    home_at(place_of(from.homes[i]) + way)
  })
}

fn any_way(edit rng: Rng) -> Point { Point.at_angle(rng.float() * tau) }

// The mix of two shoves that would center the blanket on the spot, if their effects added up. They
// do only over a short way, so it takes at most three times either.
fn Drop.blended(self, from: Attempt, a: Attempt, b: Attempt) -> List<Home> {
  (way, by_a, by_b) = (@spot - from.center, a.center - from.center, b.center - from.center)
  (of_a, of_b, whole) = (way.cross(by_b), by_a.cross(way), by_a.cross(by_b))
  size = max(max(whole.abs(), 1e-9), max(of_a.abs(), of_b.abs()) / 3.0)
  List.filled_by(from.homes.size, i => {
    place = place_of(from.homes[i])
    mix = (place_of(a.homes[i]) - place) * of_a + (place_of(b.homes[i]) - place) * of_b
    home_at(place + mix / (if whole < 0.0 { -size } else { size }))
  })
}

// A fresh start, with the others round the spot like the slices of a pie, in about the order that
// they lie now. The bare floor's home is fixed, so its slice points that way.
fn Drop.fanned_out(self, blankets: Huddle, edit rng: Rng) -> List<Home> {
  first = (place_of(floor_home) - @spot).turned(rng.normal() * 0.5)
  arms = even_places().map(place => place - @spot).sorted_by(arm => bearing(first, arm))
  var order = List<(Int, Int)>()
  for i, heading in @week.headings {
    center = blankets.cloth(heading.id)?.outline.center() else continue
    if heading.id == @id { continue }
    order.push((bearing(first, (center - @spot).turned(rng.normal() * 0.7)), i))
  }

  var homes = @homes_in_hand(), passed = Int(@week.bare_floor(@plan)) / 2
  radius = 150.0 + 350.0 * rng.float()
  for (_, i) in order.sorted() {
    slice = @week.headings[i].minutes(@plan)
    arm = arms[(passed + slice / 2) * arms.size / (minutes_in_week - @minutes)]
    homes[i] = home_at(@spot + arm * (radius / max(arm.length(), 1.0)))
    passed += slice
  }

  homes
}

// Each of these stands for the same share of the floor.
fn even_places() -> List<Point> {
  List.filled_by(25 * 25, i => {
    place_of(Home { across: Percent(i % 25 * 4 + 2), down: Percent(i / 25 * 4 + 2) })
  })
}

// The thousandths of a radian from one direction round to another.
fn bearing(from: Point, to: Point) -> Int {
  (from.cross(to).atan2(from.dot(to)).floor_mod(tau) * 1000.0).to_int_clamped()
}
