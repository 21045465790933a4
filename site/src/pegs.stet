// Decides where the blankets' pins go, so that switching weeks keeps each blanket near its place.
//
// A pin that follows its blanket keeps it plump, but can come to rest in several places, and a
// switch could tip it from one to another for good. So the pins only do that in a rehearsal of this
// week, out of sight, and are then pegged there for both weeks. Pins and areas leave the seams no
// choice, so switching back puts everything where it was.
import random { Rng }
import ./huddle { Huddle, Wish, in_room, pegged }
import ./layout { floor_id }
import ./point { Point }
import ./polygon { Polygon }

const loyalty = 0.5
const rehearsal_pace = 0.55

// More rounds would make the blankets a little plumper, but let a small edit tip one far away.
const rehearsal_rounds = 5

// In the ideal week, a blanket is steered back if it would move more than an eighth of the room.
const leash = 160.0

// Steering ends once the blankets are this little beyond their leashes, or after this many tugs.
const slack = 10.0
const most_tugs = 60

pub type Pegs {
  // What the blankets wish for in the week that's on show, with their pegs for homes.
  pub readonly wishes: List<Wish> = [],
  this_week: List<Wish> = [],
  shown: List<Wish> = [],
  rehearsal: Huddle = Huddle { loyalty },
  search: Search? = none,
}

// `preview` is how the blankets would lie with the pegs as they are.
data Search { preview: Huddle, rng: Rng, tugs_left: Int }

pub fn Pegs.new() -> Pegs { Pegs {} }

pub fn Pegs.is_still(self) -> Bool { @search is none }

// Does one frame's share of the work. The steps don't depend on how long a frame takes, so neither
// does where the pegs end up.
pub fn Pegs.advance(edit self, room: Polygon, this_week: [Wish], shown: [Wish]) {
  if @this_week != this_week {
    @this_week = this_week
    @rehearsal = rehearsed(room, this_week)
    @peg(room, shown)
  } else if @shown != shown {
    @peg(room, shown)
  } else {
    @steer(room)
  }
}

// This always starts from the homes, so that a week lies the same way however it came about.
fn rehearsed(room: Polygon, this_week: [Wish]) -> Huddle {
  var rehearsal = Huddle { loyalty }
  rehearsal.advance(room, this_week, 1.0)
  for _ in 0..rehearsal_rounds { rehearsal.advance(room, this_week, rehearsal_pace) }
  rehearsal
}

// A blanket that has no time this week is pegged at its home.
fn Pegs.peg(edit self, room: Polygon, shown: [Wish]) {
  @shown = shown
  @wishes = shown.map(it => Wish { ..it, home: @rehearsal.cloth(it.id)?.pin.at else it.home })
  @search = none
  if shown == @this_week { return }

  var preview = Huddle { loyalty: pegged }
  preview.advance(room, @wishes, 1.0)

  // The seed is fixed, so that every visit to the ideal week finds it the same.
  @search = Search { preview, rng: random.new(0), tugs_left: most_tugs }
}

// In the ideal week, a large blanket that grows can squirt a small one far along a wall. So this
// tugs at the pegs of those that stray, and keeps the tug if it helps.
fn Pegs.steer(edit self, room: Polygon) {
  var search = @search.take() else return
  if search.tugs_left == 0 or @straying(search.preview) < slack { return }

  tugged = @wishes.map(wish => {
    way = @way_back(search.preview, wish.id) else return wish
    Wish { ..wish, home: in_room(wish.home + tug(way, edit search.rng)) }
  })

  var trial = copy search.preview
  trial.advance(room, tugged, 1.0)
  if @straying(trial) < @straying(search.preview) { (@wishes, search.preview) = (tugged, trial) }
  search.tugs_left -= 1
  @search = search
}

// A blanket can't go straight through another, and some need only a touch. So a tug goes up to a
// quarter turn to either side, and from a fortieth of the way to half as far again.
fn tug(way: Point, edit rng: Rng) -> Point {
  way.turned((rng.float() - 0.5) * 3.0) * (1.5 * (-4.0 * rng.float()).exp())
}

// From where a blanket lies to where it does this week, if that's beyond its leash.
fn Pegs.way_back(self, ideal: Huddle, id: Int) -> Point? {
  if id == floor_id { return none }
  way = (try @rehearsal.cloth(id)?.outline.center()) - (try ideal.cloth(id)?.outline.center())
  if way.length() > leash { way } else { none }
}

// How far the blankets are beyond their leashes, in a total where the farthest counts most.
fn Pegs.straying(self, ideal: Huddle) -> F64 {
  ways = ideal.cloths.filter_map(cloth => @way_back(ideal, cloth.wish.id))
  ways.map(way => way.length() - leash).sum(beyond => beyond * beyond).sqrt()
}
