// Decides where the blankets' pins go, so that switching weeks keeps each blanket near its place.
//
// A pin that follows its blanket keeps it plump, but can come to rest in several places, and a
// switch could tip it from one to another for good. So the pins only do that in a rehearsal of this
// week, out of sight, and are then pegged there for the ideal week and the past ones too. Nothing
// here remembers an earlier layout, and pins and areas leave the seams no choice, so a week always
// lies the same way.
import math { tau }
import random { Rng }
import ./huddle { Huddle, Wish, in_room, pegged }
import ./layout { floor_id }
import ./point { Point }
import ./polygon { Polygon }

const loyalty = 0.5
const rehearsal_pace = 0.55

// More rounds would make the blankets a little plumper, but let a small edit tip one far away.
const rehearsal_rounds = 5

// In any other week, a blanket is steered back if it would move more than an eighth of the room.
const leash = 160.0

// Steering ends once the blankets are this little beyond their leashes, or after this many tugs.
const slack = 10.0
const most_tugs = 60

// One that's still this far beyond is hemmed in, and gets as many tugs again, which also jostle
// another peg. That's a last resort, since it lets a small edit make a large difference.
const hemmed_in = 50.0

// Steering takes many times as long as the rest, so rough pegs go without it.
pub type Pegging = steered | rough

// What the blankets wish for in the week that's on show, with their pegs for homes.
pub fn peg(room: Polygon, this_week: [Wish], shown: [Wish], pegging: Pegging) -> List<Wish> {
  var rehearsal = Huddle { loyalty }
  rehearsal.advance(room, this_week, 1.0)
  for _ in 0..rehearsal_rounds { rehearsal.advance(room, this_week, rehearsal_pace) }

  // A blanket that has no time this week is pegged at its home.
  wishes = shown.map(it => Wish { ..it, home: rehearsal.cloth(it.id)?.pin.at else it.home })
  if pegging == :rough or shown == this_week { wishes } else { steered(room, rehearsal, wishes) }
}

// In another week, a large blanket that grows can squirt a small one far along a wall. So this
// tugs at the pegs of those that stray, and keeps each tug that helps.
fn steered(room: Polygon, rehearsal: Huddle, take wishes: List<Wish>) -> List<Wish> {
  // The seed is fixed, so that every visit to a week finds it the same.
  var rng = random.new(0)
  var preview = Huddle { loyalty: pegged }
  preview.advance(room, wishes, 1.0)
  for n in 0..2 * most_tugs {
    is_jostling = n >= most_tugs
    if straying(rehearsal, preview) < (if is_jostling { hemmed_in } else { slack }) { break }

    var tugged = wishes.map(wish => {
      way = way_back(rehearsal, preview, wish.id) else return wish
      Wish { ..wish, home: in_room(wish.home + tug(way, edit rng)) }
    })

    if is_jostling {
      edit jostled = tugged[rng.below(tugged.size)]
      jostled.home =
        in_room(jostled.home + tug(Point.at_angle(rng.float() * tau) * leash, edit rng))
    }

    var trial = copy preview
    trial.advance(room, tugged, 1.0)
    if straying(rehearsal, trial) < straying(rehearsal, preview) {
      (wishes, preview) = (tugged, trial)
    }
  }

  wishes
}

// A blanket can't go straight through another, and some need only a touch. So a tug goes up to a
// quarter turn to either side, and from a fortieth of the way to half as far again.
fn tug(way: Point, edit rng: Rng) -> Point {
  way.turned((rng.float() - 0.5) * 3.0) * (1.5 * (-4.0 * rng.float()).exp())
}

// From where a blanket would lie in the week on show to where it does this week, if that's beyond
// its leash.
fn way_back(rehearsal: Huddle, preview: Huddle, id: Int) -> Point? {
  if id == floor_id { return none }
  way = (try rehearsal.cloth(id)?.outline.center()) - (try preview.cloth(id)?.outline.center())
  if way.length() > leash { way } else { none }
}

// How far the blankets are beyond their leashes, in a total where the farthest counts most.
fn straying(rehearsal: Huddle, preview: Huddle) -> F64 {
  ways = preview.cloths.filter_map(cloth => way_back(rehearsal, preview, cloth.wish.id))
  ways.map(way => way.length() - leash).sum(beyond => beyond * beyond).sqrt()
}
