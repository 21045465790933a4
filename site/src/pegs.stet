// Decides where the blankets' pins go, so that switching weeks keeps each blanket near its place.
//
// A pin that follows its blanket keeps it plump, but can come to rest in several places, and a
// switch could tip it from one to another for good. So the pins only do that in a rehearsal of this
// week, out of sight, and are then pegged there for both weeks. Pins and areas leave the seams no
// choice, so switching back puts everything where it was.
import ./huddle { Huddle, Wish }
import ./polygon { Polygon }

const loyalty = 0.5
const rehearsal_pace = 0.55

pub type Pegs { wishes: List<Wish> = [], rehearsal: Huddle = Huddle { loyalty } }

pub fn Pegs.new() -> Pegs { Pegs {} }

// Carries on from the last rehearsal, so that a small edit makes a small difference.
pub fn Pegs.rehearse(edit self, room: Polygon, this_week: [Wish]) {
  if @wishes == this_week { return }

  @wishes = this_week
  for _ in 0..200 {
    @rehearsal.advance(room, this_week, rehearsal_pace)
    if @rehearsal.is_still { return }
  }
}

// The wishes, with their pegs for homes. One that has no time this week is pegged at its home.
pub fn Pegs.pegged(self, wishes: [Wish]) -> List<Wish> {
  wishes.map(wish => Wish { ..wish, home: @rehearsal.cloth(wish.id)?.pin.at else wish.home })
}
