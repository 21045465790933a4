// Chooses a fabric and a place for a new blanket.
import ./fabric { Fabric }
import ./fort { floor_home, place_of }
import ./week { Home, Week }

// The first of those that are used least.
pub fn fresh_fabric(week: Week) -> Fabric {
  Fabric.all.min_by(fabric => week.headings.count(heading => heading.fabric == fabric))
    else panic("there are no fabrics")
}

// The place that's farthest from any other home.
pub fn roomiest_home(week: Week) -> Home {
  taken = [place_of(floor_home)] + week.headings.map(heading => place_of(heading.home))
  var best = floor_home, most_room = 0.0
  for down in [16, 38, 62, 84] {
    for across in [12, 31, 50, 69, 88] {
      home = Home { across, down }
      room = taken.map(place => place.distance_to(place_of(home))).min() else 0.0
      if room > most_room { (best, most_room) = (home, room) }
    }
  }

  best
}

test "a dozen blankets each get their own fabric and place" {
  var week = Week()
  for _ in 0..12 {
    _ = week.add_heading("Heading", fresh_fabric(week), roomiest_home(week))
  }

  expect Set.of(week.headings.map(heading => heading.fabric)).size == 12
  expect Set.of(week.headings.map(heading => heading.home)).size == 12
}
