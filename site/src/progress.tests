import ./minutes { Minutes }
import ./sample { sample_week }

test "the sample is 36 hours from its ideal, and none from one that matches it" {
  var today = sample_week()
  expect distance(sample_week(), today) == 36 * 60
  today.copy_to_ideal()
  expect distance(sample_week(), today) == 0
}

test "time that moves within a heading counts" {
  var today = sample_week()
  today.copy_to_ideal()
  today.set_minutes(1, 2, :ideal, 41 * 60)
  today.set_minutes(1, 4, :ideal, 2 * 60)
  expect distance(sample_week(), today) == 60
}

test "moving an activity changes no distance, and no past figure in a chart" {
  var archive = Archive(), today = sample_week()
  monday = Date { year: 2027, month: 1, day: 4 }
  _ = archive.put_away(today, monday, monday)
  today.move_activity(27, 30, 22)
  expect distance(sample_week(), today) == 36 * 60
  expect [22, 27].map(id => trend(archive, id)[0].minutes) == [390, 615]
}

test "there's no distance from an ideal week that has no time" {
  expect distance(sample_week(), Week()) is none
}

type Index = Int where 0 <= it <= 5
type Edit = set_ideal(Index, Minutes) | add(Index, Minutes) | remove(Index) | move(Index, to: Index)

// Time that leaves one place has to arrive in another, so this counts it as it arrives.
test "the distance is also what the activities and the floor lack of their ideals" (
  edits: List<Edit>,
) {
  past = sample_week()
  var today = sample_week()
  for change in edits {
    heading = copy today.headings[
      match change {
        :set_ideal(n, _) | :add(n, _) | :remove(n) | :move(n, _) => n
      }
    ]
    (first, floor) = (heading.activities.first()?.id, today.bare_floor(:ideal))
    match change {
      :set_ideal(_, minutes) if first is some(id) =>
        today.set_minutes(heading.id, id, :ideal, min(minutes, floor))
      :remove(_) if first is some(id) => today.remove_activity(heading.id, id)
      :move(n, to) if first is some(id) and n != to and today.headings[to].activities.size < 12 =>
        today.move_activity(heading.id, id, today.headings[to].id)
      :add(_, minutes) if heading.activities.size < 12 => today.set_minutes(
        heading.id,
        today.add_activity(heading.id, "Naps"),
        :ideal,
        min(minutes, floor),
      )
      else => {}
    }
  }

  had = Map.of(past.headings.flat_map(it => it.activities), it => (it.id, it.actual))
  wanted = today.headings.flat_map(it => it.activities)
  lacking = wanted.sum(it => max(0, it.ideal - (had.get(it.id) else 0)))
    + max(0, today.bare_floor(:ideal) - past.bare_floor(:actual))
  expect distance(past, today) == if wanted.all(it => it.ideal == 0) { none } else { some(lacking) }
}
