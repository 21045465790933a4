import ./fort { Blueprint, Fort }
import ./fort_helpers { Plot, at_rest, center_of, drawn_times, farthest_move, furnished, week_of }
import ./measure
import ./minutes { Minutes }
import ./sample { sample_week }
import ./week { Home, Plan, Week }

// The farthest that a blanket moves when the ideal week is shown.
fn move_in_switch(week: Week) -> F64 {
  before = at_rest(week, :actual)
  var after = copy before
  after.come_to_rest(Blueprint { week, plan: :ideal })
  expect measure.is_settled(after.layout, week, :ideal)
  farthest_move(before, after, week)
}

fn expect_to_return(week: Week) {
  before = at_rest(week, :actual)
  var fort = copy before
  fort.come_to_rest(Blueprint { week, plan: :ideal })
  fort.come_to_rest(Blueprint { week, plan: :actual })
  expect farthest_move(before, fort, week) < 0.1
}

// The farthest that a blanket gets from its place at any moment, on the way to another week.
fn farthest_swing(from: Fort, week: Week, plan: Plan) -> F64 {
  var fort = copy from, farthest = 0.0
  for _ in 0..120 {
    fort.advance(Blueprint { week, plan }, 1.0 / 60.0)
    farthest = max(farthest, farthest_move(from, fort, week))
  }

  farthest
}

// The sample, with an ideal week in which each heading is a quarter smaller or larger, as far as
// the floor allows. The bits of `growers` say which.
fn reshuffled(growers: Int) -> Week {
  var week = sample_week()
  week.copy_to_ideal()
  for i, heading in sample_week().headings {
    percent = if (growers >> i) & 1 == 1 { 125 } else { 75 }
    for it in heading.activities {
      room = week.bare_floor(:ideal) + it.actual
      week.set_minutes(heading.id, it.id, :ideal, min(it.actual * percent / 100, room))
    }
  }

  week
}

// Something that a parent does. The heading is counted round the list.
type Step = drag(heading: u8, Home) | retime(heading: u8, Minutes) | switch

fn take_step(edit week: Week, edit plan: Plan, step: Step) {
  match step {
    :drag(n, home) => week.set_home(week.headings[Int(n) % week.headings.size].id, home)
    :retime(n, minutes) => {
      heading = copy week.headings[Int(n) % week.headings.size]
      room = heading.minutes(plan) + week.bare_floor(plan)
      week.set_minutes(heading.id, heading.activities[0].id, plan, minutes.clamp(1, room))
    }
    :switch => plan = if plan == :actual { :ideal } else { :actual }
  }
}

// If these move, so do the weeks that people have saved.
test "the sample's blankets lie where they always have" {
  week = sample_week()
  fort = at_rest(week, :actual)
  for (n, x, y) in [(0, 227.0, 317.0), (1, 1012.0, 275.0), (3, 1012.0, 667.0), (5, 166.0, 710.0)] {
    expect center_of(fort, week.headings[n].id).distance_to(Point { x, y }) < 1.0
  }
}

test "switching weeks keeps each blanket near its place, and switching back returns it" {
  week = sample_week()
  before = at_rest(week, :actual)
  var fort = copy before
  fort.come_to_rest(Blueprint { week, plan: :ideal })
  expect measure.is_settled(fort.layout, week, :ideal)
  for heading in week.headings {
    expect center_of(fort, heading.id).distance_to(center_of(before, heading.id)) < 126.0
  }

  fort.come_to_rest(Blueprint { week, plan: :actual })
  for heading in week.headings {
    expect center_of(fort, heading.id).distance_to(center_of(before, heading.id)) < 3.0
  }
}

// The bare floor can vanish or triple here, which has to shove its small neighbors some way.
test "when every blanket changes by a quarter, each stays near its place and keeps its bearings" {
  set_time_limit(2m)
  before = at_rest(sample_week(), :actual)
  for growers in 0..64 {
    week = reshuffled(growers)
    var after = copy before
    after.come_to_rest(Blueprint { week, plan: :ideal })
    for own in week.headings {
      expect center_of(after, own.id).distance_to(center_of(before, own.id)) < 1260.0 / 5.0
      for other in week.headings.filter(other => other.id != own.id) {
        was = center_of(before, other.id) - center_of(before, own.id)
        now = center_of(after, other.id) - center_of(after, own.id)
        expect was.cross(now).atan2(was.dot(now)).abs().to_degrees() < 45.0
      }
    }
  }
}

test "when a parent's own blankets change by up to a quarter, each stays near its place" {
  set_time_limit(3m)
  for seed in 0..800 {
    expect move_in_switch(furnished(drawn_times(seed))) < 1260.0 / 5.0
  }
}

test "nine uneven blankets stay near their places, and come back to them" {
  week = furnished([
    (750, 720), (30, 30), (300, 330), (1425, 1305), (510, 435), (1065, 1305), (390, 405),
    (3450, 2595), (300, 315),
  ])

  expect move_in_switch(week) < 126.0
  expect_to_return(week)
}

// Unless they're steered, each of these weeks moves a blanket 300 or more.
test "a huge blanket that grows doesn't squirt a small one along the wall" {
  for week in [
    furnished([(8370, 9470), (392, 414), (152, 127), (66, 57)]),
    furnished([
      (36, 45), (338, 416), (223, 249), (159, 176), (76, 81), (6890, 8550), (81, 61), (304, 228),
      (365, 274),
    ]),
  ] {
    expect move_in_switch(week) < 1260.0 / 5.0
    expect_to_return(week)
  }
}

// Tugging at the strays' own pegs leaves one of them 300 from its place.
test "a blanket that's hemmed in is steered back too" {
  week =
    furnished([(7715, 5872), (13, 15), (380, 340), (389, 428), (723, 582), (37, 30), (370, 390)])

  expect move_in_switch(week) < 1260.0 / 5.0
}

test "switching back returns each of a parent's own blankets" (seed: Int) {
  expect_to_return(furnished(drawn_times(seed)))
}

test "switching back returns any blanket, however different the ideal week is" (plots: [Plot]) {
  set_time_limit(3m)
  expect_to_return(week_of(plots))
}

// While the pins followed their blankets, each of these came back some 600 from where it began.
test "a small blanket that's beside a huge one doesn't slip round it for good" {
  expect_to_return(furnished([(1032, 918), (670, 763), (8099, 6295)]))
  expect_to_return(furnished([(1168, 1061), (400, 470), (7458, 5821)]))
}

test "switching to and fro in the middle of a slide ends in the same places" {
  week = furnished([(1032, 918), (670, 763), (8099, 6295)])
  var fort = Fort()
  for frame in 0..600 {
    plan = if frame < 300 and frame % 100 > 60 { Plan.ideal } else { :actual }
    fort.advance(Blueprint { week, plan }, 1.0 / 60.0)
  }

  expect fort.is_at_rest(Blueprint { week, plan: :actual })
  expect farthest_move(at_rest(week, :actual), fort, week) < 0.1
}

test "a steered ideal week is the same at every visit, and at any frame rate" {
  week = furnished([(8370, 9470), (392, 414), (152, 127), (66, 57)])
  first = at_rest(week, :ideal)
  var fort = copy first
  fort.come_to_rest(Blueprint { week, plan: :actual })
  for _ in 0..300 { fort.advance(Blueprint { week, plan: :ideal }, 1.0 / 60.0) }
  expect fort.is_at_rest(Blueprint { week, plan: :ideal })
    and farthest_move(first, fort, week) < 0.1
}

test "a drag that ends at the same home leaves a steered week as it was" {
  week = furnished([(8370, 9470), (392, 414), (152, 127), (66, 57)])
  before = at_rest(week, :ideal)
  var fort = copy before
  dropped = Blueprint { week, plan: :ideal }
  in_hand = Blueprint { ..dropped, pegging: :rough }
  for _ in 0..60 { fort.advance(in_hand, 0.25) }
  expect fort.is_at_rest(in_hand) and not fort.is_at_rest(dropped)
  fort.come_to_rest(dropped)
  expect farthest_move(before, fort, week) < 0.1
}

// So a reload, another tab, Undo and a drag that's called off all show the same room.
test "a week's blankets lie in the same places, however it came about" (
  seed: Int,
  steps: List<(Step, u8)>,
) {
  set_time_limit(3m)
  var week = furnished(drawn_times(seed)), plan = Plan.actual
  var fort = at_rest(week, plan)
  for (step, frames) in steps[..min(steps.size, 8)] {
    take_step(edit week, edit plan, step)
    pegging = if step is :drag(_, _) { Pegging.rough } else { :steered }
    for _ in 0..frames % 8 { fort.advance(Blueprint { week, plan, pegging }, 0.1) }
    if frames >= 128 { fort.leap(Blueprint { week, plan, pegging: :rough }) }
  }

  fort.come_to_rest(Blueprint { week, plan })
  expect measure.is_settled(fort.layout, week, plan)
  expect farthest_move(at_rest(week, plan), fort, week) < 0.1
}

test "a quarter of an hour less makes a small difference to the room" {
  set_time_limit(3m)
  for seed in 0..200 {
    var week = furnished(drawn_times(seed)), plan = Plan.actual
    before = at_rest(week, plan)
    minutes = week.headings[0].minutes(plan)
    take_step(edit week, edit plan, :retime(0, Minutes(max(minutes - 15, 1))))
    var after = copy before
    after.come_to_rest(Blueprint { week, plan })
    expect farthest_move(before, after, week) < 126.0
  }
}

test "a minute's change to a steered ideal week doesn't throw a blanket away and back" {
  before = at_rest(furnished([(8370, 9470), (392, 414), (152, 127), (66, 57)]), :ideal)
  week = furnished([(8370, 9470), (392, 413), (152, 127), (66, 57)])
  expect farthest_swing(before, week, :ideal) < 20.0
}

// The ideal week hands the same times to the headings in reverse, so most of these are steered.
test "after a small edit to either week, no blanket goes much farther than where it ends up" {
  set_time_limit(3m)
  for seed in 0..60 {
    times = drawn_times(seed)
    first = furnished(List.filled_by(times.size, i => (times[i].0, times[times.size - 1 - i].0)))
    for shown in Plan.all {
      var week = copy first, plan = shown
      before = at_rest(week, plan)
      take_step(edit week, edit plan, :retime(0, Minutes(week.headings[0].minutes(plan) - 1)))
      expect farthest_swing(before, week, plan)
        < farthest_move(before, at_rest(week, plan), week) + 20.0
    }
  }
}
