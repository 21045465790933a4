import random
import sim
import ./fort_helpers { at_rest, center_of }
import ./furnishing { roomiest_home }
import ./huddle { outline_of }
import ./measure
import ./minutes { Minutes }
import ./sample { sample_week }
import ./week { Percent }

test "the blankets spread, and settle within four seconds" {
  week = sample_week()
  var fort = Fort()
  for frame in 0..240 {
    fort.advance(week, :actual, 1.0 / 60.0)
    if frame < 40 { expect not measure.is_settled(fort.layout, week, :actual) }
  }

  expect measure.is_settled(fort.layout, week, :actual)
}

test "switching weeks keeps each blanket near its place, and switching back returns it" {
  week = sample_week()
  before = at_rest(week, :actual)
  var fort = copy before
  fort.come_to_rest(week, :ideal)
  expect measure.is_settled(fort.layout, week, :ideal)
  for heading in week.headings {
    expect center_of(fort, heading.id).distance_to(center_of(before, heading.id)) < 126.0
  }

  fort.come_to_rest(week, :actual)
  for heading in week.headings {
    expect center_of(fort, heading.id).distance_to(center_of(before, heading.id)) < 3.0
  }
}

// If these move, so do the weeks that people have saved.
test "the sample's blankets lie where they always have" {
  week = sample_week()
  fort = at_rest(week, :actual)
  for (n, x, y) in [(0, 227.0, 317.0), (1, 1012.0, 275.0), (3, 1012.0, 667.0), (5, 166.0, 710.0)] {
    expect center_of(fort, week.headings[n].id).distance_to(Point { x, y }) < 1.0
  }
}

test "an empty week is all bare floor" {
  fort = at_rest(Week(), :actual)
  expect fort.layout.blankets.map(it => (it.piece.id, outline_of(it.piece).area()))
    == [(floor_id, 1260.0 * 800.0)]
}

data Plot { home: Home, activities: List<(Minutes, Minutes)> }

// An activity that doesn't fit takes what's left, so many of these weeks have no bare floor.
fn week_of(plots: [Plot]) -> Week {
  var week = Week()
  for plot in plots[..min(plots.size, 12)] {
    heading = week.add_heading("Heading", :teal, plot.home)
    for (actual, ideal) in plot.activities[..min(plot.activities.size, 12)] {
      id = week.add_activity(heading, "Activity")
      week.set_minutes(heading, id, :actual, min(actual, week.bare_floor(:actual)))
      week.set_minutes(heading, id, :ideal, min(ideal, week.bare_floor(:ideal)))
    }
  }

  week
}

fn expect_to_settle(week: Week) {
  var fort = Fort()
  for plan in Plan.all {
    fort.come_to_rest(week, plan)
    expect measure.is_settled(fort.layout, week, plan)
    expect fort.is_at_rest(week, plan) and fort.has_arrived(week)
    expect_patches_in_blankets(fort)
  }
}

// A Layout trims a patch that strays over a seam, so this looks for missing cloth too.
fn expect_patches_in_blankets(fort: Fort) {
  for blanket in fort.layout.blankets {
    outline = outline_of(blanket.piece)
    for patch in blanket.patches {
      expect outline_of(patch).corners.all(corner => is_inside(corner, outline))
    }

    quilted = blanket.patches.sum(patch => outline_of(patch).area())
    expect blanket.patches.is_empty() or quilted.is_near(outline.area(), 5.0)
  }
}

// Rounding bends a very short edge, so this looks at areas and not at the edges' directions.
fn is_inside(point: Point, outline: Polygon) -> Bool {
  every i in 0..outline.corners.size {
    (from, to) = outline.edge(i)
    (to - from).cross(point - from) > -0.5
  }
}

test "any week settles" (plots: [Plot]) {
  set_time_limit(3m)
  expect_to_settle(week_of(plots))
}

test "the fullest and most lopsided weeks settle" {
  set_time_limit(2m)
  crumbs = Plot { home: floor_home, activities: List.filled(12, (Minutes(1), Minutes(70))) }
  expect_to_settle(week_of(List.filled(12, crumbs)))
  expect_to_settle(week_of([
    Plot { home: Home { across: 50, down: 0 }, activities: [(1, 10_079)] },
  ]))
  expect_to_settle(week_of([crumbs, Plot { ..crumbs, activities: [(10_080, 1), (0, 10_080)] }]))
}

test "a tiny patch that creeps along a wall comes to rest too" {
  corner = Home { across: 0, down: 0 }
  expect_to_settle(week_of([
    Plot { home: corner, activities: [(6, 0), (14, 0)] },
    Plot { home: corner, activities: [(13, 0), (14, 0)] },
    Plot { home: Home { across: 1, down: 1 }, activities: [(2, 0), (9643, 0), (388, 0)] },
  ]))
}

// The sample, with an ideal week in which each heading is a quarter smaller or larger, as far as
// the floor allows. The bits of `growers` say which.
fn reshuffled(growers: Int) -> Week {
  var week = sample_week()
  week.copy_to_ideal()
  for i, heading in sample_week().headings {
    percent = if (growers >> i) & 1 == 1 { 125 } else { 75 }
    for it in heading.activities {
      room = week.bare_floor(:ideal) + it.actual
      week.set_minutes(heading.id, it.id, :ideal, min(it.actual * percent / 100, room))
    }
  }

  week
}

// The bare floor can vanish or triple here, which has to shove its small neighbors some way.
test "when every blanket changes by a quarter, each stays near its place and keeps its bearings" {
  set_time_limit(2m)
  before = at_rest(sample_week(), :actual)
  for growers in 0..64 {
    week = reshuffled(growers)
    var after = copy before
    after.come_to_rest(week, :ideal)
    for own in week.headings {
      expect center_of(after, own.id).distance_to(center_of(before, own.id)) < 1260.0 / 5.0
      for other in week.headings.filter(other => other.id != own.id) {
        was = center_of(before, other.id) - center_of(before, own.id)
        now = center_of(after, other.id) - center_of(after, own.id)
        expect was.cross(now).atan2(was.dot(now)).abs().to_degrees() < 45.0
      }
    }
  }
}

// The week that a parent gets by adding headings to an empty room. Each has its minutes in this
// week and in the ideal one.
fn furnished(times: [(Int, Int)]) -> Week {
  var week = Week()
  for (actual, ideal) in times {
    heading = week.add_heading("Heading", :teal, roomiest_home(week))
    id = week.add_activity(heading, "Activity")
    week.set_minutes(heading, id, :actual, actual)
    week.set_minutes(heading, id, :ideal, ideal)
  }

  week
}

// Up to a dozen headings of very uneven sizes, which fill at least half of this week. Each changes
// by up to a quarter in the ideal one, as far as the floor allows.
fn drawn_times(seed: Int) -> List<(Int, Int)> {
  var rng = random.new(seed)
  count = 1 + rng.below(12)
  sizes = List.filled_by(count, _ => (rng.normal() * 1.2).exp())
  scale = (5040.0 + 5028.0 * rng.float()) / sizes.sum(size => size)
  var times = sizes.map(size => (size * scale).to_int_clamped(1)).map(it => (it, it - it / 4))
  var floor = 10_080 - times.sum(it => it.1)
  for edit time in times {
    more = min(floor, rng.below(time.0 / 2 + 1))
    time.1 += more
    floor -= more
  }

  times
}

fn farthest_move(from: Fort, to: Fort, week: Week) -> F64 {
  shown = week.headings.filter(heading => heading.minutes(:actual) > 0)
  shown.map(it => center_of(from, it.id).distance_to(center_of(to, it.id))).max() else 0.0
}

// The farthest that a blanket moves when the ideal week is shown.
fn move_in_switch(week: Week) -> F64 {
  before = at_rest(week, :actual)
  var after = copy before
  after.come_to_rest(week, :ideal)
  expect measure.is_settled(after.layout, week, :ideal)
  farthest_move(before, after, week)
}

test "when a parent's own blankets change by up to a quarter, each stays near its place" {
  set_time_limit(3m)
  for seed in 0..800 {
    expect move_in_switch(furnished(drawn_times(seed))) < 1260.0 / 5.0
  }
}

test "nine uneven blankets stay near their places, and come back to them" {
  week = furnished([
    (750, 720), (30, 30), (300, 330), (1425, 1305), (510, 435), (1065, 1305), (390, 405),
    (3450, 2595), (300, 315),
  ])

  expect move_in_switch(week) < 126.0
  expect_to_return(week)
}

// Unless they're steered, each of these weeks moves a blanket 300 or more.
test "a huge blanket that grows doesn't squirt a small one along the wall" {
  for week in [
    furnished([(8370, 9470), (392, 414), (152, 127), (66, 57)]),
    furnished([
      (36, 45), (338, 416), (223, 249), (159, 176), (76, 81), (6890, 8550), (81, 61), (304, 228),
      (365, 274),
    ]),
  ] {
    expect move_in_switch(week) < 1260.0 / 5.0
    expect_to_return(week)
  }
}

// Tugging at the strays' own pegs leaves one of them 300 from its place.
test "a blanket that's hemmed in is steered back too" {
  week =
    furnished([(7715, 5872), (13, 15), (380, 340), (389, 428), (723, 582), (37, 30), (370, 390)])

  expect move_in_switch(week) < 1260.0 / 5.0
}

test "a steered ideal week is the same at every visit, and at any frame rate" {
  week = furnished([(8370, 9470), (392, 414), (152, 127), (66, 57)])
  first = at_rest(week, :ideal)
  var fort = copy first
  fort.come_to_rest(week, :actual)
  for _ in 0..300 { fort.advance(week, :ideal, 1.0 / 60.0) }
  expect fort.is_at_rest(week, :ideal) and farthest_move(first, fort, week) < 0.1
}

test "a drag that ends at the same home leaves a steered week as it was" {
  week = furnished([(8370, 9470), (392, 414), (152, 127), (66, 57)])
  before = at_rest(week, :ideal)
  var fort = copy before
  for _ in 0..60 { fort.advance(week, :ideal, 0.25, is_rough: true) }
  expect fort.is_at_rest(week, :ideal, is_rough: true) and not fort.is_at_rest(week, :ideal)
  fort.come_to_rest(week, :ideal)
  expect farthest_move(before, fort, week) < 0.1
}

fn expect_to_return(week: Week) {
  before = at_rest(week, :actual)
  var fort = copy before
  fort.come_to_rest(week, :ideal)
  fort.come_to_rest(week, :actual)
  expect farthest_move(before, fort, week) < 0.1
}

test "switching back returns each of a parent's own blankets" (seed: Int) {
  expect_to_return(furnished(drawn_times(seed)))
}

test "switching back returns any blanket, however different the ideal week is" (plots: [Plot]) {
  set_time_limit(3m)
  expect_to_return(week_of(plots))
}

// While the pins followed their blankets, each of these came back some 600 from where it began.
test "a small blanket that's beside a huge one doesn't slip round it for good" {
  expect_to_return(furnished([(1032, 918), (670, 763), (8099, 6295)]))
  expect_to_return(furnished([(1168, 1061), (400, 470), (7458, 5821)]))
}

test "switching to and fro in the middle of a slide ends in the same places" {
  week = furnished([(1032, 918), (670, 763), (8099, 6295)])
  var fort = Fort()
  for frame in 0..600 {
    fort.advance(week, if frame < 300 and frame % 100 > 60 { :ideal } else { :actual }, 1.0 / 60.0)
  }

  expect fort.is_at_rest(week, :actual)
  expect farthest_move(at_rest(week, :actual), fort, week) < 0.1
}

// Something that a parent does. The heading is counted round the list.
type Step = drag(heading: u8, Home) | retime(heading: u8, Minutes) | switch

fn take_step(edit week: Week, edit plan: Plan, step: Step) {
  match step {
    :drag(n, home) => week.set_home(week.headings[Int(n) % week.headings.size].id, home)
    :retime(n, minutes) => {
      heading = copy week.headings[Int(n) % week.headings.size]
      room = heading.minutes(plan) + week.bare_floor(plan)
      week.set_minutes(heading.id, heading.activities[0].id, plan, minutes.clamp(1, room))
    }
    :switch => plan = if plan == :actual { :ideal } else { :actual }
  }
}

// So a reload, another tab, Undo and a drag that's called off all show the same room.
test "a week's blankets lie in the same places, however it came about" (
  seed: Int,
  steps: List<(Step, u8)>,
) {
  set_time_limit(3m)
  var week = furnished(drawn_times(seed)), plan = Plan.actual
  var fort = at_rest(week, plan)
  for (step, frames) in steps[..min(steps.size, 8)] {
    take_step(edit week, edit plan, step)
    for _ in 0..frames % 8 { fort.advance(week, plan, 0.1, is_rough: step is :drag(_, _)) }
    if frames >= 128 { fort.leap(week, plan) }
  }

  fort.come_to_rest(week, plan)
  expect measure.is_settled(fort.layout, week, plan)
  expect farthest_move(at_rest(week, plan), fort, week) < 0.1
}

// Each heading also gets up to three patches of a few minutes, which could hide in a narrow gap.
fn with_scraps(take week: Week, seed: Int) -> Week {
  var rng = random.new(seed)
  for heading in copy week.headings {
    for _ in 0..rng.below(4) {
      id = week.add_activity(heading.id, "Scrap")
      for plan in Plan.all {
        week.set_minutes(heading.id, id, plan, min(rng.below(12), week.bare_floor(plan)))
      }
    }
  }

  week
}

// The room unfolds, and then has a drag, a new time, a switch, a moved activity and a removal, each
// of which may cut the one before it short.
fn expect_patches_in_blankets_throughout(seed: Int) {
  var rng = random.new(seed), fort = Fort()
  var week = with_scraps(furnished(drawn_times(seed)), seed), plan = Plan.actual
  heading = copy week.headings[rng.below(week.headings.size)]
  for stage in 0..6 {
    match stage {
      0 => {}
      1 => week.set_home(heading.id, home_at(Point {
        x: 1260.0 * rng.float(),
        y: 800.0 * rng.float(),
      }))
      2 => week.set_minutes(
        heading.id,
        heading.activities[0].id,
        plan,
        rng.below(heading.activities[0].actual),
      )
      3 => plan = :ideal
      4 => if week.headings.first_where(it => it.id != heading.id)?.id is some(other) {
        week.move_activity(heading.id, heading.activities[0].id, other)
      }
      else => week.remove_heading(heading.id)
    }

    seconds = [1.0 / 60.0, 0.1, 0.25][rng.below(3)]
    for _ in 0..30 {
      fort.advance(week, plan, seconds, is_rough: stage == 1)
      expect_patches_in_blankets(fort)
    }
  }
}

test "each patch is in its own blanket in every frame, and not just at rest" (seed: Int) {
  set_time_limit(3m)
  expect_patches_in_blankets_throughout(seed)
}

test "a moved patch shrinks out of one blanket as it grows in the other, and the room settles" {
  var week = sample_week()
  var fort = at_rest(week, :actual)
  week.move_activity(1, 2, 27)
  for _ in 0..10 { fort.advance(week, :actual, 1.0 / 60.0) }
  expect holders_of(fort, 2) == [1, 27] and not measure.is_settled(fort.layout, week, :actual)
  fort.come_to_rest(week, :actual)
  expect holders_of(fort, 2) == [27] and measure.is_settled(fort.layout, week, :actual)
}

fn holders_of(fort: Fort, id: Int) -> List<Int> {
  fort.layout.blankets.filter(it => it.patches.any(patch => patch.id == id)).map(it => it.piece.id)
}

test "a quarter of an hour less makes a small difference to the room" {
  set_time_limit(3m)
  for seed in 0..200 {
    var week = furnished(drawn_times(seed)), plan = Plan.actual
    before = at_rest(week, plan)
    minutes = week.headings[0].minutes(plan)
    take_step(edit week, edit plan, :retime(0, Minutes(max(minutes - 15, 1))))
    var after = copy before
    after.come_to_rest(week, plan)
    expect farthest_move(before, after, week) < 126.0
  }
}

// The farthest that a blanket gets from its place at any moment, on the way to another week.
fn farthest_swing(from: Fort, week: Week, plan: Plan) -> F64 {
  var fort = copy from, farthest = 0.0
  for _ in 0..120 {
    fort.advance(week, plan, 1.0 / 60.0)
    farthest = max(farthest, farthest_move(from, fort, week))
  }

  farthest
}

test "a minute's change to a steered ideal week doesn't throw a blanket away and back" {
  before = at_rest(furnished([(8370, 9470), (392, 414), (152, 127), (66, 57)]), :ideal)
  week = furnished([(8370, 9470), (392, 413), (152, 127), (66, 57)])
  expect farthest_swing(before, week, :ideal) < 20.0
}

// The ideal week hands the same times to the headings in reverse, so most of these are steered.
test "after a small edit to either week, no blanket goes much farther than where it ends up" {
  set_time_limit(3m)
  for seed in 0..60 {
    times = drawn_times(seed)
    first = furnished(List.filled_by(times.size, i => (times[i].0, times[times.size - 1 - i].0)))
    for shown in Plan.all {
      var week = copy first, plan = shown
      before = at_rest(week, plan)
      take_step(edit week, edit plan, :retime(0, Minutes(week.headings[0].minutes(plan) - 1)))
      expect farthest_swing(before, week, plan)
        < farthest_move(before, at_rest(week, plan), week) + 20.0
    }
  }
}

// All 144 activities. The ideal week hands out the same times in reverse, so it needs steering.
fn full_week(sizes: [Int]) -> Week {
  var week = Week()
  for n, size in sizes {
    heading = week.add_heading("Heading", :teal, roomiest_home(week))
    for twelfths in 6..18 {
      id = week.add_activity(heading, "Activity")
      week.set_minutes(heading, id, :actual, size * twelfths / 12)
      week.set_minutes(heading, id, :ideal, sizes[sizes.size - 1 - n] * twelfths / 12)
    }
  }

  week
}

// The work in a step of a drag, as a multiple of that in a frame of a switch. A test's clock is
// simulated, so this counts the memory that's asked for, which each cut of an outline adds to.
fn cost_of_dragging(take week: Week, plan: Plan, is_animated: Bool) -> F64 {
  var fort = at_rest(week, if plan == :ideal { :actual } else { :ideal })
  fort.advance(week, plan, 1.0 / 60.0)
  sliding = sim.bytes_allocated(() => {
    for _ in 0..10 { fort.advance(week, plan, 1.0 / 60.0) }
  })

  fort.come_to_rest(week, plan)
  dragging = sim.bytes_allocated(() => {
    for step in 0..10 {
      week.set_home(week.headings[0].id, home_at(Point { x: 120.0, y: 70.0 } * F64(step)))
      if is_animated {
        fort.advance(week, plan, 1.0 / 60.0, is_rough: true)
      } else {
        fort.leap(week, plan)
      }
    }
  })

  F64(dragging) / F64(sliding)
}

test "a step of a drag in a full, steered ideal week is less work than three plain frames" {
  set_time_limit(2m)
  week = full_week([300, 4, 150, 9, 90, 14, 60, 20, 45, 6, 30, 100])
  expect cost_of_dragging(week, :ideal, each(true, false)) < 3.0
}

test "so is a step of a drag in any full week" (seed: Int, plan: Plan, is_animated: Bool) {
  set_time_limit(3m)
  var rng = random.new(seed)
  sizes = List.filled_by(12, _ => (rng.normal() * 1.2).exp())
  week = full_week(sizes.map(size => (800.0 * size / sizes.sum(it => it)).to_int_clamped(2)))
  expect cost_of_dragging(week, plan, is_animated) < 3.0
}

// Goes from this week to a past one and back, and returns the farthest that a blanket which both
// have moved.
fn move_in_looking_back(today: Week, past: Week) -> F64 {
  (before, shown) = (at_rest(today, :actual), past.dressed_like(today))
  var fort = copy before
  fort.come_to_rest(shown, :actual, near: today)
  expect measure.is_settled(fort.layout, shown, :actual)
  expect fort.is_at_rest(shown, :actual, near: today) and fort.has_arrived(shown)
  expect_patches_in_blankets(fort)
  kept = today.headings.filter(it => {
    it.minutes(:actual) > 0 and (past.heading(it.id)?.minutes(:actual) else 0) > 0
  })

  moves = kept.map(it => center_of(before, it.id).distance_to(center_of(fort, it.id)))
  fort.come_to_rest(today, :actual)
  expect farthest_move(before, fort, today) < 0.1
  moves.max() else 0.0
}

test "a past week's blankets lie where they do today, wherever they lay then" {
  var today = sample_week()
  today.set_homes(today.headings.map(it => it.home).reversed())
  expect move_in_looking_back(today, sample_week()) < 0.1
}

test "they lie near there when a blanket has since been removed, or added" {
  for heading in sample_week().headings {
    var fewer = sample_week()
    fewer.remove_heading(heading.id)
    expect move_in_looking_back(fewer, sample_week()) < 1260.0 / 5.0
    expect move_in_looking_back(sample_week(), fewer) < 1260.0 / 5.0
  }
}

test "a past week whose blankets differ by up to a quarter keeps each near its place" {
  set_time_limit(3m)
  for seed in 0..200 {
    times = drawn_times(seed)
    past = furnished(times.map(it => (it.1, 0)))
    expect move_in_looking_back(furnished(times), past) < 1260.0 / 5.0
  }
}

test "any past week settles, whether or not its blankets still exist" (
  today: [Plot],
  past: [Plot],
  ids_before: Percent,
) {
  set_time_limit(3m)
  _ = move_in_looking_back(week_of(today).numbered_after(ids_before), week_of(past))
}

test "a dozen removed blankets settle in place of a dozen that have the same homes" {
  set_time_limit(2m)
  past = full_week(List.filled_by(12, n => 10 + n * 10))
  _ = move_in_looking_back(past.numbered_after(200), past)
}
