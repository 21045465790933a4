import random
import ./fort_helpers { Plot, at_rest, drawn_times, expect_patches_in_blankets, furnished, week_of }
import ./huddle { outline_of }
import ./measure
import ./minutes { Minutes }
import ./sample { sample_week }

test "the blankets spread, and settle within four seconds" {
  week = sample_week()
  var fort = Fort()
  for frame in 0..240 {
    fort.advance(Blueprint { week, plan: :actual }, 1.0 / 60.0)
    if frame < 40 { expect not measure.is_settled(fort.layout, week, :actual) }
  }

  expect measure.is_settled(fort.layout, week, :actual)
}

test "an empty week is all bare floor" {
  fort = at_rest(Week(), :actual)
  expect fort.layout.blankets.map(it => (it.piece.id, outline_of(it.piece).area()))
    == [(floor_id, 1260.0 * 800.0)]
}

fn expect_to_settle(week: Week) {
  var fort = Fort()
  for plan in Plan.all {
    fort.come_to_rest(Blueprint { week, plan })
    expect measure.is_settled(fort.layout, week, plan)
    expect fort.is_at_rest(Blueprint { week, plan }) and fort.has_arrived(week)
    expect_patches_in_blankets(fort)
  }
}

test "any week settles" (plots: [Plot]) {
  set_time_limit(3m)
  expect_to_settle(week_of(plots))
}

test "the fullest and most lopsided weeks settle" {
  set_time_limit(2m)
  crumbs = Plot { home: floor_home, activities: List.filled(12, (Minutes(1), Minutes(70))) }
  expect_to_settle(week_of(List.filled(12, crumbs)))
  expect_to_settle(week_of([
    Plot { home: Home { across: 50, down: 0 }, activities: [(1, 10_079)] },
  ]))
  expect_to_settle(week_of([crumbs, Plot { ..crumbs, activities: [(10_080, 1), (0, 10_080)] }]))
}

test "a tiny patch that creeps along a wall comes to rest too" {
  corner = Home { across: 0, down: 0 }
  expect_to_settle(week_of([
    Plot { home: corner, activities: [(6, 0), (14, 0)] },
    Plot { home: corner, activities: [(13, 0), (14, 0)] },
    Plot { home: Home { across: 1, down: 1 }, activities: [(2, 0), (9643, 0), (388, 0)] },
  ]))
}

// Each heading also gets up to three patches of a few minutes, which could hide in a narrow gap.
fn with_scraps(take week: Week, seed: Int) -> Week {
  var rng = random.new(seed)
  for heading in copy week.headings {
    for _ in 0..rng.below(4) {
      id = week.add_activity(heading.id, "Scrap")
      for plan in Plan.all {
        week.set_minutes(heading.id, id, plan, min(rng.below(12), week.bare_floor(plan)))
      }
    }
  }

  week
}

// The room unfolds, and then has a drag, a new time, a switch, a moved activity and a removal, each
// of which may cut the one before it short.
fn expect_patches_in_blankets_throughout(seed: Int) {
  var rng = random.new(seed), fort = Fort()
  var week = with_scraps(furnished(drawn_times(seed)), seed), plan = Plan.actual
  heading = copy week.headings[rng.below(week.headings.size)]
  for stage in 0..6 {
    match stage {
      0 => {}
      1 => week.set_home(heading.id, home_at(Point {
        x: 1260.0 * rng.float(),
        y: 800.0 * rng.float(),
      }))
      2 => week.set_minutes(
        heading.id,
        heading.activities[0].id,
        plan,
        rng.below(heading.activities[0].actual),
      )
      3 => plan = :ideal
      4 => if week.headings.first_where(it => it.id != heading.id)?.id is some(other) {
        week.move_activity(heading.id, heading.activities[0].id, other)
      }
      else => week.remove_heading(heading.id)
    }

    seconds = [1.0 / 60.0, 0.1, 0.25][rng.below(3)]
    pegging = if stage == 1 { Pegging.rough } else { :steered }
    for _ in 0..30 {
      fort.advance(Blueprint { week, plan, pegging }, seconds)
      expect_patches_in_blankets(fort)
    }
  }
}

test "each patch is in its own blanket in every frame, and not just at rest" (seed: Int) {
  set_time_limit(3m)
  expect_patches_in_blankets_throughout(seed)
}

fn holders_of(fort: Fort, id: Int) -> List<Int> {
  fort.layout.blankets.filter(it => it.patches.any(patch => patch.id == id)).map(it => it.piece.id)
}

test "a moved patch shrinks out of one blanket as it grows in the other, and the room settles" {
  var week = sample_week()
  var fort = at_rest(week, :actual)
  week.move_activity(1, 2, 27)
  for _ in 0..10 { fort.advance(Blueprint { week, plan: :actual }, 1.0 / 60.0) }
  expect holders_of(fort, 2) == [1, 27] and not measure.is_settled(fort.layout, week, :actual)
  fort.come_to_rest(Blueprint { week, plan: :actual })
  expect holders_of(fort, 2) == [27] and measure.is_settled(fort.layout, week, :actual)
}
