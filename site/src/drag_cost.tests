// How much work a step of a drag takes.
import random
import sim
import ./fort { Blueprint, home_at }
import ./fort_helpers { at_rest, full_week }
import ./point { Point }
import ./week { Plan, Week }

// The work in a step of a drag, as a multiple of that in a frame of a switch. A test's clock is
// simulated, so this counts the memory that's asked for, which each cut of an outline adds to.
fn cost_of_dragging(take week: Week, plan: Plan, is_animated: Bool) -> F64 {
  var fort = at_rest(week, if plan == :ideal { :actual } else { :ideal })
  switched = Blueprint { week, plan }
  fort.advance(switched, 1.0 / 60.0)
  sliding = sim.bytes_allocated(() => {
    for _ in 0..10 { fort.advance(switched, 1.0 / 60.0) }
  })

  fort.come_to_rest(switched)
  dragging = sim.bytes_allocated(() => {
    for step in 0..10 {
      week.set_home(week.headings[0].id, home_at(Point { x: 120.0, y: 70.0 } * F64(step)))
      in_hand = Blueprint { week, plan, pegging: :rough }
      if is_animated { fort.advance(in_hand, 1.0 / 60.0) } else { fort.leap(in_hand) }
    }
  })

  F64(dragging) / F64(sliding)
}

test "a step of a drag in a full, steered ideal week is less work than three plain frames" {
  set_time_limit(2m)
  week = full_week([300, 4, 150, 9, 90, 14, 60, 20, 45, 6, 30, 100])
  expect cost_of_dragging(week, :ideal, each(true, false)) < 3.0
}

test "a step of a drag in any full week is less work than three plain frames" (
  seed: Int,
  plan: Plan,
  is_animated: Bool,
) {
  set_time_limit(3m)
  var rng = random.new(seed)
  sizes = List.filled_by(12, _ => (rng.normal() * 1.2).exp())
  week = full_week(sizes.map(size => (800.0 * size / sizes.sum(it => it)).to_int_clamped(2)))
  expect cost_of_dragging(week, plan, is_animated) < 3.0
}
