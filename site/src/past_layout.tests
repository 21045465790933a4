// Where a past week's blankets lie, beside this week's.
import ./fort { Blueprint }
import ./fort_helpers {
  Plot, at_rest, center_of, drawn_times, expect_patches_in_blankets, farthest_move, full_week,
  furnished, week_of,
}
import ./measure
import ./sample { sample_week }
import ./week { Percent, Week }

// Goes from this week to a past one and back, and returns the farthest that a blanket which both
// have moved.
fn move_in_looking_back(today: Week, past: Week) -> F64 {
  (before, shown) = (at_rest(today, :actual), past.dressed_like(today))
  looking_back = Blueprint { week: shown, plan: :actual, near: today }
  var fort = copy before
  fort.come_to_rest(looking_back)
  expect measure.is_settled(fort.layout, shown, :actual)
  expect fort.is_at_rest(looking_back) and fort.has_arrived(shown)
  expect_patches_in_blankets(fort)
  kept = today.headings.filter(it => {
    it.minutes(:actual) > 0 and (past.heading(it.id)?.minutes(:actual) else 0) > 0
  })

  moves = kept.map(it => center_of(before, it.id).distance_to(center_of(fort, it.id)))
  fort.come_to_rest(Blueprint { week: today, plan: :actual })
  expect farthest_move(before, fort, today) < 0.1
  moves.max() else 0.0
}

test "a past week's blankets lie where they do today, wherever they lay then" {
  var today = sample_week()
  today.set_homes(today.headings.map(it => it.home).reversed())
  expect move_in_looking_back(today, sample_week()) < 0.1
}

test "a past week's blankets lie near today's when one has since been removed, or added" {
  for heading in sample_week().headings {
    var fewer = sample_week()
    fewer.remove_heading(heading.id)
    expect move_in_looking_back(fewer, sample_week()) < 1260.0 / 5.0
    expect move_in_looking_back(sample_week(), fewer) < 1260.0 / 5.0
  }
}

test "a past week whose blankets differ by up to a quarter keeps each near its place" {
  set_time_limit(3m)
  for seed in 0..200 {
    times = drawn_times(seed)
    past = furnished(times.map(it => (it.1, 0)))
    expect move_in_looking_back(furnished(times), past) < 1260.0 / 5.0
  }
}

test "any past week settles, whether or not its blankets still exist" (
  today: [Plot],
  past: [Plot],
  ids_before: Percent,
) {
  set_time_limit(3m)
  _ = move_in_looking_back(week_of(today).numbered_after(ids_before), week_of(past))
}

test "a dozen removed blankets settle in place of a dozen that have the same homes" {
  set_time_limit(2m)
  past = full_week(List.filled_by(12, n => 10 + n * 10))
  _ = move_in_looking_back(past.numbered_after(200), past)
}
