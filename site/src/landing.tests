import ./breeze { Breeze, gentle_breeze }
import ./fort { Fort }
import ./huddle { outline_of }
import ./measure
import ./polygon { Polygon }
import ./sample { sample_week }

// A blanket's outline on a page that's opened with this week.
fn settled_outline(week: Week, plan: Plan, id: Int) -> Polygon {
  var opened = Fort()
  opened.come_to_rest(week, plan)
  expect measure.is_settled(opened.layout, week, plan)
  outline_of((opened.layout.blanket(id) else panic("there's no such blanket")).piece)
}

fn dropped(take week: Week, plan: Plan, id: Int, spot: Point) -> Polygon {
  land(edit week, plan, id, spot)
  settled_outline(week, plan, id)
}

test "each sample blanket lands on the middle of each other, and stays there in the breeze" {
  set_time_limit(3m)
  week = sample_week()
  for plan in Plan.all {
    for other in week.headings {
      spot = settled_outline(week, plan, other.id).center() else panic("it has no area")
      for own in week.headings.filter(it => it.id != other.id) {
        outline = dropped(week, plan, own.id, spot)
        expect every second in 0..63 {
          outline.clearance(Breeze { time: F64(second), strength: gentle_breeze }.unbend(spot))
            > 0.0
        }
      }
    }
  }
}

test "a drop outside the floor lands on the nearest spot of it" {
  set_time_limit(3m)
  for plan in Plan.all {
    for heading in sample_week().headings {
      for (spot, nearest) in [
        (Point { x: 400.0, y: -150.0 }, Point { x: 400.0 }),
        (Point { x: 630.0, y: 900.0 }, Point { x: 630.0, y: 800.0 }),
        (Point { x: 1500.0, y: 300.0 }, Point { x: 1260.0, y: 300.0 }),
        (Point { x: -40.0, y: -40.0 }, Point {}),
      ] {
        expect dropped(sample_week(), plan, heading.id, spot).clearance(nearest) >= 0.0
      }
    }
  }
}
