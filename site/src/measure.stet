// Measures a layout against the week, to say whether it has settled.
import ./area { Place, area, fan_area, side }
import ./layout { Blanket, Corner, Layout, floor_id, room_depth, room_width, ticks, turn }
import ./minutes { minutes_in_week }
import ./week { Heading, Plan, Week }

// How far an area may be from its hours, as a percentage of those hours.
pub const tolerance_percent = 1

// A layout is measured before it billows, so it may use only this many hundredths of the tolerance.
// The rest is left for the painting.
const layouts_share = 75

// Rounding may put a patch this many ticks outside its blanket, which is a thousandth of a unit.
const hair = 10

// Areas are in half square ticks, as in area.stet.
const room_area = 2 * room_width * ticks * room_depth * ticks
const area_of_a_minute = room_area / minutes_in_week

// The area of a heading's blanket, or of the bare floor. It's zero if there's none.
fn blanket_area(layout: Layout, id: Int) -> Int {
  claim result == covered_by_blanket(layout, id)

  var total = 0
  for blanket in layout.blankets {
    if blanket.piece.id == id { total += area(blanket.piece.corners) }
  }

  total
}

fn patch_area(layout: Layout, heading_id: Int, id: Int) -> Int {
  claim result == covered_by_patch(layout, heading_id, id)

  var total = 0
  for blanket in layout.blankets {
    if blanket.piece.id != heading_id { continue }
    for patch in blanket.patches {
      if patch.id == id { total += area(patch.corners) }
    }
  }

  total
}

spec fn covered_by_blanket(layout: Layout, id: Int) -> Int {
  layout.blankets.sum(it => if it.piece.id == id { fan_area(it.piece.corners) } else { 0 })
}

spec fn covered_by_patch(layout: Layout, heading_id: Int, id: Int) -> Int {
  layout.blankets.sum(blanket => {
    if blanket.piece.id != heading_id { return 0 }
    blanket.patches.sum(it => if it.id == id { fan_area(it.corners) } else { 0 })
  })
}

// The piece is the bare floor, or else it and all of its patches are in the week.
spec fn is_in_week(blanket: Blanket, week: Week) -> Bool {
  blanket.piece.id == floor_id or any heading in week.headings {
    heading.id == blanket.piece.id and every patch in blanket.patches {
      any it in heading.activities { it.id == patch.id }
    }
  }
}

// Both are convex, so a patch is in its blanket if its corners are.
spec fn has_patches_within(blanket: Blanket) -> Bool {
  every patch in blanket.patches {
    every corner in patch.corners { is_within_a_hair(corner, blanket.piece.corners) }
  }
}

// A step of ten ticks across and down brings it inside any edge. That alone would let it be far
// beyond a sharp tip, so it's no farther than that from the box round the outline either.
spec fn is_within_a_hair(corner: Corner, outline: [Corner]) -> Bool {
  outline.any(it => it.x - corner.x <= 10)
    and outline.any(it => corner.x - it.x <= 10)
    and outline.any(it => it.y - corner.y <= 10)
    and outline.any(it => corner.y - it.y <= 10)
    and every i, from in outline {
      to = outline[(i + 1) % outline.size]
      steps_inside(from, to, corner, -10, -10)
        or steps_inside(from, to, corner, -10, 10)
        or steps_inside(from, to, corner, 10, -10)
        or steps_inside(from, to, corner, 10, 10)
    }
}

spec fn steps_inside(from: Corner, to: Corner, corner: Corner, across: i8, down: i8) -> Bool {
  side(from, to, Place { x: corner.x + across, y: corner.y + down, parts: 1 }) >= 0
}

// The area's share of the room is this near to the minutes' share of the week, in hundredths of the
// tolerance.
spec fn is_within(hundredths: Int, measured: Int, minutes: Int) -> Bool {
  100 * 100 * (measured * minutes_in_week - minutes * room_area).abs()
    <= hundredths * tolerance_percent * minutes * room_area
}

spec fn are_all_within(hundredths: Int, layout: Layout, week: Week, plan: Plan) -> Bool {
  is_within(hundredths, covered_by_blanket(layout, floor_id), week.bare_floor(plan))
    and every heading in week.headings {
      is_within(hundredths, covered_by_blanket(layout, heading.id), heading.minutes(plan))
        and every it in heading.activities {
          is_within(hundredths, covered_by_patch(layout, heading.id, it.id), it.minutes(plan))
        }
    }
}

fn fits(measured: Int, minutes: Int) -> Bool {
  claim result == is_within(layouts_share, measured, minutes)

  (measured - minutes * area_of_a_minute).abs()
    <= minutes * (area_of_a_minute / 100 * tolerance_percent / 100 * layouts_share)
}

pub fn is_settled(layout: Layout, week: Week, plan: Plan) -> Bool {
  claim result
    == (are_all_within(layouts_share, layout, week, plan) and every blanket in layout.blankets {
      is_in_week(blanket, week) and has_patches_within(blanket)
    })

  // It's never called settled with an area outside the tolerance that the page shows.
  claim if result { are_all_within(100, layout, week, plan) }

  // A settled room never hides unassigned time, or a heading that has any.
  claim if result and week.bare_floor(plan) > 0 { covered_by_blanket(layout, floor_id) > 0 }
  claim every heading in week.headings {
    if result and heading.minutes(plan) > 0 { covered_by_blanket(layout, heading.id) > 0 }
  }

  fits(blanket_area(layout, floor_id), week.bare_floor(plan))
    and week.headings.all(heading => heading_fits(layout, heading, plan))
    and layout.blankets.all(
      blanket => is_accounted_for(blanket, week) and holds_its_patches(blanket)
    )
}

fn heading_fits(layout: Layout, heading: Heading, plan: Plan) -> Bool {
  fits(blanket_area(layout, heading.id), heading.minutes(plan))
    and heading.activities.all(it => fits(patch_area(layout, heading.id, it.id), it.minutes(plan)))
}

// This is false while something that's been removed is still shrinking away.
fn is_accounted_for(blanket: Blanket, week: Week) -> Bool {
  if blanket.piece.id == floor_id { return true }
  heading = week.heading(blanket.piece.id) else return false
  blanket.patches.all(patch => heading.activities.any(activity => activity.id == patch.id))
}

fn holds_its_patches(blanket: Blanket) -> Bool {
  blanket.patches.all(patch => patch.corners.all(corner => holds(blanket.piece.corners, corner)))
}

fn holds(outline: [Corner], corner: Corner) -> Bool {
  claim result == is_within_a_hair(corner, outline)

  outline.any(it => it.x <= corner.x + hair)
    and outline.any(it => it.x >= corner.x - hair)
    and outline.any(it => it.y <= corner.y + hair)
    and outline.any(it => it.y >= corner.y - hair)
    and every i, from in outline { is_behind(from, outline[(i + 1) % outline.size], corner) }
}

fn is_behind(from: Corner, to: Corner, corner: Corner) -> Bool {
  turn(from, to, corner) >= -hair * ((to.x - from.x).abs() + (to.y - from.y).abs())
}
