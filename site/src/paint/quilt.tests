// Finds where a small piece is painted, by painting the room twice with only that piece's cloth
// changed. The pixels that differ are the piece's.
import random
import test_tabs { BrowserTab, TestColor, css, wait }
import ../breeze { gentle_breeze }
import ../fort_helpers { at_rest, blanket_of, lens_inside }
import ../helpers { open_heading, open_with, pixel_at }
import ../sample { sample_week }
import ../week { Home, Name, Percent, Week }

with test_tabs

// There are about two and a half pixels to a unit of the room.
fn colors_at(week: Week, places: [Point]) -> List<TestColor> {
  tab = open_with(week, pixel_ratio: 4.0)
  origin = pixel_at(tab, 0.0, 0.0)
  scale = pixel_at(tab, 1.0, 0.0).x - origin.x
  colors = places.map(place => {
    pixel = origin + Breeze { strength: gentle_breeze }.bend(place) * scale
    tab.color_at(css("#room"), pixel.x, pixel.y)
  })

  tab.close()
  colors
}

// Points that are this far outside each edge.
fn around(outline: Polygon, distance: F64) -> List<Point> {
  List.filled_by(outline.corners.size, i => outline.edge(i)).flat_map(((from, to)) => {
    outward = Point { x: to.y - from.y, y: from.x - to.x } / from.distance_to(to)
    [0.1, 0.3, 0.5, 0.7, 0.9].map(along => from.toward(to, along) + outward * distance)
  })
}

// The piece's cloth reaches to within `seam` of its edge, and is nowhere a unit beyond it.
fn expect_painted_in_place(piece: Piece, seam: F64, week: Week, recolored: Week) {
  outline = outline_of(piece)
  inside = outline.inset(seam).traced(2.0)
  places = inside + around(outline, 1.0)
  (before, after) = (colors_at(week, places), colors_at(recolored, places))
  is_changed = List.filled_by(places.size, i => before[i] != after[i])
  expect inside.size >= 8 and is_changed[..inside.size].count(it => not it) == 0
  expect is_changed[inside.size..].count(it => it) == 0
}

fn blanket_in(week: Week, id: Int) -> Blanket { blanket_of(at_rest(week, :actual), id) }

// The second heading takes one minute, and is squeezed among larger ones.
fn with_a_scrap(fabric: Fabric) -> Week {
  var week = Week()
  for (cloth, across, down, minutes) in [
    (Fabric.moss, 20, 20, 3500),
    (fabric, 50, 45, 1),
    (Fabric.teal, 80, 20, 3000),
    (Fabric.plum, 50, 80, 3579),
  ] {
    home = Home { across: Percent(across), down: Percent(down) }
    heading = week.add_heading("Heading", cloth, home)
    week.set_minutes(heading, week.add_activity(heading, "Activity"), :actual, minutes)
  }

  week
}

test "a one-minute blanket is painted up to its seams, and neither over nor under its neighbors" {
  set_time_limit(2m)
  week = with_a_scrap(:tomato)
  scrap = blanket_in(week, week.headings[1].id)
  expect_painted_in_place(scrap.piece, 0.7, week, with_a_scrap(:sky))
}

// A patch's shade and print come from its id, so skipping an id changes them.
fn with_a_corner_patch(skips_an_id: Bool) -> Week {
  var week = Week()
  heading = week.add_heading("Heading", :sky, Home { across: 50, down: 20 })
  week.set_minutes(heading, week.add_activity(heading, "Days"), :actual, 9000)
  if skips_an_id {
    week.remove_activity(heading, week.add_activity(heading, "Nothing"))
  }

  week.set_minutes(heading, week.add_activity(heading, "A minute"), :actual, 1)
  week
}

test "a one-minute patch isn't lost in a huge blanket's corner" {
  set_time_limit(2m)
  week = with_a_corner_patch(false)
  patch = blanket_in(week, week.headings[0].id).patches[1]
  expect outline_of(patch).corners.any(corner => corner.length() < 1.0)
  expect_painted_in_place(patch, 1.6, week, with_a_corner_patch(true))
}

// From inside a blanket, how bright the picture is at each of these places in the room.
fn brightness_inside(tab: BrowserTab, outline: Polygon, places: [Point]) -> List<Int> {
  canvas = tab.bounding_box(css("#room"))
  lens = lens_inside(outline, Point { x: canvas.width, y: canvas.height.round() })
  places.map(place => {
    pixel = lens.to_screen(Breeze { strength: gentle_breeze }.bend(place))
    color = tab.color_at(css("#room"), pixel.x, pixel.y)
    color.r + color.g + color.b
  })
}

// Walks in from each corner, past the hem and the stitches, and counts the walks that cross a line
// which is darker than the cloth on both sides of it.
fn crossed_corners(tab: BrowserTab, outline: Polygon) -> Int {
  walks = List.filled_by(outline.corners.size, i => {
    (before, corner) = outline.edge(i)
    (_, after) = outline.edge((i + 1) % outline.corners.size)
    back = (before - corner) / corner.distance_to(before)
    ahead = (after - corner) / corner.distance_to(after)
    step = (back + ahead) * (0.5 * grain_of(outline) / ahead.cross(back))
    brightness_inside(tab, outline, List.filled_by(30, n => corner + step * F64(n)))
  })

  // Plain cloth is darker than a bulb, a stitch or a print, so this looks all the way in.
  walks.count(walk => any n in 6..19 {
    (walk[n - 5..n - 1] + walk[n + 2..]).all(beside => beside > walk[n] + 20)
  })
}

test "from inside, no dark arc crosses a corner of the sample's Me" {
  set_time_limit(2m)
  week = sample_week()
  tab = open_with(week, pixel_ratio: 2.0)
  open_heading(tab, "Me")
  wait(500ms)
  expect crossed_corners(tab, outline_of(blanket_in(week, week.headings[5].id).piece)) == 0
}

// Five blankets with drawn homes and times. Each is one patch, so no seam runs into a corner.
fn plain_blankets(seed: Int) -> Week {
  var rng = random.new(seed), week = Week()
  for n in 0..5 {
    home = Home { across: Percent(rng.below(101)), down: Percent(rng.below(101)) }
    heading = week.add_heading(Name("Blanket {n}"), Fabric.all[rng.below(12)], home)
    week.set_minutes(heading, week.add_activity(heading, "All"), :actual, 300 + rng.below(1700))
  }

  week
}

test "the edging and the line of light go right into every corner, whether it's sharp or blunt" {
  set_time_limit(3m)
  for seed in 0..2 {
    week = plain_blankets(seed)
    tab = open_with(week, pixel_ratio: 2.0)
    for heading in week.headings {
      outline = outline_of(blanket_in(week, heading.id).piece)
      open_heading(tab, heading.name)
      wait(500ms)
      expect crossed_corners(tab, outline) == 0

      tab.click("Crawl out")
      tab.hover(css(".name", text: heading.name))
      wait(500ms)
      for corner in outline.inset(2.5).corners {
        bent = Breeze { strength: gentle_breeze }.bend(corner)
        pixel = pixel_at(tab, bent.x, bent.y)
        expect tab.color_at(css("#room"), pixel.x, pixel.y).g > 225
      }
    }

    tab.close()
  }
}
