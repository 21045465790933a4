// Reads the canvas back, to check that what's painted is what was measured.
import test_tabs { BrowserTab, TestColor, css, wait }
import ../fort_helpers { at_rest, blanket_of, center_of }
import ../helpers { enter, open_fort, open_heading, open_with, pixel_at, saved_week, settle }
import ../huddle { outline_of }
import ../layout { Piece, floor_id }
import ../sample { sample_week }
import ../week { Home, Name, Percent, Week }

with test_tabs

// Sleep is blue and Garden is green. They cover 50% and 30% of this week, and 25% and 65% of the
// ideal one.
fn two_blankets() -> Week {
  var week = Week()
  for (name, fabric, across, actual, ideal) in [
    ("Sleep", Fabric.midnight, 20, 5040, 2520),
    ("Garden", Fabric.moss, 80, 3024, 6552),
  ] {
    heading = week.add_heading(Name(name), fabric, Home { across: Percent(across), down: 30 })
    id = week.add_activity(heading, "All of it")
    week.set_minutes(heading, id, :actual, actual)
    week.set_minutes(heading, id, :ideal, ideal)
  }

  week
}

// The color at each of 400 points, which are spread evenly over the floor.
fn colors(tab: BrowserTab) -> List<TestColor> {
  (corner, opposite) = (pixel_at(tab, 0.0, 0.0), pixel_at(tab, 1260.0, 800.0))
  size = opposite - corner
  List.filled_by(400, i => {
    (across, down) = ((F64(i) + 0.5) / 400.0, (F64(i) * 0.618034).floor_mod(1.0))
    tab.color_at(css("#room"), corner.x + size.x * across, corner.y + size.y * down)
  })
}

fn is_blue(color: TestColor) -> Bool { color.b > color.r and color.b > color.g }
fn is_green(color: TestColor) -> Bool { color.g > color.r and color.g > color.b }
fn is_wood(color: TestColor) -> Bool { color.r > color.g + 12 and color.g > color.b + 12 }

fn percent(all: [TestColor], matches: fn(TestColor) -> Bool) -> F64 {
  F64(all.count(matches)) / 4.0
}

// A tag hides about 1% of the floor, and the points miss by about as much again.
test "each color covers its share of the painted floor" {
  set_time_limit(2m)
  painted = colors(open_with(two_blankets()))
  expect percent(painted, is_blue).is_near(50.0, 2.5)
  expect percent(painted, is_green).is_near(30.0, 2.5)
  expect percent(painted, is_wood).is_near(20.0, 2.5)
}

test "in the ideal week, the blanket that shrank has given up its floor, and has no stripes" {
  set_time_limit(2m)
  tab = open_with(two_blankets())
  tab.click("Ideal week")
  settle(tab)
  painted = colors(tab)
  expect percent(painted, is_blue).is_near(25.0, 2.5)

  // Garden gained 35% of the floor, and its stripes cover between a tenth and a third of that.
  expect 53.0 < percent(painted, is_green) < 61.5
}

test "pointing at a row lights up the edge of its blanket" {
  tab = open_with(two_blankets())
  edge = pixel_at(tab, 300.0, 2.0)
  expect tab.color_at(css("#room"), edge.x, edge.y).r < 120
  tab.hover(css(".name", text: "Sleep"))
  wait(500ms)
  expect tab.color_at(css("#room"), edge.x, edge.y).r > 230
}

test "half an hour of bare floor isn't hidden by its own tag" {
  tab = open_fort()
  open_heading(tab, "Work")
  enter(tab, "Time for Email", "23h 15m")
  tab.click("Crawl out")
  settle(tab)

  fort = at_rest(saved_week(tab), :actual)
  center = center_of(fort, floor_id)
  pixel = pixel_at(tab, center.x, center.y)

  // The tag's string ends at the center, and its paper is lighter than any floorboard.
  color = tab.color_at(css("#room"), pixel.x + 3.0, pixel.y + 2.0)
  expect is_wood(color) and color.r < 230
}

// The average of red, green and blue, a little way inside the piece's edge.
fn brightness(tab: BrowserTab, piece: Piece) -> Int {
  total = outline_of(piece).inset(40.0).spaced(20).sum(place => {
    pixel = pixel_at(tab, place.x, place.y)
    color = tab.color_at(css("#room"), pixel.x, pixel.y)
    color.r + color.g + color.b
  })

  total / 60
}

test "patches are painted where the layout has them, each in its own shade" {
  tab = open_with(sample_week())
  work = blanket_of(at_rest(sample_week(), :actual), sample_week().headings[1].id)
  expect brightness(tab, work.patches[0]) > brightness(tab, work.patches[1]) + 30
}
