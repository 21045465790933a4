// Reads the words that are written on the canvas.
import test_tabs { BrowserTab, css, wait }
import ../fort { Fort }
import ../furnishing { roomiest_home }
import ../helpers { enter, open_fort, open_heading, open_with, pixel_at, settle }
import ../huddle { outline_of }
import ../sample { sample_week }
import ../week { Home, Name, Percent, Plan, Week }

data Line { text: Text, at: Point }

// Keeps the latest frame's lines.
type Reader { lines: List<Line> = [] }

Reader is Lettering {
  fn wipe(edit self, pen: Pen) { @lines.clear() }
  fn write(edit self, pen: Pen, text: Str, at: Point) { @lines.push(Line { text, at }) }
}

// Lines that are stacked one under another are one tag, as in "Sleep/55h 30m/+9h".
fn tags_in(lines: [Line]) -> List<Line> {
  var tags = List<Line>()
  for i, line in lines {
    if i > 0 and line.at.x == lines[i - 1].at.x and 9.0 < line.at.y - lines[i - 1].at.y < 24.0 {
      tags[tags.size - 1].text += "/{line.text}"
    } else {
      tags.push(line)
    }
  }

  tags
}

fn words(lines: [Line]) -> List<Text> { tags_in(lines).map(tag => tag.text) }

// The heading whose blanket is under each tag in the sample week.
fn blankets_under(tab: BrowserTab, lines: [Line], plan: Plan) -> List<Text> {
  var fort = Fort()
  fort.come_to_rest(sample_week(), plan)
  origin = pixel_at(tab, 0.0, 0.0)
  scale = pixel_at(tab, 1.0, 0.0).x - origin.x
  tags_in(lines).map(tag => {
    place = (tag.at - origin) / scale
    under = fort.layout.blankets.first_where(it => outline_of(it.piece).clearance(place) > 0.0)
      else panic("a tag is outside the room")
    sample_week().heading(under.piece.id).map(it => "{it.name}") else "Bare floor"
  })
}

const sample_names: List<Text> = ["Sleep", "Work", "Kids", "Chores", "Play", "Me", "Bare floor"]

test "each tag gives the name and the time of what it lies on"
    with test_tabs, Lettering = Reader {} {
  tab = open_with(sample_week())
  expect words(Lettering.lines) == [
    "Sleep/46h 30m", "Work/44h 30m", "Kids/22h 30m", "Chores/21h 30m", "Play/6h 30m", "Me/10h 15m",
    "Bare floor/16h 15m",
  ]
  expect blankets_under(tab, Lettering.lines, :actual) == sample_names
}

test "in the ideal week, it gives the gain or loss too" with test_tabs, Lettering = Reader {} {
  tab = open_with(sample_week())
  tab.click("Ideal week")
  settle(tab)
  expect words(Lettering.lines) == [
    "Sleep/55h 30m/+9h", "Work/35h/−9h 30m", "Kids/23h/+30m", "Chores/12h 30m/−9h",
    "Play/16h 30m/+10h", "Me/13h 30m/+3h 15m", "Bare floor/12h/−4h 15m",
  ]
  expect blankets_under(tab, Lettering.lines, :ideal) == sample_names
}

test "inside a blanket, the patches' tags follow each edit" with test_tabs, Lettering = Reader {} {
  tab = open_with(sample_week())
  open_heading(tab, "Work")
  wait(1s)
  expect words(Lettering.lines) == ["Actual work/20h", "Meetings/12h", "Email/7h 30m", "Commute/5h"]

  enter(tab, "Time for Email", "3h")
  enter(tab, "Name of Meetings", "Café meetings that could have been mail")
  tab.click("Ideal week")
  settle(tab)
  expect words(Lettering.lines)
    == ["Actual work/24h/+4h", "Café meetings that cou…/5h/−7h", "Email/3h", "Commute/3h/−2h"]
}

// One heading has all of this week but these minutes, and an hour less in the ideal one.
fn all_but(minutes: Int, across: Int, down: Int) -> Week {
  var week = Week()
  heading = week.add_heading("Work", :teal, Home { across: Percent(across), down: Percent(down) })
  id = week.add_activity(heading, "All of it")
  week.set_minutes(heading, id, :actual, 10_080 - minutes)
  week.set_minutes(heading, id, :ideal, 10_020 - minutes)
  week
}

// These homes squeeze the floor into each near corner, and into a thread along two of the walls.
test "one minute of bare floor has a tag, on top and in full view"
    with test_tabs, Lettering = Reader {} {
  set_time_limit(2m)
  for (across, down) in [(12, 16), (88, 16), (50, 16), (50, 100)] {
    tab = open_with(all_but(1, across, down))
    for (width, height) in [(1280, 800), (360, 740)] {
      tab.resize(width, height)
      wait(1s)
      expect words(Lettering.lines) == ["Work/167h 59m", "Bare floor/1m"]
      canvas = tab.bounding_box(css("#room"))
      for line in Lettering.lines {
        expect 30.0 < line.at.x < canvas.width - 30.0 and 6.0 < line.at.y < canvas.height - 6.0
      }
    }

    tab.close()
  }
}

test "a full week has no tag for the floor, until it gives some back"
    with test_tabs, Lettering = Reader {} {
  tab = open_with(all_but(0, 12, 16))
  expect words(Lettering.lines) == ["Work/168h"]
  tab.click("Ideal week")
  settle(tab)
  expect words(Lettering.lines) == ["Work/167h/−1h", "Bare floor/1h/+1h"]
}

fn with_a_minute_of_tea() -> Week {
  var week = all_but(61, 12, 16)
  tea = week.add_heading("Tea", :rose, Home { across: 88, down: 16 })
  week.set_minutes(tea, week.add_activity(tea, "Sipping"), :actual, 1)
  week
}

test "a tiny blanket has a tag while its row is pointed at" with test_tabs, Lettering = Reader {} {
  tab = open_with(with_a_minute_of_tea())
  expect words(Lettering.lines) == ["Work/166h 59m", "Bare floor/1h"]
  tab.hover(css(".name", text: "Tea"))
  wait(1s)
  expect words(Lettering.lines) == ["Work/166h 59m", "Bare floor/1h", "Tea/1m"]
}

test "a tiny blanket has a tag while its row has the focus" with test_tabs, Lettering = Reader {} {
  tab = open_with(with_a_minute_of_tea())
  tab.press_in("New heading", "shift+tab")
  wait(1s)
  expect words(Lettering.lines) == ["Work/166h 59m", "Bare floor/1h", "Tea/1m"]
  tab.press("tab")
  wait(1s)
  expect words(Lettering.lines) == ["Work/166h 59m", "Bare floor/1h"]
}

test "on a phone, every patch of Kids has a tag" with test_tabs, Lettering = Reader {} {
  tab = open_with(sample_week())
  tab.resize(390, 800)
  open_heading(tab, "Kids")
  wait(1s)
  expect words(Lettering.lines) == [
    "Meals together/8h",
    "Bath and stories/5h 15m",
    "School run/5h",
    "Homework/3h",
    "Finding shoes/1h 15m",
  ]

  tab.click("Ideal week")
  wait(1s)
  expect words(Lettering.lines)[4..] == ["Finding shoes/30m/−45m"]
}

test "a quarter of an hour's blanket has a tag" with test_tabs, Lettering = Reader {} {
  tab = open_with(sample_week())
  enter(tab, "New heading", "Partner")
  tab.type("New activity", "Talking")
  enter(tab, "Its time", "15m")
  tab.click("Crawl out")
  wait(1s)
  painted = words(Lettering.lines)
  expect painted.size == 8 and painted.has("Partner/15m") and painted.has("Bare floor/16h")
}

fn errands() -> Week {
  var week = Week()
  heading = week.add_heading("Errands", :midnight, roomiest_home(week))
  for n in 1..=12 {
    id = week.add_activity(heading, Name("Taking things to place {n}"))
    week.set_minutes(heading, id, :actual, 60)
  }

  week
}

test "a dozen patches with long names each have a tag" with test_tabs, Lettering = Reader {} {
  tab = open_with(errands())
  open_heading(tab, "Errands")
  wait(1s)
  expect words(Lettering.lines).size == 12
}

// The piece that's lit up has its tag painted last.
fn lit_up(lines: [Line]) -> Text { (words(lines).last() else "").cut('/').0 }

test "each control in a row lights up that row's piece, even with the mouse resting on another"
    with test_tabs, Lettering = Reader {} {
  set_time_limit(2m)
  tab = open_with(sample_week())
  tab.hover(css("#room"))
  tab.focus("New heading")
  for heading in reverse sample_week().headings {
    tab.press("shift+tab")
    wait(500ms)
    expect lit_up(Lettering.lines) == heading.name
  }

  tab.press("enter")
  for activity in sample_week().headings[0].activities {
    for _ in 0..tab.count(css(".activity:first-child > :is(input, button)")) {
      tab.press("tab")
      wait(500ms)
      expect lit_up(Lettering.lines) == activity.name
    }
  }
}

// The lines whose middles are under the Crawl out button, or within half a line of it.
fn covered(tab: BrowserTab, lines: [Line]) -> List<Text> {
  (canvas, button) = (tab.bounding_box(css("#room")), tab.bounding_box("Crawl out"))
  corner = Point { x: button.x + button.width - canvas.x, y: button.y + button.height - canvas.y }
  lines.filter(line => line.at.x < corner.x + 6.0 and line.at.y < corner.y + 6.0).map(it => it.text)
}

test "on a phone, the way out doesn't cover a patch's tag" with test_tabs, Lettering = Reader {} {
  tab = open_with(sample_week())
  tab.resize(360, 740)
  open_heading(tab, "Sleep")
  wait(1s)
  expect words(Lettering.lines).has("Nights/42h") and covered(tab, Lettering.lines) == []
}

// Each pixel along the button's lower edge is in the dusk, so none of the blanket is behind it.
fn is_button_in_the_dark(tab: BrowserTab) -> Bool {
  (canvas, button) = (tab.bounding_box(css("#room")), tab.bounding_box("Crawl out"))
  every step in 0..=4 {
    x = button.x - canvas.x + button.width * F64(step) / 4.0
    color = tab.color_at(css("#room"), x, button.y - canvas.y + button.height)
    max(color.r, max(color.g, color.b)) < 110
  }
}

test "the way out covers no part of any blanket that's crawled into, on any screen"
    with test_tabs, Lettering = Reader {} {
  set_time_limit(2m)
  tab = open_with(sample_week())
  for (width, height) in [(360, 740), (740, 360), (1280, 800)] {
    tab.resize(width, height)
    for name in sample_names[..6] {
      open_heading(tab, name)
      wait(500ms)
      expect covered(tab, Lettering.lines) == [] and is_button_in_the_dark(tab)
    }
  }
}

// How many pixels round a place on a tag are far darker than its paper.
fn ink_at(tab: BrowserTab, middle: Point, rows: Int) -> Int {
  pixels = List.filled_by(31 * rows, i => middle + Point { x: F64(i % 31 - 15), y: F64(i / 31) })
  pixels.count(pixel => tab.color_at(css("#room"), pixel.x, pixel.y).r < 170)
}

// The Reader paints nothing, so this one goes without it.
test "the name, the time and the gain each leave ink on their paper" with test_tabs {
  var week = all_but(5000, 50, 16)
  week.set_minutes(week.headings[0].id, week.headings[0].activities[0].id, :ideal, 10_080)
  tab = open_with(week)
  tab.click("Ideal week")
  settle(tab)
  middle = pixel_at(tab, 630.0, 400.0)
  for line in [-10.0, 10.0, 30.0] { expect 10 < ink_at(tab, middle + Point { y: line }, 4) < 90 }
  for gap in [-21.0, 20.0] { expect ink_at(tab, middle + Point { y: gap }, 1) == 0 }
}
