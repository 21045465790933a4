// Reads the words that are written on the canvas.
import random
import test_tabs { BrowserTab, css, wait }
import ../breeze { Breeze, gentle_breeze }
import ../camera { Camera }
import ../fort { Blueprint }
import ../fort_helpers { at_rest, lens_inside }
import ../furnishing { roomiest_home }
import ../helpers {
  add_activity, drag, enter, open_fort, open_heading, open_with, phone, pixel_at, point_at,
  saved_week, settle, tap_at,
}
import ../huddle { outline_of }
import ../past_helpers { open_with_a_past_week }
import ../sample { sample_week }
import ../week { Home, Name, Percent, Plan, Week }

data Line { text: Text, at: Point }

// A tag's paper or its badge's, with what's written on it.
data Paper { low: Point, high: Point, lines: List<Text> = [] }

// Keeps what's in the latest frame.
type Reader { lines: List<Line> = [], papers: List<Paper> = [], strings: List<(Point, Point)> = [] }

Reader is Lettering {
  fn wipe(edit self, pen: Pen) { self = Reader {} }
  fn tie(edit self, pen: Pen, from: Point, to: Point) { @strings.push((from, to)) }

  fn lay_paper(edit self, pen: Pen, color: Str, corner: Point, size: Point, radius: F64) {
    @papers.push(Paper { low: corner, high: corner + size })
  }

  fn write(edit self, pen: Pen, text: Str, at: Point) {
    @lines.push(Line { text, at })
    @papers[@papers.size - 1].lines.push(text)
  }
}

// Lines that are stacked one under another are one tag, as in "Sleep/55h 30m/+9h".
fn tags_in(lines: [Line]) -> List<Line> {
  var tags = List<Line>()
  for i, line in lines {
    if i > 0 and line.at.x == lines[i - 1].at.x and 9.0 < line.at.y - lines[i - 1].at.y < 24.0 {
      tags[tags.size - 1].text += "/{line.text}"
    } else {
      tags.push(line)
    }
  }

  tags
}

fn words(lines: [Line]) -> List<Text> { tags_in(lines).map(tag => tag.text) }

// The heading whose blanket is under each tag in the sample week.
fn blankets_under(tab: BrowserTab, lines: [Line], plan: Plan) -> List<Text> {
  fort = at_rest(sample_week(), plan)
  origin = pixel_at(tab, 0.0, 0.0)
  scale = pixel_at(tab, 1.0, 0.0).x - origin.x
  tags_in(lines).map(tag => {
    place = (tag.at - origin) / scale
    under = fort.layout.blankets.first_where(it => outline_of(it.piece).clearance(place) > 0.0)
      else panic("a tag is outside the room")
    sample_week().heading(under.piece.id).map(it => "{it.name}") else "Bare floor"
  })
}

const sample_names: List<Text> = ["Sleep", "Work", "Kids", "Chores", "Play", "Me", "Bare floor"]

test "each tag gives the name and the time of what it lies on"
    with test_tabs, Lettering = Reader {} {
  tab = open_with(sample_week())
  expect words(Lettering.lines) == [
    "Sleep/46h 30m", "Work/44h 30m", "Kids/22h 30m", "Chores/21h 30m", "Play/6h 30m", "Me/10h 15m",
    "Bare floor/16h 15m",
  ]
  expect blankets_under(tab, Lettering.lines, :actual) == sample_names
}

test "in the ideal week, each tag gives its gain or loss too"
    with test_tabs, Lettering = Reader {} {
  tab = open_with(sample_week())
  tab.click("Ideal week")
  settle(tab)
  expect words(Lettering.lines) == [
    "Sleep/55h 30m/+9h", "Work/35h/−9h 30m", "Kids/23h/+30m", "Chores/12h 30m/−9h",
    "Play/16h 30m/+10h", "Me/13h 30m/+3h 15m", "Bare floor/12h/−4h 15m",
  ]
  expect blankets_under(tab, Lettering.lines, :ideal) == sample_names
}

test "inside a blanket, the patches' tags follow each edit" with test_tabs, Lettering = Reader {} {
  tab = open_with(sample_week())
  open_heading(tab, "Work")
  wait(1s)
  expect words(Lettering.lines) == ["Actual work/20h", "Meetings/12h", "Email/7h 30m", "Commute/5h"]

  enter(tab, "Time for Email", "3h")
  enter(tab, "Name of Meetings", "Café meetings that could have been mail")
  tab.click("Ideal week")
  settle(tab)
  expect words(Lettering.lines)
    == ["Actual work/24h/+4h", "Café meetings that cou…/5h/−7h", "Email/3h", "Commute/3h/−2h"]
}

// One heading has all of this week but these minutes, and an hour less in the ideal one.
fn all_but(minutes: Int, across: Int, down: Int) -> Week {
  var week = Week()
  heading = week.add_heading("Work", :teal, Home { across: Percent(across), down: Percent(down) })
  id = week.add_activity(heading, "All of it")
  week.set_minutes(heading, id, :actual, 10_080 - minutes)
  week.set_minutes(heading, id, :ideal, 10_020 - minutes)
  week
}

// These homes squeeze the floor into each near corner, and into a thread along two of the walls.
test "one minute of bare floor has a tag, on top and in full view"
    with test_tabs, Lettering = Reader {} {
  set_time_limit(2m)
  for (across, down) in [(12, 16), (88, 16), (50, 16), (50, 100)] {
    tab = open_with(all_but(1, across, down))
    for (width, height) in [(1280, 800), (360, 740)] {
      tab.resize(width, height)
      wait(1s)
      expect words(Lettering.lines) == ["Work/167h 59m", "Bare floor/1m"]
      canvas = tab.bounding_box(css("#room"))
      for line in Lettering.lines {
        expect 30.0 < line.at.x < canvas.width - 30.0 and 6.0 < line.at.y < canvas.height - 6.0
      }
    }

    tab.close()
  }
}

test "a full week has no tag for the floor, until it gives some back"
    with test_tabs, Lettering = Reader {} {
  tab = open_with(all_but(0, 12, 16))
  expect words(Lettering.lines) == ["Work/168h"]
  tab.click("Ideal week")
  settle(tab)
  expect words(Lettering.lines) == ["Work/167h/−1h", "Bare floor/1h/+1h"]
}

fn with_a_minute_of_tea() -> Week {
  var week = all_but(61, 12, 16)
  tea = week.add_heading("Tea", :rose, Home { across: 88, down: 16 })
  week.set_minutes(tea, week.add_activity(tea, "Sipping"), :actual, 1)
  week
}

test "a tiny blanket has a tag, which goes on top while its row is pointed at or has the focus"
    with test_tabs, Lettering = Reader {} {
  tab = open_with(with_a_minute_of_tea())
  unlit = copy Lettering.lines
  expect words(unlit) == ["Work/166h 59m", "Tea/1m", "Bare floor/1h"]
  tab.press_in("New heading", "shift+tab")
  wait(1s)
  expect words(Lettering.lines) == ["Work/166h 59m", "Bare floor/1h", "Tea/1m"]
  tab.press("tab")
  wait(1s)
  expect Lettering.lines == unlit
  tab.hover(css(".name", text: "Tea"))
  wait(1s)
  expect words(Lettering.lines) == ["Work/166h 59m", "Bare floor/1h", "Tea/1m"]
  expect Lettering.lines.all(line => unlit.has(line))
}

test "a piece that has no room for a tag gets one while it's lit up, and the rest stay put"
    with test_tabs, Lettering = Reader {} {
  var week = errands()
  week.set_minutes(week.headings[0].id, week.headings[0].activities[0].id, :actual, 5)
  tab = open_with(week)
  open_heading(tab, "Errands")
  tab.resize(300, 400)
  wait(1s)
  unlit = copy Lettering.lines
  expect words(unlit).size >= 3 and words(unlit).all(it => it.ends_with("/1h"))
  tab.focus("Time for Taking things to place 1")
  wait(1s)
  expect Lettering.lines[..unlit.size] == unlit
  expect words(Lettering.lines[unlit.size..]) == ["Taking things to place 1/5m"]
}

test "on a phone, every patch of Kids has a tag" with test_tabs, Lettering = Reader {} {
  tab = open_with(sample_week())
  tab.resize(390, 800)
  open_heading(tab, "Kids")
  wait(1s)
  expect words(Lettering.lines) == [
    "Meals together/8h",
    "Bath and stories/5h 15m",
    "School run/5h",
    "Homework/3h",
    "Finding shoes/1h 15m",
  ]
  expect_all_clear(tab, Lettering.papers)

  tab.click("Ideal week")
  wait(1s)
  expect words(Lettering.lines)[4..] == ["Finding shoes/30m/−45m"]
  expect_all_clear(tab, Lettering.papers)
}

fn open_with_partner() -> BrowserTab {
  tab = open_with(sample_week())
  enter(tab, "New heading", "Partner")
  add_activity(tab, "Talking", "15m")
  tab.click("Crawl out")
  wait(1s)
  tab
}

test "a quarter of an hour's blanket has a tag" with test_tabs, Lettering = Reader {} {
  tab = open_with_partner()
  painted = words(Lettering.lines)
  expect painted.size == 8 and painted.has("Partner/15m") and painted.has("Bare floor/16h")
  expect_all_clear(tab, Lettering.papers)
}

fn errands() -> Week {
  var week = Week()
  heading = week.add_heading("Errands", :midnight, roomiest_home(week))
  for n in 1..=12 {
    id = week.add_activity(heading, Name("Taking things to place {n}"))
    week.set_minutes(heading, id, :actual, 60)
  }

  week
}

test "a dozen patches with long names each have a tag" with test_tabs, Lettering = Reader {} {
  tab = open_with(errands())
  open_heading(tab, "Errands")
  wait(1s)
  expect words(Lettering.lines).size == 12
  expect_all_clear(tab, Lettering.papers)
}

// The piece that's lit up has its tag painted last.
fn lit_up(lines: [Line]) -> Text { (words(lines).last() else "").cut('/').0 }

test "each control in a row lights up that row's piece, even with the mouse resting on another"
    with test_tabs, Lettering = Reader {} {
  set_time_limit(2m)
  tab = open_with(sample_week())
  tab.hover(css("#room"))
  tab.focus("New heading")
  for heading in reverse sample_week().headings {
    tab.press("shift+tab")
    wait(500ms)
    expect lit_up(Lettering.lines) == heading.name
  }

  tab.press("enter")
  for activity in sample_week().headings[0].activities {
    for _ in 0..tab.count(css(".activity:first-child > :is(input, button)")) {
      tab.press("tab")
      wait(500ms)
      expect lit_up(Lettering.lines) == activity.name
    }
  }
}

test "a past week's activity lights up its patch while it's pointed at or has the focus"
    with test_tabs, Lettering = Reader {} {
  tab = open_with_a_past_week()
  tab.click("Past weeks")
  open_heading(tab, "Sleep")
  tab.hover(css(".past-activity", text: "Nights 42h"))
  wait(500ms)
  expect lit_up(Lettering.lines) == "Nights"
  tab.hover(css("h1"))
  wait(500ms)
  expect lit_up(Lettering.lines) == "Naps"
  tab.focus(css(".past-activity", text: "Lying awake 3h 30m"))
  wait(500ms)
  expect lit_up(Lettering.lines) == "Lying awake"
}

// The lines whose middles are under the Crawl out button, or within half a line of it.
fn covered(tab: BrowserTab, lines: [Line]) -> List<Text> {
  (canvas, button) = (tab.bounding_box(css("#room")), tab.bounding_box("Crawl out"))
  corner = Point { x: button.x + button.width - canvas.x, y: button.y + button.height - canvas.y }
  lines.filter(line => line.at.x < corner.x + 6.0 and line.at.y < corner.y + 6.0).map(it => it.text)
}

test "on a phone, the way out doesn't cover a patch's tag" with test_tabs, Lettering = Reader {} {
  tab = open_with(sample_week())
  tab.resize(360, 740)
  open_heading(tab, "Sleep")
  wait(1s)
  expect words(Lettering.lines).has("Nights/42h") and covered(tab, Lettering.lines) == []
}

// Each pixel along the button's lower edge is in the dusk, so none of the blanket is behind it.
fn is_button_in_the_dark(tab: BrowserTab) -> Bool {
  (canvas, button) = (tab.bounding_box(css("#room")), tab.bounding_box("Crawl out"))
  every step in 0..=4 {
    x = button.x - canvas.x + button.width * F64(step) / 4.0
    color = tab.color_at(css("#room"), x, button.y - canvas.y + button.height)
    max(color.r, max(color.g, color.b)) < 110
  }
}

test "the way out covers no part of any blanket that's crawled into, on any screen"
    with test_tabs, Lettering = Reader {} {
  set_time_limit(2m)
  tab = open_with(sample_week())
  for (width, height) in [(360, 740), (740, 360), (1280, 800)] {
    tab.resize(width, height)
    for name in sample_names[..6] {
      open_heading(tab, name)
      wait(500ms)
      expect covered(tab, Lettering.lines) == [] and is_button_in_the_dark(tab)
    }
  }
}

// How many pixels round a place on a tag are far darker than its paper.
fn ink_at(tab: BrowserTab, middle: Point, rows: Int) -> Int {
  pixels = List.filled_by(31 * rows, i => middle + Point { x: F64(i % 31 - 15), y: F64(i / 31) })
  pixels.count(pixel => tab.color_at(css("#room"), pixel.x, pixel.y).r < 170)
}

// The Reader paints nothing, so this one goes without it.
test "the name, the time and the gain each leave ink on their paper" with test_tabs {
  var week = all_but(5000, 50, 16)
  week.set_minutes(week.headings[0].id, week.headings[0].activities[0].id, :ideal, 10_080)
  tab = open_with(week)
  tab.click("Ideal week")
  settle(tab)
  middle = pixel_at(tab, 630.0, 400.0)
  for line in [-10.0, 10.0, 30.0] { expect 10 < ink_at(tab, middle + Point { y: line }, 4) < 90 }
  for gap in [-21.0, 20.0] { expect ink_at(tab, middle + Point { y: gap }, 1) == 0 }
}

fn Paper.is_badge(self) -> Bool { @lines.size == 1 }

fn Paper.touches(self, other: Paper) -> Bool {
  @low.x <= other.high.x
    and other.low.x <= @high.x
    and @low.y <= other.high.y
    and other.low.y <= @high.y
}

// Every tag and badge is wholly in view, and touches no other tag's, nor Crawl out.
fn expect_all_clear(tab: BrowserTab, papers: [Paper]) {
  canvas = tab.bounding_box(css("#room"))
  for i, it in papers {
    expect it.low.x >= 0.0 and it.high.x <= canvas.width
    expect it.low.y >= 0.0 and it.high.y <= canvas.height
    earlier = papers[..if it.is_badge() { i - 1 } else { i }]
    expect earlier.filter(other => other.touches(it)) == []
  }

  if not tab.is_visible("Crawl out") { return }
  button = tab.bounding_box("Crawl out")
  low = Point { x: button.x - canvas.x, y: button.y - canvas.y }
  high = low + Point { x: button.width, y: button.height }
  expect papers.filter(it => it.touches(Paper { low, high })) == []
}

// Up to a dozen headings, of which the first has up to a dozen activities. The names are short and
// long, and the times run from a minute to half a day.
fn wordy_week(seed: Int) -> Week {
  var rng = random.new(seed), week = Week()
  for n in 0..=max(rng.below(12), rng.below(12)) {
    heading = week.add_heading(drawn_name(n, rng.below(4)), :teal, roomiest_home(week))
    for m in 0..=if n == 0 { max(rng.below(12), rng.below(12)) } else { rng.below(4) } {
      id = week.add_activity(heading, drawn_name(m, rng.below(4)))
      for plan in Plan.all {
        minutes = (6.6 * rng.float().sqrt()).exp().to_int_clamped()
        week.set_minutes(heading, id, plan, min(minutes, week.bare_floor(plan)))
      }
    }
  }

  week
}

fn drawn_name(number: Int, length: Int) -> Name {
  Name("{number} {["Tea", "Laundry", "Walking the dog", "Waiting for somebody to move"][length]}")
}

fn scene_on(tab: BrowserTab, week: Week, plan: Plan, inside: Int?) -> Scene {
  var fort = at_rest(week, :actual)
  if not fort.is_at_rest(Blueprint { week, plan }) { fort.come_to_rest(Blueprint { week, plan }) }
  canvas = tab.bounding_box(css("#room"))
  size = Point { x: canvas.width.round(), y: canvas.height.round() }
  breeze = Breeze { strength: gentle_breeze }
  lens = Camera.whole_room().lens(size)
  scene = Scene { week, plan, layout: fort.layout, breeze, lens, inside }
  outline = scene.shelter() else return scene
  Scene { ..scene, lens: lens_inside(outline, size) }
}

// Each tag lies on the piece that it names, or else its string leads there. This returns the pieces
// that have none.
fn untagged(scene: Scene, papers: [Paper], strings: [(Point, Point)]) -> List<Tag> {
  var left = scene.tags()
  for paper in papers.filter(it => not it.is_badge()) {
    middle = paper.low.toward(paper.high, 0.5)
    end = strings.first_where(it => it.1.distance_to(middle) < 0.01).map(it => it.0) else middle
    at = left.find_where(tag => tag.spot == scene.spot_at(end)) else panic("a tag leads nowhere")
    tag = left.remove(at)
    expect paper.lines == [shortened(tag.name), written(tag.minutes)]
  }

  left
}

test "in drawn weeks, tags are clear and lead to their pieces, and only the smallest go without"
    with test_tabs, Lettering = Reader {} {
  set_time_limit(5m)
  for seed in 0..12 {
    (week, plan) = (wordy_week(seed), Plan.all[seed % 2])
    tab = open_with(week)
    if plan == :ideal { tab.click("Ideal week") }
    for inside in [none, some(week.headings[0].id)] {
      if inside is not none { tab.click(css(".heading:first-child .summary")) }
      tab.hover(css("h1"))
      for (width, height, room_for) in [(390, 800, 12), (300, 400, 2), (1280, 800, 13)] {
        tab.resize(width, height)
        wait(500ms)
        scene = scene_on(tab, week, plan, inside)
        expect_all_clear(tab, Lettering.papers)
        without = untagged(scene, Lettering.papers, Lettering.strings)
        shown = scene.tags().filter(tag => not without.has(tag))
        for tag in without {
          expect shown.size >= room_for and tag.spot != :floor
          expect shown.all(it => it.spot == :floor or it.minutes >= tag.minutes)
        }
      }
    }

    tab.close()
  }
}

test "at rest, crowded tags stay clear of each other in the breeze, and don't hop"
    with test_tabs, Lettering = Reader {} {
  set_time_limit(3m)
  tab = open_with(errands())
  open_heading(tab, "Errands")
  wait(500ms)
  tab.set_reduced_motion(false)
  tab.set_frame_rate(10)
  for _ in 0..70 {
    before = copy Lettering.papers
    wait(100ms)
    after = copy Lettering.papers
    expect_all_clear(tab, after)
    expect after.map(it => it.lines) == before.map(it => it.lines)
    expect every i, it in after { it.low.distance_to(before[i].low) < 5.0 }
  }
}

fn paper_of(papers: [Paper], line: Str) -> Paper {
  papers.first_where(it => it.lines[0] == line) else panic("no paper says {line}")
}

fn Paper.middle(self) -> Point { @low.toward(@high, 0.5) }

// Its middle, and just inside each corner.
fn Paper.probes(self) -> List<Point> {
  arm = (@high - @low) / 2.0 - Point { x: 1.5, y: 1.5 }
  mirrored = Point { x: arm.x, y: -arm.y }
  [Point {}, arm, -arm, mirrored, -mirrored].map(it => @middle() + it)
}

test "pointing at or clicking any part of a hanging tag acts on its own blanket"
    with test_tabs, Lettering = Reader {} {
  set_time_limit(2m)
  tab = open_with_partner()
  for pixel in paper_of(Lettering.papers, "Partner").probes() {
    point_at(tab, pixel)
    wait(500ms)
    expect lit_up(Lettering.lines) == "Partner"
    tab.pointer_down()
    tab.pointer_up()
    expect tab.name_of(css("#room")) == "Inside Partner: Talking 15m"
    tab.press("escape")
    wait(500ms)
  }
}

test "dragging a hanging tag moves its own blanket" with test_tabs, Lettering = Reader {} {
  tab = open_with_partner()
  drag(tab, paper_of(Lettering.papers, "Partner").middle(), pixel_at(tab, 20.0, 20.0))
  tab.pointer_up()
  partner = saved_week(tab).headings[6]
  expect partner.home.across < 20 and partner.home.down < 20
}

test "on a phone, a tap on a hanging tag or its badge stays inside, and shows its activity's time"
    with test_tabs, Lettering = Reader {} {
  set_time_limit(2m)
  tab = open_fort(screen: phone)
  tab.click("Ideal week")
  open_heading(tab, "Kids")
  wait(1s)
  for pixel in ["Finding shoes", "−45m"].flat_map(it => paper_of(Lettering.papers, it).probes()) {
    tab.scroll_by(css("#room"), 0.0, -2000.0)
    wait(500ms)
    expect not is_in_sight(tab, "Time for Finding shoes")
    tap_at(tab, pixel)
    wait(500ms)
    expect tab.is_visible("Crawl out") and is_in_sight(tab, "Time for Finding shoes")
  }
}

// On a phone, the list scrolls between the room and the bare floor's row.
fn is_in_sight(tab: BrowserTab, field: Str) -> Bool {
  (room, box) = (tab.bounding_box(css("#room")), tab.bounding_box(field))
  room.y + room.height <= box.y and box.y + box.height <= tab.bounding_box(css(".bare-floor")).y
}

test "in a crowd, each tag lights up its own patch" with test_tabs, Lettering = Reader {} {
  set_time_limit(2m)
  tab = open_with(errands())
  open_heading(tab, "Errands")
  tab.resize(390, 800)
  wait(1s)
  papers = copy Lettering.papers
  expect papers.size == 12
  for paper in papers {
    point_at(tab, paper.middle())
    wait(500ms)
    expect Lettering.papers.last() == paper
  }
}
