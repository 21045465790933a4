// Paints the name tags. They're measured in pixels, so they stay readable at any zoom.
import browser
import ../board { Board }
import ../camera { Lens }
import ../minutes { signed, written }
import ../point { Point }
import ../scene { Scene, Spot, Tag }
import ../tagging { Cut, Placement, place }
import ./lettering { Lettering }
import ./shapes { Pen, box }

const serif = `"Iowan Old Style", Palatino, Georgia, "Liberation Serif", serif`
const sans = `system-ui, "Liberation Sans", sans-serif`

const shadow = Point { x: 1.0, y: 2.5 }

// A badge overlaps the bottom of its tag by this much.
const badge_overlap = 2.0

// Where the tags go, which is worked out again only when something that it depends on has changed.
pub type TagPlaces {
  tags: List<Tag> = [],
  view: (Lens, Board)? = none,
  placements: List<Placement> = [],
}

pub fn TagPlaces.new() -> TagPlaces { TagPlaces {} }

// `lens` is the one that the camera is heading for, so that the tags don't shuffle while it zooms.
pub fn TagPlaces.find(
  edit self,
  pen: Pen,
  scene: Scene,
  lens: Lens,
  board: Board,
) -> List<Placement> {
  tags = scene.tags()
  if @tags != tags or @view != (lens, board) {
    @placements = place(tags, lens, board, (tag, type_size) => cut_of(pen, tag, type_size))
    (@tags, @view) = (tags, (lens, board))
  }

  // One that had no room is placed as if it were alone, while it's lit up.
  if @placements.any(it => it.tag.spot == scene.pointed_at) { return @placements }
  lit = @tags.filter(tag => tag.spot == scene.pointed_at)
  @placements + place(lit, lens, board, (tag, type_size) => cut_of(pen, tag, type_size))
}

// Strings go under the tags. The one that's lit up goes on top with its string, and the bare
// floor's is next.
pub fn paint_tags(pen: Pen, scene: Scene, placements: [Placement]) {
  pen.text_align = :center
  pen.text_baseline = :middle
  for is_lit in [false, true] {
    layer =
      placements.filter(it => (it.tag.spot == scene.pointed_at) == is_lit).sorted_by(painting_order)
    for it in layer {
      if not it.is_tied { continue }
      knot = scene.lens.to_screen(scene.breeze.bend(it.center))
      Lettering.tie(pen, knot, it.middle(scene.lens, scene.breeze))
    }

    for it in layer {
      paint_tag(pen, it.tag, it.middle(scene.lens, scene.breeze), it.cut)
    }
  }
}

// A tag with a larger number is painted later, and so lies on top.
fn painting_order(placement: Placement) -> Int {
  match placement.tag.spot {
    :blanket(id) | :patch(id) => id
    :floor => Int.max_value()
  }
}

// Whose tag or badge `paint_tags` leaves on top at a pixel.
pub fn tagged_at(scene: Scene, placements: [Placement], pixel: Point) -> Spot? {
  under = placements.filter(it => covers(it.cut, pixel - it.middle(scene.lens, scene.breeze)))
  under.max_by(it => (it.tag.spot == scene.pointed_at, painting_order(it)))?.tag.spot
}

// `offset` is from the middle of the paper.
fn covers(cut: Cut, offset: Point) -> Bool {
  badge_top = cut.paper.y / 2.0 - badge_overlap
  (offset.x.abs() <= cut.paper.x / 2.0 and offset.y.abs() <= cut.paper.y / 2.0)
    or (offset.x.abs() <= cut.badge.x / 2.0 and badge_top <= offset.y <= badge_top + cut.badge.y)
}

fn cut_of(pen: Pen, tag: Tag, type_size: F64) -> Cut {
  pen.font = name_font(type_size)
  name_width = pen.measure_text(shortened(tag.name)).width
  pen.font = hours_font(type_size)
  hours_width = pen.measure_text(written(tag.minutes)).width
  paper = Point { x: max(name_width, hours_width) + type_size * 1.2, y: type_size * 2.7 }
  badge = if tag.gain == 0 { Point {} } else { badge_size(pen, tag.gain, type_size) }
  Cut {
    type_size,
    paper,
    badge,
    width: max(paper.x + 2.0 * shadow.x, badge.x),
    below: paper.y / 2.0 + max(shadow.y, badge.y - badge_overlap),
  }
}

fn badge_size(pen: Pen, gain: Int, type_size: F64) -> Point {
  pen.font = gain_font(type_size)
  Point { x: pen.measure_text(signed(gain)).width + type_size * 0.8, y: max(type_size, 13.0) }
}

fn paint_tag(pen: Pen, tag: Tag, at: Point, cut: Cut) {
  (size, type_size) = (cut.paper, cut.type_size)
  corner = at - size / 2.0
  box(pen, "rgb(28 12 40 / 0.28)", corner.x + shadow.x, corner.y + shadow.y, size.x, size.y, 6.0)
  paper = if tag.spot == :floor { "#f0dbb8" } else { "#fdf6e6" }
  Lettering.lay_paper(pen, paper, corner, size, 6.0)
  pen.fill_style = "#35253a"
  pen.font = name_font(type_size)
  Lettering.write(pen, shortened(tag.name), at - Point { y: type_size * 0.45 })
  pen.fill_style = "#5f4c58"
  pen.font = hours_font(type_size)
  Lettering.write(pen, written(tag.minutes), at + Point { y: type_size * 0.64 })
  if tag.gain != 0 {
    paint_gain(pen, tag.gain, Point { x: at.x, y: corner.y + size.y }, type_size)
  }
}

// A small label that hangs from the bottom of a tag.
fn paint_gain(pen: Pen, gain: Int, at: Point, type_size: F64) {
  size = badge_size(pen, gain, type_size)
  (paper, ink) = if gain > 0 { ("#ffd25e", "#35253a") } else { ("#3b3558", "#f3eeff") }
  corner = at - Point { x: size.x / 2.0, y: badge_overlap }
  Lettering.lay_paper(pen, paper, corner, size, size.y / 2.0)
  pen.fill_style = ink
  pen.font = gain_font(type_size)
  Lettering.write(pen, signed(gain), at + Point { y: size.y / 2.0 - 1.5 })
}

fn gain_font(type_size: F64) -> Text { "600 {hours_font(type_size * 0.92)}" }
fn name_font(type_size: F64) -> Text { "600 {type_size}px {serif}" }
fn hours_font(type_size: F64) -> Text { "{max(type_size * 0.72, 9.5)}px {sans}" }

fn shortened(name: Str) -> Text {
  if name.char_count() <= 24 { return name }
  var start = ""
  for letter in name.chars {
    if start.char_count() < 22 { start.push_char(letter) }
  }

  "{start.trim()}…"
}
