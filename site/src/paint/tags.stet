// Paints the name tags. They're measured in pixels, so they stay readable at any zoom.
import browser
import ../minutes { signed, written }
import ../point { Point }
import ../scene { Scene, Tag }
import ./lettering { Lettering }
import ./shapes { Pen, box }

const serif = `"Iowan Old Style", Palatino, Georgia, "Liberation Serif", serif`
const sans = `system-ui, "Liberation Sans", sans-serif`
const least_type_size = 10.0

pub fn paint_tags(pen: Pen, scene: Scene) {
  pen.text_align = :center
  pen.text_baseline = :middle

  // The one that's pointed at goes on top, and the bare floor's next.
  for tag in scene.tags().sorted_by(tag => (tag.spot == scene.pointed_at, tag.spot == :floor)) {
    center = tag.outline.center() else continue
    pixel = scene.lens.to_screen(scene.breeze.bend(center))
    if type_size_for(pen, scene, tag, center) is some(type_size) {
      paint_tag(pen, tag, on_canvas(pen, scene, tag, pixel, type_size), type_size)
    } else if tag.spot == scene.pointed_at or tag.spot == :floor {
      paint_on_a_string(pen, scene, tag, pixel)
    }
  }
}

// A tag that would hide its piece hangs off to one side. That's always done for the bare floor, and
// for anything else while it's pointed at.
fn paint_on_a_string(pen: Pen, scene: Scene, tag: Tag, pixel: Point) {
  type_size = least_type_size + 2.0
  at = on_canvas(pen, scene, tag, pixel + clearest_side(scene, tag), type_size)
  Lettering.tie(pen, pixel, at)
  paint_tag(pen, tag, at, type_size)
}

// The way from a piece that leads farthest from the other tags. It ignores the breeze, so that the
// answer doesn't flicker.
fn clearest_side(scene: Scene, tag: Tag) -> Point {
  start = scene.lens.to_screen(tag.outline.center() else Point {})
  others =
    scene.tags().filter_map(other => other.outline.center()).map(it => scene.lens.to_screen(it))
  lift = if start.y > scene.lens.size.y / 2.0 { -44.0 } else { 44.0 }
  sides = [0.0, -64.0, 64.0].map(x => Point { x, y: lift })
  sides.max_by(side => others.map(other => other.distance_to(start + side)).min() else 0.0)
    else sides[0]
}

// The largest size at which the tag fits its piece, if there is one.
fn type_size_for(pen: Pen, scene: Scene, tag: Tag, center: Point) -> F64? {
  var type_size = (scene.lens.size.x / 46.0).clamp(11.0, 20.0).round()
  while type_size >= least_type_size {
    // A large tag leaves room around it, and a small one may hang over the edge.
    half = size_of(pen, tag, type_size) * (type_size * 0.03 / scene.lens.scale)
    mirrored = Point { x: half.x, y: -half.y }
    if [half, -half, mirrored, -mirrored].all(arm => tag.outline.clearance(center + arm) > 0.0) {
      return type_size
    }

    type_size -= 1.0
  }

  none
}

fn size_of(pen: Pen, tag: Tag, type_size: F64) -> Point {
  pen.font = name_font(type_size)
  name_width = pen.measure_text(shortened(tag.name)).width
  pen.font = hours_font(type_size)
  hours_width = pen.measure_text(written(tag.minutes)).width
  Point { x: max(name_width, hours_width) + type_size * 1.2, y: type_size * 2.7 }
}

// The pixel for a tag's middle, moved if need be so that none of the tag is cut off.
fn on_canvas(pen: Pen, scene: Scene, tag: Tag, pixel: Point, type_size: F64) -> Point {
  room_for_gain = Point { y: if tag.gain == 0 { 0.0 } else { 2.0 * type_size } }
  size = size_of(pen, tag, type_size) + room_for_gain
  limit = scene.lens.size - size / 2.0
  Point { x: max(size.x / 2.0, min(pixel.x, limit.x)), y: max(size.y / 2.0, min(pixel.y, limit.y)) }
}

fn paint_tag(pen: Pen, tag: Tag, at: Point, type_size: F64) {
  size = size_of(pen, tag, type_size)
  corner = at - size / 2.0
  box(pen, "rgb(28 12 40 / 0.28)", corner.x + 1.0, corner.y + 2.5, size.x, size.y, 6.0)
  paper = if tag.spot == :floor { "#f0dbb8" } else { "#fdf6e6" }
  Lettering.lay_paper(pen, paper, corner, size, 6.0)
  pen.fill_style = "#35253a"
  pen.font = name_font(type_size)
  Lettering.write(pen, shortened(tag.name), at - Point { y: type_size * 0.45 })
  pen.fill_style = "#5f4c58"
  pen.font = hours_font(type_size)
  Lettering.write(pen, written(tag.minutes), at + Point { y: type_size * 0.64 })
  if tag.gain != 0 {
    paint_gain(pen, tag.gain, Point { x: at.x, y: corner.y + size.y }, type_size)
  }
}

// A small label that hangs from the bottom of a tag.
fn paint_gain(pen: Pen, gain: Int, at: Point, type_size: F64) {
  pen.font = "600 {hours_font(type_size * 0.92)}"
  width = pen.measure_text(signed(gain)).width + type_size * 0.8
  height = max(type_size, 13.0)
  (paper, ink) = if gain > 0 { ("#ffd25e", "#35253a") } else { ("#3b3558", "#f3eeff") }
  corner = at - Point { x: width / 2.0, y: 2.0 }
  Lettering.lay_paper(pen, paper, corner, Point { x: width, y: height }, height / 2.0)
  pen.fill_style = ink
  Lettering.write(pen, signed(gain), at + Point { y: height / 2.0 - 1.5 })
}

fn name_font(type_size: F64) -> Text { "600 {type_size}px {serif}" }
fn hours_font(type_size: F64) -> Text { "{max(type_size * 0.72, 9.5)}px {sans}" }

fn shortened(name: Str) -> Text {
  if name.char_count() <= 24 { return name }
  var start = ""
  for letter in name.chars {
    if start.char_count() < 22 { start.push_char(letter) }
  }

  "{start.trim()}…"
}
