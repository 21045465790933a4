// Paints a blanket and its patches. All of it is clipped to the blanket's own outline.
import browser
import ../breeze { Breeze }
import ../fabric { Fabric }
import ../huddle { outline_of }
import ../layout { Blanket, Piece }
import ../point { Point }
import ../polygon { Polygon }
import ./shapes { Pen, exact_edge, fill, rough_edge, stroke }
import ./prints { Prints }

const thread = "rgb(255 246 222 / 0.8)"

// Neighbors in this list differ enough to tell two patches apart.
const shades = [(0, 0), (10, 4), (-6, -4), (6, -6), (2, 6)]

// A patch's id picks its print. This turns the eight prints round so that the sample's Nights,
// whose id is 2, gets the first, which is stars.
const print_offset = 6

// The size of the print and the stitches, which are finer on a small blanket.
pub fn grain_of(outline: Polygon) -> F64 {
  (outline.area().abs().sqrt() / 380.0).sqrt().clamp(0.1, 1.1)
}

// The shadow that the blankets cast on the floor.
pub fn paint_shadow(pen: Pen, outlines: [Polygon], breeze: Breeze) {
  edges = Path2D()
  for outline in outlines { edges.add_path(rough_edge(outline, breeze)) }
  shade(pen, edges, 30.0, 4)
}

pub fn paint_blanket(pen: Pen, prints: Prints, blanket: Blanket, fabric: Fabric, breeze: Breeze) {
  outline = outline_of(blanket.piece)
  grain = grain_of(outline)
  edge = exact_edge(outline, breeze)
  hem = rough_edge(outline, breeze)

  pen.save()
  pen.clip(edge)
  fill(pen, fabric.color(), edge)
  paint_patches(pen, prints, blanket.patches, fabric, breeze, grain)
  paint_folds(pen, outline, blanket.piece.id, breeze)
  shade(pen, hem, 64.0 * grain, 6)

  // A small patch may lie wholly under the hem, so it has to show through.
  pen.global_alpha = 0.55
  stroke(pen, fabric.color(lighter: -18), 7.0 * grain, hem)
  pen.global_alpha = 1.0
  stitch(pen, rough_edge(outline.inset(8.0 * grain), breeze), grain)
  pen.restore()
}

fn paint_patches(
  pen: Pen,
  prints: Prints,
  patches: [Piece],
  fabric: Fabric,
  breeze: Breeze,
  grain: F64,
) {
  (seams, stitches) = (Path2D(), Path2D())
  for patch in patches {
    outline = outline_of(patch)
    center = breeze.bend(outline.center() else continue)
    path = exact_edge(outline, breeze)
    (lighter, turn) = shades[patch.id % shades.size]
    fill(pen, fabric.color(lighter: lighter, turn: turn), path)
    prints.lay(pen, path, patch.id + print_offset, center.x, center.y, grain)
    seams.add_path(path)
    stitches.add_path(rough_edge(outline.inset(5.0 * grain), breeze))
  }

  shade(pen, seams, 16.0 * grain, 2)
  stroke(pen, fabric.color(lighter: -20), 1.8 * grain, seams)
  stitch(pen, stitches, grain * 0.55)
}

// Darkens toward the edge, so that the cloth looks stuffed. A blur would be far slower.
fn shade(pen: Pen, path: Path2D, width: F64, layers: Int) {
  for layer in 1..=layers {
    reach = F64(layer) / F64(layers)
    stroke(pen, "rgb(28 12 40 / 0.055)", width * reach * reach, path)
  }
}

fn stitch(pen: Pen, path: Path2D, grain: F64) {
  pen.set_line_dash([8.0 * grain, 7.0 * grain])
  stroke(pen, thread, 2.0 * grain, path)
  pen.set_line_dash(List<F64>())
}

// Bands of light and shadow roll across the cloth as the draft lifts it.
fn paint_folds(pen: Pen, outline: Polygon, id: Int, breeze: Breeze) {
  (low, high) = outline.bounds()
  middle = low.toward(high, 0.5)
  reach = Point.at_angle(0.5 + F64(id % 5) * 0.35) * low.distance_to(middle)
  (from, to) = (middle - reach, middle + reach)
  folds = pen.create_linear_gradient(from.x, from.y, to.x, to.y)
  for stop in 0..=40 {
    along = F64(stop) / 40.0
    lift = (along * 17.0 - breeze.time * 1.1 + F64(id)).sin()
      + (along * 29.0 + breeze.time * 0.6).sin() * 0.5
    color = if lift > 0.0 { "255 240 210" } else { "28 12 40" }
    folds.add_color_stop(along, "rgb({color} / {(lift.abs() * 0.085).to_fixed(3)})")
  }

  pen.fill_style = folds
  pen.fill_rect(low.x - 80.0, low.y - 80.0, high.x - low.x + 160.0, high.y - low.y + 160.0)
}
