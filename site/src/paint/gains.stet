// Shows how much floor a blanket or a patch swallows in the ideal week.
import browser
import ../polygon { Polygon }
import ../scene { Scene }
import ./shapes { Pen, rough_edge, stroke }

const gold = "rgb(255 223 126 / 0.8)"

// Each one that grows has an outline of its size this week, and gold stripes beyond that.
pub fn paint_gains(pen: Pen, scene: Scene) {
  pixel = 1.0 / scene.lens.scale
  for tag in scene.tags() {
    before = rough_edge(tag.former_outline() else continue, scene.breeze)
    band = rough_edge(tag.outline, scene.breeze)
    band.add_path(before)
    pen.save()
    pen.clip(band, :evenodd)
    stroke(pen, gold, 1.3 * pixel, stripes_over(tag.outline, 8.0 * pixel))
    pen.restore()
    stroke(pen, gold, 1.6 * pixel, before)
  }
}

// Diagonal lines, which reach past the outline to allow for the breeze.
fn stripes_over(outline: Polygon, gap: F64) -> Path2D {
  (low, high) = outline.bounds()
  (top, bottom) = (low.y - 60.0, high.y + 60.0)
  first = ((low.x - 60.0 + top) / gap).to_int_clamped()
  last = ((high.x + 60.0 + bottom) / gap).to_int_clamped()
  path = Path2D()
  for stripe in first..=last {
    path.move_to(F64(stripe) * gap - top, top)
    path.line_to(F64(stripe) * gap - bottom, bottom)
  }

  path
}
