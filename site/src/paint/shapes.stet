// Small helpers for drawing on a canvas.
import browser
import math { tau }
import ../breeze { Breeze }
import ../point { Point }
import ../polygon { Polygon }

pub type Pen = CanvasRenderingContext2D

pub fn box(pen: Pen, color: Str, x: F64, y: F64, width: F64, height: F64, radius: F64 = 0.0) {
  pen.fill_style = color
  pen.begin_path()
  pen.round_rect(x, y, width, height, radius)
  pen.fill()
}

pub fn oval(pen: Pen, color: Str, x: F64, y: F64, across: F64, down: F64, tilt: F64 = 0.0) {
  pen.fill_style = color
  pen.begin_path()
  pen.ellipse(x, y, across, down, tilt, 0, tau)
  pen.fill()
}

// A pool of light, whose `rgb` is written as in "255 200 120".
pub fn glow(pen: Pen, rgb: Str, strength: F64, at: Point, radius: F64) {
  light = pen.create_radial_gradient(at.x, at.y, 0, at.x, at.y, radius)
  light.add_color_stop(0, "rgb({rgb} / {strength})")
  light.add_color_stop(0.4, "rgb({rgb} / {strength * 0.35})")
  light.add_color_stop(1, "rgb({rgb} / 0)")
  pen.fill_style = light
  pen.fill_rect(at.x - radius, at.y - radius, radius * 2.0, radius * 2.0)
}

pub fn fill(pen: Pen, color: Str, path: Path2D) {
  pen.fill_style = color
  pen.fill(path)
}

pub fn stroke(pen: Pen, color: Str, width: F64, path: Path2D) {
  pen.stroke_style = color
  pen.line_width = width
  pen.stroke(path)
}

// The edge of a blanket or a patch, as the breeze has bent it. It's in curves that keep the piece's
// area, so the cloth itself is cut to this.
pub fn exact_edge(outline: Polygon, breeze: Breeze) -> Path2D {
  path = Path2D()
  curves = breeze.billow(outline)
  start = curves.last()?.end else return path
  path.move_to(start.x, start.y)
  for curve in curves {
    path.quadratic_curve_to(curve.control.x, curve.control.y, curve.end.x, curve.end.y)
  }

  path.close_path()
  path
}

// The same in straight lines, for trimmings such as stitches. It's quicker, and can be a unit off.
pub fn rough_edge(outline: Polygon, breeze: Breeze) -> Path2D {
  path = Path2D()
  for point in outline.traced(12.0) {
    bent = breeze.bend(point)
    path.line_to(bent.x, bent.y)
  }

  path.close_path()
  path
}
