// All of the canvas's words go through this port, with their paper and strings, so that a test can
// read what's written where.
import browser
import ../point { Point }
import ./shapes { Pen, box, stroke }

pub port Lettering {
  // Wipes the canvas for a new frame.
  wipe(pen: Pen)
  tie(pen: Pen, from: Point, to: Point)
  lay_paper(pen: Pen, color: Str, corner: Point, size: Point, radius: F64)
  write(pen: Pen, text: Str, at: Point)
}

pub data Ink {}

pub Ink is Lettering {
  fn wipe(self, pen: Pen) { pen.reset() }

  // The smallest pieces are hardly wider than a string, so they have to show through it.
  fn tie(self, pen: Pen, from: Point, to: Point) {
    stroke(pen, "rgb(253 246 230 / 0.75)", 1.5, Path2D("M{from.x} {from.y} L{to.x} {to.y}"))
  }

  fn lay_paper(self, pen: Pen, color: Str, corner: Point, size: Point, radius: F64) {
    box(pen, color, corner.x, corner.y, size.x, size.y, radius)
  }

  fn write(self, pen: Pen, text: Str, at: Point) { pen.fill_text(text, at.x, at.y) }
}
