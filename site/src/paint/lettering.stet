// All of the canvas's words go through this port, so that a test can read what's written there.
import browser
import ../point { Point }
import ./shapes { Pen }

pub port Lettering {
  // Wipes the canvas for a new frame.
  wipe(pen: Pen)
  write(pen: Pen, text: Str, at: Point)
}

pub data Ink {}

pub Ink is Lettering {
  fn wipe(self, pen: Pen) { pen.reset() }
  fn write(self, pen: Pen, text: Str, at: Point) { pen.fill_text(text, at.x, at.y) }
}
