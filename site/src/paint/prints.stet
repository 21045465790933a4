// The prints on the patches. They're translucent, so each suits any color.
import browser
import ./shapes { Pen, fill, stroke }

type Print = stars | gingham | dots | stripes | plaid | zigzag | blossoms | crosses

pub type Prints { patterns: List<CanvasPattern> }

// A print repeats every 32 units, and its tile has this many pixels to the unit.
const sharpness = 4.0
const light = "rgb(255 250 235 / 0.24)"
const faint = "rgb(255 250 235 / 0.13)"
const dark = "rgb(30 10 40 / 0.12)"

pub fn Prints.new(pen: Pen) -> Prints {
  Prints { patterns: Print.all.filter_map(print => pen.create_pattern(tile(print), "repeat")) }
}

// Any number picks a print. It's pinned to (x, y), so that it travels with its patch.
pub fn Prints.lay(self, pen: Pen, path: Path2D, number: Int, x: F64, y: F64, grain: F64) {
  pattern = @patterns[number % @patterns.size]
  tilt = F64(number * 37 % 9 - 4) * 0.12
  (cos, sin) = (tilt.cos() * grain / sharpness, tilt.sin() * grain / sharpness)
  pattern.set_transform(a: cos, b: sin, c: -sin, d: cos, e: x, f: y)
  pen.fill_style = pattern
  pen.fill(path)
}

fn tile(print: Print) -> HTMLCanvasElement {
  canvas = document.create_element("canvas")
  canvas.width = 32.0 * sharpness
  canvas.height = 32.0 * sharpness
  pen = canvas.get_context("2d") else return canvas
  pen.scale(sharpness, sharpness)
  match print {
    :stars => {
      fill(pen, light, Path2D("M10 3l2 4.5 5 .5-3.7 3.3 1 4.9-4.3-2.5-4.3 2.5 1-4.9L3 8l5-.5Z"))
      fill(pen, light, Path2D("M25 21l1 3 3 1-3 1-1 3-1-3-3-1 3-1Z"))
    }
    :gingham => {
      fill(pen, faint, Path2D("M0 0h16v32H0Z"))
      fill(pen, faint, Path2D("M0 0h32v16H0Z"))
    }
    :dots => fill(pen, light, Path2D("M8 4a4 4 0 1 0 .01 0M24 20a4 4 0 1 0 .01 0"))
    :stripes => {
      stroke(pen, faint, 9.0, Path2D("M8 0v32"))
      stroke(pen, light, 1.5, Path2D("M24 0v32"))
    }
    :plaid => {
      stroke(pen, dark, 11.0, Path2D("M8 0v32"))
      stroke(pen, dark, 11.0, Path2D("M0 8h32"))
      stroke(pen, light, 1.2, Path2D("M24 0v32M0 24h32"))
    }
    :zigzag => stroke(
      pen,
      faint,
      4.5,
      Path2D("M-8 12l8-8 8 8 8-8 8 8 8-8 8 8M-8 28l8-8 8 8 8-8 8 8 8-8 8 8"),
    )
    :blossoms => {
      fill(
        pen,
        light,
        Path2D(
          "M12 4a3 3 0 1 0 .01 0M12 14a3 3 0 1 0 .01 0M7 9a3 3 0 1 0 .01 0M17 9a3 3 0 1 0 .01 0"
        ),
      )
      fill(pen, dark, Path2D("M27 25a2 2 0 1 0 .01 0"))
    }
    :crosses => stroke(pen, light, 1.6, Path2D("M5 5l6 6m0-6l-6 6M21 21l6 6m0-6l-6 6"))
  }

  canvas
}
