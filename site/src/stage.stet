// The canvas, and the loop that moves and paints the fort.
import browser
import ./breeze { Breeze }
import ./camera { Camera }
import ./fort { Fort }
import ./measure
import ./paint/picture
import ./paint/prints { Prints }
import ./planner
import ./point { Point }
import ./scene { Scene }

const gentle_breeze = 0.3
const gust = 0.55

var fort = Fort()
var breeze = Breeze {}
var camera = Camera.whole_room()

// This measures the layout that's painted, so it turns false the moment that the week changes.
pub live is_settled = measure.is_settled(@fort.layout, planner.week, planner.plan)

fn animate(canvas: HTMLCanvasElement) {
  pen = canvas.get_context("2d") else return
  prints = Prints(pen)
  var last_frame = await Window.next_frame()
  loop {
    now = await Window.next_frame()

    // A hidden tab gets no frames, so a long gap counts as a short one.
    advance(min(now - last_frame, 250.0) / 1000.0)
    last_frame = now
    size = fit_to_element(canvas)
    if size.x > 0.0 and size.y > 0.0 {
      picture.paint(pen, prints, scene(size), window.device_pixel_ratio)
    }
  }
}

fn advance(seconds: F64) {
  if Window.matches_media("(prefers-reduced-motion: reduce)") {
    if needs_to_move() { @fort.come_to_rest(planner.week, planner.plan) }
    @breeze = Breeze {}
    return
  }

  if needs_to_move() { @fort.advance(planner.week, planner.plan, seconds) }
  wanted = if @is_settled { gentle_breeze } else { gust }
  @breeze.strength += (wanted - @breeze.strength) * min(seconds * 2.0, 1.0)
  @breeze.time += seconds * @breeze.strength / gentle_breeze
}

fn needs_to_move() -> Bool { not @fort.is_at_rest(planner.week, planner.plan) }

// Gives the canvas a pixel for each of the screen's, and returns its size in CSS pixels.
fn fit_to_element(canvas: HTMLCanvasElement) -> Point {
  size = Point { x: F64(canvas.client_width), y: F64(canvas.client_height) }
  pixels = size * window.device_pixel_ratio
  (width, height) = (pixels.x.round().to_int_clamped(), pixels.y.round().to_int_clamped())
  if canvas.width != width { canvas.width = width }
  if canvas.height != height { canvas.height = height }
  size
}

fn scene(size: Point) -> Scene {
  Scene {
    week: planner.week,
    plan: planner.plan,
    layout: @fort.layout,
    breeze: @breeze,
    lens: @camera.lens(size),
  }
}

pub view Stage() {
  <canvas
    id="room"
    role="img"
    aria-label="The living room"
    on.mount={await animate(element)}
  ></canvas>
}
