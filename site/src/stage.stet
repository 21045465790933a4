// The canvas, and the loop that moves and paints the fort.
import browser
import ./breeze { Breeze }
import ./camera { Camera }
import ./fort { Fort }
import ./measure
import ./paint/picture
import ./paint/prints { Prints }
import ./planner
import ./point { Point }
import ./scene { Scene, Spot }

const gentle_breeze = 0.26
const gust = 0.45

var fort = Fort()
var breeze = Breeze {}
var camera = Camera.whole_room()
var dusk = 0.0
var canvas_size = Point { x: 1.0, y: 1.0 }
var pointer: Point? = none

// This measures the layout that's painted, so it turns false the moment that the week changes.
pub live is_settled = measure.is_settled(@fort.layout, planner.week, planner.plan)

live scene = Scene {
  week: planner.week,
  plan: planner.plan,
  layout: @fort.layout,
  breeze: @breeze,
  lens: @camera.lens(@canvas_size),
  inside: planner.inside,
  dusk: @dusk,
}

live pointed_at: Spot? = if @pointer is some(pixel) { @scene.spot_at(pixel) } else { none }

fn animate(canvas: HTMLCanvasElement) {
  pen = canvas.get_context("2d") else return
  prints = Prints(pen)
  var painted: (Scene, F64)? = none
  var last_frame = await Window.next_frame()
  loop {
    now = await Window.next_frame()
    if Window.matches_media("(prefers-reduced-motion: reduce)") {
      skip_ahead()
    } else {
      // A hidden tab gets no frames, so a long gap counts as a short one.
      advance(min(now - last_frame, 250.0) / 1000.0)
    }

    last_frame = now
    fit_to_element(canvas)

    // With reduced motion, most frames are the same as the last.
    frame = (Scene { ..@scene, pointed_at: @pointed_at }, window.device_pixel_ratio)
    if frame != painted { picture.paint(pen, prints, frame.0, frame.1) }
    painted = frame
  }
}

fn advance(seconds: F64) {
  if needs_to_move() { @fort.advance(planner.week, planner.plan, seconds) }
  wanted = if @is_settled { gentle_breeze } else { gust }
  @breeze.strength += (wanted - @breeze.strength) * min(seconds * 2.0, 1.0)
  @breeze.time += seconds * @breeze.strength / gentle_breeze
  move_camera(1.0 - (-5.0 * seconds).exp())
}

fn skip_ahead() {
  if needs_to_move() { @fort.come_to_rest(planner.week, planner.plan) }
  @breeze = Breeze { strength: gentle_breeze }
  move_camera(1.0)
}

fn needs_to_move() -> Bool { not @fort.is_at_rest(planner.week, planner.plan) }

fn move_camera(fraction: F64) {
  shelter = @scene.shelter()
  @camera = @camera.toward(shelter.map(Camera.around) else Camera.whole_room(), fraction)
  @dusk += ((if shelter is none { 0.0 } else { 1.0 }) - @dusk) * fraction
}

// Gives the canvas a pixel for each of the screen's.
fn fit_to_element(canvas: HTMLCanvasElement) {
  @canvas_size = Point { x: F64(max(canvas.client_width, 1)), y: F64(max(canvas.client_height, 1)) }
  pixels = @canvas_size * window.device_pixel_ratio
  (width, height) = (pixels.x.round().to_int_clamped(), pixels.y.round().to_int_clamped())
  if canvas.width != width { canvas.width = width }
  if canvas.height != height { canvas.height = height }
}

fn click(pixel: Point) {
  match @scene.spot_at(pixel) {
    some(:blanket(id)) => planner.crawl_into(id)
    some(:patch(id)) => Window.focus("time-{id}")
    some(:floor) | none => planner.crawl_out()
  }
}

fn pixel_of(event: PointerEvent) -> Point { Point { x: event.x, y: event.y } }

pub view Stage() {
  <canvas
    id="room"
    role="img"
    aria-label={@scene.description()}
    class.pointing={@pointed_at is some(:blanket(_) | :patch(_))}
    on.mount={await animate(element)}
    on.pointermove={@pointer = pixel_of(event)}
    on.pointerleave={@pointer = none}
    on.click={click(pixel_of(event))}
  ></canvas>
}
