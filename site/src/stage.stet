// The canvas, and the loop that moves and paints the fort.
import browser
import page
import ./board { Board, Rect }
import ./breeze { Breeze, gentle_breeze, gust }
import ./camera { Camera }
import ./edits
import ./fort { Blueprint, Fort, home_at }
import ./gesture { Gesture }
import ./measure
import ./paint/picture
import ./paint/prints { Prints }
import ./paint/tags { TagPlaces, tagged_at }
import ./point { Point }
import ./saved
import ./scene { Scene, Spot }
import ./showing
import ./tagging { Placement }
import ./week { Week }

// When only the breeze is moving, 30 frames a second are plenty, and spare the battery.
const idle_frame_ms = 30.0

// The Crawl out button lies over this many pixels at the top of the canvas.
pub const button_headroom = 56.0

data Click { spot: Spot?, is_touch: Bool }

var fort = Fort()
var breeze = Breeze {}
var camera = Camera.whole_room()
var dusk = 0.0
var canvas_size = Point { x: 1.0, y: 1.0 }
var pointer: Point? = none
var singled_out: Spot? = none
var gesture: Gesture? = none

// The tags that were last painted, and the piece that was lit up then.
var placements: List<Placement> = []
var last_lit: Spot? = none

// A click is acted on at the browser's own click, which comes after the release. Any sooner, and a
// tap would land on whatever had scrolled under the finger.
var pending_click: Click? = none

live is_dragging = @gesture?.dragged() is not none and not showing.is_looking_back

// A past week's blankets aim to lie near their places in this one.
live blueprint = Blueprint {
  week: week_in_hand(),
  plan: showing.plan,
  pegging: if @is_dragging { :rough } else { :steered },
  near: if showing.is_looking_back { saved.week } else { none },
}

// This measures the layout that's painted, so it turns false the moment that the week changes.
pub live is_settled =
  @fort.has_arrived(showing.week) and measure.is_settled(@fort.layout, showing.week, showing.plan)

live scene = Scene {
  week: showing.week,
  plan: showing.plan,
  layout: @fort.layout,
  breeze: @breeze,
  lens: @camera.lens(@canvas_size),
  inside: showing.inside,
  dusk: @dusk,
}

live pointed_at: Spot? = if @gesture is some(held) {
  held.spot
} else if @pointer is some(pixel) {
  spot_at(pixel)
} else {
  @singled_out
}

// A tag may hang over another piece, and still stands for its own.
fn spot_at(pixel: Point) -> Spot? {
  tagged_at(Scene { ..@scene, pointed_at: @last_lit }, @placements, pixel)
    else @scene.spot_at(pixel)
}

// Lights up a piece while its row in the list is pointed at or has the focus. A pointer that's
// resting on the room gives way until it moves.
pub fn single_out(spot: Spot?) {
  @singled_out = spot
  if spot is not none { @pointer = none }
}

// The week as it would be if the blanket that's being dragged were dropped now.
fn week_in_hand() -> Week {
  var week = copy showing.week
  (id, place) = dropping_place() else return week

  // This fails only if another tab has just removed the blanket.
  week.set_home(id, home_at(place)) catch _ { return showing.week }
  week
}

fn dropping_place() -> (Int, Point)? {
  if not @is_dragging { return none }
  held = try @gesture
  (try held.dragged(), @scene.lens.to_room(held.pixel))
}

fn animate(canvas: HTMLCanvasElement) {
  pen = canvas.get_context("2d") else return
  prints = Prints(pen)
  var tag_places = TagPlaces()
  var painted: (Scene, Board, F64)? = none
  var last_frame = await Window.next_frame()
  loop {
    now = await Window.next_frame()
    if now - last_frame < idle_frame_ms and is_idle() { continue }
    if is_motion_reduced() {
      skip_ahead()
    } else {
      // A hidden tab gets no frames, so a long gap counts as a short one.
      advance(min(now - last_frame, 250.0) / 1000.0)
    }

    last_frame = now
    fit_to_element(canvas)

    // With reduced motion, most frames are the same as the last.
    frame = (Scene { ..@scene, pointed_at: @pointed_at }, empty_board(), window.device_pixel_ratio)
    if frame != painted {
      @placements = tag_places.find(pen, frame.0, camera_goal().lens(@canvas_size), frame.1)
      @last_lit = frame.0.pointed_at
      picture.paint(pen, prints, frame.0, @placements, frame.2)
    }

    painted = frame
  }
}

fn is_motion_reduced() -> Bool { Window.matches_media("(prefers-reduced-motion: reduce)") }

fn advance(seconds: F64) {
  if not @fort.is_at_rest(@blueprint) { @fort.advance(@blueprint, seconds) }
  wanted = if @is_settled { gentle_breeze } else { gust }
  @breeze.strength += (wanted - @breeze.strength) * min(seconds * 2.0, 1.0)
  @breeze.time += seconds * @breeze.strength / gentle_breeze
  move_camera(1.0 - (-5.0 * seconds).exp())
}

fn skip_ahead() {
  if @is_dragging {
    @fort.leap(@blueprint)
  } else if not @fort.is_at_rest(@blueprint) {
    @fort.come_to_rest(@blueprint)
  }

  @breeze = Breeze { strength: gentle_breeze }
  move_camera(1.0)
}

fn is_idle() -> Bool {
  @gesture is none and @fort.is_at_rest(@blueprint) and @camera.is_near(camera_goal())
}

fn camera_goal() -> Camera {
  outline = @scene.shelter() else return Camera.whole_room()
  Camera.around(outline).with_headroom(button_headroom, @canvas_size)
}

fn move_camera(fraction: F64) {
  @camera = @camera.toward(camera_goal(), fraction)
  @dusk += ((if @scene.shelter() is none { 0.0 } else { 1.0 }) - @dusk) * fraction
}

// Gives the canvas a pixel for each of the screen's.
fn fit_to_element(canvas: HTMLCanvasElement) {
  @canvas_size = Point { x: F64(max(canvas.client_width, 1)), y: F64(max(canvas.client_height, 1)) }
  pixels = @canvas_size * window.device_pixel_ratio
  (width, height) = (pixels.x.round().to_int_clamped(), pixels.y.round().to_int_clamped())
  if canvas.width != width { canvas.width = width }
  if canvas.height != height { canvas.height = height }
}

fn empty_board() -> Board {
  Board(@canvas_size.x.to_int_clamped(), @canvas_size.y.to_int_clamped(), crawl_out_button())
}

// Its size depends on the device and the font.
fn crawl_out_button() -> Rect? {
  (button, canvas) = (try page.rect(".crawl-out"), try page.rect("#room"))
  (left, top) = (button.x - canvas.x, button.y - canvas.y)
  Rect {
    left: left.floor().to_int_clamped(),
    top: top.floor().to_int_clamped(),
    right: (left + button.width).ceil().to_int_clamped(),
    bottom: (top + button.height).ceil().to_int_clamped(),
  }
}

fn press(event: PointerEvent) {
  // A second finger doesn't take over from the first.
  if event.button != 0 or (@gesture is some(held) and held.pointer_id != event.id) { return }
  @pointer = pixel_of(event)
  @pending_click = none
  @gesture = Gesture(event.id, pixel_of(event), spot_at(pixel_of(event)))
}

fn follow(event: PointerEvent) {
  @pointer = pixel_of(event)
  if edit @gesture is some(held) and held.pointer_id == event.id { held.move_to(pixel_of(event)) }
}

fn release(event: PointerEvent) {
  held = copy @gesture else return
  if held.pointer_id != event.id { return }
  if dropping_place() is some((id, place)) {
    // A breeze that's blowing sways the floor to and fro, but a frozen one holds it to one side.
    edits.drop_blanket(id, if is_motion_reduced() { @breeze.unbend(place) } else { place })
  }

  if held.is_click() {
    @pending_click = Click { spot: held.spot, is_touch: event.touch }
  }

  let_go()
}

// Ends a gesture with no effect, so a dragged blanket slides back.
pub fn let_go() { @gesture = none }

fn click() {
  Click { spot, is_touch } = @pending_click.take() else return
  match spot {
    some(:blanket(id)) => {
      showing.crawl_into(id)
      Window.scroll_into_view("heading-{id}")
      @pointer = none
    }
    // A phone's keyboard would cover the room, so a tap only brings the field into view.
    some(:patch(id)) if is_touch => Window.scroll_into_view("time-{id}")
    some(:patch(id)) => Window.focus("time-{id}")
    some(:floor) | none => showing.crawl_out()
  }
}

fn pixel_of(event: PointerEvent) -> Point { Point { x: event.x, y: event.y } }

// The list of hours is the way in for a keyboard or a screen reader.
pub view Stage() {
  <div
    class="surface"
    role="presentation"
    class.pointing={@pointed_at is some(:blanket(_) | :patch(_))}
    class.dragging={@is_dragging}
    on.pointerdown={press(event)}
    on.pointermove={follow(event)}
    on.pointerup={release(event)}
    on.pointercancel={let_go()}
    on.pointerleave={if not event.touch { @pointer = none }}
    on.click={click()}
  >
    <canvas
      id="room"
      role="img"
      aria-label={@scene.description()}
      on.mount={await animate(element)}
    ></canvas>
  </div>
}
