// The living room: its floorboards, and the back wall with the furniture along it.
import browser
import ../camera { wall_height }
import ../layout { room_depth, room_width }
import ../point { Point }
import ./shapes { Pen, box, fill, glow, oval, stroke }

const width = F64(room_width)
const depth = F64(room_depth)
const wood = "#5b3a2c"

pub fn paint_room(pen: Pen) {
  box(pen, "#3d2a2b", -12.0, -wall_height - 12.0, width + 24.0, depth + wall_height + 24.0, 14.0)
  paint_floor(pen)
  pen.save()
  pen.begin_path()
  pen.rect(0, -wall_height, width, wall_height)
  pen.clip()
  paint_wall(pen)
  paint_bookcase(pen, 46.0)
  paint_window(pen, 930.0)
  paint_pictures(pen, 500.0)
  paint_sofa(pen, 400.0)
  paint_lamp(pen, 320.0)
  paint_plant(pen, 1195.0)
  pen.restore()
}

fn paint_floor(pen: Pen) {
  (board_length, board_width) = (252.0, 32.0)
  box(pen, "#a87e54", 0.0, 0.0, width, depth)
  for row in 0..25 {
    for column in 0..6 {
      start = F64(column) * board_length - F64(row * 97 % 252)
      (left, right) = (max(start, 0.0), min(start + board_length - 1.5, width))
      if right <= left { continue }
      pen.fill_style = "hsl(33 48% {66 + (row * 7 + column * 11) % 6}%)"
      pen.fill_rect(left, F64(row) * board_width, right - left, board_width - 1.5)
    }
  }
}

fn paint_wall(pen: Pen) {
  box(pen, "#39405f", 0.0, -wall_height, width, wall_height)
  for stripe in 0..30 {
    box(pen, "#3f4768", F64(stripe) * 42.0, -wall_height, 21.0, wall_height)
  }

  box(pen, "#8b87a0", 0.0, -14.0, width, 14.0)
}

fn paint_bookcase(pen: Pen, left: F64) {
  spines = ["#c8604c", "#e0b04e", "#4c8f92", "#e9dcc3", "#8c6aa8", "#6f9159", "#d98c9c"]
  box(pen, wood, left, -156.0, 196.0, 156.0, 4.0)
  for shelf in 0..3 {
    bottom = -106.0 + F64(shelf) * 49.0
    box(pen, "#33211c", left + 8.0, bottom - 42.0, 180.0, 42.0)
    var x = left + 11.0
    for book in 0..12 - shelf % 2 * 4 {
      n = book * 5 + shelf * 3
      (thickness, height) = (F64(9 + n % 4 * 2), F64(26 + n % 13))
      box(pen, spines[n % spines.size], x, bottom - height, thickness, height, 1.5)
      x += thickness + 1.5
    }
  }
}

fn paint_window(pen: Pen, left: F64) {
  box(pen, "#c9c2cf", left, -166.0, 170.0, 122.0, 4.0)
  box(pen, "#161b3d", left + 7.0, -159.0, 156.0, 108.0)
  oval(pen, "#f7ecc4", left + 124.0, -132.0, 16.0, 16.0)
  oval(pen, "#161b3d", left + 116.0, -137.0, 14.0, 14.0)
  for star in 0..11 {
    oval(
      pen,
      "#dfe3ff",
      left + F64(22 + star * 53 % 128),
      -F64(60 + star * star * 37 % 92),
      1.3,
      1.3,
    )
  }

  box(pen, "#c9c2cf", left + 82.0, -160.0, 6.0, 110.0)
  box(pen, "#c9c2cf", left, -106.0, 170.0, 5.0)
  for fold in [-26.0, -13.0, 0.0, 156.0, 169.0, 182.0] {
    box(pen, "#a5584f", left + fold, -172.0, 15.0, 146.0, 6.0)
    box(pen, "#8e4844", left + fold + 10.0, -172.0, 4.0, 144.0, 2.0)
  }

  box(pen, wood, left - 36.0, -176.0, 242.0, 6.0, 3.0)
}

// These are a child's drawings of a sun, a hill and a house.
fn paint_pictures(pen: Pen, left: F64) {
  for frame in 0..3 {
    box(pen, "#b98c55", left + F64(frame) * 84.0, -162.0, 60.0, 46.0, 2.0)
    box(pen, "#efe4cf", left + F64(frame) * 84.0 + 4.0, -158.0, 52.0, 38.0)
  }

  pen.save()
  pen.translate(left, -162)
  oval(pen, "#e7ad3c", 30.0, 23.0, 10.0, 10.0)
  fill(pen, "#6f9159", Path2D("M88 42 Q104 6 120 32 Q130 20 140 42 Z"))
  fill(pen, "#c8604c", Path2D("M186 40 V24 H181 L198 9 L215 24 H210 V40 H202 V29 H194 V40 Z"))
  pen.restore()
}

fn paint_sofa(pen: Pen, left: F64) {
  box(pen, "#3c6660", left + 20.0, -104.0, 390.0, 90.0, 22.0)
  for seat in 0..3 {
    x = left + 40.0 + F64(seat) * 117.0
    box(pen, "#4c7f76", x, -98.0, 114.0, 56.0, 14.0)
    box(pen, "#5b9388", x, -48.0, 114.0, 26.0, 10.0)
  }

  box(pen, wood, left + 22.0, -10.0, 14.0, 10.0)
  box(pen, wood, left + 394.0, -10.0, 14.0, 10.0)
  box(pen, "#3c6660", left + 20.0, -24.0, 390.0, 17.0, 4.0)
  box(pen, "#47776f", left, -70.0, 44.0, 63.0, 16.0)
  box(pen, "#47776f", left + 386.0, -70.0, 44.0, 63.0, 16.0)
  oval(pen, "#e0b04e", left + 76.0, -64.0, 27.0, 22.0, -0.4)
  oval(pen, "#d98c9c", left + 354.0, -63.0, 26.0, 21.0, 0.4)
}

fn paint_lamp(pen: Pen, x: F64) {
  glow(pen, "255 205 130", 0.6, Point { x, y: -125.0 }, 230.0)
  box(pen, "#2b2230", x - 2.5, -120.0, 5.0, 118.0)
  box(pen, "#2b2230", x - 22.0, -7.0, 44.0, 7.0, 3.0)
  fill(pen, "#ffe3a8", Path2D("M{x - 21.0} -158 h42 l15 46 h-72 Z"))
}

fn paint_plant(pen: Pen, x: F64) {
  for leaf in -2..=2 {
    tip = Point { x: x + F64(leaf) * 17.0, y: -112.0 + F64(leaf * leaf) * 10.0 }
    stroke(pen, "#4d7548", 2.5, Path2D("M{x} -36 Q{x} {tip.y + 24.0} {tip.x} {tip.y}"))
    oval(
      pen,
      if leaf % 2 == 0 { "#6a9a5b" } else { "#558450" },
      tip.x,
      tip.y,
      10.0,
      22.0,
      F64(leaf) * 0.45,
    )
  }

  fill(pen, "#b9694a", Path2D("M{x - 24.0} -40 h48 l-7 40 h-34 Z"))
}
