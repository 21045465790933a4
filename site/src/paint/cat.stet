// The cat, who sleeps on the bare floor when there's room.
import browser
import ../breeze { Breeze }
import ../point { Point }
import ../polygon { Polygon }
import ./shapes { Pen, fill, oval, stroke }

const fur = "#4a4450"

// She lies beside the floor's tag, and slips away as the blankets close in.
pub fn paint_cat(pen: Pen, floor: Polygon, breeze: Breeze, scale: F64) {
  beside_tag = Point { x: max(128.0, 40.0 / scale + 44.0), y: 34.0 }
  center = floor.center() else return
  bed = breeze.bend(center) + beside_tag
  pen.save()
  pen.global_alpha = ((floor.clearance(center + beside_tag) - 34.0) / 3.0).clamp(0.0, 1.0)
  pen.translate(bed.x, bed.y)
  paint_curled_up(pen, breeze.time)
  pen.restore()
}

fn paint_curled_up(pen: Pen, time: F64) {
  breath = (time * 1.6).sin() * 0.9
  oval(pen, "rgb(60 30 20 / 0.22)", 0.0, 16.0, 46.0, 9.0)
  oval(pen, fur, 6.0, -2.0 - breath, 34.0, 21.0 + breath)
  stroke(pen, "#3a3540", 9.0, Path2D("M36 4 Q38 21 14 20 T-6 {17.0 + (time * 0.7).sin() * 3.0}"))
  fill(pen, "#57505e", Path2D("M-41 -2 l0 -20 l14 10 Z M-24 -12 l13 -10 l2 20 Z"))
  oval(pen, "#57505e", -25.0, 2.0, 18.0, 15.0)
  stroke(pen, "#f3e7cf", 1.6, Path2D("M-36 1 q3 4 7 0 M-21 1 q3 4 7 0"))
  oval(pen, "#e79aa4", -25.0, 7.0, 2.2, 1.6)
}
