// Paints one frame.
import browser
import ../huddle { outline_of }
import ../scene { Scene }
import ./pen { Pen, billowing, fill }
import ./room { paint_room }

pub fn paint(pen: Pen, scene: Scene, pixel_ratio: F64) {
  lens = scene.lens
  pen.reset()
  pen.scale(pixel_ratio, pixel_ratio)
  pen.translate(lens.origin.x, lens.origin.y)
  pen.scale(lens.scale, lens.scale)
  paint_room(pen)
  for blanket in scene.layout.blankets {
    heading = scene.week.heading(blanket.piece.id) else continue
    color = "hsl({heading.fabric.hue} {heading.fabric.saturation}% {heading.fabric.lightness}%)"
    fill(pen, color, billowing(outline_of(blanket.piece).traced(10.0), scene.breeze))
  }
}
