// The light inside a blanket: the room goes dark around it, and fairy lights run along its hem.
import browser
import ../polygon { Polygon }
import ../scene { Scene }
import ./quilt { grain_of }
import ./shapes { Pen, glow, oval, rough_edge, stroke }

const bulb_colors = ["255 214 130", "255 238 190", "255 170 140"]
const bulb_count = 34

pub fn paint_dusk(pen: Pen, scene: Scene) {
  if scene.dusk < 0.01 { return }

  dark = Path2D("M-9000 -9000 h18000 v18000 h-18000 Z")
  if scene.shelter() is some(outline) { dark.add_path(rough_edge(outline, scene.breeze)) }
  pen.fill_style = "rgb(22 19 40 / {scene.dusk * 0.8})"
  pen.fill(dark, :evenodd)
  if scene.shelter() is some(outline) { paint_fairy_lights(pen, scene, outline) }
}

fn paint_fairy_lights(pen: Pen, scene: Scene, outline: Polygon) {
  grain = grain_of(outline)
  pen.save()
  pen.global_alpha = scene.dusk
  stroke(pen, "#20182a", 1.6 * grain, rough_edge(outline, scene.breeze))
  for i, place in outline.spaced(bulb_count) {
    bulb = scene.breeze.bend(place)
    color = bulb_colors[i % bulb_colors.size]
    twinkle = 0.6 + 0.2 * (scene.breeze.time * 1.7 + F64(i) * 2.3).sin()
    glow(pen, color, twinkle, bulb, 26.0 * grain)
    oval(pen, "rgb({color})", bulb.x, bulb.y, 3.6 * grain, 3.6 * grain)
  }

  pen.restore()
}

// A line of light round whatever the pointer is on.
pub fn paint_highlight(pen: Pen, scene: Scene) {
  tag = scene.tags().first_where(tag => tag.spot == scene.pointed_at) else return
  if tag.spot == :floor { return }
  pixel = 1.0 / scene.lens.scale
  path = rough_edge(tag.outline.inset(1.5 * pixel), scene.breeze)
  stroke(pen, "rgb(255 244 214 / 0.95)", 3.0 * pixel, path)
}
