// Paints one frame.
import browser
import ../fabric { Fabric }
import ../huddle { outline_of }
import ../layout { floor_id, room_depth, room_width }
import ../scene { Scene }
import ../tagging { Placement }
import ./cat { paint_cat }
import ./shapes { Pen }
import ./gains { paint_gains }
import ./lettering { Lettering }
import ./lights { paint_dusk, paint_highlight }
import ./tags { paint_tags }
import ./prints { Prints }
import ./quilt { paint_blanket, paint_shadow }
import ./room { paint_room }

pub fn paint(pen: Pen, prints: Prints, scene: Scene, tags: [Placement], pixel_ratio: F64) {
  lens = scene.lens
  Lettering.wipe(pen)
  pen.line_join = :round
  pen.line_cap = :round
  pen.scale(pixel_ratio, pixel_ratio)
  pen.save()
  pen.translate(lens.origin.x, lens.origin.y)
  pen.scale(lens.scale, lens.scale)
  paint_room(pen)
  paint_fort(pen, prints, scene)
  paint_gains(pen, scene)
  paint_dusk(pen, scene)
  paint_highlight(pen, scene)
  pen.restore()
  paint_tags(pen, scene, tags)
}

fn paint_fort(pen: Pen, prints: Prints, scene: Scene) {
  blankets = scene.layout.blankets.filter(blanket => blanket.piece.id != floor_id)
  pen.save()
  pen.begin_path()
  pen.rect(0, 0, room_width, room_depth)
  pen.clip()
  if scene.layout.blanket(floor_id) is some(floor) {
    paint_cat(pen, outline_of(floor.piece), scene.breeze, scene.lens.scale)
  }

  paint_shadow(pen, blankets.map(blanket => outline_of(blanket.piece)), scene.breeze)
  for blanket in blankets {
    // A blanket whose heading has been removed turns gray while it shrinks away.
    fabric = scene.week.heading(blanket.piece.id)?.fabric else Fabric.flannel
    paint_blanket(pen, prints, blanket, fabric, scene.breeze)
  }

  pen.restore()
}
