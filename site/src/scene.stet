// All that one frame of the picture is made from, and what's where in it.
import ./breeze { Breeze }
import ./camera { Lens }
import ./huddle { outline_of }
import ./layout { Layout, Piece, floor_id }
import ./minutes { written }
import ./point { Point }
import ./polygon { Polygon }
import ./week { Plan, Week }

pub type Spot = floor | blanket(id: Int) | patch(id: Int)

// `inside` is the heading whose blanket has been crawled into. `dusk` goes from 0 to 1 as the rest
// of the room darkens.
pub data Scene {
  week: Week,
  plan: Plan,
  layout: Layout,
  breeze: Breeze,
  lens: Lens,
  inside: Int? = none,
  dusk: F64 = 0.0,
  pointed_at: Spot? = none,
}

// A name tag, for a part of the floor.
pub data Tag { spot: Spot, name: Text, minutes: Int, outline: Polygon }

// From outside, the blankets and the bare floor have tags. From inside, the patches do.
pub fn Scene.tags(self) -> List<Tag> {
  if @inside is some(id) { return @patch_tags(id) }
  @layout.blankets.filter_map(blanket => @blanket_tag(blanket.piece))
}

fn Scene.blanket_tag(self, piece: Piece) -> Tag? {
  outline = outline_of(piece)
  if piece.id == floor_id {
    return Tag { spot: :floor, name: "Bare floor", minutes: @week.bare_floor(@plan), outline }
  }

  heading = try @week.heading(piece.id)
  Tag { spot: :blanket(piece.id), name: heading.name, minutes: heading.minutes(@plan), outline }
}

fn Scene.patch_tags(self, id: Int) -> List<Tag> {
  heading = @week.heading(id) else return []
  blanket = @layout.blanket(id) else return []
  var tags = List<Tag>()
  for activity in heading.activities {
    patch = blanket.patches.first_where(patch => patch.id == activity.id) else continue
    tags.push(Tag {
      spot: :patch(activity.id),
      name: activity.name,
      minutes: activity.minutes(@plan),
      outline: outline_of(patch),
    })
  }

  tags
}

// What's under a pixel, of the things that have tags.
pub fn Scene.spot_at(self, pixel: Point) -> Spot? {
  place = @breeze.unbend(@lens.to_room(pixel))
  @tags().first_where(tag => tag.outline.clearance(place) >= 0.0)?.spot
}

// The outline of the blanket that's been crawled into, if it has one in this plan.
pub fn Scene.shelter(self) -> Polygon? { outline_of((try @layout.blanket(try @inside)).piece) }

// What the tags say, for someone who can't see them.
pub fn Scene.description(self) -> Text {
  heading = if @inside is some(id) { @week.heading(id) } else { none }
  place = heading.map(it => "Inside {it.name}") else "The living room"
  parts = @tags().map(tag => "{tag.name} {written(tag.minutes)}")
  if parts.is_empty() { place } else { "{place}: {parts.join(", ")}" }
}
