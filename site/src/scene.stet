// All that one frame of the picture is made from, and what's where in it.
import ./breeze { Breeze }
import ./camera { Lens }
import ./huddle { outline_of }
import ./layout { Layout, Piece, floor_id, floor_per_minute }
import ./minutes { signed, written }
import ./point { Point }
import ./polygon { Polygon }
import ./week { Plan, Week }

pub type Spot = floor | blanket(id: Int) | patch(id: Int)

// `inside` is the heading whose blanket has been crawled into. `dusk` goes from 0 to 1 as the rest
// of the room darkens.
pub data Scene {
  week: Week,
  plan: Plan,
  layout: Layout,
  breeze: Breeze,
  lens: Lens,
  inside: Int? = none,
  dusk: F64 = 0.0,
  pointed_at: Spot? = none,
}

// A name tag, for a part of the floor. `gain` is zero unless the ideal week is on show.
pub data Tag { spot: Spot, name: Text, minutes: Int, gain: Int, outline: Polygon }

// For a blanket or a patch that has grown, its outline shrunk to the area that it has this week.
pub fn Tag.former_outline(self) -> Polygon? {
  if @gain <= 0 or @spot == :floor { return none }
  center = try @outline.center()
  share = F64(@minutes - @gain) * floor_per_minute / @outline.area()
  if share >= 1.0 { return none }
  Polygon { corners: @outline.corners.map(corner => center.toward(corner, share.sqrt())) }
}

// From outside, the blankets and the bare floor have tags. From inside, the patches do.
pub fn Scene.tags(self) -> List<Tag> {
  claim every tag in result { @tells_truth(tag) and @lies_on_own_piece(tag) }

  // Every blanket in the week has a tag, and so does every patch of the one that's crawled into.
  claim if @inside is none {
    every blanket in @layout.blankets {
      @week.heading(blanket.piece.id) is none
        or result.any(tag => tag.spot == :blanket(blanket.piece.id))
    }
  }

  claim if @inside is some(id)
      and @week.heading(id) is some(heading)
      and @layout.blanket(id) is some(blanket) {
    every activity in heading.activities {
      blanket.patches.all(patch => patch.id != activity.id)
        or result.any(tag => tag.spot == :patch(activity.id))
    }
  }

  // However small it is, a piece of bare floor has its tag.
  claim if @inside is none and @layout.blankets.any(blanket => blanket.piece.id == floor_id) {
    result.any(tag => tag.spot == :floor)
  }

  if @inside is some(id) { return @patch_tags(id) }
  @layout.blankets.filter_map(blanket => @blanket_tag(blanket.piece))
}

// The tag has the name, the time and the gain of what it's for, added up from the activities.
spec fn Scene.tells_truth(self, tag: Tag) -> Bool {
  match tag.spot {
    :floor => {
      actual = 10_080 - @week.headings.sum(heading => heading.minutes(:actual))
      ideal = 10_080 - @week.headings.sum(heading => heading.minutes(:ideal))
      tag.name == "Bare floor" and @has_figures(tag, actual, ideal)
    }
    :blanket(id) => any heading in @week.headings {
      heading.id == id
        and tag.name == heading.name
        and @has_figures(
          tag,
          heading.activities.sum(it => it.actual),
          heading.activities.sum(it => it.ideal),
        )
    }
    :patch(id) => any heading in @week.headings {
      heading.id == @inside and any it in heading.activities {
        it.id == id and tag.name == it.name and @has_figures(tag, it.actual, it.ideal)
      }
    }
  }
}

// The tag has the outline of the piece that it names.
spec fn Scene.lies_on_own_piece(self, tag: Tag) -> Bool {
  any blanket in @layout.blankets {
    match tag.spot {
      :floor => outlines(tag, blanket.piece, floor_id)
      :blanket(id) => outlines(tag, blanket.piece, id)
      :patch(id) => blanket.piece.id == @inside
        and any patch in blanket.patches { outlines(tag, patch, id) }
    }
  }
}

spec fn outlines(tag: Tag, piece: Piece, id: Int) -> Bool {
  piece.id == id and identical(tag.outline, outline_of(piece))
}

spec fn Scene.has_figures(self, tag: Tag, actual: Int, ideal: Int) -> Bool {
  match @plan {
    :actual => tag.minutes == actual and tag.gain == 0
    :ideal => tag.minutes == ideal and tag.gain == ideal - actual
  }
}

fn Scene.blanket_tag(self, piece: Piece) -> Tag? {
  claim if result is some(tag) { @tells_truth(tag) }

  outline = outline_of(piece)
  if piece.id == floor_id {
    return Tag {
      spot: :floor,
      name: "Bare floor",
      minutes: @week.bare_floor(@plan),
      gain: @plan.shown_gain(@week.floor_gain()),
      outline,
    }
  }

  heading = try @week.heading(piece.id)
  Tag {
    spot: :blanket(piece.id),
    name: heading.name,
    minutes: heading.minutes(@plan),
    gain: @plan.shown_gain(heading.gain()),
    outline,
  }
}

fn Scene.patch_tags(self, id: Int) -> List<Tag> {
  heading = @week.heading(id) else return []
  blanket = @layout.blanket(id) else return []
  var tags = List<Tag>()
  for activity in heading.activities {
    patch = blanket.patches.first_where(patch => patch.id == activity.id) else continue
    tags.push(Tag {
      spot: :patch(activity.id),
      name: activity.name,
      minutes: activity.minutes(@plan),
      gain: @plan.shown_gain(activity.gain()),
      outline: outline_of(patch),
    })
  }

  tags
}

// What's under a pixel, of the things that have tags.
pub fn Scene.spot_at(self, pixel: Point) -> Spot? {
  place = @breeze.unbend(@lens.to_room(pixel))
  @tags().first_where(tag => tag.outline.clearance(place) >= 0.0)?.spot
}

// The outline of the blanket that's been crawled into, if it has one in this plan.
pub fn Scene.shelter(self) -> Polygon? { outline_of((try @layout.blanket(try @inside)).piece) }

// What the tags say, for someone who can't see them.
pub fn Scene.description(self) -> Text {
  heading = if @inside is some(id) { @week.heading(id) } else { none }
  place = heading.map(it => "Inside {it.name}") else "The living room"
  parts = @tags().map(tag => {
    gain = if tag.gain == 0 { "" } else { " ({signed(tag.gain)})" }
    "{tag.name} {written(tag.minutes)}{gain}"
  })

  if parts.is_empty() { place } else { "{place}: {parts.join(", ")}" }
}
