import ./camera { Camera }
import ./fort_helpers { at_rest }
import ./sample { sample_week }

const work = 5

fn sample_scene(plan: Plan, inside: Int?) -> Scene {
  Scene {
    week: sample_week(),
    plan,
    layout: at_rest(sample_week(), plan).layout,
    breeze: Breeze { time: 2.0, strength: 0.5 },
    lens: Camera.whole_room().lens(Point { x: 900.0, y: 700.0 }),
    inside,
  }
}

test "the tags name the blankets from outside, and the patches from inside" {
  expect sample_scene(:actual, none).tags().map(tag => "{tag.name} {tag.minutes}") == [
    "Bare floor 975", "Sleep 2790", "Work 2670", "Kids 1350", "Chores 1290", "Play 390", "Me 615",
  ]
  expect sample_scene(:ideal, work).tags().map(tag => "{tag.name} {tag.minutes}")
    == ["Actual work 1440", "Meetings 300", "Email 180", "Commute 180"]
}

test "each tag is on an area of its own size" {
  for tag in sample_scene(:actual, none).tags() + sample_scene(:ideal, work).tags() {
    expect tag.outline.area().is_near(F64(tag.minutes) * 100.0, F64(tag.minutes))
  }
}

test "a pointer finds the piece that's drawn under it, right up to a billowing seam" {
  for scene in [sample_scene(:actual, none), sample_scene(:actual, work)] {
    for tag in scene.tags() {
      for place in tag.outline.inset(1.0).traced(40.0) {
        expect scene.spot_at(scene.lens.to_screen(scene.breeze.bend(place))) == tag.spot
      }
    }

    expect scene.spot_at(Point { x: 450.0, y: 40.0 }) is none
  }
}

test "only what has grown has a former outline, which has this week's area" {
  expect sample_scene(:actual, none).tags().all(tag => tag.former_outline() is none)
  former = sample_scene(:ideal, none).tags().filter_map(tag => {
    tag.former_outline().map(outline => "{tag.name} {(outline.area() / 100.0).to_fixed(0)}")
  })

  expect former == ["Sleep 2790", "Kids 1350", "Play 390", "Me 615"]
}
