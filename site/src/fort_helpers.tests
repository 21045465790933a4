// What several files of tests need in order to lay a fort out, and to find things in it.
import ./camera { Camera, Lens }
import ./fort { Fort }
import ./huddle { outline_of }
import ./layout { Blanket }
import ./point { Point }
import ./polygon { Polygon }
import ./stage { button_headroom }
import ./week { Plan, Week }

// The fort on a page that's opened with this week, once it has stopped moving.
pub fn at_rest(week: Week, plan: Plan) -> Fort {
  var fort = Fort()
  fort.come_to_rest(week, plan)
  fort
}

pub fn blanket_of(fort: Fort, id: Int) -> Blanket {
  fort.layout.blanket(id) else panic("there's no such blanket")
}

pub fn center_of(fort: Fort, id: Int) -> Point {
  outline_of(blanket_of(fort, id).piece).center() else panic("the blanket has no area")
}

// The view from inside the blanket that has this outline, on a canvas of this size.
pub fn lens_inside(outline: Polygon, size: Point) -> Lens {
  Camera.around(outline).with_headroom(button_headroom, size).lens(size)
}
