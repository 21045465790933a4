// Lands a dropped blanket.
import ./fort { home_at }
import ./point { Point }
import ./week { Plan, Week }

pub fn land(edit week: Week, plan: Plan, id: Int, spot: Point) { week.set_home(id, home_at(spot)) }
