// The week that's being planned, and which side of it is on show.
import ./sample { sample_week }
import ./week { Plan }

pub var week = sample_week()
pub var plan = Plan.actual
