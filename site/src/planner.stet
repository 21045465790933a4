// The week that's being planned, and which part of it is on show.
import ./sample { sample_week }
import ./week { Plan }

pub var week = sample_week()
pub var plan = Plan.actual
var opened: Int? = none

// The heading whose blanket has been crawled into.
pub live inside: Int? = if @opened is some(id) { @week.heading(id)?.id } else { none }

pub fn crawl_into(id: Int) { @opened = id }
pub fn crawl_out() { @opened = none }
