// Which week is on show, and which of its blankets has been crawled into.
import time { Date }
import ./saved
import ./usual { usual_week }
import ./week { Plan, Week }

// A past week's times are what "this week's" were then.
pub table Tab | label: Str   | plan: Plan {
  this_week   | "This week"  | :actual
  ideal_week  | "Ideal week" | :ideal
  past_weeks  | "Past weeks" | :actual
}

pub var current_tab = Tab.this_week
pub live plan = @current_tab.plan
pub live is_looking_back = @current_tab == :past_weeks
var chosen_monday: Date? = none
var opened: Int? = none

// The past week that Past weeks shows, or none for the usual week.
pub live picked: Date? = if @chosen_monday is some(monday) {
  saved.archive.filed(monday)?.monday
} else {
  none
}

// With nothing to look back on, it's an empty room.
pub live average_week = usual_week(saved.archive, saved.week) else Week()

// The week that's in the room and the list.
pub live week: Week = if not @is_looking_back {
  saved.week
} else if @picked is some(monday) and saved.archive.filed(monday) is some(past) {
  past.week.dressed_like(saved.week)
} else {
  @average_week
}

// The heading whose blanket has been crawled into.
pub live inside: Int? = if @opened is some(id) { @week.heading(id)?.id } else { none }

// Undo and starting over both hand out ids again, so one that has gone is forgotten.
task forget_gone_heading {
  restart on @inside

  @opened = @inside
}

pub fn show(chosen: Tab) { @current_tab = chosen }
pub fn pick(monday: Date?) { @chosen_monday = monday }
pub fn crawl_into(id: Int) { @opened = id }
pub fn crawl_out() { @opened = none }
