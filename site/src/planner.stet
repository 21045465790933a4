// The week that's being planned and the past ones, which are saved in the browser, and which part
// of them is on show.
import locale
import storage
import time { Date }
import extra/undo
import ./archive { Archive }
import ./fabric { Fabric }
import ./furnishing { fresh_fabric, roomiest_home }
import ./landing
import ./notices
import ./point { Point }
import ./sample { sample_week }
import ./typed { minutes_in, name_in }
import ./usual { usual_week }
import ./week { Home, Plan, Refusal, Week }

// A past week's times are what "this week's" were then.
pub table Tab | label: Str   | plan: Plan {
  this_week   | "This week"  | :actual
  ideal_week  | "Ideal week" | :ideal
  past_weeks  | "Past weeks" | :actual
}

// Each version is kept with the place where the change that made it shows. Undo and Redo go there,
// so that their effect can be seen.
data Version { week: Week, archive: Archive, made_in: Place }
data Place { tab: Tab, monday: Date? = none }

var history = undo.History<Version>.new(max_steps: 200)
var made_in = Place { tab: :this_week }

// Once another tab has made a change, Undo here would erase it. The past weeks have a slot of their
// own, so that an edit to this week doesn't save them all again.
live past_store = storage.slot("past-weeks", Archive(), on.outside_change: @history.clear())
pub live archive = @past_store.value
pub live are_past_weeks_unreadable = @past_store.is_unreadable

live store =
  storage.slot("week", @archive.afresh(sample_week()), on.outside_change: @history.clear())

pub live week = @store.value
pub live is_unreadable = @store.is_unreadable

pub live is_sample =
  @week.headings.first() is some(first) and @week == sample_week().numbered_after(first.id - 1)

pub live can_undo = @history.can_undo()
pub live can_redo = @history.can_redo()
pub var current_tab = Tab.this_week
pub live plan = @current_tab.plan
pub live is_looking_back = @current_tab == :past_weeks
var chosen_monday: Date? = none
var opened: Int? = none

// The past week that Past weeks shows, or none for the usual week.
pub live picked: Date? = if @chosen_monday is some(monday) {
  @archive.filed(monday)?.monday
} else {
  none
}

// With nothing to look back on, it's an empty room.
pub live average_week = usual_week(@archive, @week) else Week()

// The week that's in the room and the list.
pub live shown_week: Week = if not @is_looking_back {
  @week
} else if @picked is some(monday) and @archive.filed(monday) is some(past) {
  past.week.dressed_like(@week)
} else {
  @average_week
}

// The heading whose blanket has been crawled into.
pub live inside: Int? = if @opened is some(id) { @shown_week.heading(id)?.id } else { none }

// Undo and starting over both hand out ids again, so one that has gone is forgotten.
task forget_gone_heading {
  restart on @inside

  @opened = @inside
}

pub fn show(chosen: Tab) { @current_tab = chosen }
pub fn pick(monday: Date?) { @chosen_monday = monday }
pub fn crawl_into(id: Int) { @opened = id }
pub fn crawl_out() { @opened = none }

// The closure runs again if another tab saves meanwhile, so it can't read a var. It's handed the
// plan that's on show instead.
fn change(make_change: pure fn(edit Week, Plan) fails Refusal) {
  shown = @plan
  @store.read_again()
  before = current_version()
  @store.change(it => make_change(edit it, shown))
  if @week != before.week { record(before, Place { tab: @current_tab }) }
}

// Makes a change, or else says why it can't be made and returns false.
fn change_or_explain(make_change: pure fn(edit Week, Plan) fails Refusal) -> ignorable Bool {
  notices.attempt(() => change(make_change))
}

fn current_version() -> Version {
  Version { week: @week, archive: @archive, made_in: @made_in }
}

fn record(before: Version, made_in: Place) {
  @history.record(before)
  @made_in = made_in
}

fn read_again() {
  @store.read_again()
  @past_store.read_again()
}

pub type Direction = back | forward

pub fn travel(direction: Direction) {
  read_again()
  var state = current_version()
  has_moved = match direction {
    :back => @history.undo(edit state)
    :forward => @history.redo(edit state)
  }

  if not has_moved { return }
  if state.archive != @archive { @past_store.set(state.archive) }
  if state.week != @week { @store.set(state.week) }
  place = if direction == :back { @made_in } else { state.made_in }
  @current_tab = place.tab
  if @is_looking_back { pick(place.monday) }
  @made_in = state.made_in
}

// A name or a time that can be typed over.
pub type Field =
  | heading_name(id: Int)
  | activity_name(heading_id: Int, id: Int)
  | activity_time(heading_id: Int, id: Int)

// This fails rather than saying why, since text that's still being typed isn't a mistake yet.
pub fn type_over(field: Field, typed: Str) {
  match field {
    :heading_name(id) => {
      name = name_in(typed)
      change((it, _) => it.rename_heading(id, name))
    }
    :activity_name(heading_id, id) => {
      name = name_in(typed)
      change((it, _) => it.rename_activity(heading_id, id, name))
    }
    :activity_time(heading_id, id) => {
      minutes = minutes_in(typed)
      change((it, plan) => it.set_minutes(heading_id, id, plan, minutes))
    }
  }
}

// Near either limit, this takes a smaller step.
pub fn nudge(heading_id: Int, id: Int, step: Int) {
  change_or_explain((it, plan) => {
    floor = it.bare_floor(plan)
    if step > 0 and floor == 0 { fail Refusal.no_room(0) }
    had = it.minutes_of(heading_id, id, plan) else fail Refusal.gone
    it.set_minutes(heading_id, id, plan, (had + step).clamp(0, had + floor))
  })
}

// The time goes to the plan that's on show, and the other has none for it yet.
pub fn add_activity(heading_id: Int, typed_name: Str, typed_time: Str) -> Bool {
  notices.attempt(() => {
    (name, minutes) = (name_in(typed_name), minutes_in(typed_time))
    change((it, plan) => {
      id = it.add_activity(heading_id, name)
      it.set_minutes(heading_id, id, plan, minutes)
    })
  })
}

pub fn remove_activity(heading_id: Int, id: Int) {
  change_or_explain((it, _) => it.remove_activity(heading_id, id))
}

pub fn move_activity(from: Int, id: Int, to: Int) {
  if not change_or_explain((it, _) => it.move_activity(from, id, to)) { return }
  if @week.activity(id) is some(activity) and @week.heading(to) is some(heading) {
    notices.show(:moved(activity.name, heading.name))
  }
}

pub fn copy_to_ideal() {
  @current_tab = :ideal_week
  change_or_explain((it, _) => it.copy_to_ideal())
}

pub fn start_over(start: Week) {
  read_again()
  fresh = @archive.afresh(start)
  if @week != fresh and not @is_sample { notices.show(:started_over) }

  // Past weeks wouldn't be the place to see this undone.
  if @is_looking_back { @current_tab = :this_week }
  change_or_explain((it, _) => it = copy fresh)
  (@current_tab, @opened) = (:this_week, none)
}

// Crawls into the new heading, which has no activities yet.
pub fn add_heading(typed: Str) -> Bool {
  notices.attempt(() => {
    name = name_in(typed)
    change((it, _) => _ = it.add_heading(name, fresh_fabric(it), roomiest_home(it)))
    @opened = @week.headings.last()?.id
  })
}

pub fn set_fabric(id: Int, fabric: Fabric) {
  change_or_explain((it, _) => it.set_fabric(id, fabric))
}

pub fn drop_blanket(id: Int, spot: Point) {
  change_or_explain((it, plan) => landing.land(edit it, plan, id, spot))
}

// Moves a blanket's home by hundredths of the room, as far as the walls allow.
pub fn shift_home(id: Int, across: Int, down: Int) {
  change_or_explain((it, _) => {
    home = it.heading(id)?.home else fail Refusal.gone
    it.set_home(id, Home {
      across: (home.across + across).clamp(0, 100),
      down: (home.down + down).clamp(0, 100),
    })
  })
}

pub fn remove_heading(id: Int) {
  if not change_or_explain((it, _) => it.remove_heading(id)) { return }
  crawl_out()
  notices.show(:blanket_removed)
}

pub fn today() -> Date {
  locale.local_date(Clock.now()) else panic("the browser doesn't know its own time zone")
}

// Returns false if it's refused.
pub fn put_away(date: Date) -> Bool {
  notices.attempt(() => {
    read_again()
    before = current_version()
    var past_weeks = copy @archive
    filing = past_weeks.put_away(before.week, date, today())

    // A sample that had never been saved would otherwise start afresh, apart from its own past
    // week. It goes first, or another tab would see that happen, and lose what's being typed there.
    @store.set(before.week)
    @past_store.set(past_weeks)
    if filing != :already_there {
      record(before, Place { tab: :past_weeks, monday: date.monday() })
    }

    notices.show(:put_away(filing, date.monday()))
  })
}

pub fn throw_out(monday: Date) {
  notices.attempt(() => {
    read_again()
    before = current_version()
    if @archive.filed(monday) is none { fail Refusal.gone }
    @past_store.change(it => it.throw_out(monday))
    record(before, Place { tab: :past_weeks, monday })
    pick(none)
    notices.show(:thrown_out(monday))
  })
}
