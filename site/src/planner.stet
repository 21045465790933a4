// The week that's being planned and the past ones, which are saved in the browser, and which part
// of them is on show.
import locale
import storage
import time { Date }
import unicode
import extra/undo
import widgets/toasts
import ./archive { Archive, FilingRefusal, max_past_weeks, week_of }
import ./fabric { Fabric }
import ./furnishing { fresh_fabric, roomiest_home }
import ./landing
import ./minutes { parse, written }
import ./point { Point }
import ./sample { sample_week }
import ./usual { usual_week }
import ./week { Home, Name, Plan, Refusal, Week, max_activities }

// A past week's times are what "this week's" were then.
pub table Tab | label: Str   | plan: Plan {
  this_week   | "This week"  | :actual
  ideal_week  | "Ideal week" | :ideal
  past_weeks  | "Past weeks" | :actual
}

// Each version is kept with the place where the change that made it shows. Undo and Redo go there,
// so that their effect can be seen.
data Version { week: Week, archive: Archive, made_in: Place }
data Place { tab: Tab, monday: Date? = none }

var history = undo.History<Version>.new(max_steps: 200)
var made_in = Place { tab: :this_week }

// Once another tab has made a change, Undo here would erase it. The past weeks have a slot of their
// own, so that an edit to this week doesn't save them all again.
live past_store = storage.slot("past-weeks", Archive(), on.outside_change: @history.clear())
pub live archive = @past_store.value
pub live are_past_weeks_unreadable = @past_store.is_unreadable

live store =
  storage.slot("week", @archive.afresh(sample_week()), on.outside_change: @history.clear())

pub live week = @store.value
pub live is_unreadable = @store.is_unreadable

pub live is_sample =
  @week.headings.first() is some(first) and @week == sample_week().numbered_after(first.id - 1)

pub live can_undo = @history.can_undo()
pub live can_redo = @history.can_redo()
pub var current_tab = Tab.this_week
pub live plan = @current_tab.plan
pub live is_looking_back = @current_tab == :past_weeks
var chosen_monday: Date? = none
var opened: Int? = none

// The past week that Past weeks shows, or none for the usual week.
pub live picked: Date? = if @chosen_monday is some(monday) {
  @archive.filed(monday)?.monday
} else {
  none
}

// With nothing to look back on, it's an empty room.
pub live average_week = usual_week(@archive, @week) else Week()

// The week that's in the room and the list.
pub live shown_week: Week = if not @is_looking_back {
  @week
} else if @picked is some(monday) and @archive.filed(monday) is some(past) {
  past.week.dressed_like(@week)
} else {
  @average_week
}

// The heading whose blanket has been crawled into.
pub live inside: Int? = if @opened is some(id) { @shown_week.heading(id)?.id } else { none }

// Undo and starting over both hand out ids again, so one that has gone is forgotten.
task forget_gone_heading {
  restart on @inside

  @opened = @inside
}

pub fn show(chosen: Tab) { @current_tab = chosen }
pub fn pick(monday: Date?) { @chosen_monday = monday }
pub fn crawl_into(id: Int) { @opened = id }
pub fn crawl_out() { @opened = none }

// Makes a change and saves it, or else says why it can't be made and returns false.
fn change(make_change: pure fn(edit Week) fails Refusal) -> ignorable Bool {
  @store.read_again()
  before = current_version()
  @store.change(make_change) catch refusal {
    warn(explanation(refusal))
    return false
  }

  if @week != before.week { record(before, Place { tab: @current_tab }) }
  true
}

fn current_version() -> Version {
  Version { week: @week, archive: @archive, made_in: @made_in }
}

fn record(before: Version, made_in: Place) {
  @history.record(before)
  @made_in = made_in
}

fn read_again() {
  @store.read_again()
  @past_store.read_again()
}

pub type Direction = back | forward

pub fn travel(direction: Direction) {
  read_again()
  var state = current_version()
  has_moved = match direction {
    :back => @history.undo(edit state)
    :forward => @history.redo(edit state)
  }

  if not has_moved { return }
  if state.archive != @archive { @past_store.set(state.archive) }
  if state.week != @week { @store.set(state.week) }
  place = if direction == :back { @made_in } else { state.made_in }
  @current_tab = place.tab
  if @is_looking_back { pick(place.monday) }
  @made_in = state.made_in
}

var is_quiet = false

// Does the work without saying why any of it is refused.
pub fn quietly(work: fn()) {
  @is_quiet = true
  work()
  @is_quiet = false
}

fn warn(text: Str) {
  if not @is_quiet { toasts.show(text, kind: :warning) }
}

fn explanation(refusal: Refusal) -> Text {
  match refusal {
    :no_room(0) => "There’s no bare floor left. Take some time from something else first."
    :no_room(available) =>
      "A week has only 168 hours, so there’s room for {written(available)} at most."
    :too_many => "There’s no room for another."
    :full(heading) => "{heading} already has {max_activities} patches, which is all that it holds."
    :gone => "That has just been moved or removed in another tab."
  }
}

fn name_in(typed: Str) -> Name? { Name.of(unicode.trim(typed)) }

// An empty field means no time.
fn minutes_in(typed: Str) -> Int? {
  if typed.is_blank() { 0 } else { parse(typed) }
}

pub fn tidied_name(typed: Str) -> Text? { try name_in(typed) }
pub fn tidied_time(typed: Str) -> Text? { written(try minutes_in(typed)) }

fn read_name(typed: Str) -> Name? {
  name = name_in(typed)
  if name is none { warn("That needs a name.") }
  name
}

fn read_time(typed: Str) -> Int? {
  minutes = minutes_in(typed)
  if minutes is none {
    warn("“{typed}” isn’t a length of time. Try 1h 30m, 45m or 8h x 7.")
  }

  minutes
}

pub fn set_time(heading_id: Int, id: Int, typed: Str) {
  minutes = read_time(typed) else return
  shown = @plan
  change(it => it.set_minutes(heading_id, id, shown, minutes))
}

// Near either limit, this takes a smaller step.
pub fn nudge(heading_id: Int, id: Int, step: Int) {
  shown = @plan
  change(it => {
    floor = it.bare_floor(shown)
    if step > 0 and floor == 0 { fail Refusal.no_room(0) }
    had = it.minutes_of(heading_id, id, shown) else fail Refusal.gone
    it.set_minutes(heading_id, id, shown, (had + step).clamp(0, had + floor))
  })
}

// The time goes to the plan that's on show, and the other has none for it yet.
pub fn add_activity(heading_id: Int, typed_name: Str, typed_time: Str) -> Bool {
  name = read_name(typed_name) else return false
  minutes = read_time(typed_time) else return false
  shown = @plan
  change(it => {
    id = it.add_activity(heading_id, name)
    it.set_minutes(heading_id, id, shown, minutes)
  })
}

pub fn rename_activity(heading_id: Int, id: Int, typed: Str) {
  name = read_name(typed) else return
  change(it => it.rename_activity(heading_id, id, name))
}

pub fn remove_activity(heading_id: Int, id: Int) {
  change(it => it.remove_activity(heading_id, id))
}

pub fn move_activity(from: Int, id: Int, to: Int) {
  if not change(it => it.move_activity(from, id, to)) { return }
  if @week.activity(id) is some(activity) and @week.heading(to) is some(heading) {
    toasts.show("{activity.name} is now under {heading.name}.")
  }
}

pub fn copy_to_ideal() {
  @current_tab = :ideal_week
  change(it => it.copy_to_ideal())
}

pub fn start_over(start: Week) {
  read_again()
  fresh = @archive.afresh(start)
  if @week != fresh and not @is_sample { toasts.show("Undo brings your week back.") }

  // Past weeks wouldn't be the place to see this undone.
  if @is_looking_back { @current_tab = :this_week }
  change(it => it = copy fresh)
  (@current_tab, @opened) = (:this_week, none)
}

// Crawls into the new heading, which has no activities yet.
pub fn add_heading(typed: Str) -> Bool {
  name = read_name(typed) else return false
  is_added = change(it => {
    _ = it.add_heading(name, fresh_fabric(it), roomiest_home(it))
  })

  if is_added { @opened = @week.headings.last()?.id }
  is_added
}

pub fn rename_heading(id: Int, typed: Str) {
  name = read_name(typed) else return
  change(it => it.rename_heading(id, name))
}

pub fn set_fabric(id: Int, fabric: Fabric) { change(it => it.set_fabric(id, fabric)) }

pub fn drop_blanket(id: Int, spot: Point) {
  shown = @plan
  change(it => landing.land(edit it, shown, id, spot))
}

// Moves a blanket's home by hundredths of the room, as far as the walls allow.
pub fn shift_home(id: Int, across: Int, down: Int) {
  change(it => {
    home = it.heading(id)?.home else fail Refusal.gone
    it.set_home(id, Home {
      across: (home.across + across).clamp(0, 100),
      down: (home.down + down).clamp(0, 100),
    })
  })
}

pub fn remove_heading(id: Int) {
  if not change(it => it.remove_heading(id)) { return }
  crawl_out()
  toasts.show("The blanket is gone from both weeks. Undo brings it back.")
}

pub fn today() -> Date {
  locale.local_date(Clock.now()) else panic("the browser doesn't know its own time zone")
}

// Returns false if it's refused.
pub fn put_away(date: Date) -> Bool {
  read_again()
  before = current_version()
  var past_weeks = copy @archive
  filing = past_weeks.put_away(before.week, date, today()) catch refusal {
    warn(filing_explanation(refusal))
    return false
  }

  // A sample that had never been saved would otherwise start afresh, apart from its own past week.
  // It goes first, or another tab would see that happen, and lose what's being typed there.
  @store.set(before.week)
  @past_store.set(past_weeks)
  if filing != :already_there {
    record(before, Place { tab: :past_weeks, monday: date.monday() })
  }

  title = week_of(date.monday())
  toasts.show(match filing {
    :added => "Put away under Past weeks, as the {title}."
    :replaced => "This week replaced the {title}. Undo brings the old one back."
    :already_there => "It’s already under Past weeks, as the {title}."
  })

  true
}

pub fn throw_out(monday: Date) {
  read_again()
  before = current_version()
  if @archive.filed(monday) is none { return warn(explanation(:gone)) }
  @past_store.change(it => it.throw_out(monday))
  record(before, Place { tab: :past_weeks, monday })
  pick(none)
  toasts.show("The {week_of(monday)} is thrown out. Undo brings it back.")
}

fn filing_explanation(refusal: FilingRefusal) -> Text {
  match refusal {
    :not_begun => "That week hasn’t begun, so it can’t be put away yet."
    :full => "There’s room for {max_past_weeks} past weeks. Throw one out first."
  }
}
