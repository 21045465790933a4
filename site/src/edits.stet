// Every change that a person can make to the week.
import ./fabric { Fabric }
import ./furnishing { fresh_fabric, roomiest_home }
import ./history
import ./landing
import ./notices
import ./point { Point }
import ./saved
import ./showing
import ./typed { minutes_in, name_in }
import ./week { Home, Plan, Refusal, Week }

// The closure runs again if another tab saves meanwhile, so it can't read a var. It's handed the
// plan that's on show instead.
fn change(make_change: pure fn(edit Week, Plan) fails Refusal) {
  plan = showing.plan
  history.step(
    :week(showing.current_tab),
    () => saved.change_week(it => make_change(edit it, plan)),
  )
}

// Makes a change, or else says why it can't be made and returns false.
fn change_or_explain(make_change: pure fn(edit Week, Plan) fails Refusal) -> ignorable Bool {
  notices.attempt(() => change(make_change))
}

// A name or a time that can be typed over.
pub type Field =
  | heading_name(id: Int)
  | activity_name(heading_id: Int, id: Int)
  | activity_time(heading_id: Int, id: Int)

// This fails rather than saying why, since text that's still being typed isn't a mistake yet.
pub fn type_over(field: Field, typed: Str) {
  match field {
    :heading_name(id) => {
      name = name_in(typed)
      change((it, _) => it.rename_heading(id, name))
    }
    :activity_name(heading_id, id) => {
      name = name_in(typed)
      change((it, _) => it.rename_activity(heading_id, id, name))
    }
    :activity_time(heading_id, id) => {
      minutes = minutes_in(typed)
      change((it, plan) => it.set_minutes(heading_id, id, plan, minutes))
    }
  }
}

// Near either limit, this takes a smaller step.
pub fn nudge(heading_id: Int, id: Int, step: Int) {
  change_or_explain((it, plan) => {
    floor = it.bare_floor(plan)
    if step > 0 and floor == 0 { fail Refusal.no_room(0) }
    had = it.minutes_of(heading_id, id, plan) else fail Refusal.gone
    it.set_minutes(heading_id, id, plan, (had + step).clamp(0, had + floor))
  })
}

// The time goes to the plan that's on show, and the other has none for it yet.
pub fn add_activity(heading_id: Int, typed_name: Str, typed_time: Str) -> Bool {
  notices.attempt(() => {
    (name, minutes) = (name_in(typed_name), minutes_in(typed_time))
    change((it, plan) => {
      id = it.add_activity(heading_id, name)
      it.set_minutes(heading_id, id, plan, minutes)
    })
  })
}

pub fn remove_activity(heading_id: Int, id: Int) {
  change_or_explain((it, _) => it.remove_activity(heading_id, id))
}

pub fn move_activity(from: Int, id: Int, to: Int) {
  if not change_or_explain((it, _) => it.move_activity(from, id, to)) { return }
  if saved.week.activity(id) is some(activity) and saved.week.heading(to) is some(heading) {
    notices.show(:moved(activity.name, heading.name))
  }
}

pub fn copy_to_ideal() {
  showing.show(:ideal_week)
  change_or_explain((it, _) => it.copy_to_ideal())
}

pub fn start_over(start: Week) {
  saved.read_all_again()
  fresh = saved.archive.afresh(start)
  if saved.week != fresh and not saved.is_sample { notices.show(:started_over) }

  // Past weeks wouldn't be the place to see this undone.
  if showing.is_looking_back { showing.show(:this_week) }
  change_or_explain((it, _) => it = copy fresh)
  showing.show(:this_week)
  showing.crawl_out()
}

// Crawls into the new heading, which has no activities yet.
pub fn add_heading(typed: Str) -> Bool {
  notices.attempt(() => {
    name = name_in(typed)
    change((it, _) => _ = it.add_heading(name, fresh_fabric(it), roomiest_home(it)))
    if saved.week.headings.last() is some(added) { showing.crawl_into(added.id) }
  })
}

pub fn set_fabric(id: Int, fabric: Fabric) {
  change_or_explain((it, _) => it.set_fabric(id, fabric))
}

pub fn drop_blanket(id: Int, spot: Point) {
  change_or_explain((it, plan) => landing.land(edit it, plan, id, spot))
}

// Moves a blanket's home by hundredths of the room, as far as the walls allow.
pub fn shift_home(id: Int, across: Int, down: Int) {
  change_or_explain((it, _) => {
    home = it.heading(id)?.home else fail Refusal.gone
    it.set_home(id, Home {
      across: (home.across + across).clamp(0, 100),
      down: (home.down + down).clamp(0, 100),
    })
  })
}

pub fn remove_heading(id: Int) {
  if not change_or_explain((it, _) => it.remove_heading(id)) { return }
  showing.crawl_out()
  notices.show(:blanket_removed)
}
