// The week's headings and activities, as they are and as they'd ideally be.
//
// Only an activity stores minutes. A heading's time and the bare floor are always added up from
// those, so there's no total that could fall out of step with its parts.
import json { Json }
import ./fabric { Fabric }
import ./minutes { Minutes, minutes_in_week }

// Beyond these, the blankets would run out of colors and the patches would be too small to read.
pub const max_headings = 12
pub const max_activities = 12

// A field takes 40 characters, and one of those can be four bytes.
pub type Name = Text where 1 <= it.size <= 160

pub type Plan = actual | ideal

pub data Activity { key id: Int, name: Name, actual: Minutes = 0, ideal: Minutes = 0 }

// Where a blanket likes to lie, in hundredths of the room's width and depth.
pub data Home { across: Percent, down: Percent }
pub type Percent = Int where 0 <= it <= 100

pub data Heading {
  key id: Int,
  name: Name,
  fabric: Fabric,
  home: Home,
  activities: List<Activity> = [],
}

pub type Week { pub readonly headings: List<Heading>, pub readonly next_id: Int }
  // Neither plan ever holds more time than a week has.
  claim @headings.sum(heading => heading.minutes(:actual)) <= minutes_in_week
  claim @headings.sum(heading => heading.minutes(:ideal)) <= minutes_in_week
  claim @headings.size <= max_headings and @next_id > 0
  claim every heading in @headings { heading.is_well_formed(@next_id) }
  // allow(slow-guard): There are at most a dozen headings.
  claim every later in 0..@headings.size {
    every earlier in 0..later { @headings[earlier].id < @headings[later].id }
  }
  // An activity is under just one heading, so its id alone says which it is.
  // allow(slow-guard): There are at most 144 activities.
  claim every later in 0..@headings.size {
    every earlier in 0..later { shares_no_activity(@headings[earlier], @headings[later]) }
  }
  // No other change, even one that's added later, alters the time of an activity that it keeps.
  claim every method except [set_minutes, copy_to_ideal] { keeps_surviving_times(old self, self) }

pub Activity is Json
pub Home is Json
pub Heading is Json
pub Week is Json

// `gone` means that nothing there has that id, as when another tab has just moved or removed it.
pub type Refusal = no_room(available: Int) | too_many | full(heading: Name) | gone

pub fn Activity.minutes(self, plan: Plan) -> Minutes {
  match plan {
    :actual => @actual
    :ideal => @ideal
  }
}

pub fn Heading.minutes(self, plan: Plan) -> Int {
  @activities.sum(activity => activity.minutes(plan))
}

// How much more time the ideal week gives it than this week does.
pub fn Activity.gain(self) -> Int { @ideal - @actual }
pub fn Heading.gain(self) -> Int { @minutes(:ideal) - @minutes(:actual) }
pub fn Week.floor_gain(self) -> Int { @bare_floor(:ideal) - @bare_floor(:actual) }

// Only the ideal week is shown with its gains.
pub fn Plan.shown_gain(self, gain: Int) -> Int {
  if self == :ideal { gain } else { 0 }
}

// Ids are handed out in rising order, which keeps a new one from being the same as any other.
fn Heading.is_well_formed(self, next_id: Int) -> Bool {
  0 < @id < next_id
    and @activities.size <= max_activities
    and @activities.all(activity => 0 < activity.id < next_id)
    and every later in 0..@activities.size {
      every earlier in 0..later { @activities[earlier].id != @activities[later].id }
    }
}

fn shares_no_activity(one: Heading, other: Heading) -> Bool {
  one.activities.all(it => other.activities.all(theirs => theirs.id != it.id))
}

pub fn Week.new() -> Week { Week { headings: [], next_id: 1 } }

// The same week, with ids that come after all of those up to `last_used`.
pub fn Week.numbered_after(self, last_used: Int) -> Week {
  require last_used >= 0

  claim result.next_id > last_used and every heading in result.headings {
    heading.id > last_used and heading.activities.all(it => it.id > last_used)
  }

  Week { headings: @headings.map(it => renumbered(it, last_used)), next_id: @next_id + last_used }
}

fn renumbered(heading: Heading, offset: Int) -> Heading {
  claim every plan: Plan { result.minutes(plan) == heading.minutes(plan) }

  Heading {
    ..heading,
    id: heading.id + offset,
    activities: heading.activities.map(it => Activity { ..it, id: it.id + offset }),
  }
}

// The same week, in the fabrics and homes that today's has for those headings that it still has.
pub fn Week.dressed_like(self, today: Week) -> Week {
  claim result.headings.size == @headings.size and every i, was in @headings {
    (now, model) = (result.headings[i], today.heading(was.id) else was)
    (now.id, now.name, now.activities) == (was.id, was.name, was.activities)
      and (now.fabric, now.home) == (model.fabric, model.home)
  }

  Week { ..self, headings: @headings.map(it => dressed(it, today.heading(it.id) else it)) }
}

fn dressed(heading: Heading, model: Heading) -> Heading {
  Heading { ..heading, fabric: model.fabric, home: model.home }
}

// The same headings and activities with other times for this week, in the list's order.
pub fn Week.with_times(self, times: [List<Int>]) -> Week {
  require times.size == @headings.size and times.sum(row => row.sum()) <= minutes_in_week
  require every i, row in times {
    row.size == @headings[i].activities.size and row.all(it => 0 <= it <= minutes_in_week)
  }

  claim keeps_all_but_times(self, result)
  claim result.assigned(:actual) == times.sum(row => row.sum())
  claim every i, row in times {
    result.headings[i].minutes(:actual) == row.sum()
      and every j, minutes in row { result.headings[i].activities[j].actual == minutes }
  }

  headings = List.filled_by(times.size, i => retimed(@headings[i], times[i]))
  proof totals_follow(@headings, times, headings)
  Week { ..self, headings }
}

proof fn totals_follow(before: [Heading], times: [List<Int>], after: [Heading]) {
  require before.size == after.size and times.size == after.size and every i, it in after {
    it.minutes(:actual) == times[i].sum() and it.minutes(:ideal) == before[i].minutes(:ideal)
  }

  claim after.sum(it => it.minutes(:actual)) == times.sum(row => row.sum())
  claim after.sum(it => it.minutes(:ideal)) == before.sum(it => it.minutes(:ideal))

  if after.size > 0 { totals_follow(before[1..], times[1..], after[1..]) }
}

fn retimed(heading: Heading, times: [Int]) -> Heading {
  require times.size == heading.activities.size and times.all(it => 0 <= it <= minutes_in_week)

  claim result.minutes(:actual) == times.sum() and result.minutes(:ideal) == heading.minutes(:ideal)

  Heading {
    ..heading,
    activities: List.filled_by(times.size, i => Activity {
      ..heading.activities[i],
      actual: times[i],
    }),
  }
}

pub fn Week.heading(self, id: Int) -> read Heading? {
  @headings.first_where(heading => heading.id == id)
}

// Finds it under whichever heading it has, which may not be the one that it had in another week.
pub fn Week.activity(self, id: Int) -> read Activity? {
  // Many claims are stated by this function, so these tie it to what's stored.
  claim every heading in @headings {
    every it in heading.activities { it.id != id or result == it }
  }

  claim (result is not none) == @headings.any(heading => heading.has_activity(id))

  for heading in @headings {
    if heading.activities.first_where(it => it.id == id) is some(found) { return found }
  }

  none
}

pub fn Heading.has_activity(self, id: Int) -> Bool { @activities.any(it => it.id == id) }

pub fn Week.assigned(self, plan: Plan) -> Int { @headings.sum(heading => heading.minutes(plan)) }

// The time that no activity has.
pub fn Week.bare_floor(self, plan: Plan) -> Minutes {
  // Every minute of the week is either in one activity or on the floor.
  claim result + @headings.sum(heading => heading.activities.sum(it => it.minutes(plan))) == 10_080

  minutes_in_week - @assigned(plan)
}

fn Week.position(self, id: Int) -> Size {
  @headings.find_where(heading => heading.id == id) else fail Refusal.gone
}

fn Heading.position(self, id: Int) -> Size {
  @activities.find_where(activity => activity.id == id) else fail Refusal.gone
}

// Every activity has the time that it had before, in both weeks, and none has come or gone.
spec fn keeps_times(before: Week, after: Week) -> Bool {
  every heading_id: Int, id: Int, plan: Plan {
    after.minutes_of(heading_id, id, plan) == before.minutes_of(heading_id, id, plan)
  }
}

// This follows an activity to another heading.
spec fn keeps_surviving_times(before: Week, after: Week) -> Bool {
  every id: Int {
    if before.activity(id) is some(had) and after.activity(id) is some(now) {
      (now.actual, now.ideal) == (had.actual, had.ideal)
    }
  }
}

// As `keeps_times`, for all but one activity.
spec fn keeps_other_times(before: Week, after: Week, heading_id: Int, id: Int) -> Bool {
  every other_heading: Int, other: Int, plan: Plan {
    (other_heading, other) == (heading_id, id)
      or after.minutes_of(other_heading, other, plan)
        == before.minutes_of(other_heading, other, plan)
  }
}

// The headings and activities have the same order, names, fabrics and homes as before.
pub spec fn keeps_all_but_times(before: Week, after: Week) -> Bool {
  after.headings.size == before.headings.size and every i, was in before.headings {
    now = after.headings[i]
    (now.id, now.name, now.fabric, now.home) == (was.id, was.name, was.fabric, was.home)
      and now.activities.size == was.activities.size
      and every j, it in was.activities {
        now.activities[j].id == it.id and now.activities[j].name == it.name
      }
  }
}

// The headings are as they were, with every name and time, but for their homes.
pub spec fn keeps_all_but_homes(before: Week, after: Week) -> Bool {
  after.headings.size == before.headings.size and every i, was in before.headings {
    after.headings[i] == Heading { ..was, home: after.headings[i].home }
  }
}

// Returns the new heading's id.
pub fn Week.add_heading(edit self, name: Name, fabric: Fabric, home: Home) -> Int {
  claim fails == (old @headings.size == max_headings)
  claim if fails { identical(self, old self) }
  claim if succeeds {
    @headings == old @headings + [Heading { id: result, name, fabric, home }]
  }

  claim keeps_times(old self, self)

  if @headings.size == max_headings { fail Refusal.too_many }
  @headings.push(Heading { id: @next_id, name, fabric, home })
  @next_id += 1
  @next_id - 1
}

// Adds an activity that has no time yet, and returns its id.
pub fn Week.add_activity(edit self, heading_id: Int, name: Name) -> Int {
  claim succeeds == (old @heading(heading_id) is some(it) and it.activities.size < max_activities)
  claim if fails { identical(self, old self) }
  claim every plan: Plan { @assigned(plan) == old @assigned(plan) }
  claim if succeeds {
    keeps_other_times(old self, self, heading_id, result) and every plan: Plan {
      (old self).minutes_of(heading_id, result, plan) is none
        and @minutes_of(heading_id, result, plan) == 0
    }
  }

  at = @position(heading_id)
  if @headings[at].activities.size == max_activities { fail Refusal.too_many }
  @headings[at].activities.push(Activity { id: @next_id, name })
  @next_id += 1
  @next_id - 1
}

// The minutes of one activity, or none if there's no such activity.
pub fn Week.minutes_of(self, heading_id: Int, id: Int, plan: Plan) -> Minutes? {
  // Many claims are stated by this function, so this one ties it to what's stored.
  claim every heading in @headings {
    every activity in heading.activities {
      if (heading.id, activity.id) == (heading_id, id) {
        result == if plan == :actual { activity.actual } else { activity.ideal }
      }
    }
  }

  claim (result is not none) == any heading in @headings {
    heading.id == heading_id and heading.activities.any(activity => activity.id == id)
  }

  heading = try @heading(heading_id)
  (try heading.activities.first_where(activity => activity.id == id)).minutes(plan)
}

// An activity grows by taking from the bare floor, and never from another activity.
pub fn Week.set_minutes(edit self, heading_id: Int, id: Int, plan: Plan, minutes: Int) {
  require minutes >= 0

  spec before = old @minutes_of(heading_id, id, plan)
  claim succeeds == (before is some(had) and minutes <= had + old @bare_floor(plan))
  claim if fails { identical(self, old self) }
  claim keeps_all_but_times(old self, self)
  claim if succeeds { @minutes_of(heading_id, id, plan) == minutes }
  claim if succeeds {
    @bare_floor(plan) == old @bare_floor(plan) + (before else 0) - minutes
  }

  claim every other_heading: Int, other: Int, other_plan: Plan {
    (other_heading, other, other_plan) == (heading_id, id, plan)
      or @minutes_of(other_heading, other, other_plan)
        == old @minutes_of(other_heading, other, other_plan)
  }

  at = @position(heading_id)
  row = @headings[at].position(id)
  available = @headings[at].activities[row].minutes(plan) + @bare_floor(plan)
  if minutes > available { fail Refusal.no_room(available) }
  match plan {
    :actual => @headings[at].activities[row].actual = minutes
    :ideal => @headings[at].activities[row].ideal = minutes
  }
}

// Makes the ideal week the same as this one.
pub fn Week.copy_to_ideal(edit self) {
  claim every heading in @headings { heading.activities.all(activity => activity.gain() == 0) }
  claim @assigned(:actual) == old @assigned(:actual)
  claim keeps_all_but_times(old self, self)

  // Each time in this week stays as it was, and the ideal week gets it too.
  claim every heading_id: Int, id: Int, plan: Plan {
    @minutes_of(heading_id, id, plan) == old @minutes_of(heading_id, id, :actual)
  }

  @headings = @headings.map(with_ideal_copied)
}

fn with_ideal_copied(heading: Heading) -> Heading {
  claim every plan: Plan { result.minutes(plan) == heading.minutes(:actual) }

  Heading {
    ..heading,
    activities: heading.activities.map(it => Activity { ..it, ideal: it.actual }),
  }
}

pub fn Week.remove_heading(edit self, id: Int) {
  claim succeeds == (old @heading(id) is not none)
  claim if fails { identical(self, old self) }
  claim @heading(id) is none
  claim every other: Int { other == id or @heading(other) == old @heading(other) }

  // Its time goes back to the bare floor.
  claim every plan: Plan {
    @bare_floor(plan) == old @bare_floor(plan) + (old @heading(id)?.minutes(plan) else 0)
  }

  _ = @headings.remove(@position(id))
}

pub fn Week.remove_activity(edit self, heading_id: Int, id: Int) {
  claim succeeds == (old @minutes_of(heading_id, id, :actual) is not none)
  claim if fails { identical(self, old self) }
  claim every plan: Plan { @minutes_of(heading_id, id, plan) is none }
  claim keeps_other_times(old self, self, heading_id, id)

  // Its time goes back to the bare floor.
  claim every plan: Plan {
    @bare_floor(plan) == old @bare_floor(plan) + (old @minutes_of(heading_id, id, plan) else 0)
  }

  at = @position(heading_id)
  _ = @headings[at].activities.remove(@headings[at].position(id))
}

// Puts an activity at the end of another heading, in both weeks.
pub fn Week.move_activity(edit self, from: Int, id: Int, to: Int) {
  require from != to

  claim succeeds
    == (old @minutes_of(from, id, :actual) is not none
      and old @heading(to) is some(it)
      and it.activities.size < max_activities)
  claim if fails { identical(self, old self) }
  claim if succeeds {
    (old self).activity(id) is some(it) and has_moved(old self, self, it, from, to)
  }

  // No activity is lost or copied, and none has another name or time.
  claim every any_id: Int { @activity(any_id) == (old self).activity(any_id) }
  claim if succeeds { @headings.count(heading => heading.has_activity(id)) == 1 }

  // One heading gains just what the other loses, and the bare floor stays as it was.
  claim every plan: Plan { @bare_floor(plan) == old @bare_floor(plan) }
  claim if succeeds {
    every i, was in old @headings {
      every plan: Plan {
        moved = (old self).minutes_of(from, id, plan) else 0
        @headings[i].minutes(plan) - was.minutes(plan)
          == if was.id == to { moved } else if was.id == from { -moved } else { 0 }
      }
    }
  }

  (source, target) = (@position(from), @position(to))
  row = @headings[source].position(id)
  if @headings[target].activities.size == max_activities {
    fail Refusal.full(@headings[target].name)
  }

  activity = @headings[source].activities.remove(row)
  @headings[target].activities.push(activity)
}

// It has left one heading for the end of the other, and all else is as it was, in the same order.
spec fn has_moved(before: Week, after: Week, activity: Activity, from: Int, to: Int) -> Bool {
  after.headings.size == before.headings.size and every i, was in before.headings {
    now = after.headings[i]
    (now.id, now.name, now.fabric, now.home) == (was.id, was.name, was.fabric, was.home)
      and if was.id == to {
        now.activities == was.activities + [activity]
      } else if was.id == from {
        any row in 0..was.activities.size {
          was.activities[row] == activity
            and now.activities == was.activities[..row] + was.activities[row + 1..]
        }
      } else {
        now.activities == was.activities
      }
  }
}

pub fn Week.rename_heading(edit self, id: Int, name: Name) {
  claim succeeds == (old @heading(id) is not none)
  claim @heading(id) == (old @heading(id)).map(it => Heading { ..it, name })
  claim every other: Int { other == id or @heading(other) == old @heading(other) }
  claim keeps_times(old self, self)

  @headings[@position(id)].name = name
}

pub fn Week.set_fabric(edit self, id: Int, fabric: Fabric) {
  claim succeeds == (old @heading(id) is not none)
  claim @heading(id) == (old @heading(id)).map(it => Heading { ..it, fabric })
  claim every other: Int { other == id or @heading(other) == old @heading(other) }
  claim keeps_times(old self, self)

  @headings[@position(id)].fabric = fabric
}

pub fn Week.set_home(edit self, id: Int, home: Home) {
  claim succeeds == (old @heading(id) is not none)
  claim @heading(id) == (old @heading(id)).map(it => Heading { ..it, home })
  claim every other: Int { other == id or @heading(other) == old @heading(other) }
  claim keeps_times(old self, self)

  @headings[@position(id)].home = home
}

// The homes are in the headings' order.
pub fn Week.set_homes(edit self, homes: [Home]) {
  require homes.size == @headings.size

  claim keeps_all_but_homes(old self, self)
  claim every i, home in homes { @headings[i].home == home }

  @headings = List.filled_by(homes.size, i => Heading { ..@headings[i], home: homes[i] })
}

pub fn Week.rename_activity(edit self, heading_id: Int, id: Int, name: Name) {
  claim succeeds == (old @minutes_of(heading_id, id, :actual) is not none)
  claim if fails { identical(self, old self) }
  claim keeps_times(old self, self)
  claim if succeeds { @name_of(heading_id, id) == name }
  claim every other_heading: Int, other: Int {
    (other_heading, other) == (heading_id, id)
      or @name_of(other_heading, other) == old @name_of(other_heading, other)
  }

  at = @position(heading_id)
  row = @headings[at].position(id)
  @headings[at].activities[row].name = name
}

spec fn Week.name_of(self, heading_id: Int, id: Int) -> Name? {
  (try (try @heading(heading_id)).activities.first_where(activity => activity.id == id)).name
}
