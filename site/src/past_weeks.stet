// The parts of the page that put this week away, and look back at past ones.
import time { Date }
import ./archive { week_of }
import ./chart { Chart }
import ./filing
import ./filing_date { DateField }
import ./minutes { written }
import ./piece_row { PieceRow }
import ./progress
import ./saved
import ./showing
import ./week { Heading, Week }

pub view PutAway() {
  fn put_away() {
    if not filing.put_away() { return }

    // There, this form gives way to the list.
    if showing.is_looking_back { Window.focus("usual-week") }
  }

  <form class="put-away" on.submit={put_away()}>
    <DateField id="filing-date" aria-label="A date in the week to put away"/>
    <button>"Put this week away"</button>
  </form>
}

pub fn title_of(monday: Date?) -> Text { monday.map(week_of) else "The usual week" }

pub view NoPastWeeks() {
  <header><h2>"Past weeks"</h2></header>
  <div class="pages">
    <p class="beginning">
      if saved.are_past_weeks_unreadable { <strong>"Your past weeks couldn’t be read. "</strong> }
      "Nothing has been put away yet. When This week has your hours, put it away under its date. "
      "Do that each week, and you’ll see here whether you’re nearing the ideal."
    </p>
    <PutAway/>
  </div>
}

// As radio buttons, a hundred weeks are one stop for the Tab key. On a phone, they may have
// scrolled under the room by the time that it gets there.
pub view WeekPicker() {
  <div
    id="shelf"
    class="shelf"
    role="radiogroup"
    aria-label="Past weeks"
    on.focusin={Window.scroll_into_view("shelf")}
  >
    <WeekChoice monday={none} week={showing.average_week}/>
    for past in saved.archive.weeks {
      <WeekChoice monday={past.monday} week={past.week.value}/>
    }
  </div>
}

view WeekChoice(monday: Date?, week: Week) {
  live distance = progress.distance(week, saved.week)
  live is_picked = showing.picked == monday
  live id: HtmlName = if monday is some(date) { "week-{date.day_number()}" } else { "usual-week" }

  // Undo can pick a week that's far down the list.
  task stay_in_view {
    run while @is_picked

    Window.scroll_into_view(@id)
  }

  <label>
    <input
      type="radio"
      id={@id}
      name="past-week"
      checked={@is_picked}
      on.change={showing.pick(monday)}
    />
    <span class="title">{title_of(monday)}</span>
    if @distance is some(minutes) {
      <span class="distance">
        " " <strong>{written(minutes)}</strong> " " <span>"from the ideal"</span>
      </span>
    }
  </label>
}

pub view ThrowOut(monday: Date) {
  fn throw_out() {
    filing.throw_out(monday)
    Window.focus(if saved.archive.weeks.is_empty() { "filing-date" } else { "usual-week" })
  }

  <button
    class="ghost danger small"
    aria-label="Throw out the {week_of(monday)}"
    on.click={throw_out()}
  >
    "Throw out"
  </button>
}

// An open heading's activities, which can only be read.
pub view PastHeading(heading: Heading) {
  <div class="editor">
    <div class="activities" role="list">
      for activity in heading.activities {
        <PieceRow
          id="time-{activity.id}"
          class="past-activity"
          role="listitem"
          tabindex="0"
          piece={:patch(activity.id)}
        >
          <span>"{activity.name} "</span>
          <span class="hours">{written(activity.actual)}</span>
        </PieceRow>
      }
    </div>
    if saved.week.heading(heading.id) is some(today) { <Chart heading={today}/> }
  </div>
}
