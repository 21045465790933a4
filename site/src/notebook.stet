// The list of hours beside the room. The heading that's open is the blanket that's crawled into.
import icons { Icon }
import ./edits
import ./heading_editor { HeadingEditor, Swatch }
import ./keys { EscapableField }
import ./minutes { minutes_in_week, signed, written }
import ./past_weeks { NoPastWeeks, PastHeading, PutAway, ThrowOut, WeekPicker, title_of }
import ./piece_row { PieceRow }
import ./saved
import ./showing
import ./week { Heading, Week, max_headings }

pub view Notebook() {
  <section class="notebook light" aria-label="Hours">
    if showing.is_looking_back and saved.archive.weeks.is_empty() {
      <NoPastWeeks/>
    } else {
      if showing.is_looking_back { <WeekPicker/> }
      <Hours/>
    }
  </section>
}

view Hours() {
  <header>
    <h2>
      if showing.is_looking_back { {title_of(showing.picked)} } else { {showing.current_tab.label} }
    </h2>
    if showing.is_looking_back and showing.picked is some(monday) { <ThrowOut monday={monday}/> }
    <p class="covered">
      "{written(showing.week.assigned(showing.plan))} of {written(minutes_in_week)} under blankets"
    </p>
  </header>
  <div class="pages">
    <ul class="headings" tabindex="-1">
      for heading in showing.week.headings { <HeadingRow heading={heading}/> }
    </ul>
    if not showing.is_looking_back { <Planning/> }
  </div>
  <BareFloor/>
}

view Planning() {
  if saved.week.headings.is_empty() {
    <p class="hint">"The room is empty. Start with a heading such as Sleep, Work or Play."</p>
  }
  if saved.week.headings.size < max_headings {
    <NewHeading/>
  } else {
    <p class="hint">"The room holds up to {max_headings} blankets."</p>
  }
  if showing.plan == :ideal { <IdealNotes/> } else { <PutAway/> }
  if saved.is_sample { <SampleNote/> }
}

// These come last, so that a row doesn't move under the pointer when one appears.
view IdealNotes() {
  if saved.week.assigned(:ideal) == 0 and saved.week.assigned(:actual) > 0 {
    <button class="primary" on.click={edits.copy_to_ideal()}>"Start from this week’s hours"</button>
  }
  if saved.week.headings.any(heading => heading.gain() > 0) {
    <p class="hint legend">"Gold stripes show how much floor was swallowed."</p>
  }
}

view SampleNote() {
  fn start() {
    edits.start_over(Week())
    Window.focus("new-heading")
  }

  <p class="sample-note">
    if saved.is_unreadable { <strong>"Your saved week couldn’t be read. "</strong> }
    "This is a sample. Open a heading and make it yours, or "
    <button class="link" on.click={start()}>"start with an empty room"</button>
    ". Your hours stay in this browser."
  </p>
}

view BareFloor() {
  <div class="summary bare-floor">
    <span class="swatch"></span>
    <span class="name">"Bare floor"</span>
    <small>"Time that has no heading"</small>
    <span class="hours">{written(showing.week.bare_floor(showing.plan))}</span>
    <Gain minutes={showing.week.floor_gain()}/>
  </div>
}

view Gain(minutes: Int) {
  if showing.plan.shown_gain(minutes) != 0 {
    <span class="gain" class.grown={minutes > 0}>{signed(minutes)}</span>
  }
}

view NewHeading() {
  var name = ""

  fn add() {
    if not edits.add_heading(@name) { return }
    @name = ""
    Window.focus("new-activity")
  }

  <form class="new-heading" on.submit={add()}>
    <EscapableField
      id="new-heading"
      aria-label="New heading"
      placeholder="New heading"
      maxlength="40"
      autocomplete="off"
      text={edit @name}
    />
    <button disabled={@name.is_blank()}>"Add a blanket"</button>
  </form>
}

view HeadingRow(heading: Heading) {
  live is_open = showing.inside == heading.id

  <li id="heading-{heading.id}" class="heading" class.open={@is_open}>
    <PieceRow style.display="contents" piece={:blanket(heading.id)}>
      <button
        class="plain summary"
        aria-expanded={@is_open}
        on.click={if @is_open { showing.crawl_out() } else { showing.crawl_into(heading.id) }}
      >
        <Swatch fabric={heading.fabric}/>
        <span class="name">{heading.name}</span>
        <small>
          if heading.activities.is_empty() {
            "No activities yet"
          } else {
            {heading.activities.map(activity => activity.name).join(", ")}
          }
        </small>
        <span class="hours">{written(heading.minutes(showing.plan))}</span>
        <Gain minutes={heading.gain()}/>
        <Icon name={icons.chevron_down}/>
      </button>
    </PieceRow>
    if @is_open and showing.is_looking_back {
      <PastHeading heading={heading}/>
    } else if @is_open {
      <HeadingEditor heading={heading}/>
    }
  </li>
}
