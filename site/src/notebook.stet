// The list of hours beside the room. The heading that's open is the blanket that's crawled into.
import icons { Icon }
import ./heading_editor { HeadingEditor }
import ./minutes { minutes_in_week, written }
import ./planner
import ./week { Heading }

pub view Notebook() {
  <section class="notebook light" aria-label="Hours">
    <header>
      <h2>{planner.plan.label}</h2>
      <p class="covered">
        "{written(planner.week.assigned(planner.plan))} of {written(minutes_in_week)} under blankets"
      </p>
    </header>
    <ul class="headings" tabindex="-1">
      for heading in planner.week.headings { <HeadingRow heading={heading}/> }
      <li class="bare-floor">
        <div class="summary">
          <span class="swatch"></span>
          <span class="name">"Bare floor"</span>
          <small>"Time that has no heading"</small>
          <span class="hours">{written(planner.week.bare_floor(planner.plan))}</span>
        </div>
      </li>
    </ul>
  </section>
}

view HeadingRow(heading: Heading) {
  live is_open = planner.inside == heading.id
  live fabric = heading.fabric

  <li id="heading-{heading.id}" class="heading" class.open={@is_open}>
    <button
      class="plain summary"
      aria-expanded={@is_open}
      on.click={if @is_open { planner.crawl_out() } else { planner.crawl_into(heading.id) }}
    >
      <span
        class="swatch"
        style.background-color="hsl({@fabric.hue} {@fabric.saturation}% {@fabric.lightness}%)"
      ></span>
      <span class="name">{heading.name}</span>
      <small>
        if heading.activities.is_empty() {
          "No activities yet"
        } else {
          {heading.activities.map(activity => activity.name).join(", ")}
        }
      </small>
      <span class="hours">{written(heading.minutes(planner.plan))}</span>
      <Icon name={icons.chevron_down}/>
    </button>
    if @is_open { <HeadingEditor heading={heading}/> }
  </li>
}
