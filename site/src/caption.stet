// The sentence under the room, which says what's on show.
import ./archive { week_of }
import ./comparison
import ./rounding { most_weeks_averaged }
import ./saved
import ./showing
import ./usual { has_removed_time }
import ./week { Heading }

pub view Caption() {
  <p class="caption">
    if showing.is_looking_back {
      <PastCaption/>
    } else if showing.inside is some(id) and saved.week.heading(id) is some(heading) {
      <InsideCaption heading={heading}/>
    } else if showing.plan == :ideal {
      {comparison.story(saved.week)}
    } else if saved.week.assigned(:actual) == 0 {
      "The floor is the week’s 168 hours, and the cat has all of them."
    } else {
      "The floor is the week’s 168 hours. Click a blanket to crawl inside, or drag it somewhere else."
    }
  </p>
}

view InsideCaption(heading: Heading) {
  if heading.minutes(showing.plan) == 0 {
    <span>"This blanket is folded away until one of its activities has some time."</span>
    if heading.minutes(:actual) > 0 { <span>" {comparison.patch_story(heading)}"</span> }
  } else if showing.plan == :ideal {
    {comparison.patch_story(heading)}
  } else {
    "Each patch is an activity. Click one to change its time."
  }
}

view PastCaption() {
  live count = saved.archive.latest(most_weeks_averaged).size

  live subject = if showing.picked is some(monday) {
    "{week_of(monday)}, as it was put away."
  } else if @count == 1 {
    "The usual week has just one week to go by so far."
  } else {
    "The usual week is the average of the latest {@count}."
  }

  live note = if showing.picked is none and has_removed_time(saved.archive, saved.week) {
    "Time for anything since removed is counted as bare floor."
  } else if showing.inside is some(id) and showing.week.heading(id)?.minutes(:actual) == 0 {
    "This blanket is folded away, since it has no time."
  } else if showing.inside is none {
    "Click a blanket to crawl inside."
  } else {
    "Each patch is an activity."
  }

  if @count == 0 {
    "The room is bare until a week has been put away."
  } else {
    "{@subject} {@note}"
  }
}
