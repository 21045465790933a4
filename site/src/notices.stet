// The words of the notices that say what's been done, or why it couldn't be.
import time { Date }
import widgets/toasts
import ./archive { Filing, FilingRefusal, max_past_weeks, week_of }
import ./minutes { written }
import ./typed { Mistake }
import ./week { Refusal, max_activities }

pub type Notice =
  | moved(activity: Text, heading: Text)
  | blanket_removed
  | started_over
  | put_away(Filing, monday: Date)
  | thrown_out(monday: Date)

pub fn show(notice: Notice) {
  toasts.show(match notice {
    :moved(activity, heading) => "{activity} is now under {heading}."
    :blanket_removed => "The blanket is gone from both weeks. Undo brings it back."
    :started_over => "Undo brings your week back."
    :put_away(:added, monday) => "Put away under Past weeks, as the {week_of(monday)}."
    :put_away(:replaced, monday) =>
      "This week replaced the {week_of(monday)}. Undo brings the old one back."
    :put_away(:already_there, monday) => "It’s already under Past weeks, as the {week_of(monday)}."
    :thrown_out(monday) => "The {week_of(monday)} is thrown out. Undo brings it back."
  })
}

// Does the work, or else says why it can't be done and returns false.
pub fn attempt(work: fn() fails Mistake | Refusal | FilingRefusal) -> ignorable Bool {
  work() catch failure {
    explanation = match failure {
      Mistake(mistake) => mistake_explanation(mistake)
      Refusal(refusal) => refusal_explanation(refusal)
      FilingRefusal(refusal) => filing_explanation(refusal)
    }

    toasts.show(explanation, kind: :warning)
    return false
  }

  true
}

fn mistake_explanation(mistake: Mistake) -> Text {
  match mistake {
    :no_name => "That needs a name."
    :not_a_time(typed) => "“{typed}” isn’t a length of time. Try 1h 30m, 45m or 8h x 7."
  }
}

fn refusal_explanation(refusal: Refusal) -> Text {
  match refusal {
    :no_room(0) => "There’s no bare floor left. Take some time from something else first."
    :no_room(available) =>
      "A week has only 168 hours, so there’s room for {written(available)} at most."
    :too_many => "There’s no room for another."
    :full(heading) => "{heading} already has {max_activities} patches, which is all that it holds."
    :gone => "That has just been moved or removed in another tab."
  }
}

fn filing_explanation(refusal: FilingRefusal) -> Text {
  match refusal {
    :not_begun => "That week hasn’t begun, so it can’t be put away yet."
    :full => "There’s room for {max_past_weeks} past weeks. Throw one out first."
  }
}
