import ./sample { sample_week }

const sleep = 1
const naps = 4

test "the biggest winners and losers come first" {
  expect story(sample_week())
    == "Play (+10h), Sleep (+9h), Me (+3h 15m) and Kids (+30m) swallowed the floor. "
      + "Work (−9h 30m) and Chores (−9h) gave some back."
}

test "a week may have no winners, no losers, or neither" {
  var week = sample_week()
  week.copy_to_ideal()
  expect story(week) == "Every blanket is the same size as it is this week."
  week.set_minutes(sleep, naps, :ideal, 61)
  expect story(week) == "Sleep (+1m) swallowed the floor."
  week.set_minutes(sleep, naps, :ideal, 0)
  expect story(week) == "Sleep (−1h) gave some floor back."
}

test "a caption with many winners or losers is cut short" {
  var week = sample_week()
  for heading in sample_week().headings {
    for activity in heading.activities { week.set_minutes(heading.id, activity.id, :ideal, 0) }
  }

  expect story(week)
    == "Sleep (−46h 30m), Work (−44h 30m), Kids (−22h 30m) and 3 more gave some floor back."
}

test "a blanket's patches may have winners, losers, both or neither" {
  var week = sample_week()
  expect patch_story(week.headings[0])
    == "Nights (+10h 30m) and Naps (+1h) gained time. Lying awake (−2h 30m) lost some."
  expect patch_story(week.headings[3])
    == "Laundry (−2h 30m), Tidying (−2h), Cooking (−2h) and 2 more lost time."
  week.copy_to_ideal()
  expect patch_story(week.headings[0]) == "Every patch is the same size as it is this week."
  week.set_minutes(sleep, naps, :ideal, 61)
  expect patch_story(week.headings[0]) == "Naps (+1m) gained time."
}
