test "a length is written in hours and minutes" {
  expect [0, 45, 60, 450, 10_080].map(written) == ["0h", "45m", "1h", "7h 30m", "168h"]
  expect signed(90) == "+1h 30m" and signed(-5) == "−5m"
}

test "every length in a week reads back as it was written" {
  for minutes in 0..=minutes_in_week { expect parse(written(minutes)) == minutes }
}

test "seven and a half hours can be typed in many ways" {
  for typed in ["7h30", "7:30", "7.5", "7,5", " 7.5 Hours ", "450m", "7 hr 30 min", "90m x 5"] {
    expect parse(typed) == 450
  }
}

test "a daily habit can be multiplied" {
  expect parse("8h x 7") == 3360
  expect parse("0:20×5") == 100
  expect parse("1.5*2") == 180
}

test "the number of times can come first, but one side has to be a whole number" {
  expect ["7 x 8h", "5 x 45m", "5×0:20", "2*1.5", "7 x 8"].map(parse) == [3360, 225, 100, 180, 3360]
  for typed in ["8h x 7h", "1.5 x 2h", "x 8h", "7 x 8h x 2", "7 x 8 x 2"] {
    expect parse(typed) is none
  }
}

test "a length and a number of times read the same either way round" (minutes: Minutes, times: u8) {
  expect parse("{times} x {written(minutes)}") == minutes * Int(times)
  expect parse("{written(minutes)} x {times}") == minutes * Int(times)
}

test "a fraction of a minute is rounded" {
  expect parse("1.33") == 80
  expect parse("0.4m") == 0
}

test "text that isn't a length of time is refused" {
  for typed in [
    "", "h", "-2", "7:5", "7:75", "2 days", "30m 2h", "1h 2h", "1 2", "2x", "1e3", "½", "1.2.3m",
  ] {
    expect parse(typed) is none
  }
}

test "no text gives a negative length" (typed: Text) { expect (parse(typed) else 0) >= 0 }

test "a comma in a large number of minutes isn't a decimal point" { expect parse("1,200m") == 1200 }

test "every length in a week reads right as minutes, however its thousands are marked" {
  for minutes in 0..=minutes_in_week {
    for mark in ["", ",", "."] {
      expect parse("{minutes.with_commas().replace(",", mark)} min") == minutes
    }
  }
}

test "a decimal comma or point still works in hours, and in a few minutes" {
  expect ["1,250", "1.250h", "2,5m", "0,500m x 2", "1,25m x 4"].map(parse) == [75, 75, 3, 1, 5]
}
