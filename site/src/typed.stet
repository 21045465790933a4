// Reads the names and times that people type.
import unicode
import ./minutes { parse }
import ./week { Name }

pub type Mistake = no_name | not_a_time(typed: Text)

pub fn name_in(typed: Str) -> Name { Name.of(unicode.trim(typed)) else fail Mistake.no_name }

// An empty field means no time.
pub fn minutes_in(typed: Str) -> Int {
  if typed.is_blank() { return 0 }
  parse(typed) else fail Mistake.not_a_time(typed)
}

test "a name is trimmed, and a blank is no time but not a name" {
  expect name_in(" Long nap ") == "Long nap" and minutes_in(" ") == 0
  expect name_in(" ") fails Mistake.no_name
  expect minutes_in("ages") fails Mistake.not_a_time("ages")
}
