// Lengths of time in whole minutes, and how people write them.

pub const minutes_in_week = 7 * 24 * 60

pub type Minutes = Int where 0 <= it <= minutes_in_week

// Writes a length of time such as "7h 30m", "7h" or "30m".
pub fn written(minutes: Int) -> Text {
  require minutes >= 0

  (hours, rest) = (minutes / 60, minutes % 60)
  if rest == 0 { "{hours}h" } else if hours == 0 { "{rest}m" } else { "{hours}h {rest}m" }
}

// Writes a gain or a loss, such as "+2h" or "−45m".
pub fn signed(minutes: Int) -> Text {
  if minutes < 0 { "−{written(-minutes)}" } else { "+{written(minutes)}" }
}

// Reads what someone typed, such as "7h 30m", "7:30", "7.5" or "45 min", to the nearest minute. It
// may have a number of times, as in "8h x 7" or "7 x 8h". The answer can be longer than a week.
pub fn parse(typed: Str) -> Int? {
  text = typed.lower_ascii().replace("×", "x").replace("*", "x").replace(",", ".")
  (first, rest) = text.cut('x')
  second = rest else "1"
  (length, times) = if is_count(second) { (first, second) } else { (second, first) }
  count = try times.trim().parse_digits(10)
  exact = (try parse_length(length.trim())) * F64(count)
  exact.round().to_int()
}

fn is_count(text: Str) -> Bool { text.trim().parse_digits(10) is not none }

fn parse_length(text: Str) -> F64? {
  if text.cut(':') is (hours, some(minutes)) {
    if minutes.size != 2 or minutes >= "60" { return none }
    return F64(try hours.parse_digits(10)) * 60.0 + F64(try minutes.parse_digits(10))
  }

  (amount, unit, rest) = try parse_amount(text)
  if is_minutes(unit) and rest.is_empty() { return amount }
  if unit.is_empty() and rest.is_empty() { return amount * 60.0 }
  if unit is not ("h" | "hr" | "hrs" | "hour" | "hours") { return none }
  if rest.is_empty() { return amount * 60.0 }

  // After the hours, a number means minutes whether or not it says so.
  (more, more_unit, left_over) = try parse_amount(rest)
  if not left_over.is_empty() or not (more_unit.is_empty() or is_minutes(more_unit)) { return none }
  amount * 60.0 + more
}

fn is_minutes(unit: Str) -> Bool { unit is "m" | "min" | "mins" | "minute" | "minutes" }

const digits = ascii_set("0123456789.")
const letters = ascii_set_where(c => c is 'a'..='z')

// Splits off a number and the word after it, and returns those and the rest.
fn parse_amount(text: Str) -> (F64, Str, Str)? {
  number_end = text.bytes.skip(0, digits)
  after = text[number_end..].trim()
  unit_end = after.bytes.skip(0, letters)
  (number, unit) = (text[..number_end], after[..unit_end])
  plain = if is_minutes(unit) and has_thousands(number) {
    number.replace(".", "")
  } else {
    "{number}"
  }

  (try plain.to_float(), unit, after[unit_end..].trim())
}

// Nobody counts thousandths of a minute, so the mark in "1,200m" or "1.200m" sets off thousands.
fn has_thousands(number: Str) -> Bool {
  number.cut('.') is (whole, some(rest))
    and rest.size == 3
    and not rest.has('.')
    and (whole.parse_digits(10) else 0) > 0
}
