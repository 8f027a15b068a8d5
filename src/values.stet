// Reads the values that people type. They're compared as text, so a number is always saved in one
// way. Otherwise "5", "5.0" and "5s" would be three values, and someone would be sent to change one
// into another.
import calls
import unicode
import ./spelling
import ./state { Value }

// Reads what was typed in `field`, for a setting that's measured in `unit`, which may be "".
pub fn read_value(typed: Str, unit: Str, field: Str? = none) -> Value {
  if spelling.has_something_visible(typed) and Value.of(tidy(typed, unit)) is some(value) {
    return value
  }

  fail calls.invalid("Enter a value of up to 200 characters.", field: field)
}

pub spec fn is_acceptable(typed: Str, unit: Str) -> Bool {
  spelling.has_something_visible(typed) and Value.of(tidy(typed, unit)) is not none
}

// Without a unit, digits may be a version or a code, in which every zero matters.
fn tidy(typed: Str, unit: Str) -> Text {
  claim if unit.is_empty() { result == unicode.trim(typed) }

  text = unicode.trim(typed)
  if unit.is_empty() { return text }

  number = plain_number(unicode.trim(without_unit(text, unit))) else return text
  if unit == "%" { "{number}%" } else { "{number} {unit}" }
}

// A unit such as "1/min" has to follow a space, or it would take the last digit of "121/min".
fn without_unit(text: Str, unit: Str) -> Str {
  from text

  rest = text.strip_suffix(unit) else return text
  could_be_number =
    unit.char_list() is [first, ..] and (unicode.is_digit(first) or first is '.' | ',')
  follows_space = rest.char_list() is [.., last] and last.is_space()
  if could_be_number and not follows_space { text } else { rest }
}

// Drops the zeros that make no difference. It works on the digits, so nothing is ever rounded.
fn plain_number(text: Str) -> Text? {
  unsigned = text.strip_prefix("-") else text
  (before_point, after_point) = unsigned.cut('.')
  var whole = before_point, fraction = after_point else ""
  digits = "{whole}{fraction}"
  if digits.is_empty() or not digits.bytes.all(byte => byte.is_digit()) { return none }

  while whole.strip_prefix("0") is some(rest) { whole = rest }
  while fraction.strip_suffix("0") is some(rest) { fraction = rest }
  if whole.is_empty() and fraction.is_empty() { return "0" }

  sign = if text.starts_with("-") { "-" } else { "" }
  point = if fraction.is_empty() { "" } else { "." }
  "{sign}{whole.pad_start(1, '0')}{point}{fraction}"
}
