// Reads numbers and dates out of free text. It gives up where it would have to guess, or drop part
// of what was written, so that the text is set aside for a person to look at.
import json { Json }
import time { Date }
import unicode
import ./values { Number }

pub table DecimalMark | before_fraction: Str | between_thousands: Str {
  point               | "."                  | ","
  comma               | ","                  | "."
}

pub DecimalMark is Json

// With a point, this reads "1200", "-1,200.50" or ".5". It doesn't read "007", "+1555" or "12E4",
// which are likelier to be codes, or "$5" and "5 kg", whose units would be lost.
pub fn number(text: Str, mark: DecimalMark) -> Number? {
  trimmed = unicode.trim(text)
  (whole, fraction) = trimmed.trim_prefix("-").cut_text(mark.before_fraction)
  if fraction is some(digits) and not is_digits(digits) { return none }
  if not (is_whole_number(whole, mark) or (whole.is_empty() and fraction is not none)) {
    return none
  }

  Number.read(trimmed.replace(mark.between_thousands, "").replace(mark.before_fraction, "."))
}

fn is_whole_number(text: Str, mark: DecimalMark) -> Bool {
  if text.starts_with("0") { return text == "0" }
  (first, after) = text.cut_text(mark.between_thousands)
  rest = after else return is_digits(first)
  is_digits(first)
    and first.size <= 3
    and rest.split_text(mark.between_thousands).all(group => is_digits(group) and group.size == 3)
}

fn is_digits(text: Str) -> Bool {
  not text.is_empty() and text.bytes.all(byte => byte.is_digit())
}

pub type DateOrder = day_first | month_first
pub DateOrder is Json

const date_separators = ascii_set("-/., ")

// Returns each date that the text could mean, so two for "3/4/2027" unless an order is given. A
// year has to have four digits.
pub fn dates(text: Str, order: DateOrder?) -> List<Date> {
  parts = unicode.trim(text).split_in(date_separators).filter(part => not part.is_empty())
  [first, second, third] = parts else return []
  if first.size == 4 and is_digits(first) { return date_of(first, second, third) }

  day_first = date_of(third, second, first)
  month_first = date_of(third, first, second)
  has_month_name = not is_digits(first) or not is_digits(second)
  if order is some(given) and not has_month_name {
    return if given is :day_first { day_first } else { month_first }
  }

  if day_first == month_first { day_first } else { day_first + month_first }
}

// The list has the date if there's such a day, and is otherwise empty.
fn date_of(year: Str, month: Str, day: Str) -> List<Date> {
  if year.size != 4 or year == "0000" or day.size > 2 { return [] }
  date = Date.of(
    digits_of(year) else return [],
    month_of(month) else return [],
    digits_of(day) else return [],
  )

  [date else return []]
}

fn digits_of(text: Str) -> Int? {
  if is_digits(text) { text.to_int() } else { none }
}

const month_names: List<Text> = [
  "january", "february", "march", "april", "may", "june", "july", "august", "september", "october",
  "november", "december",
]

fn month_of(text: Str) -> Int? {
  if text.size <= 2 { return digits_of(text) }
  lower = text.lower_ascii()
  (try month_names.find_where(name => name.starts_with(lower))) + 1
}
