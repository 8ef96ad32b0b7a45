// Phrases that several screens use.
import locale
import ../../src/planning { Details }

pub fn points(count: Int) -> Text {
  "{count.with_commas()} {if count == 1 { "point" } else { "points" }}"
}

pub fn when(details: Details) -> Text {
  day = "{locale.date(details.date, :weekday)}, {locale.date(details.date)}"
  "{day} at {locale.time(details.starts)}"
}

pub fn ordinal(place: Int) -> Text { "{place}{ending(place % 100, place % 10)}" }

table ending(last_two_digits: Int, last_digit: Int) -> Str {
  11..=13 | _ => "th"
  _       | 1 => "st"
  _       | 2 => "nd"
  _       | 3 => "rd"
  _       | _ => "th"
}

expect [1, 2, 3, 4, 12, 21].map(ordinal) == ["1st", "2nd", "3rd", "4th", "12th", "21st"]
