// Phrases that several screens use.
import locale
import ../../src/planning { Details }

pub fn points(count: Int) -> Text {
  "{count.with_commas()} {if count == 1 { "point" } else { "points" }}"
}

pub fn when(details: Details) -> Text {
  day = "{locale.date(details.date, :weekday)}, {locale.date(details.date)}"
  "{day} at {locale.time(details.starts)}"
}
