// A point in a sheet's history, as `--at` and `--since` give it.
import time

pub type Point = number(Int) | time(Moment)

pub Point is Shown {
  fn text(self) -> Text {
    match self {
      :number(version) => "{version}"
      :time(moment) => time_text(moment)
    }
  }
}

pub Point is FromText {
  misfit =
    "must be a version's number, a date such as 2027-01-08, or a time such as 2027-01-08T09:30:00Z"

  fn read(text: Str) -> Point? {
    if text.to_int() is some(version) { return :number(version) }

    // RFC 3339 has other ways to write a time, and only ours is accepted.
    in_full = if time.Date.parse(text) is none { copy text } else { "{text}T23:59:59Z" }
    moment = try time.parse(in_full)
    if time_text(moment) == in_full { :time(moment) } else { none }
  }
}

// Version 0 is the empty sheet, which a list can start from but nothing can end at.
pub type At = Point where is_at_least(it, 1)
pub type Since = Point where is_at_least(it, 0)

// Only a number can be too low.
pub fn is_at_least(point: Point?, lowest: Int) -> Bool {
  if point is some(:number(version)) { version >= lowest } else { true }
}

pub fn Point.version(self) -> Int? {
  if self is :number(version) { version } else { none }
}

// Writes a time in UTC, without any fraction of its second.
pub fn time_text(moment: Moment) -> Text { time.Timestamp.of(moment).format_fixed(0) }
