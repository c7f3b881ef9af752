// Times of day, and how a record writes a time or a date.
import time { Date, TimeOfDay }

// A time on the day of the meeting, in minutes after midnight.
pub type Minute = Int where 0 <= it < 24 * 60

// What the device's clock shows, in its own time zone.
pub data Now { day: Date, minute: Minute }

pub fn minute_of(clock: TimeOfDay) -> Minute { clock.hour * 60 + clock.minute }

pub fn clock_of(minute: Minute) -> TimeOfDay {
  TimeOfDay { hour: minute / 60, minute: minute % 60, second: 0, ms: 0 }
}

// An extract has to read the same on every computer, so these ignore the browser's language.
pub fn time_text(minute: Minute) -> Text {
  hour = (minute / 60 + 11) % 12 + 1
  half = if minute < 12 * 60 { "am" } else { "pm" }
  "{hour}:{(minute % 60).zero_pad(2)} {half}"
}

pub fn date_text(date: Date) -> Text { "{date.day} {time.month_names[date.month - 1]} {date.year}" }

// The whole days between a notice and its meeting. There are none if it came on the day, or later.
pub fn clear_days(notice: Date, meeting: Date) -> Int {
  max(0, meeting.day_number() - notice.day_number() - 1)
}

pub fn days_text(days: Int) -> Text { days.with_noun("clear day", "clear days") }

expect time_text(0) == "12:00 am"
expect time_text(9 * 60 + 5) == "9:05 am"
expect time_text(12 * 60) == "12:00 pm"
expect time_text(23 * 60 + 59) == "11:59 pm"
expect date_text(Date { year: 2026, month: 12, day: 1 }) == "1 December 2026"

test "a minute survives a trip through a time field" (minute: Minute) {
  expect minute_of(clock_of(minute)) == minute
}
