// Dates, times and money as they're written in Lagos, whatever a phone's own settings say.
import time { Date, TimeOfDay }

// West Africa Time has no daylight saving.
const ahead_of_utc = 1h

const weekdays: [Str; 7] = ["Mon", "Tue", "Wed", "Thu", "Fri", "Sat", "Sun"]

pub fn moment(day: Date, hour: TimeOfDay) -> Moment { day.at(hour) - ahead_of_utc }
pub fn date(at: Moment) -> Date { time.date(at + ahead_of_utc) }
pub fn time_of_day(at: Moment) -> TimeOfDay { time.time_of_day(at + ahead_of_utc) }

pub fn weekday(at: Moment) -> Text { weekdays[date(at).weekday() - 1] }
pub fn month(at: Moment) -> Text { time.month_names[date(at).month - 1].first_bytes(3) }
pub fn day_text(at: Moment) -> Text { "{weekday(at)} {date(at).day} {month(at)} {date(at).year}" }

pub fn clock_text(at: Moment) -> Text {
  TimeOfDay { hour, minute, .. } = time_of_day(at)
  minutes = if minute == 0 { "" } else { ":{minute.zero_pad(2)}" }
  "{(hour + 11) % 12 + 1}{minutes}{if hour < 12 { "am" } else { "pm" }}"
}

pub fn hours_text(starts: Moment, ends: Moment) -> Text {
  next_day = if date(ends) == date(starts) { "" } else { " next day" }
  "{clock_text(starts)} to {clock_text(ends)}{next_day}"
}

pub fn when_text(starts: Moment, ends: Moment) -> Text {
  "{day_text(starts)}, {hours_text(starts, ends)}"
}

pub fn naira(amount: Int) -> Text { "₦{amount.with_commas()}" }
