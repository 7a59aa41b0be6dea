// The time of day, in the rider's own zone.
import locale
import time { Date, TimeOfDay }
import ./rules/units { Time, latest_time, minute }

pub fn read() -> Time { Time((Clock.now().ms() / 1000).clamp(0, latest_time)) }

fn date_of(now: Int) -> Date {
  locale.local_date(Moment.from_seconds(now)) else panic("the date is out of range")
}

fn moment_on(date: Date, of_day: TimeOfDay) -> Time {
  moment = locale.moment_at(date, of_day) else panic("the device doesn't know its own zone")
  Time(moment.ms() / 1000)
}

// The moment at which the clocks show `of_day`, on the day of `now`.
pub fn today_at(of_day: TimeOfDay, now: Int) -> Time { moment_on(date_of(now), of_day) }

pub fn days_after(date: Date, days: Int) -> Date {
  date.plus_days(days) else panic("the date is out of range")
}

// A riding day ends at three in the morning. So someone who's still out at midnight has missed her
// stopping time, and isn't offered all of tomorrow.
const day_ends = TimeOfDay { hour: 3, minute: 0, second: 0, ms: 0 }

// The date on which the riding day of this moment began.
pub fn riding_day(at: Time) -> Date {
  date = date_of(at)
  if at < moment_on(date, day_ends) { days_after(date, -1) } else { date }
}

// The moment in that riding day at which the clocks show `of_day`.
pub fn during(day: Date, of_day: TimeOfDay) -> Time {
  moment_on(if of_day < day_ends { days_after(day, 1) } else { day }, of_day)
}

// Whether one time comes before another in a riding day.
pub fn is_before(one: TimeOfDay, other: TimeOfDay) -> Bool {
  (one < day_ends, one) < (other < day_ends, other)
}

pub fn text(at: Int) -> Text { locale.moment_time(Moment.from_seconds(at)) }

pub fn date_text(date: Date) -> Text { locale.date(date, :month_and_day) }

pub fn duration_text(seconds: Int) -> Text {
  minutes = (seconds + minute / 2) / minute
  if minutes < 60 { "{minutes} min" } else { "{minutes / 60} h {(minutes % 60).zero_pad(2)} min" }
}
