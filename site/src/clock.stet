// The time of day, in the rider's own zone.
import locale
import time { TimeOfDay }
import ./rules/units { Time, hour, latest_time, minute }

pub fn read() -> Time { Time((Clock.now().ms() / 1000).clamp(0, latest_time)) }

// The moment at which the clocks show `of_day`, on the day of `now`.
pub fn today_at(of_day: TimeOfDay, now: Int) -> Time {
  day = locale.local_date(Moment.from_seconds(now)) else panic("the date is out of range")
  moment = locale.moment_at(day, of_day) else panic("the device doesn't know its own zone")
  Time(moment.ms() / 1000)
}

// A riding day ends at three in the morning. So someone who's still out at midnight has missed her
// stopping time, and isn't offered all of tomorrow.
const day_ends_at_hour = 3

pub fn stopping_time(stop_by: TimeOfDay, now: Time) -> Time {
  evening = now - day_ends_at_hour * hour
  today_at(stop_by, if stop_by.hour < day_ends_at_hour { evening + 24 * hour } else { evening })
}

pub fn text(at: Int) -> Text { locale.moment_time(Moment.from_seconds(at)) }

pub fn duration_text(seconds: Int) -> Text {
  minutes = (seconds + minute / 2) / minute
  if minutes < 60 { "{minutes} min" } else { "{minutes / 60} h {(minutes % 60).zero_pad(2)} min" }
}
