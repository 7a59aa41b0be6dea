import ./entry { Entry, Fit, Mark }
import ./ride { Ride }
import ./units { Reading, Time, minute }

// These take minutes from the start, and readings in tenths.
pub fn marked(minutes: Int, tenths: Int, mark: Mark) -> Entry {
  Entry { time: Time(minutes * minute), event: :read(Reading(tenths * 100), mark) }
}

pub fn tapped(minutes: Int, tenths: Int, index: Size, fit: Fit = :in_order) -> Entry {
  marked(minutes, tenths, :landmark(index, fit))
}

pub fn skipped(index: Size) -> Entry { Entry { time: 0, event: :skipped(index) } }

pub fn rode_on(minutes: Int) -> Entry { Entry { time: Time(minutes * minute), event: :rode_on } }

pub fn ride_of(log: [Entry], landmark_count: Size = 8) -> Ride {
  var ride = Ride(landmark_count)
  for entry in log {
    ride.record(entry) catch refusal { panic("refused: {refusal.name}") }
  }

  ride
}
