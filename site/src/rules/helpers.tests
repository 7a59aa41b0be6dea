import ./entry { Entry, Fit, Mark }
import ./forecast { Estimate, forecast, learn }
import ./legs { Leg, legs_of }
import ./notes { Notes }
import ./ride { Ride }
import ./route { Route }
import ./units { Reading, Time, minute }

// These take minutes from the start, and readings in tenths.
pub fn marked(minutes: Int, tenths: Int, mark: Mark) -> Entry {
  Entry { time: Time(minutes * minute), event: :read(Reading(tenths * 100), mark) }
}

pub fn tapped(minutes: Int, tenths: Int, index: Size, fit: Fit = :in_order) -> Entry {
  marked(minutes, tenths, :landmark(index, fit))
}

pub fn skipped(index: Size) -> Entry { Entry { time: 0, event: :skipped(index) } }

pub fn rode_on(minutes: Int) -> Entry { Entry { time: Time(minutes * minute), event: :rode_on } }

pub fn ride_of(log: [Entry], landmark_count: Size = 8) -> Ride {
  var ride = Ride(landmark_count)
  for entry in log {
    ride.record(entry) catch refusal { panic("refused: {refusal.name}") }
  }

  ride
}

pub fn route_of(text: Str) -> Route { Notes { text }.read(:kilometer).route }

// Eight landmarks: a climb, a descent, and then level road.
pub fn hill_route() -> Route {
  route_of("""
    0 Low village
    10 Bridge, up
    20 Pass, up
    30 Spring, down
    40 Hut
    50 Well
    60 Far village
    70 Last hut
    """)
}

pub fn hill_legs(log: [Entry]) -> List<Leg> { legs_of(hill_route(), ride_of(log).matches) }

pub fn hill_forecast(log: [Entry], minutes: Int, break_minutes: Int = 0) -> List<Estimate> {
  (route, ride) = (hill_route(), ride_of(log))
  forecast(route, ride, learn(route, ride, :kilometer), minutes * minute, break_minutes)
}
