import ./days { Hours, Plan, most_days, plan_days }
import ./entry { Entry, Fit, Mark }
import ./forecast { Estimate, forecast, learn }
import ./journey { Journey }
import ./legs { Leg, legs_of }
import ./notes { Notes }
import ./ride { Ride }
import ./route { Route }
import ./units { Reading, Time, hour, minute }
import ./way { TapDay, way_ahead }

// These take minutes from the start, and readings in tenths.
pub fn marked(minutes: Int, tenths: Int, mark: Mark) -> Entry {
  Entry { time: Time(minutes * minute), event: :read(Reading(tenths * 100), mark) }
}

pub fn tapped(minutes: Int, tenths: Int, index: Size, fit: Fit = :in_order) -> Entry {
  marked(minutes, tenths, :landmark(index, fit))
}

pub fn skipped(index: Size) -> Entry { Entry { time: 0, event: :skipped(index) } }

pub fn rode_on(minutes: Int) -> Entry { Entry { time: Time(minutes * minute), event: :rode_on } }

pub fn ride_of(log: [Entry], landmark_count: Size = 8) -> Ride {
  var ride = Ride(landmark_count)
  for entry in log {
    ride.record(entry) catch refusal { panic("refused: {refusal.name}") }
  }

  ride
}

pub fn route_of(text: Str) -> Route { Notes { text }.read(:kilometer).route }

// Eight landmarks: a climb, a descent, and then level road.
pub fn hill_route() -> Route {
  route_of("""
    0 Low village
    10 Bridge, up
    20 Pass, up
    30 Spring, down
    40 Hut
    50 Well
    60 Far village
    70 Last hut
    """)
}

pub fn hill_legs(log: [Entry]) -> List<Leg> { legs_of(hill_route(), ride_of(log).matches) }

pub fn hill_forecast(log: [Entry], minutes: Int, break_minutes: Int = 0) -> List<Estimate> {
  (route, ride) = (hill_route(), ride_of(log))
  forecast(route, ride, learn(route, ride, :kilometer), minutes * minute, break_minutes)
}

// She has tapped the mill and the second bridge, and skipped the well.
pub fn journey_to_second_bridge() -> Journey {
  Journey {
    notes: Notes { text: "0 Mill\n5 Bridge\n9 Bridge\n12 Well\n20 Inn" },
    log: [tapped(0, 100, 0), marked(9, 120, :stopped), tapped(50, 190, 2), skipped(3)],
  }
}

pub const crossing_notes = """
  0 Village
  30 Spring
  70 Hut
  100 Well
  160 Pump
  200 Cairn
  310 Fountain
  340 Town
  """

// She taps Village at 9:00 on a day that began at time 0.
pub fn at_village() -> List<Entry> { [tapped(540, 10_000, 0)] }

// She's there at 11:00, and does 15 km/h.
pub fn at_spring() -> List<Entry> { at_village() + [tapped(660, 10_300, 1)] }

pub table tap_day(days_ago: Int) -> TapDay {
  0    => :today
  1    => :yesterday
  else => :another
}

pub data Planned { route: Route, plan: Plan }

// The times are in minutes. She takes no breaks, and stops at 18:00.
pub fn planned(
  log: [Entry],
  minutes: Int,
  chosen: [Size] = [],
  rests: [Size] = [],
  notes: Str = crossing_notes,
  start: Int = 480,
) -> Planned? {
  route = route_of(notes)
  ride = ride_of(log, route.landmarks.size)
  (now, day) = (minutes * minute, 24 * hour)
  tapped_on = tap_day(now / day - (try ride.matches.all.last()).time / day)
  learned = learn(route, ride, :kilometer)
  way = try way_ahead(route, ride, learned, now, 0, tapped_on, chosen, rests)
  hours = List.filled_by(most_days, i => {
    midnight = (now / day + i) * day
    Hours { start: midnight + start * minute, stop: midnight + 18 * hour }
  })

  Planned { route, plan: plan_days(way, hours, now) }
}
