// Where each of the days ahead ends.
import ./forecast { Learned, forecast }
import ./ride { Ride }
import ./route { Route }
import ./way { Place, TapDay, Way, way_ahead }

pub const most_days = 30

// The moments of one day's start and stopping times.
pub data Hours { start: Int, stop: Int }

// A point on the way, measured as a place is. `passed` of the places are there or behind it.
pub data Spot { passed: Size, to_go: Int, seconds: Int }

const here = Spot { passed: 1, to_go: 0, seconds: 0 }

pub data Arrival { expected: Int, slow: Int }

// At `time` she's taken to have been riding from `from` for `under_way` seconds. `arrived` is when
// she got there, if that's part of the same day.
pub data Departure { from: Spot, time: Int, under_way: Int = 0, arrived: Arrival? = none }

pub data Day {
  departure: Departure,
  to: Spot,
  // It's none for a camp.
  place: Place?,
  // It's none if she just stays where she is.
  arrival: Arrival?,
  is_finish: Bool,
  is_rest: Bool = false,
}

pub fn Day.distance(self) -> Int { @to.to_go - @departure.from.to_go }

pub fn Day.has_roof(self) -> Bool { @place?.has_shelter else false }

pub fn Day.has_dry_night(self) -> Bool { not @is_finish and not (@place?.has_water else false) }

// These say what the claims mean, apart from the code that they check.
spec fn is_on(way: Way, spot: Spot) -> Bool {
  1 <= spot.passed <= way.places.size and every i, it in way.places {
    if i < spot.passed {
      it.to_go <= spot.to_go and it.seconds <= spot.seconds
    } else {
      it.to_go >= spot.to_go and it.seconds >= spot.seconds
    }
  }
}

// The day goes forward along the way, and its night is at the place that it names.
spec fn goes_forward(way: Way, day: Day) -> Bool {
  (from, to) = (day.departure.from, day.to)
  is_on(way, to)
    and from.passed <= to.passed
    and from.to_go <= to.to_go
    and from.seconds <= to.seconds
    and day.is_finish == (to.passed == way.places.size)
    and if day.place is some(it) { it == way.places[to.passed - 1] and it.to_go == to.to_go }
}

spec fn is_over_by(stop: Int, riding: Int, departure: Departure, way: Way) -> Bool {
  departure.time - departure.under_way + riding * (100 + way.slow_percent) / 100 <= stop
}

// If she has any riding to do, it's over by her stopping time even if slow, and so are its
// arrivals.
spec fn stops_in_time(way: Way, day: Day, stop: Int) -> Bool {
  riding = day.to.seconds - day.departure.from.seconds
  riding == 0
    or (is_over_by(stop, riding, day.departure, way)
      and day.arrival is some(it)
      and day.departure.time <= it.expected <= it.slow <= stop)
}

// She gets to a place that has a rest on this day, or tapped it today and stays.
spec fn arrives_for_rest(day: Day) -> Bool {
  day.place is some(it)
    and it.has_rest
    and (day.to.passed != day.departure.from.passed or day.departure.arrived is not none)
}

// It falls short if its last day isn't the finish.
pub type Plan { pub readonly way: Way, pub readonly days: List<Day> }
  // The days follow on from where she is, without gap or overlap, and none comes after the finish.
  claim every i, day in @days {
    goes_forward(@way, day)
      and if i == 0 {
        day.departure.from == here
      } else {
        day.departure.from == @days[i - 1].to and not @days[i - 1].is_finish
      }
  }
  // A rest day has no riding and no arrival, and is at a place where she has chosen to rest.
  claim every day in @days {
    if day.is_rest {
      day.to == day.departure.from and day.arrival is none and day.place?.has_rest == true
    }
  }

// `hours` begins with today's.
pub fn plan_days(way: Way, hours: [Hours], now: Int) -> Plan {
  claim identical(result.way, way)

  // The days go on until the finish, unless there are no more to plan.
  claim result.days.size <= hours.size
  claim result.days.size == hours.size or result.days.last()?.is_finish == true

  // Each later day begins at her start time, and no day has her riding after her stopping time.
  claim every i, day in result.days {
    stops_in_time(way, day, hours[i].stop)
      and (day.departure.time, day.departure.under_way)
        == if i == 0 { (now, way.under_way) } else { (hours[i].start, 0) }
  }

  // She rests on the day after she gets to a rest's place, and on no other.
  claim every i, day in result.days {
    day.is_rest
      == if i == 0 {
        way.is_here_since_yesterday and way.places[0].has_rest
      } else {
        arrives_for_rest(result.days[i - 1])
      }
  }

  // One rest never holds her for a second day.
  claim every i in 1..result.days.size {
    not (result.days[i - 1].is_rest and result.days[i].is_rest)
  }

  var days = List<Day>()
  for today in hours {
    departure = match days.last() {
      some(yesterday) => Departure { from: yesterday.to, time: today.start }
      none => first_departure(way, now)
    }

    day = if is_rest_due(way, days) {
      rest(way, departure)
    } else {
      plan_day(way, departure, today)
    }

    days.push(day)
    if day.is_finish { break }
  }

  Plan { way, days }
}

// A rest follows only the day that she arrives on, so staying on doesn't bring another.
fn is_rest_due(way: Way, days: [Day]) -> Bool {
  last = days.last() else return way.is_here_since_yesterday and way.places[0].has_rest
  has_arrived = last.to.passed > last.departure.from.passed or last.departure.arrived is not none
  has_arrived and last.place?.has_rest == true
}

fn rest(way: Way, departure: Departure) -> Day {
  place = way.places[departure.from.passed - 1]
  Day { departure, to: departure.from, place, arrival: none, is_finish: false, is_rest: true }
}

fn first_departure(way: Way, now: Int) -> Departure {
  arrived = way.tapped_today.map(time => Arrival { expected: time, slow: time })
  Departure { from: here, time: now, under_way: way.under_way, arrived }
}

// Today's arrivals are the page's own estimates, at each landmark ahead that counts.
pub proof fn today_is_the_forecast(
  route: Route,
  ride: Ride,
  learned: Learned,
  now: Int,
  breaks: Int,
  tap_day: TapDay,
  chosen: [Size],
  rests: [Size],
) {
  require ride.landmark_count == route.landmarks.size and breaks >= 0
  claim if way_ahead(route, ride, learned, now, breaks, tap_day, chosen, rests) returns some(way)
      and forecast(route, ride, learned, now, breaks) returns ahead {
    every i in 1..way.places.size {
      if way.places[i].counts
          and first_departure(way, now)
            .arrival_at(way.places[i].seconds, way.slow_percent) returns it {
        it.expected == ahead[i - 1].arrival and it.slow == ahead[i - 1].slow_arrival
      }
    }
  }
}

fn plan_day(way: Way, departure: Departure, hours: Hours) -> Day {
  proved require is_on(way, departure.from) and departure.under_way >= 0
  proved require if departure.arrived is none {
    departure.from.passed < way.places.size
  } else {
    departure.from == here
  }

  claim result.departure == departure and not result.is_rest
  claim goes_forward(way, result) and stops_in_time(way, result, hours.stop)

  at = place_to_end_at(way, departure, hours) else return camp(way, departure, hours.stop)
  place = way.places[at]
  Day {
    departure,
    to: Spot { passed: at + 1, to_go: place.to_go, seconds: place.seconds },
    place,
    arrival: arrival_in_reach(way, at, departure, hours.stop),
    is_finish: at + 1 == way.places.size,
  }
}

fn place_to_end_at(way: Way, departure: Departure, hours: Hours) -> Size? {
  claim if result is some(at) {
    at < way.places.size and arrival_in_reach(way, at, departure, hours.stop) is not none
  }

  claim if result is none {
    arrival_in_reach(way, way.places.size - 1, departure, hours.stop) is none
  }

  var shelter: Size? = none, water: Size? = none
  for at, place in way.places {
    arrival = arrival_in_reach(way, at, departure, hours.stop) else continue
    if place.is_chosen or at + 1 == way.places.size { return at }
    if 2 * arrival.expected >= hours.start + hours.stop {
      if place.has_shelter { shelter = at }
      if place.has_water { water = at }
    }
  }

  if shelter is none { water } else { shelter }
}

fn arrival_in_reach(way: Way, at: Size, departure: Departure, stop: Int) -> Arrival? {
  if at < departure.from.passed {
    return if at == 0 { departure.arrived } else { none }
  }

  arrival = departure.arrival_at(way.places[at].seconds, way.slow_percent)
  if arrival.slow <= stop { arrival } else { none }
}

// When she gets to the point that's `seconds` along the way.
pub fn Departure.arrival_at(self, seconds: Int, slow_percent: Int) -> Arrival {
  riding = seconds - @from.seconds
  Arrival {
    expected: @time + max(0, riding - @under_way),
    slow: @time + max(0, riding + riding * slow_percent / 100 - @under_way),
  }
}

fn camp(way: Way, departure: Departure, stop: Int) -> Day {
  proved require is_on(way, departure.from) and departure.under_way >= 0
  spec to_finish = way.places[way.places.size - 1].seconds - departure.from.seconds
  proved require departure.time > stop or not is_over_by(stop, to_finish, departure, way)

  if departure.time > stop {
    return camp_at(departure.from, way, departure, departure.arrived)
  }

  // This is the most riding that fits, once its margin is added and rounded down.
  longest = ((stop - departure.time + departure.under_way) * 100 + 99) / (100 + way.slow_percent)
  seconds = departure.from.seconds + longest
  arrival = Arrival { ..departure.arrival_at(seconds, way.slow_percent), slow: stop }
  camp_at(spot_at(seconds, departure.from, way), way, departure, arrival)
}

// A camp that falls right on water or a shelter is a night there.
fn camp_at(to: Spot, way: Way, departure: Departure, arrival: Arrival?) -> Day {
  last = way.places[to.passed - 1]
  is_there = last.to_go == to.to_go and (last.has_water or last.has_shelter)
  Day { departure, to, place: if is_there { last } else { none }, arrival, is_finish: false }
}

// Between two places there's one slope, and so one speed.
fn spot_at(seconds: Int, from: Spot, way: Way) -> Spot {
  proved require is_on(way, from)
  proved require from.seconds <= seconds < way.places[way.places.size - 1].seconds
  claim is_on(way, result) and result.seconds == seconds
  claim from.passed <= result.passed < way.places.size and from.to_go <= result.to_go

  passed = way.places.find_where(it => it.seconds > seconds) else panic("it's short of the finish")
  (last, next) = (way.places[passed - 1], way.places[passed])
  (known_to_go, known_seconds) = (max(last.to_go, from.to_go), max(last.seconds, from.seconds))
  beyond = (next.to_go - known_to_go) * (seconds - known_seconds) / (next.seconds - known_seconds)
  Spot { passed, to_go: known_to_go + beyond, seconds }
}
