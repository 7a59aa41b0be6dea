// Where each of the days ahead ends.
import ./way { Place, Way }

pub const most_days = 30

// The moments of one day's start and stopping times.
pub data Hours { start: Int, stop: Int }

// A point on the way, measured as a place is. `passed` of the places are there or behind it.
pub data Spot { passed: Size, to_go: Int, seconds: Int }

pub data Arrival { expected: Int, slow: Int }

// At `time` she's taken to have been riding from `from` for `under_way` seconds. `tapped` is when
// she arrived there, if that's part of the same day.
pub data Departure { from: Spot, time: Int, under_way: Int = 0, tapped: Int? = none }

pub data Day {
  departure: Departure,
  to: Spot,
  // It's none for a camp.
  place: Place?,
  // It's none if she just stays where she is.
  arrival: Arrival?,
  is_finish: Bool,
}

pub fn Day.distance(self) -> Int { @to.to_go - @departure.from.to_go }

pub fn Day.has_roof(self) -> Bool { @place?.has_shelter else false }

pub fn Day.has_dry_night(self) -> Bool { not @is_finish and not (@place?.has_water else false) }

// `hours` begins with today's. The plan falls short if its last day isn't the finish.
pub fn plan_days(way: Way, hours: [Hours], now: Int) -> List<Day> {
  var days = List<Day>()
  for today in hours {
    departure = match days.last() {
      some(yesterday) => Departure { from: yesterday.to, time: today.start }
      none => Departure {
        from: Spot { passed: 1, to_go: 0, seconds: 0 },
        time: now,
        under_way: way.under_way,
        tapped: way.tapped_today,
      }
    }

    day = plan_day(way, departure, today)
    days.push(day)
    if day.is_finish { break }
  }

  days
}

fn plan_day(way: Way, departure: Departure, hours: Hours) -> Day {
  at = place_to_end_at(way, departure, hours) else return camp(way, departure, hours.stop)
  place = way.places[at]
  Day {
    departure,
    to: Spot { passed: at + 1, to_go: place.to_go, seconds: place.seconds },
    place,
    arrival: arrival_in_reach(way, at, departure, hours.stop),
    is_finish: at + 1 == way.places.size,
  }
}

fn place_to_end_at(way: Way, departure: Departure, hours: Hours) -> Size? {
  var shelter: Size? = none, water: Size? = none
  for at, place in way.places {
    arrival = arrival_in_reach(way, at, departure, hours.stop) else continue
    if place.is_chosen or at + 1 == way.places.size { return at }
    if 2 * arrival.expected >= hours.start + hours.stop {
      if place.has_shelter { shelter = at }
      if place.has_water { water = at }
    }
  }

  if shelter is none { water } else { shelter }
}

fn arrival_in_reach(way: Way, at: Size, departure: Departure, stop: Int) -> Arrival? {
  if at < departure.from.passed {
    return if at == 0 and departure.tapped is some(time) {
      Arrival { expected: time, slow: time }
    } else {
      none
    }
  }

  arrival = departure.arrival_at(way.places[at].seconds, way.slow_percent)
  if arrival.slow <= stop { arrival } else { none }
}

// When she gets to the point that's `seconds` along the way.
pub fn Departure.arrival_at(self, seconds: Int, slow_percent: Int) -> Arrival {
  riding = seconds - @from.seconds
  Arrival {
    expected: @time + max(0, riding - @under_way),
    slow: @time + max(0, riding + riding * slow_percent / 100 - @under_way),
  }
}

fn camp(way: Way, departure: Departure, stop: Int) -> Day {
  if departure.time > stop {
    return camp_at(departure.from, way, departure, departure.tapped.map(time => Arrival {
      expected: time,
      slow: time,
    }))
  }

  // This is the most riding that fits, once its margin is added and rounded down.
  longest = ((stop - departure.time + departure.under_way) * 100 + 99) / (100 + way.slow_percent)
  seconds = departure.from.seconds + longest
  arrival = Arrival { ..departure.arrival_at(seconds, way.slow_percent), slow: stop }
  camp_at(spot_at(seconds, way), way, departure, arrival)
}

// A camp that falls right on water or a shelter is a night there.
fn camp_at(to: Spot, way: Way, departure: Departure, arrival: Arrival?) -> Day {
  last = way.places[to.passed - 1]
  is_there = last.to_go == to.to_go and (last.has_water or last.has_shelter)
  Day { departure, to, place: if is_there { last } else { none }, arrival, is_finish: false }
}

// Between two places there's one slope, and so one speed.
fn spot_at(seconds: Int, way: Way) -> Spot {
  passed = way.places.find_where(it => it.seconds > seconds) else panic("it's short of the finish")
  (last, next) = (way.places[passed - 1], way.places[passed])
  beyond = (next.to_go - last.to_go) * (seconds - last.seconds) / (next.seconds - last.seconds)
  Spot { passed, to_go: last.to_go + beyond, seconds }
}
