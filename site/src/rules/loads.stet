// How much water to leave each water with.
import ./days { Day }
import ./liters { Milliliters, liter }
import ./units { hour }
import ./way { Way }

pub data Thirst { an_hour: Milliliters, a_dry_night: Milliliters }

// A water that the plan gets to. Days count from 0, which is today.
pub data Water {
  key landmark: Size,
  day: Size,
  is_finish: Bool,
  // In milliliters. There's none at the finish, or for a stretch that outlasts the plan.
  load: Int?,
  // When she's expected there, unless she's there already.
  arrival: Int?,
}

pub fn waters_on(way: Way, days: [Day], thirst: Thirst) -> List<Water> {
  var waters = List<Water>()
  for at, place in way.places {
    if not place.has_water { continue }
    day = days.find_where(it => it.to.passed > at) else break
    arrival = days[day].departure.arrival_at(place.seconds, way.slow_percent)
    waters.push(Water {
      landmark: place.landmark,
      day,
      is_finish: at + 1 == way.places.size,
      load: load_at(at, way, days, thirst),
      arrival: if at > 0 { arrival.expected } else { none },
    })
  }

  waters
}

fn load_at(at: Size, way: Way, days: [Day], thirst: Thirst) -> Int? {
  finish = way.places.size - 1
  if at == finish { return none }
  next = way.places[at + 1..].find_where(it => it.has_water).map(it => at + 1 + it) else finish
  if (try days.last()).to.passed <= next { return none }

  // From a water that she should have passed by now, the whole way is longer than what's left.
  (from, to) = (way.places[at], way.places[next])
  seconds = max(to.seconds - from.seconds, to.since_match - from.since_match)
  riding = (thirst.an_hour * seconds * (100 + way.slow_percent)).ceil_div(100 * hour)
  dry_nights = days.count(day => at < day.to.passed <= next and day.has_dry_night())
  (riding + dry_nights * thirst.a_dry_night).ceil_div(liter / 2) * (liter / 2)
}
