// How much water to leave each water with.
import ./days { Day, Itinerary }
import ./liters { Milliliters, liter }
import ./units { hour }

pub data Thirst { an_hour: Milliliters, a_dry_night: Milliliters }

// A water that the plan gets to. Days count from 0, which is today.
pub data Water {
  key landmark: Size,
  day: Size,
  is_finish: Bool,
  // In milliliters. There's none at the finish, or for a stretch that outlasts the plan.
  load: Int?,
  // When she's expected there, unless she's there already.
  arrival: Int?,
}

// The seconds that the plan has her riding between two points, over all of its days.
spec fn ridden_between(days: [Day], from: Int, to: Int) -> Int {
  days.sum(day => max(0, min(day.to.seconds, to) - max(day.departure.from.seconds, from)))
}

spec fn follow_on(days: [Day]) -> Bool {
  every i, day in days {
    day.departure.from.seconds <= day.to.seconds
      and (i == 0 or day.departure.from == days[i - 1].to)
  }
}

spec fn is_enough(load: Int, riding: Int, slow_percent: Int, nights: Int, thirst: Thirst) -> Bool {
  thirst.an_hour * riding * (100 + slow_percent)
    <= (load - nights * thirst.a_dry_night) * 100 * 3600
}

// Leaving the place at `at` with this load, she gets to each place up to the next water within the
// plan, and not thirsty. On each day she drinks for all the slow riding that falls between the two,
// and she drinks through each night there that isn't at a water.
spec fn lasts(load: Int, at: Int, plan: Itinerary, thirst: Thirst) -> Bool {
  every to in at + 1..plan.way.places.size {
    if not plan.way.places[at + 1..to].any(it => it.has_water) {
      riding = ridden_between(plan.days, plan.way.places[at].seconds, plan.way.places[to].seconds)
      nights = plan.days.count(day => at < day.to.passed <= to and day.place?.has_water != true)
      plan.days.last() is some(last)
        and to < last.to.passed
        and is_enough(load, riding, plan.way.slow_percent, nights, thirst)
    }
  }
}

// The plan gets from the place at `at` to a later water, or on to the finish.
spec fn ends_in_plan(at: Int, plan: Itinerary) -> Bool {
  any to in at + 1..plan.way.places.size {
    (plan.way.places[to].has_water or to + 1 == plan.way.places.size)
      and to < (plan.days.last()?.to.passed else 0)
  }
}

// No part of the way is ridden twice.
proof fn rides_it_once(days: [Day], from: Int, to: Int) {
  require follow_on(days)
  claim 0
    <= ridden_between(days, from, to)
    <= max(0, min(days.last()?.to.seconds else from, to) - from)

  if days.size > 0 { rides_it_once(days[..days.size - 1], from, to) }
}

pub fn waters_on(plan: Itinerary, thirst: Thirst) -> List<Water> {
  claim every water in result {
    any at, place in plan.way.places {
      place.landmark == water.landmark
        and place.has_water
        and if water.load is some(load) { lasts(load, at, plan, thirst) }
    }
  }

  // No water that the plan gets to is left out, or left without its load.
  claim every at, place in plan.way.places {
    if place.has_water and plan.days.any(it => it.to.passed > at) {
      any water in result {
        water.landmark == place.landmark and (water.load is not none) == ends_in_plan(at, plan)
      }
    }
  }

  var waters = List<Water>()
  for at, place in plan.way.places {
    if not place.has_water { continue }
    day = plan.days.find_where(it => it.to.passed > at) else break
    arrival = plan.days[day].departure.arrival_at(place.seconds, plan.way.slow_percent)
    waters.push(Water {
      landmark: place.landmark,
      day,
      is_finish: at + 1 == plan.way.places.size,
      load: load_at(at, plan, thirst),
      arrival: if at > 0 { arrival.expected } else { none },
    })
  }

  waters
}

fn load_at(at: Size, plan: Itinerary, thirst: Thirst) -> Int? {
  proved require at < plan.way.places.size
  claim if result is some(load) { lasts(load, at, plan, thirst) and load % 500 == 0 }
  claim (result is not none) == ends_in_plan(at, plan)

  finish = plan.way.places.size - 1
  if at == finish { return none }
  next = plan.way.places[at + 1..].find_where(it => it.has_water).map(it => at + 1 + it) else finish
  if (try plan.days.last()).to.passed <= next { return none }

  // From a water that she should have passed by now, the whole way is longer than what's left.
  (from, to) = (plan.way.places[at], plan.way.places[next])
  seconds = max(to.seconds - from.seconds, to.since_match - from.since_match)
  dry_nights = plan.days.count(day => at < day.to.passed <= next and day.has_dry_night())
  prove every it in plan.way.places {
    0 <= ridden_between(plan.days, from.seconds, it.seconds) <= max(0, it.seconds - from.seconds)
  } by {
    rides_it_once(plan.days, from.seconds, it.seconds)
  }

  load_for(seconds, plan.way.slow_percent, dry_nights, thirst)
}

fn load_for(seconds: Int, slow_percent: Int, dry_nights: Int, thirst: Thirst) -> Int {
  require slow_percent >= 0

  // It's enough for that much riding and that many nights, or any less.
  claim every ridden in 0..=seconds {
    every nights in 0..=dry_nights { is_enough(result, ridden, slow_percent, nights, thirst) }
  }

  // It's rounded up to half a liter, and no further.
  claim result % 500 == 0 and not is_enough(result - 500, seconds, slow_percent, dry_nights, thirst)

  riding = (thirst.an_hour * seconds * (100 + slow_percent)).ceil_div(100 * hour)
  (riding + dry_nights * thirst.a_dry_night).ceil_div(liter / 2) * (liter / 2)
}
