// How much water to leave each water with, and how much she needs between two.
import ./days { Day, Plan }
import ./liters { Milliliters, liter }
import ./units { hour }

pub data Thirst { an_hour: Milliliters, a_dry_night: Milliliters }

// A water that the plan gets to. Days count from 0, which is today.
pub data Water {
  key landmark: Size,
  day: Size,
  is_finish: Bool,
  // In milliliters. There's none at the finish, or for a stretch that outlasts the plan.
  load: Int?,
  // When she's expected there, unless she's there already.
  arrival: Int?,
}

// What it takes from her latest reading to the next water, or to the finish if there's none.
pub data Need { water: Size?, milliliters: Int, dry_nights: Int, riding_on: RidingOn? }

// What it takes to ride there today instead, and when she's expected.
pub data RidingOn { milliliters: Int, arrival: Int }

// The seconds that the plan has her riding between two points, over all of its days.
spec fn ridden_between(days: [Day], from: Int, to: Int) -> Int {
  days.sum(day => max(0, min(day.to.seconds, to) - max(day.departure.from.seconds, from)))
}

spec fn follow_on(days: [Day]) -> Bool {
  every i, day in days {
    day.departure.from.seconds <= day.to.seconds
      and (i == 0 or day.departure.from == days[i - 1].to)
  }
}

spec fn is_enough(load: Int, riding: Int, slow_percent: Int, nights: Int, thirst: Thirst) -> Bool {
  thirst.an_hour * riding * (100 + slow_percent)
    <= (load - nights * thirst.a_dry_night) * 100 * 3600
}

// Leaving the place at `at` with this load, she gets to each place up to the next water within the
// plan, and not thirsty. On each day she drinks for all the slow riding that falls between the two,
// and she drinks through each night there that isn't at a water.
spec fn lasts(load: Int, at: Int, plan: Plan, thirst: Thirst) -> Bool {
  every to in at + 1..plan.way.places.size {
    if not plan.way.places[at + 1..to].any(it => it.has_water) {
      riding = ridden_between(plan.days, plan.way.places[at].seconds, plan.way.places[to].seconds)
      nights = plan.days.count(day => at < day.to.passed <= to and day.place?.has_water != true)
      plan.days.last() is some(last)
        and to < last.to.passed
        and is_enough(load, riding, plan.way.slow_percent, nights, thirst)
    }
  }
}

// The plan gets from the place at `at` to a later water, or on to the finish.
spec fn ends_in_plan(at: Int, plan: Plan) -> Bool {
  any to in at + 1..plan.way.places.size {
    (plan.way.places[to].has_water or to + 1 == plan.way.places.size)
      and to < (plan.days.last()?.to.passed else 0)
  }
}

// No part of the way is ridden twice.
proof fn rides_it_once(days: [Day], from: Int, to: Int) {
  require follow_on(days)
  claim 0
    <= ridden_between(days, from, to)
    <= max(0, min(days.last()?.to.seconds else from, to) - from)

  if days.size > 0 { rides_it_once(days[..days.size - 1], from, to) }
}

pub fn waters_on(plan: Plan, thirst: Thirst) -> List<Water> {
  claim every water in result {
    any at, place in plan.way.places {
      place.landmark == water.landmark
        and place.has_water
        and if water.load is some(load) { lasts(load, at, plan, thirst) }
    }
  }

  // No water that the plan gets to is left out, or left without its load.
  claim every at, place in plan.way.places {
    if place.has_water and plan.days.any(it => it.to.passed > at) {
      any water in result {
        water.landmark == place.landmark and (water.load is not none) == ends_in_plan(at, plan)
      }
    }
  }

  var waters = List<Water>()
  for at, place in plan.way.places {
    if not place.has_water { continue }
    day = plan.days.find_where(it => it.to.passed > at) else break
    arrival = plan.days[day].departure.arrival_at(place.seconds, plan.way.slow_percent)
    waters.push(Water {
      landmark: place.landmark,
      day,
      is_finish: at + 1 == plan.way.places.size,
      load: load_at(at, plan, thirst),
      arrival: if at > 0 { arrival.expected } else { none },
    })
  }

  waters
}

// `stop` is today's stopping time.
pub fn need_on(plan: Plan, stop: Int, thirst: Thirst) -> Need? {
  spec places = plan.way.places

  // Between waters she's always told, unless she's at the finish or the plan falls short.
  claim (result is not none) == (not places[0].has_water and ends_in_plan(0, plan))
  claim if result is some(need) { lasts(need.milliliters, 0, plan, thirst) }

  // Riding on gets her to each place up to the next water by her stopping time, and not thirsty.
  claim if result?.riding_on is some(today) {
    every to in 1..places.size {
      if not places[1..to].any(it => it.has_water) {
        (riding, slow, leaving) =
          (places[to].seconds, plan.way.slow_percent, plan.days[0].departure)
        is_enough(today.milliliters, riding, slow, 0, thirst)
          and leaving.time - leaving.under_way + riding * (100 + slow) / 100 <= stop
      }
    }
  }

  if plan.way.places[0].has_water { return none }
  milliliters = try load_at(0, plan, thirst)
  next = next_water_or_finish(0, plan)
  (to, dry_nights) = (plan.way.places[next], dry_nights_between(0, next, plan))
  arrival = plan.days[0].departure.arrival_at(to.seconds, plan.way.slow_percent)
  riding_on = RidingOn {
    milliliters: load_for(to.seconds, plan.way.slow_percent, 0, thirst),
    arrival: arrival.expected,
  }

  Need {
    water: if to.has_water { to.landmark } else { none },
    milliliters,
    dry_nights,
    riding_on: if dry_nights > 0 and arrival.slow <= stop { riding_on } else { none },
  }
}

fn next_water_or_finish(at: Size, plan: Plan) -> Int {
  places = plan.way.places
  places[at + 1..].find_where(it => it.has_water).map(it => at + 1 + it) else (places.size - 1)
}

fn dry_nights_between(from: Int, to: Int, plan: Plan) -> Int {
  plan.days.count(day => from < day.to.passed <= to and day.has_dry_night())
}

fn load_at(at: Size, plan: Plan, thirst: Thirst) -> Int? {
  proved require at < plan.way.places.size
  claim if result is some(load) { lasts(load, at, plan, thirst) and load % 500 == 0 }
  claim (result is not none) == ends_in_plan(at, plan)

  if at + 1 == plan.way.places.size { return none }
  next = next_water_or_finish(at, plan)
  if (try plan.days.last()).to.passed <= next { return none }

  // From a water that she should have passed by now, the whole way is longer than what's left.
  (from, to) = (plan.way.places[at], plan.way.places[next])
  whole_way = if from.has_water { to.since_match - from.since_match } else { 0 }
  seconds = max(to.seconds - from.seconds, whole_way)
  prove every it in plan.way.places {
    0 <= ridden_between(plan.days, from.seconds, it.seconds) <= max(0, it.seconds - from.seconds)
  } by {
    rides_it_once(plan.days, from.seconds, it.seconds)
  }

  load_for(seconds, plan.way.slow_percent, dry_nights_between(at, next, plan), thirst)
}

fn load_for(seconds: Int, slow_percent: Int, dry_nights: Int, thirst: Thirst) -> Int {
  require slow_percent >= 0

  // It's enough for that much riding and that many nights, or any less.
  claim every ridden in 0..=seconds {
    every nights in 0..=dry_nights { is_enough(result, ridden, slow_percent, nights, thirst) }
  }

  // It's rounded up to half a liter, and no further.
  claim result % 500 == 0 and not is_enough(result - 500, seconds, slow_percent, dry_nights, thirst)

  riding = (thirst.an_hour * seconds * (100 + slow_percent)).ceil_div(100 * hour)
  (riding + dry_nights * thirst.a_dry_night).ceil_div(liter / 2) * (liter / 2)
}
