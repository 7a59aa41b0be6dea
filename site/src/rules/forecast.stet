// What the odometer and the clock should show at each landmark ahead.
import ./legs { Leg, legs_of }
import ./pace { Pace, learn_pace }
import ./ride { Ride }
import ./route { Route }
import ./scale { Scale, learn_scale }
import ./units { Unit, hour }

pub data Learned { legs: List<Leg>, scale: Scale, pace: Pace }

pub fn learn(route: Route, ride: Ride, unit: Unit) -> Learned {
  claim result.legs == legs_of(route, ride.matches)
  claim result.scale == learn_scale(result.legs)
  claim identical(result.pace, learn_pace(result.legs, route, unit))

  legs = legs_of(route, ride.matches)
  Learned { legs, scale: learn_scale(legs), pace: learn_pace(legs, route, unit) }
}

pub data Estimate {
  key landmark: Size,
  has_water: Bool,
  has_shelter: Bool,
  is_skipped: Bool,
  // By the odometer, from the latest reading. It's negative if she should have passed it by now.
  to_go: Int,
  // How far off that may be, either way.
  margin: Int,
  odometer: Int,
  // When she's expected there, and when she should be there even if the going is slow.
  arrival: Int = 0,
  slow_arrival: Int = 0,
}

// She has ridden clearly past where it should have been.
pub fn Estimate.is_behind(self) -> Bool { @to_go < -@margin }

pub fn Estimate.is_in_play(self) -> Bool { not @is_skipped and not @is_behind() }

// Where she is by the notes' own distances, which only riding along the route can increase.
pub fn position(route: Route, ride: Ride, scale: Scale) -> Int {
  last = ride.matches.all.last() else return route.start()
  since = scale.to_notes(ride.trip.unconfirmed())
  min(route.landmarks[last.landmark].distance + since, route.end())
}

// An estimate for each landmark after the last match, without its times.
pub fn distances_ahead(route: Route, ride: Ride, scale: Scale) -> List<Estimate> {
  require ride.landmark_count == route.landmarks.size
  spec first = ride.matches.frontier()
  claim result.size == if ride.has_started() { route.landmarks.size - first } else { 0 }
  claim every i, it in result {
    it.landmark == first + i
      and it.has_water == route.landmarks[first + i].has_water
      and it.has_shelter == route.landmarks[first + i].has_shelter
      and it.is_skipped == ride.skipped.has(first + i)
  }

  // The way to go is the notes' distance from the last match, by her scale, less what she has since
  // ridden along the route. So a detour moves each reading by its length, and brings nothing
  // closer.
  claim every it in result {
    it.to_go == scale.to_odometer(route.between(first - 1, it.landmark)) - ride.trip.unconfirmed()
      and it.odometer == ride.trip.odometer + it.to_go
  }

  // A farther landmark is never nearer.
  claim every later in 0..result.size {
    every earlier in 0..later { result[earlier].to_go <= result[later].to_go }
  }

  last = ride.matches.all.last() else return []
  List.filled_by(route.landmarks.size - last.landmark - 1, i => {
    index = last.landmark + 1 + i
    from_last = scale.to_odometer(route.between(last.landmark, index))
    to_go = from_last - ride.trip.unconfirmed()
    Estimate {
      landmark: index,
      has_water: route.landmarks[index].has_water,
      has_shelter: route.landmarks[index].has_shelter,
      is_skipped: ride.skipped.has(index),
      to_go,
      margin: scale.margin(from_last),
      odometer: ride.trip.odometer + to_go,
    }
  })
}

// `break_minutes` are added to each hour of riding.
pub fn forecast(
  route: Route,
  ride: Ride,
  learned: Learned,
  now: Int,
  break_minutes: Int,
) -> List<Estimate> {
  require ride.landmark_count == route.landmarks.size and break_minutes >= 0

  // Every landmark after the last match is there, in order, with its own water and shelter.
  spec first = if ride.matches.all.last() is some(last) {
    last.landmark + 1
  } else {
    route.landmarks.size
  }

  claim result.size == route.landmarks.size - first
  claim every i, it in result {
    it.landmark == first + i
      and it.has_water == route.landmarks[first + i].has_water
      and it.has_shelter == route.landmarks[first + i].has_shelter
      and it.is_skipped == ride.skipped.has(first + i)
  }

  // The way to go is the notes' distance from the last match, by her scale, less her progress
  // since.
  claim if ride.matches.all.last() is some(last) {
    every it in result {
      noted = route.landmarks[it.landmark].distance - route.landmarks[last.landmark].distance
      by_her_scale = (noted * learned.scale.ratio + 500_000).floor_div(1_000_000)
      it.to_go == by_her_scale - (ride.trip.totals.on_route - last.totals.on_route)
        and it.odometer == ride.trip.odometer + it.to_go
        and it.margin == learned.scale.margin(by_her_scale)
    }
  }

  // Nothing is written off as passed while she's still short of it, or only just beyond.
  claim every it in result { it.margin >= 200 }

  // A farther landmark never has a lower reading or an earlier arrival, and slow going is never
  // quicker.
  claim every i in 1..result.size {
    (nearer, farther) = (result[i - 1], result[i])
    nearer.odometer <= farther.odometer
      and nearer.arrival <= farther.arrival
      and nearer.slow_arrival <= farther.slow_arrival
  }

  claim every it in result { it.slow_arrival >= it.arrival }

  // "If slow" allows a quarter more than the whole way takes, or 15% once three legs are timed.
  spec whole_way =
    durations_to(distances_ahead(route, ride, learned.scale), route, learned.pace, break_minutes)
  spec allowed = if learned.legs.count(it => it.is_timed) >= 3 { 15 } else { 25 }
  claim every i, it in result { it.slow_arrival == it.arrival + whole_way[i] * allowed / 100 }

  // No arrival is in the past, so once her stopping time has gone, no shelter is said to be in
  // reach.
  claim every it in result { it.arrival >= now }

  // After more than 8 hours, or during a stop or a detour, all of the way from her last reading is
  // still to ride. Otherwise she's credited with no more than the time since then.
  claim every i, it in result {
    now + whole_way[i] - max(0, now - ride.trip.time) <= it.arrival <= now + whole_way[i]
  }

  claim if now - ride.trip.time > 8 * hour
      or ride.trip.is_stopped
      or ride.trip.course is not :on_route {
    every i, it in result { it.arrival == now + max(0, whole_way[i]) }
  }

  estimates = distances_ahead(route, ride, learned.scale)
  durations = durations_to(estimates, route, learned.pace, break_minutes)
  ridden_for = time_under_way(ride, now, estimates, durations)
  percent = slow_percent(learned.legs)
  List.filled_by(estimates.size, i => {
    arrival = now + max(0, durations[i] - ridden_for)
    Estimate { ..estimates[i], arrival, slow_arrival: arrival + durations[i] * percent / 100 }
  })
}

// The seconds from the latest reading to each landmark, with every stretch at its own slope's pace.
pub fn durations_to(
  estimates: [Estimate],
  route: Route,
  pace: Pace,
  break_minutes: Int,
) -> List<Int> {
  require break_minutes >= 0
  claim result.size == estimates.size
  claim every it in result { it >= 0 }
  claim every i in 1..result.size { result[i - 1] <= result[i] }

  // It takes no time to get to a landmark that she should have passed by now.
  claim every i, it in result {
    if estimates[..i + 1].all(estimate => estimate.to_go <= 0) { it == 0 }
  }

  var durations = List<Int>(), covered = 0, seconds = 0
  for estimate in estimates {
    stretch = max(0, estimate.to_go - covered)
    seconds += pace.seconds_for(stretch, route.landmarks[estimate.landmark].approach)
    covered += stretch
    durations.push(seconds * (60 + break_minutes) / 60)
  }

  durations
}

// She's taken to have kept riding since the latest reading, but only as far as the next landmark,
// which she would have tapped. After that, and during a stop or a detour, the arrivals slip.
pub fn time_under_way(ride: Ride, now: Int, estimates: [Estimate], durations: [Int]) -> Int {
  if ride.trip.is_stopped or ride.trip.has_unmarked_stop(now) or ride.trip.is_off_route() {
    return 0
  }

  next = estimates.find_where(it => it.to_go > 0 and not it.is_skipped) else return 0
  (now - ride.trip.time).clamp(0, durations[next])
}

// How much longer than expected the going may be. It's a rule of thumb.
pub fn slow_percent(legs: [Leg]) -> Int {
  if legs.count(leg => leg.is_timed) < 3 { 25 } else { 15 }
}
