// The way from her last match to the finish, as the days ahead are planned along it.
import ./forecast { Estimate, Learned, distances_ahead, durations_to, slow_percent, time_under_way }
import ./ride { Ride }
import ./route { Route }

// A landmark that doesn't count has no water, shelter or choice. It's kept since the slope may
// change there.
pub data Place {
  key landmark: Size,
  counts: Bool,
  has_water: Bool,
  has_shelter: Bool,
  is_chosen: Bool,
  // The distance from her latest reading, and the time that it takes with breaks. One that she
  // should have passed by now is taken to be here.
  to_go: Int,
  seconds: Int,
  // The time that it takes from her last match.
  since_match: Int,
}

// The first place is her last match, which counts while she's at it. The last is the finish.
pub type Way {
  pub readonly places: List<Place>,
  // When she tapped the first place, if she's at it and that was this riding day.
  pub readonly tapped_today: Int?,
  // How long she's taken to have been riding since her latest reading.
  pub readonly under_way: Int,
  pub readonly slow_percent: Int,
}

// The places that a day can end at, and so that she can choose to sleep at.
pub fn Way.choices(self) -> List<Place> {
  @places[if @tapped_today is none { 1 } else { 0 }..].filter(it => it.counts)
}

// There's none before the ride has started, or once there's nowhere left to arrive at.
// `is_tapped_today` is about her last match, and `chosen` has the landmarks that she'll sleep at.
pub fn way_ahead(
  route: Route,
  ride: Ride,
  learned: Learned,
  now: Int,
  break_minutes: Int,
  is_tapped_today: Bool,
  chosen: [Size],
) -> Way? {
  require ride.landmark_count == route.landmarks.size and break_minutes >= 0

  last = try ride.matches.all.last()
  is_at_last = ride.trip.unconfirmed() == 0
  tapped_today: Int? = if is_at_last and is_tapped_today { last.time } else { none }
  ahead = distances_ahead(route, ride, learned.scale)
  to_finish = ahead.find_last_where(it => it.is_in_play()).map(at => at + 1) else 0
  if to_finish == 0 and tapped_today is none { return none }

  durations = durations_to(ahead, route, learned.pace, break_minutes)
  from_match = ahead.map(it => Estimate { ..it, to_go: it.to_go + ride.trip.unconfirmed() })
  since_match = durations_to(from_match, route, learned.pace, break_minutes)
  places = List.filled_by(to_finish + 1, i => {
    if i == 0 { return place(last.landmark, is_at_last, route, chosen) }
    estimate = ahead[i - 1]
    Place {
      ..place(estimate.landmark, estimate.is_in_play(), route, chosen),
      to_go: max(0, estimate.to_go),
      seconds: durations[i - 1],
      since_match: since_match[i - 1],
    }
  })

  Way {
    places,
    tapped_today,
    under_way: time_under_way(ride, now, ahead, durations),
    slow_percent: slow_percent(learned.legs),
  }
}

fn place(landmark: Size, counts: Bool, route: Route, chosen: [Size]) -> Place {
  Place {
    landmark,
    counts,
    has_water: counts and route.landmarks[landmark].has_water,
    has_shelter: counts and route.landmarks[landmark].has_shelter,
    is_chosen: counts and chosen.has(landmark),
    to_go: 0,
    seconds: 0,
    since_match: 0,
  }
}
