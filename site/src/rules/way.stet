// The way from her last match to the finish, as the days ahead are planned along it.
import ./forecast { Estimate, Learned, distances_ahead, durations_to, slow_percent, time_under_way }
import ./ride { Ride }
import ./route { Route }

// The riding day on which she tapped her last match.
pub type TapDay = today | yesterday | another

// A landmark that doesn't count has no water, shelter, choice or rest. It's kept since the slope
// may change there.
pub data Place {
  key landmark: Size,
  counts: Bool,
  has_water: Bool,
  has_shelter: Bool,
  is_chosen: Bool,
  has_rest: Bool,
  // The distance from her latest reading, and the time that it takes with breaks. One that she
  // should have passed by now is taken to be here.
  to_go: Int = 0,
  seconds: Int = 0,
  // The time that it takes from her last match.
  since_match: Int = 0,
}

// The first place is her last match, which counts while she's at it. The last is the finish.
pub type Way {
  pub readonly places: List<Place>,
  // When she tapped the first place, if she's at it and that was this riding day.
  pub readonly tapped_today: Int?,
  // Whether she's at the first place, and tapped it on the previous riding day.
  pub readonly is_here_since_yesterday: Bool,
  // How long she's taken to have been riding since her latest reading.
  pub readonly under_way: Int,
  pub readonly slow_percent: Int,
}
  claim @places.size >= if @tapped_today is none { 2 } else { 1 }
  claim @places[0].to_go == 0 and @places[0].seconds == 0
  claim every later in 0..@places.size {
    every earlier in 0..later {
      @places[earlier].to_go <= @places[later].to_go
        and @places[earlier].seconds <= @places[later].seconds
    }
  }
  claim not @places[@places.size - 1].has_rest
  claim not @is_here_since_yesterday or @tapped_today is none
  claim @under_way >= 0 and @slow_percent >= 0
  // She isn't taken to have ridden past a landmark that counts.
  claim every it in @places { not it.counts or it.seconds == 0 or it.seconds >= @under_way }

// The places that a day can end at, and so that she can choose to sleep at. Last night's choice
// stays while she could rest there today.
pub fn Way.choices(self) -> List<Place> {
  has_first = @tapped_today is not none or (@is_here_since_yesterday and @places[0].is_chosen)
  @places[if has_first { 0 } else { 1 }..].filter(it => it.counts)
}

// There's none before the ride has started, or once there's nowhere left to arrive at.
// `chosen` has the landmarks that she'll sleep at, and `rests` those that she'll also rest at.
pub fn way_ahead(
  route: Route,
  ride: Ride,
  learned: Learned,
  now: Int,
  break_minutes: Int,
  tap_day: TapDay,
  chosen: [Size],
  rests: [Size],
) -> Way? {
  require ride.landmark_count == route.landmarks.size and break_minutes >= 0

  // Only a landmark that she has neither skipped nor clearly passed is offered for anything.
  spec estimates = distances_ahead(route, ride, learned.scale)
  claim if result is some(way) {
    way.places.size <= estimates.size + 1 and every i in 1..way.places.size {
      (it, estimate) = (way.places[i], estimates[i - 1])
      it.landmark == estimate.landmark
        and it.counts == (not estimate.is_skipped and estimate.to_go + estimate.margin >= 0)
        and it.has_water == (it.counts and estimate.has_water)
        and it.has_shelter == (it.counts and estimate.has_shelter)
        and it.is_chosen == (it.counts and chosen.has(it.landmark))
    }
  }

  // The finish is the last such landmark.
  claim every i, it in estimates {
    if it.is_in_play() { result is some(way) and i + 1 < way.places.size }
  }

  claim if result is some(way) { way.places[way.places.size - 1].counts }

  // A rest counts where she has also chosen to sleep, but not at the finish.
  claim if result is some(way) {
    every i, it in way.places {
      it.has_rest == (it.is_chosen and rests.has(it.landmark) and i + 1 < way.places.size)
    }
  }

  // Her last match counts only until a reading shows progress beyond it.
  claim if result is some(way) {
    (first, is_there) = (way.places[0], ride.trip.unconfirmed() == 0)
    first.landmark == ride.matches.all.last()?.landmark
      and first.is_chosen == (is_there and chosen.has(first.landmark))
      and (way.tapped_today is not none) == (is_there and tap_day == :today)
      and way.is_here_since_yesterday == (is_there and tap_day == :yesterday)
  }

  last = try ride.matches.all.last()
  is_at_last = ride.trip.unconfirmed() == 0
  tapped_today: Int? = if is_at_last and tap_day is :today { last.time } else { none }
  ahead = distances_ahead(route, ride, learned.scale)
  to_finish = ahead.find_last_where(it => it.is_in_play()).map(at => at + 1) else 0
  if to_finish == 0 and tapped_today is none { return none }

  durations = durations_to(ahead, route, learned.pace, break_minutes)
  from_match = ahead.map(it => Estimate { ..it, to_go: it.to_go + ride.trip.unconfirmed() })
  since_match = durations_to(from_match, route, learned.pace, break_minutes)
  matched = route.landmarks[last.landmark]
  resting = rests.filter(it => chosen.has(it))
  first = Place {
    landmark: last.landmark,
    counts: is_at_last,
    has_water: is_at_last and matched.has_water,
    has_shelter: is_at_last and matched.has_shelter,
    is_chosen: is_at_last and chosen.has(last.landmark),
    has_rest: is_at_last and to_finish > 0 and resting.has(last.landmark),
  }

  later = List.filled_by(to_finish, i => {
    (estimate, counts) = (ahead[i], ahead[i].is_in_play())
    Place {
      landmark: estimate.landmark,
      counts,
      has_water: counts and estimate.has_water,
      has_shelter: counts and estimate.has_shelter,
      is_chosen: counts and chosen.has(estimate.landmark),
      has_rest: counts and i + 1 < to_finish and resting.has(estimate.landmark),
      to_go: max(0, estimate.to_go),
      seconds: durations[i],
      since_match: since_match[i],
    }
  })

  under_way = time_under_way(ride, now, ahead, durations)
  prove every i, it in ahead { it.to_go > 0 or durations[i] == 0 }
  prove every i, it in ahead { it.to_go <= 0 or it.is_skipped or durations[i] >= under_way }
  Way {
    places: [first] + later,
    tapped_today,
    is_here_since_yesterday: is_at_last and tap_day is :yesterday,
    under_way,
    slow_percent: slow_percent(learned.legs),
  }
}
