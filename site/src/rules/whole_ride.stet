// The promises about a ride that follow from what each entry does. Nothing here runs.
import ./doubt { doubt_about }
import ./entry { Entry }
import ./legs { legs_of }
import ./ride { Ride, replayed }
import ./route { Route }
import ./scale { Scale }
import ./units { Reading, hour }

// She has moved since her last reading or Ride on, more than 8 hours ago.
spec fn ends_a_night(entry: Entry, ride: Ride) -> Bool {
  entry.event is :read(reading, _)
    and reading > ride.trip.odometer
    and entry.time - ride.trip.time > 8 * hour
}

// Riding back to one of these matches takes back all the time since it was made.
spec fn rides_back_into(entry: Entry, ride: Ride) -> Bool {
  entry.event is :read(_, :landmark(index, :ridden_back))
    and ride.matches.all.any(it => it.landmark >= index)
}

// Whatever she enters afterward, no leg is timed that runs from a match made before the night to
// one made after it.
pub proof fn a_night_is_in_no_timed_leg(route: Route, evening: Ride, since: [Entry], ride: Ride) {
  require evening.has_started()
  require since.first() is some(first)
    and ends_a_night(first, evening)
    and evening.refusal_of(first) is none
  require not since.any(it => rides_back_into(it, evening))
  require replayed(evening, since) is some(now) and identical(now, ride)
  claim if legs_of(route, ride.matches) returns legs {
    every i, leg in legs {
      if evening.matches.all.has(ride.matches.all[i])
          and not evening.matches.all.has(ride.matches.all[i + 1]) {
        not leg.is_timed
      }
    }
  }

  stays_uncertain(evening, since, ride)
}

proof fn stays_uncertain(evening: Ride, since: [Entry], ride: Ride) {
  require evening.has_started()
  require since.first() is some(first)
    and ends_a_night(first, evening)
    and evening.refusal_of(first) is none
  require not since.any(it => rides_back_into(it, evening))
  require replayed(evening, since) is some(now) and identical(now, ride)

  spec gaps = evening.trip.totals.time_gaps
  claim ride.has_started() and ride.trip.totals.time_gaps > gaps
  claim every it in ride.matches.all { evening.matches.all.has(it) or it.totals.time_gaps > gaps }

  earlier = since[..since.size - 1]
  if since.size > 1 and replayed(evening, earlier) is some(before) {
    stays_uncertain(evening, earlier, before)
  }
}

// Whatever she enters afterward, no leg across a blind reset teaches her scale or her pace, and her
// place isn't taken to be known until she has made another match.
pub proof fn lost_distance_teaches_nothing(route: Route, start: Ride, since: [Entry], ride: Ride) {
  require start.has_started()
  require since.first() is some(first) and first.event is :blind_reset(_)
  require not since.any(it => rides_back_into(it, start))
  require replayed(start, since) is some(now) and identical(now, ride)
  claim if legs_of(route, ride.matches) returns legs {
    every i, leg in legs {
      if start.matches.all.has(ride.matches.all[i])
          and not start.matches.all.has(ride.matches.all[i + 1]) {
        not leg.is_measured and not leg.is_timed
      }
    }
  }

  claim if ride.matches == start.matches { not ride.is_position_known() }

  distance_stays_uncertain(start, since, ride)
}

proof fn distance_stays_uncertain(start: Ride, since: [Entry], ride: Ride) {
  require start.has_started()
  require since.first() is some(first) and first.event is :blind_reset(_)
  require not since.any(it => rides_back_into(it, start))
  require replayed(start, since) is some(now) and identical(now, ride)

  spec gaps = start.trip.totals.distance_gaps
  claim ride.has_started() and ride.trip.totals.distance_gaps > gaps
  claim every it in ride.matches.all { start.matches.all.has(it) or it.totals.distance_gaps > gaps }

  earlier = since[..since.size - 1]
  if since.size > 1 and replayed(start, earlier) is some(before) {
    distance_stays_uncertain(start, earlier, before)
  }
}

// A skip changes nothing later either. Without its skips, a log gives the same matches and trip.
pub proof fn skips_make_no_difference(start: Ride, log: [Entry], ride: Ride, unskipped: Ride) {
  require replayed(start, log) is some(it) and identical(it, ride)
  require replayed(start, without_skips(log)) is some(it) and identical(it, unskipped)
  claim ride.matches == unskipped.matches and ride.trip == unskipped.trip

  if log.last() is some(last) {
    earlier = log[..log.size - 1]
    prove without_skips(log) == without_skips(earlier) + without_skips([last])
    if replayed(start, earlier) is some(a) and replayed(start, without_skips(earlier)) is some(b) {
      skips_make_no_difference(start, earlier, a, b)
    }
  }
}

spec fn without_skips(log: [Entry]) -> [Entry] { log.filter(it => it.event is not :skipped(_)) }

// However long the log, a match stays as it was until she overrules it or rides back past it.
pub proof fn a_match_stands_until_overruled(start: Ride, log: [Entry], ride: Ride, at: Size) {
  require at < start.matches.all.size
  require replayed(start, log) is some(it) and identical(it, ride)
  require not log.any(
    it => it.event is :read(_, :landmark(index, :overruling | :ridden_back))
      and index <= start.matches.all[at].landmark
  )
  claim ride.matches.all.get(at) == start.matches.all[at]

  if log.size > 0 and replayed(start, log[..log.size - 1]) is some(before) {
    a_match_stands_until_overruled(start, log[..log.size - 1], before, at)
  }
}

// Whatever she enters, what she rides off the route is never progress. As she rejoins after a wrong
// turn, she's credited with no more than she rode before turning round, less the way back.
pub proof fn a_detour_is_never_progress(ride: Ride, entry: Entry) {
  require ride.has_started() and ride.trip.is_off_route()

  spec credit = match (entry.event, ride.trip.course) {
    (:read(reading, :rejoined), :wrong_turn(outward, back)) =>
      max(0, outward - back - (reading - ride.trip.odometer))
    else => 0
  }

  claim if ride.after(entry) is some(now) {
    now.trip.totals.on_route <= ride.trip.totals.on_route + credit
      and now.trip.unconfirmed() <= ride.trip.unconfirmed() + credit
  }
}

// Whatever she did in between, all that she has ridden since a match is a detour once she has
// ridden back to it. `then` is the ride just as that match was made.
pub proof fn riding_back_is_all_detour(then: Ride, later: Ride, back: Entry) {
  require then.matches.all.last() is some(it)
    and it.totals == then.trip.totals
    and later.matches.all.has(it)
    and back.event is :read(_, :landmark(index, :ridden_back))
    and index == it.landmark
  require later.refusal_of(back) is none
  claim if later.after(back) is some(now) {
    now.trip.detours - then.trip.detours == now.trip.ridden - then.trip.ridden
  }
}

// She can ride back to any landmark that she has passed, whether or not she tapped it. That's never
// progress, and the page learns nothing from the way back.
pub proof fn riding_back_is_never_progress(route: Route, ride: Ride, back: Entry, index: Size) {
  require back.event is :read(reading, :landmark(tapped, :ridden_back))
    and tapped == index
    and reading >= ride.trip.odometer
  require index < ride.matches.frontier()
  claim ride.refusal_of(back) is none
  claim if ride.after(back) is some(now) {
    every it in ride.matches.all {
      if it.landmark >= index { now.trip.totals.on_route <= it.totals.on_route }
    }
  }

  claim if ride.matches.find(index) is none and ride.after(back) is some(now) {
    if legs_of(route, now.matches) returns legs and legs.last() is some(leg) {
      not leg.is_measured and not leg.is_timed
    }
  }
}

// If she says that she rode back to a landmark that she had missed, her progress ends where the
// page expected that landmark, or sooner. All the rest is a detour, and the leg teaches nothing.
pub proof fn riding_back_to_a_missed_landmark_is_never_progress(
  route: Route,
  ride: Ride,
  scale: Scale,
  back: Entry,
) {
  require ride.landmark_count == route.landmarks.size and ride.refusal_of(back) is none
  claim if back.event is :read(reading, :landmark(index, :after_detour(length)))
      and doubt_about(
        reading,
        :landmark(index, :in_order),
        back.time,
        route,
        ride,
        scale,
      ) returns some(:passed(mismatch))
      and length == mismatch.excess
      and ride.matches.all.last() is some(last)
      and ride.after(back) is some(now) {
    now.trip.totals.on_route - last.totals.on_route
        <= scale.to_odometer(route.between(last.landmark, index))
      and now.trip.totals.unplaced == ride.trip.totals.unplaced
      and if legs_of(route, now.matches) returns legs and legs.last() is some(leg) {
        not leg.is_measured and not leg.is_timed
      }
  }
}
