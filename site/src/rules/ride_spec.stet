// What `Ride.record` claims, apart from the code that does it. `was` is the ride before an entry,
// and `now` is the ride once it has been accepted. Nothing here runs.
import ./entry { Entry }
import ./matches { Match }
import ./ride { Ride }
import ./units { hour }

// How far the odometer has turned since her last reading.
spec fn moved(was: Ride, entry: Entry) -> Int {
  if entry.event is :read(reading, _) { reading - was.trip.odometer } else { 0 }
}

// Before the first tap she can only tap or skip, and after it the odometer can't go backward. Any
// landmark beyond her matches can be tapped or skipped. No other is used on a plain tap.
pub spec fn makes_sense(was: Ride, entry: Entry) -> Bool {
  if was.has_started() and moved(was, entry) < 0 { return false }
  match entry.event {
    :skipped(index) | :read(_, :landmark(index, :in_order | :after_detour(_))) =>
      index < was.landmark_count and was.matches.all.all(it => it.landmark < index)
    :read(_, :landmark(index, :overruling)) => index < was.landmark_count
    :read(_, :landmark(index, :ridden_back)) => was.matches.all.any(it => it.landmark >= index)
    :read(_, :left_route | :turned_round) => was.has_started() and was.trip.course is :on_route
    :read(_, :rejoined | :rejoined_elsewhere) =>
      was.has_started() and was.trip.course is not :on_route
    else => was.has_started()
  }
}

// Only a tap changes the matches. It adds one, with her reading, its time and the trip's totals. No
// other is changed or lost unless she overrules, and even then those before that landmark stay.
pub spec fn tracks_matches(was: Ride, entry: Entry, now: Ride) -> Bool {
  :read(reading, :landmark(index, _)) = entry.event else return identical(now.matches, was.matches)
  (before, after) = (was.matches.all, now.matches.all)
  added = Match { landmark: index, odometer: reading, time: entry.time, totals: now.trip.totals }
  after.last() == added
    and after[..after.size - 1].is_prefix_of(before)
    and (entry.is_overruling() or before.is_prefix_of(after))
    and every i, it in before { it.landmark >= index or after.get(i) == it }
}

// A skip changes no distance or time. A landmark is recorded as skipped from when she skips it
// until she taps it, and at no other time.
pub spec fn tracks_skips(was: Ride, entry: Entry, now: Ride) -> Bool {
  (entry.event is not :skipped(_) or identical(now.trip, was.trip)) and every landmark: Int {
    now.skipped.has(landmark) == match entry.event {
      :skipped(index) if index == landmark => true
      :read(_, :landmark(index, _)) if index == landmark => false
      else => was.skipped.has(landmark)
    }
  }
}

// The odometer shows her latest reading or reset.
pub spec fn tracks_odometer(was: Ride, entry: Entry, now: Ride) -> Bool {
  now.trip.odometer == match entry.event {
    :read(reading, _) | :reset(reading) | :blind_reset(reading) => reading
    else => was.trip.odometer
  }
}

// She's off the route from when she says so until she rejoins it or taps a landmark, and a wrong
// turn's way out and way back are what the odometer says they are.
pub spec fn tracks_course(was: Ride, entry: Entry, now: Ride) -> Bool {
  course = now.trip.course
  match (entry.event, was.trip.course) {
    (:read(_, :rejoined | :rejoined_elsewhere | :landmark(_, _)), _) => course is :on_route
    (:read(_, :left_route), _) => course is :side_trip
    (:read(_, :turned_round), _) =>
      course is :wrong_turn(outward, back) and outward == moved(was, entry) and back == 0
    (_, :wrong_turn(was_outward, was_back)) => course is :wrong_turn(outward, back)
      and outward == was_outward
      and back == was_back + moved(was, entry)
    else => course == was.trip.course
  }
}

// Time is counted from her last reading or Ride on. A stop lasts from when she marks it until she
// rides on, or the odometer moves.
pub spec fn tracks_clock(was: Ride, entry: Entry, now: Ride) -> Bool {
  time = if entry.event is :read(_, _) | :rode_on { entry.time } else { was.trip.time }
  is_stopped = match entry.event {
    :read(_, :stopped) => true
    :rode_on => false
    else => was.trip.is_stopped and moved(was, entry) == 0
  }

  now.trip.time == time and (not was.has_started() or now.trip.is_stopped == is_stopped)
}

// The first tap starts the ride, with nothing ridden.
pub spec fn starts_from_nothing(entry: Entry, now: Ride) -> Bool {
  entry.event is :skipped(_)
    or (now.trip.ridden, now.trip.totals.riding_seconds, now.trip.is_stopped) == (0, 0, false)
}

// Every turn of the odometer is distance ridden, and nothing else is. Whatever isn't progress is a
// detour, but for the way out of a wrong turn that she hasn't retraced. Riding back to a landmark
// takes that back too, with the rest of the totals.
pub spec fn counts_distance(was: Ride, entry: Entry, now: Ride) -> Bool {
  unplaced = was.trip.totals.unplaced + match (entry.event, was.trip.course) {
    (:read(_, :turned_round), _) => moved(was, entry)
    (:read(_, :rejoined), :wrong_turn(outward, _)) => -outward
    else => 0
  }

  now.trip.ridden == was.trip.ridden + moved(was, entry)
    and (rides_back(entry) or now.trip.totals.unplaced == unplaced)
}

// This is exactly what each entry does to her progress. What's ridden on the route counts, unless
// she's turning round. As she rejoins after that, she's credited with the way out less the way
// back. A tap after a detour takes the detour out. Riding back takes out all since that landmark's
// match, or since the match before if she hadn't matched it.
pub spec fn counts_progress(was: Ride, entry: Entry, now: Ride) -> Bool {
  (before, after, distance) =
    (was.trip.totals.on_route, now.trip.totals.on_route, moved(was, entry))
  progress = before + if was.trip.course is :on_route { distance } else { 0 }
  match (entry.event, was.trip.course) {
    (:read(_, :turned_round), _) => after == before
    (:read(_, :rejoined), :wrong_turn(outward, back)) =>
      after == max(was.trip.confirmed, before + outward - back - distance)
    (:read(_, :landmark(_, :after_detour(length))), _) =>
      after == max(was.trip.confirmed, progress - length)
    (:read(_, :landmark(index, :ridden_back)), _) => match was.matches.find(index) {
      some(it) => now.trip.totals == it.totals
      none => after == (now.matches.all[..now.matches.all.size - 1].last()?.totals.on_route else 0)
    }
    else => after == progress
  }
}

// She moved, with no stop marked, within 8 hours, and at no more than 80 units an hour.
spec fn was_riding(was: Ride, entry: Entry) -> Bool {
  (distance, gap) = (moved(was, entry), entry.time - was.trip.time)
  distance > 0 and not was.trip.is_stopped and gap <= 8 * hour and distance * hour <= 80_000 * gap
}

// Only such time is riding time, so no distance goes into her pace without the time that it would
// take at 80 units an hour. Riding back to a landmark takes back all the time since it, or the next
// one, was matched.
pub spec fn counts_time(was: Ride, entry: Entry, now: Ride) -> Bool {
  (before, after) = (was.trip.totals, now.trip.totals)
  if entry.event is :read(_, :landmark(index, :ridden_back)) {
    return after.riding_seconds == was.matches.first_from(index)?.totals.riding_seconds
  }

  added = after.riding_seconds - before.riding_seconds
  added == (if was_riding(was, entry) { entry.time - was.trip.time } else { 0 })
    and (after.time_gaps != before.time_gaps
      or (now.trip.ridden - was.trip.ridden) * hour <= 80_000 * added)
}

// Short of riding back, a gap is counted exactly when a total becomes uncertain, and is never
// forgotten.
pub spec fn counts_gaps(was: Ride, entry: Entry, now: Ride) -> Bool {
  (before, after) = (was.trip.totals, now.trip.totals)
  if rides_back(entry) { return true }
  after.time_gaps >= before.time_gaps
    and (after.time_gaps > before.time_gaps) == is_time_uncertain(was, entry)
    and after.distance_gaps >= before.distance_gaps
    and (after.distance_gaps > before.distance_gaps) == is_distance_uncertain(was, entry)
}

// She moved in time that wasn't counted, may have done so before a Ride on with no Stop, or made a
// detour.
spec fn is_time_uncertain(was: Ride, entry: Entry) -> Bool {
  (moved(was, entry) > 0 and not was_riding(was, entry)) or match entry.event {
    :rode_on => not was.trip.is_stopped
    :read(_, :left_route | :turned_round | :landmark(_, :after_detour(_))) => true
    else => false
  }
}

// She made a detour that she didn't mark, or didn't end where it began, or the odometer was reset
// from a reading that she doesn't know.
spec fn is_distance_uncertain(was: Ride, entry: Entry) -> Bool {
  match entry.event {
    :blind_reset(_) => true
    :read(_, :rejoined_elsewhere | :landmark(_, :after_detour(_))) => true
    :read(_, :landmark(_, _)) => was.trip.course is not :on_route
    else => false
  }
}

spec fn rides_back(entry: Entry) -> Bool { entry.event is :read(_, :landmark(_, :ridden_back)) }
