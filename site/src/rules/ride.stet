// A ride along one route, and the rules for what each entry does to it.
import ./entry { Entry, Fit, Mark }
import ./matches { Match, Matches }
import ./trip { Trip }
import ./units { Reading, Time, hour }

pub type Refusal =
  | not_started
  | no_such_landmark
  | odometer_went_back
  | out_of_order
  | not_passed
  | already_off_route
  | not_off_route

pub type Ride {
  pub readonly landmark_count: Size,
  pub readonly trip: Trip,
  pub readonly matches: Matches,
  pub readonly skipped: Set<Int> = Set(),
}
  claim every it in @matches.all {
    it.landmark < @landmark_count and 0 <= it.totals.on_route <= @trip.confirmed
  }
  claim every it in @matches.all { it.totals.distance_gaps <= @trip.totals.distance_gaps }
  claim every it in @matches.all { it.totals.time_gaps <= @trip.totals.time_gaps }
  claim every it in @matches.all { 0 <= it.totals.unplaced <= @trip.ridden - it.totals.on_route }
  // What she has ridden since the last match is counted from that very match.
  claim if @matches.all.last() is some(last) { @trip.confirmed == last.totals.on_route }

pub fn Ride.new(landmark_count: Size) -> Ride {
  claim result.landmark_count == landmark_count
  claim result.matches.all.is_empty() and result.skipped.is_empty()

  Ride { landmark_count, trip: Trip(0, 0), matches: Matches() }
}

// A ride starts at the first landmark that's tapped.
pub fn Ride.has_started(self) -> Bool { not @matches.all.is_empty() }

// Whether the odometer can say how far along the route she is.
pub fn Ride.is_position_known(self) -> Bool {
  last = @matches.all.last() else return false
  not @trip.is_off_route() and @trip.totals.distance_gaps == last.totals.distance_gaps
}

pub fn Ride.record(edit self, entry: Entry) {
  claim if fails { identical(self, old self) }
  claim fails == (old @refusal_of(entry) is not none)
  claim @landmark_count == old @landmark_count

  // Skipping a landmark changes no match and no distance, and any landmark ahead can be skipped.
  claim if entry.event is :skipped(index) {
    identical(@matches, old @matches)
      and identical(@trip, old @trip)
      and succeeds == (old @matches.frontier() <= index < @landmark_count)
  }

  // A landmark is recorded as skipped from when she skips it until she taps it, and at no other
  // time.
  claim if succeeds {
    every landmark: Int {
      @skipped.has(landmark) == match entry.event {
        :skipped(index) if index == landmark => true
        :read(_, :landmark(index, _)) if index == landmark => false
        else => (old @skipped).has(landmark)
      }
    }
  }

  // A landmark that would put the route out of order isn't used on a plain tap. Any other is.
  claim if entry.event is :read(reading, :landmark(index, :in_order)) {
    succeeds
      == (index < @landmark_count
        and old @matches.all.all(it => it.landmark < index)
        and (reading >= old @trip.odometer or not old @has_started()))
  }

  // Before the first tap she can only skip. That tap starts the ride, with nothing ridden.
  claim if succeeds and not old @has_started() and entry.event is not :skipped(_) {
    entry.event is :read(_, :landmark(_, _))
      and (@trip.ridden, @trip.totals.riding_seconds, @trip.is_stopped) == (0, 0, false)
  }

  // Once she has started, any other entry is accepted exactly when it makes sense where she is.
  spec is_forward = if entry.event is :read(reading, _) {
    reading >= old @trip.odometer
  } else {
    true
  }

  claim if old @has_started() {
    succeeds
      == (is_forward and match entry.event {
        :skipped(index) | :read(_, :landmark(index, :in_order | :after_detour(_))) =>
          index < @landmark_count and old @matches.all.all(it => it.landmark < index)
        :read(_, :landmark(index, :overruling)) => index < @landmark_count
        :read(_, :landmark(index, :ridden_back)) => old @matches.all.any(it => it.landmark >= index)
        :read(_, :left_route | :turned_round) => old @trip.course is :on_route
        :read(_, :rejoined | :rejoined_elsewhere) => old @trip.course is not :on_route
        else => true
      })
  }

  // A tap adds one match, with her reading, its time and the trip's totals.
  claim if succeeds and entry.event is :read(reading, :landmark(index, _)) {
    @trip.odometer == reading
      and @matches.all.last()
        == Match { landmark: index, odometer: reading, time: entry.time, totals: @trip.totals }
      and @matches.all[..@matches.all.size - 1].is_prefix_of(old @matches.all)
  }

  // Even when she overrules, the matches before that landmark stay as they were.
  claim if entry.event is :read(_, :landmark(index, _)) {
    every i, it in old @matches.all {
      if it.landmark < index { @matches.all.get(i) == it }
    }
  }

  // No match is changed or lost unless she overrules it, and only a tap adds one.
  claim if not entry.is_overruling() { (old @matches.all).is_prefix_of(@matches.all) }
  claim if entry.event is not :read(_, :landmark(_, _)) { identical(@matches, old @matches) }

  // Every turn of the odometer is distance ridden.
  claim if succeeds and old @has_started() and entry.event is :read(reading, _) {
    @trip.ridden == old @trip.ridden + reading - old @trip.odometer
  }

  // The odometer shows her latest reading or reset. A reset or Ride on changes no distance.
  claim if succeeds {
    @trip.odometer == match entry.event {
      :read(reading, _) | :reset(reading) | :blind_reset(reading) => reading
      else => old @trip.odometer
    }
  }

  claim if entry.event is :reset(_) | :blind_reset(_) | :rode_on {
    @trip.ridden == old @trip.ridden
      and @trip.totals.on_route == old @trip.totals.on_route
      and @trip.confirmed == old @trip.confirmed
      and @trip.detours == old @trip.detours
      and (entry.event is :blind_reset(_)
        or @trip.totals.distance_gaps == old @trip.totals.distance_gaps)
  }

  // A reading on the route is progress, but the one at which she notices a wrong turn isn't.
  claim if succeeds and not old @trip.is_off_route() {
    match entry.event {
      :read(reading, :riding | :stopped | :left_route) =>
        @trip.unconfirmed() == old @trip.unconfirmed() + reading - old @trip.odometer
      :read(_, :turned_round) => @trip.unconfirmed() == old @trip.unconfirmed()
      else => true
    }
  }

  // She's off the route from when she says so until she rejoins it or taps a landmark, and a wrong
  // turn's way out and way back are what the odometer says they are.
  spec moved = if entry.event is :read(reading, _) { reading - old @trip.odometer } else { 0 }
  claim if succeeds {
    match (entry.event, old @trip.course) {
      (:read(_, :rejoined | :rejoined_elsewhere | :landmark(_, _)), _) => @trip.course is :on_route
      (:read(_, :left_route), _) => @trip.course is :side_trip
      (:read(_, :turned_round), _) =>
        @trip.course is :wrong_turn(outward, back) and outward == moved and back == 0
      (_, :wrong_turn(was_outward, was_back)) => @trip.course is :wrong_turn(outward, back)
        and outward == was_outward
        and back == was_back + moved
      else => @trip.course == old @trip.course
    }
  }

  // What's ridden off the route is never progress. As she rejoins after a wrong turn, she's
  // credited with no more than she rode before turning round, less the way back.
  spec credit = match (entry.event, old @trip.course) {
    (:read(_, :rejoined), :wrong_turn(outward, back)) => max(0, outward - back - moved)
    else => 0
  }

  claim if succeeds and old @has_started() and old @trip.is_off_route() {
    @trip.totals.on_route <= old @trip.totals.on_route + credit
      and @trip.unconfirmed() <= old @trip.unconfirmed() + credit
  }

  // This is exactly what each reading does to her progress. "Yes, after a detour" takes the detour
  // out of it, and "Yes, I rode back to it" all that she has ridden since that match. If she hadn't
  // matched it, that's all since the match before.
  spec progress = old @trip.totals.on_route + if old @trip.course is :on_route { moved } else { 0 }
  claim if succeeds and old @has_started() and entry.event is :read(_, mark) {
    match (mark, old @trip.course) {
      (:landmark(_, :after_detour(length)), _) =>
        @trip.totals.on_route == max(old @trip.confirmed, progress - length)
      (:landmark(index, :ridden_back), _) => match (old @matches).find(index) {
        some(it) => @trip.totals == it.totals
        none => @trip.totals.on_route
          == (@matches.all[..@matches.all.size - 1].last()?.totals.on_route else 0)
      }
      (:turned_round, _) => @trip.totals.on_route == old @trip.totals.on_route
      (:rejoined, :wrong_turn(outward, back)) =>
        @trip.totals.on_route == max(old @trip.confirmed, progress + outward - back - moved)
      else => @trip.totals.on_route == progress
    }
  }

  // Whatever isn't progress is a detour, but for the way out of a wrong turn that she hasn't
  // retraced. Riding back to a landmark takes that back too, with the rest of the totals.
  claim if succeeds
      and old @has_started()
      and entry.event is not :read(_, :landmark(_, :ridden_back)) {
    @trip.totals.unplaced
      == old @trip.totals.unplaced + match (entry.event, old @trip.course) {
        (:read(_, :turned_round), _) => moved
        (:read(_, :rejoined), :wrong_turn(outward, _)) => -outward
        else => 0
      }
  }

  // Time is counted from her last reading or Ride on, and is riding time only if she moved, with no
  // stop marked, within 8 hours, and at no more than 80 units an hour. If she moved in any other
  // way, the riding time is uncertain.
  spec gap = entry.time - old @trip.time
  spec is_riding =
    moved > 0 and not old @trip.is_stopped and gap <= 8 * hour and moved * hour <= 80_000 * gap
  spec added_seconds = if is_riding { gap } else { 0 }
  spec added_gaps = if moved > 0 and not is_riding { 1 } else { 0 }
  claim if succeeds {
    @trip.time == if entry.event is :read(_, _) | :rode_on { entry.time } else { old @trip.time }
  }

  claim if succeeds and old @has_started() {
    if entry.event is :read(_, :landmark(index, :ridden_back)) {
      // Riding back to a landmark takes back all the time since it, or the next one, was matched.
      @trip.totals.riding_seconds == (old @matches).first_from(index)?.totals.riding_seconds
    } else {
      @trip.totals.riding_seconds == old @trip.totals.riding_seconds + added_seconds
        and @trip.totals.time_gaps >= old @trip.totals.time_gaps + added_gaps
    }
  }

  // No distance goes into her pace without the time that it would take at 80 units an hour.
  claim if succeeds
      and old @has_started()
      and entry.event is not :read(_, :landmark(_, :ridden_back))
      and @trip.totals.time_gaps == old @trip.totals.time_gaps {
    (@trip.ridden - old @trip.ridden) * hour
      <= 80_000 * (@trip.totals.riding_seconds - old @trip.totals.riding_seconds)
  }

  // A stop lasts from when she marks it until she rides on, or the odometer moves.
  claim if succeeds and old @has_started() {
    @trip.is_stopped == match entry.event {
      :read(_, :stopped) => true
      :rode_on => false
      else => old @trip.is_stopped and moved == 0
    }
  }

  // The riding time is uncertain if she moved in time that wasn't counted, may have done so before
  // a Ride on with no Stop, or made a detour. Nothing else makes it so.
  spec is_time_uncertain = added_gaps > 0 or match entry.event {
    :rode_on => not old @trip.is_stopped
    :read(_, :left_route | :turned_round | :landmark(_, :after_detour(_))) => true
    else => false
  }

  // The distance is uncertain after a detour that she didn't mark, or didn't end where it began,
  // and after a reset from a reading that she doesn't know.
  spec is_distance_uncertain = match entry.event {
    :blind_reset(_) => true
    :read(_, :rejoined_elsewhere | :landmark(_, :after_detour(_))) => true
    :read(_, :landmark(_, _)) => old @trip.course is not :on_route
    else => false
  }

  claim if succeeds
      and old @has_started()
      and entry.event is not :read(_, :landmark(_, :ridden_back)) {
    @trip.totals.time_gaps >= old @trip.totals.time_gaps
      and (@trip.totals.time_gaps > old @trip.totals.time_gaps) == is_time_uncertain
      and @trip.totals.distance_gaps >= old @trip.totals.distance_gaps
      and (@trip.totals.distance_gaps > old @trip.totals.distance_gaps) == is_distance_uncertain
  }

  if @refusal_of(entry) is some(refusal) { fail refusal }
  match entry.event {
    :read(reading, :landmark(index, fit)) => @tap(index, fit, reading, entry.time)
    :read(reading, mark) => note_reading(edit @trip, mark, reading, entry.time)
    :skipped(index) => @skipped.add(index)
    :rode_on => @trip.ride_on(entry.time)
    :reset(reading) => @trip.reset_odometer(reading)
    :blind_reset(reading) => @trip.reset_blindly(reading)
  }
}

pub fn Ride.refusal_of(self, entry: Entry) -> Refusal? {
  if entry.landmark() is some(index) {
    if index >= @landmark_count { return :no_such_landmark }
    if index < @matches.frontier() and not entry.is_overruling() { return :out_of_order }
  } else if not @has_started() {
    return :not_started
  }

  :read(reading, mark) = entry.event else return none
  if @has_started() and reading < @trip.odometer { return :odometer_went_back }
  match mark {
    :landmark(index, :ridden_back) if index >= @matches.frontier() => :not_passed
    :turned_round | :left_route if @trip.is_off_route() => :already_off_route
    :rejoined | :rejoined_elsewhere if not @trip.is_off_route() => :not_off_route
    else => none
  }
}

fn Ride.tap(edit self, index: Size, fit: Fit, reading: Reading, time: Time) {
  proved require index < @landmark_count and (reading >= @trip.odometer or not @has_started())

  if @has_started() { @trip.advance(reading, time) } else { @trip = Trip(reading, time) }
  if fit is :after_detour(length) { @trip.admit_detour(length) }
  passed = copy @matches.first_from(index)
  @matches.drop_from(index)
  if fit is :ridden_back and passed is some(it) {
    @trip.return_to(it.totals)
    if it.landmark > index {
      @trip.return_partway(@matches.all.last()?.totals.on_route else 0)
    }
  }

  @trip.confirm()
  @matches.add(Match { landmark: index, odometer: reading, time, totals: @trip.totals })
  _ = @skipped.swap_remove(index)
}

fn note_reading(edit trip: Trip, mark: Mark, reading: Reading, time: Time) {
  if mark is :turned_round { return trip.turn_round(reading, time) }
  trip.advance(reading, time)
  match mark {
    :stopped => trip.stop()
    :left_route => trip.leave_route()
    :rejoined => trip.rejoin()
    :rejoined_elsewhere => trip.rejoin_elsewhere()
    else => {}
  }
}

// `record`, as a claim can call it. The result is only none to a proof, where a total overflows.
pub fn Ride.after(self, entry: Entry) -> Ride? {
  var next = copy self
  next.record(entry) catch _ {}
  next
}

// The ride that comes of recording each entry in turn.
pub spec fn replayed(start: Ride, log: [Entry]) -> Ride? {
  claim if result is some(ride) { ride.landmark_count == start.landmark_count }

  last = log.last() else return start
  (try replayed(start, log[..log.size - 1])).after(last)
}

// Whether that refuses none of them.
pub spec fn is_sound(start: Ride, log: [Entry]) -> Bool {
  claim if result {
    every size in 0..log.size { is_sound(start, log[..size]) }
  }

  claim if result {
    every it in log {
      if it.landmark() is some(index) { index < start.landmark_count }
    }
  }

  last = log.last() else return true
  earlier = log[..log.size - 1]
  is_sound(start, earlier)
    and replayed(start, earlier) is some(ride)
    and ride.refusal_of(last) is none
}

// The ride that a log describes, without any entry that it refuses.
pub fn replay(landmark_count: Size, log: [Entry]) -> Ride {
  spec start = Ride(landmark_count)
  claim replayed(start, log) is some(ride) and identical(result, ride)
  claim result.landmark_count == landmark_count

  var ride = Ride(landmark_count)
  for i, entry in log {
    invariant replayed(start, log[..i]) is some(so_far) and identical(ride, so_far)

    ride.record(entry) catch _ {}
  }

  ride
}
