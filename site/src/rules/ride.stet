// A ride along one route, and the rules for what each entry does to it.
import ./entry { Entry, Fit, Mark }
import ./matches { Match, Matches }
import ./ride_spec
import ./trip { Trip }
import ./units { Reading, Time }

pub type Refusal =
  | not_started
  | no_such_landmark
  | odometer_went_back
  | out_of_order
  | not_passed
  | already_off_route
  | not_off_route

pub type Ride {
  pub readonly landmark_count: Size,
  pub readonly trip: Trip,
  pub readonly matches: Matches,
  pub readonly skipped: Set<Int> = Set(),
}
  claim every it in @matches.all {
    it.landmark < @landmark_count and 0 <= it.totals.on_route <= @trip.confirmed
  }
  claim every it in @matches.all { it.totals.distance_gaps <= @trip.totals.distance_gaps }
  claim every it in @matches.all { it.totals.time_gaps <= @trip.totals.time_gaps }
  claim every it in @matches.all { 0 <= it.totals.unplaced <= @trip.ridden - it.totals.on_route }
  // What she has ridden since the last match is counted from that very match.
  claim if @matches.all.last() is some(last) { @trip.confirmed == last.totals.on_route }

pub fn Ride.new(landmark_count: Size) -> Ride {
  claim result.landmark_count == landmark_count
  claim result.matches.all.is_empty() and result.skipped.is_empty()

  Ride { landmark_count, trip: Trip(0, 0), matches: Matches() }
}

// A ride starts at the first landmark that's tapped.
pub fn Ride.has_started(self) -> Bool { not @matches.all.is_empty() }

// Whether the odometer can say how far along the route she is.
pub fn Ride.is_position_known(self) -> Bool {
  last = @matches.all.last() else return false
  not @trip.is_off_route() and @trip.totals.distance_gaps == last.totals.distance_gaps
}

// ride_spec.stet has what these claims mean, a subject at a time.
pub fn Ride.record(edit self, entry: Entry) {
  claim succeeds == ride_spec.makes_sense(old self, entry)
  claim fails == (old @refusal_of(entry) is not none)
  claim if fails { identical(self, old self) }
  claim @landmark_count == old @landmark_count

  claim if succeeds { ride_spec.tracks_matches(old self, entry, self) }
  claim if succeeds { ride_spec.tracks_skips(old self, entry, self) }
  claim if succeeds { ride_spec.tracks_odometer(old self, entry, self) }
  claim if succeeds { ride_spec.tracks_course(old self, entry, self) }
  claim if succeeds { ride_spec.tracks_clock(old self, entry, self) }

  // The totals count from her first tap.
  spec is_under_way = old @has_started()
  claim if succeeds and not is_under_way { ride_spec.starts_from_nothing(entry, self) }
  claim if succeeds and is_under_way { ride_spec.counts_distance(old self, entry, self) }
  claim if succeeds and is_under_way { ride_spec.counts_progress(old self, entry, self) }
  claim if succeeds and is_under_way { ride_spec.counts_time(old self, entry, self) }
  claim if succeeds and is_under_way { ride_spec.counts_gaps(old self, entry, self) }

  if @refusal_of(entry) is some(refusal) { fail refusal }
  match entry.event {
    :read(reading, :landmark(index, fit)) => @tap(index, fit, reading, entry.time)
    :read(reading, mark) => note_reading(edit @trip, mark, reading, entry.time)
    :skipped(index) => @skipped.add(index)
    :rode_on => @trip.ride_on(entry.time)
    :reset(reading) => @trip.reset_odometer(reading)
    :blind_reset(reading) => @trip.reset_blindly(reading)
  }
}

pub fn Ride.refusal_of(self, entry: Entry) -> Refusal? {
  if entry.landmark() is some(index) {
    if index >= @landmark_count { return :no_such_landmark }
    if index < @matches.frontier() and not entry.is_overruling() { return :out_of_order }
  } else if not @has_started() {
    return :not_started
  }

  :read(reading, mark) = entry.event else return none
  if @has_started() and reading < @trip.odometer { return :odometer_went_back }
  match mark {
    :landmark(index, :ridden_back) if index >= @matches.frontier() => :not_passed
    :turned_round | :left_route if @trip.is_off_route() => :already_off_route
    :rejoined | :rejoined_elsewhere if not @trip.is_off_route() => :not_off_route
    else => none
  }
}

fn Ride.tap(edit self, index: Size, fit: Fit, reading: Reading, time: Time) {
  proved require index < @landmark_count and (reading >= @trip.odometer or not @has_started())

  if @has_started() { @trip.advance(reading, time) } else { @trip = Trip(reading, time) }
  if fit is :after_detour(length) { @trip.admit_detour(length) }
  passed = copy @matches.first_from(index)
  @matches.drop_from(index)
  if fit is :ridden_back and passed is some(it) {
    @trip.return_to(it.totals)
    if it.landmark > index {
      @trip.return_partway(@matches.all.last()?.totals.on_route else 0)
    }
  }

  @trip.confirm()
  @matches.add(Match { landmark: index, odometer: reading, time, totals: @trip.totals })
  _ = @skipped.swap_remove(index)
}

fn note_reading(edit trip: Trip, mark: Mark, reading: Reading, time: Time) {
  if mark is :turned_round { return trip.turn_round(reading, time) }
  trip.advance(reading, time)
  match mark {
    :stopped => trip.stop()
    :left_route => trip.leave_route()
    :rejoined => trip.rejoin()
    :rejoined_elsewhere => trip.rejoin_elsewhere()
    else => {}
  }
}

// `record`, as a claim can call it. The result is only none to a proof, where a total overflows.
pub fn Ride.after(self, entry: Entry) -> Ride? {
  var next = copy self
  next.record(entry) catch _ {}
  next
}

// The ride that comes of recording each entry in turn.
pub spec fn replayed(start: Ride, log: [Entry]) -> Ride? {
  claim if result is some(ride) { ride.landmark_count == start.landmark_count }

  last = log.last() else return start
  (try replayed(start, log[..log.size - 1])).after(last)
}

// Whether that refuses none of them.
pub spec fn is_sound(start: Ride, log: [Entry]) -> Bool {
  claim if result {
    every size in 0..log.size { is_sound(start, log[..size]) }
  }

  claim if result {
    every it in log {
      if it.landmark() is some(index) { index < start.landmark_count }
    }
  }

  last = log.last() else return true
  earlier = log[..log.size - 1]
  is_sound(start, earlier)
    and replayed(start, earlier) is some(ride)
    and ride.refusal_of(last) is none
}

// The ride that a log describes, without any entry that it refuses.
pub fn replay(landmark_count: Size, log: [Entry]) -> Ride {
  spec start = Ride(landmark_count)
  claim replayed(start, log) is some(ride) and identical(result, ride)
  claim result.landmark_count == landmark_count

  var ride = Ride(landmark_count)
  for i, entry in log {
    invariant replayed(start, log[..i]) is some(so_far) and identical(ride, so_far)

    ride.record(entry) catch _ {}
  }

  ride
}
