// A leg runs from one matched landmark to the next. All that the page learns, it learns from legs.
import ./matches { Match, Matches }
import ./route { Route, Slope }
import ./trip { fastest }
import ./units { hour, one_unit }

pub data Leg {
  from: Size,
  to: Size,
  noted: Int,
  // By the odometer, without detours.
  ridden: Int,
  // Without stops.
  seconds: Int,
  // Whether its distance and its time are sound enough to learn from.
  is_measured: Bool,
  is_timed: Bool,
}

// Below this speed, in thousandths an hour, a tap was late or a long stop wasn't marked.
const slowest = 1_500

// What a leg has to say about the way from one match to the next, and when it may be learned from.
pub spec fn is_leg_between(leg: Leg, route: Route, from: Match, to: Match) -> Bool {
  is_distance_sound = to.totals.distance_gaps == from.totals.distance_gaps
    and leg.noted / 2 - 1000 <= leg.ridden <= 2 * leg.noted + 1000
  is_time_sound = to.totals.time_gaps == from.totals.time_gaps
    and leg.noted > 0
    and leg.seconds > 0
    and 1_500 <= leg.ridden * 3600 / leg.seconds <= 80_000
  leg.from == from.landmark
    and leg.to == to.landmark
    and leg.noted == route.landmarks[to.landmark].distance - route.landmarks[from.landmark].distance
    and leg.ridden == to.totals.on_route - from.totals.on_route
    and leg.seconds == to.totals.riding_seconds - from.totals.riding_seconds
    and leg.is_measured == is_distance_sound
    and leg.is_timed == (is_distance_sound and is_time_sound)
}

pub fn legs_of(route: Route, matches: Matches) -> List<Leg> {
  claim result.size == max(0, matches.all.size - 1)
  claim every i, leg in result {
    is_leg_between(leg, route, matches.all[i], matches.all[i + 1])
  }

  var legs = List<Leg>()
  for i in 1..matches.all.size {
    legs.push(leg_between(route, matches.all[i - 1], matches.all[i]))
  }

  legs
}

fn leg_between(route: Route, from: Match, to: Match) -> Leg {
  noted = route.between(from.landmark, to.landmark)
  ridden = to.totals.on_route - from.totals.on_route
  seconds = to.totals.riding_seconds - from.totals.riding_seconds

  // No two scales differ by more than double, so beyond that the notes or the tap are wrong.
  is_near_notes = noted / 2 - one_unit <= ridden <= noted * 2 + one_unit
  is_measured = to.totals.distance_gaps == from.totals.distance_gaps and is_near_notes
  is_timed = is_measured
    and to.totals.time_gaps == from.totals.time_gaps
    and noted > 0
    and seconds > 0
    and slowest <= ridden * hour / seconds <= fastest
  Leg { from: from.landmark, to: to.landmark, noted, ridden, seconds, is_measured, is_timed }
}

// How much of the leg, by the odometer, has this slope.
pub fn Leg.ridden_on(self, slope: Slope, route: Route) -> Int {
  require @noted > 0

  @ridden * @noted_on(slope, route) / @noted
}

// How much of it has this slope by the notes.
pub fn Leg.noted_on(self, slope: Slope, route: Route) -> Int {
  var noted_on_slope = 0
  for i in @from + 1..=@to {
    if route.landmarks[i].approach == slope { noted_on_slope += route.between(i - 1, i) }
  }

  noted_on_slope
}
