// A leg runs from one matched landmark to the next. All that the page learns, it learns from legs.
import ./matches { Match, Matches }
import ./route { Route, Slope }
import ./trip { fastest }
import ./units { hour, one_unit }

pub data Leg {
  from: Size,
  to: Size,
  noted: Int,
  // By the odometer, without detours.
  ridden: Int,
  // Without stops.
  seconds: Int,
  // Whether it's known how far she rode.
  is_certain: Bool,
  // Whether its distance and its time are sound enough to learn from.
  is_measured: Bool,
  is_timed: Bool,
}

// Below this speed, in thousandths an hour, a tap was late or a long stop wasn't marked.
const slowest = 1_500

spec fn stands_alone(leg: Leg) -> Bool {
  leg.is_certain and leg.noted / 2 - 1000 <= leg.ridden <= 2 * leg.noted + 1000
}

// The other is measured in its own right, and the two are nearer the notes, in percent, than it is.
spec fn makes_up_for(leg: Leg, other: Leg) -> Bool {
  (noted, ridden) = (leg.noted + other.noted, leg.ridden + other.ridden)
  stands_alone(other)
    and other.noted > 0
    and (ridden - noted).abs() * other.noted < (other.ridden - other.noted).abs() * noted
}

// What a leg has to say about the way from one match to the next, and when it may teach her pace.
pub spec fn is_leg_between(leg: Leg, route: Route, from: Match, to: Match) -> Bool {
  is_time_sound = to.totals.time_gaps == from.totals.time_gaps
    and leg.noted > 0
    and leg.seconds > 0
    and 1_500 <= leg.ridden * 3600 / leg.seconds <= 80_000
  leg.from == from.landmark
    and leg.to == to.landmark
    and leg.noted == route.landmarks[to.landmark].distance - route.landmarks[from.landmark].distance
    and leg.ridden == to.totals.on_route - from.totals.on_route
    and leg.seconds == to.totals.riding_seconds - from.totals.riding_seconds
    and leg.is_certain == (to.totals.distance_gaps == from.totals.distance_gaps)
    and leg.is_timed == (stands_alone(leg) and is_time_sound)
}

pub fn legs_of(route: Route, matches: Matches) -> List<Leg> {
  claim result.size == max(0, matches.all.size - 1)
  claim every i, leg in result {
    is_leg_between(leg, route, matches.all[i], matches.all[i + 1])
  }

  claim every i, leg in result {
    leg.is_measured
      == (stands_alone(leg)
        or (leg.is_certain and i > 0 and makes_up_for(leg, result[i - 1]))
        or (leg.is_certain and i + 1 < result.size and makes_up_for(leg, result[i + 1])))
  }

  alone = List.filled_by(
    max(0, matches.all.size - 1),
    i => leg_between(route, matches.all[i], matches.all[i + 1]),
  )
  List.filled_by(alone.size, i => {
    leg = alone[i]
    is_offset =
      (i > 0 and leg.offsets(alone[i - 1])) or (i + 1 < alone.size and leg.offsets(alone[i + 1]))
    Leg { ..leg, is_measured: leg.is_measured or (leg.is_certain and is_offset) }
  })
}

// A misplaced landmark lengthens one leg by as much as it shortens the next. If just one of the two
// were left out, all of that error would go into her scale.
fn Leg.offsets(self, other: Leg) -> Bool {
  (miss, other_miss) = (i128(@ridden - @noted), i128(other.ridden - other.noted))
  other.is_measured
    and other.noted > 0
    and (miss + other_miss).abs() * other.noted < other_miss.abs() * (@noted + other.noted)
}

// The leg as it is in its own right.
fn leg_between(route: Route, from: Match, to: Match) -> Leg {
  claim is_leg_between(result, route, from, to) and result.is_measured == stands_alone(result)

  noted = route.between(from.landmark, to.landmark)
  ridden = to.totals.on_route - from.totals.on_route
  seconds = to.totals.riding_seconds - from.totals.riding_seconds

  // No two scales differ by more than double, so beyond that the notes or the tap are wrong.
  is_near_notes = noted / 2 - one_unit <= ridden <= noted * 2 + one_unit
  is_certain = to.totals.distance_gaps == from.totals.distance_gaps
  is_measured = is_certain and is_near_notes
  is_timed = is_measured
    and to.totals.time_gaps == from.totals.time_gaps
    and noted > 0
    and seconds > 0
    and slowest <= ridden * hour / seconds <= fastest
  Leg {
    from: from.landmark,
    to: to.landmark,
    noted,
    ridden,
    seconds,
    is_certain,
    is_measured,
    is_timed,
  }
}

// How much of the leg, by the odometer, has this slope.
pub fn Leg.ridden_on(self, slope: Slope, route: Route) -> Int {
  require @noted > 0

  @ridden * @noted_on(slope, route) / @noted
}

// How much of it has this slope by the notes.
pub fn Leg.noted_on(self, slope: Slope, route: Route) -> Int {
  var noted_on_slope = 0
  for i in @from + 1..=@to {
    if route.landmarks[i].approach == slope { noted_on_slope += route.between(i - 1, i) }
  }

  noted_on_slope
}
