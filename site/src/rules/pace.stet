// How fast the rider goes uphill, on the level and down.
import ./legs { Leg }
import ./route { Route, Slope }
import ./units { Unit, convert, hour, one_unit }

// In thousandths of a unit an hour.
pub type Speed = F64 where it >= slowest

const slowest = 500.0

// `timed` is the slope's distance in all the timed legs. Until it's learned, its speed is a guess.
pub data SlopePace { speed: Speed, timed: Int = 0, is_learned: Bool = false }

// With less than this timed on a slope, its speed is still a guess.
const enough_to_learn = one_unit

pub fn SlopePace.distance_an_hour(self) -> Int { @speed.round().to_int_clamped(0, 1_000_000) }

pub data Pace { by_slope: [SlopePace; 3] }

pub fn Pace.on(self, slope: Slope) -> SlopePace { @by_slope[Int(slope)] }

pub fn Pace.seconds_for(self, distance: Int, slope: Slope) -> Int {
  claim if distance >= 0 { result >= 0 }
  claim if distance == 0 { result == 0 }

  (F64(distance * hour) / @on(slope).speed).round().to_int() else panic("a speed is never zero")
}

// A loaded bicycle in thin air, in meters an hour.
table usual_meters_an_hour(slope: Slope) -> Int {
  :up    => 8_000
  :level => 15_000
  :down  => 24_000
}

fn usual_speed(slope: Slope, unit: Unit) -> F64 {
  F64(convert(usual_meters_an_hour(slope), :kilometer, unit))
}

// A long climb's time can hide nearly all of a short descent's, which would then seem to take no
// time at all. So no speed is believed beyond this many times the usual one.
const most_over_usual = 2.5

const rounds = 150

// A timed leg, with its distance on each slope.
data Sample { seconds: F64, distances: [F64; 3] }

pub fn learn_pace(legs: [Leg], route: Route, unit: Unit) -> Pace {
  // A slope is learned once it has been half of a timed leg, and a whole unit of that leg.
  claim every slope: Slope {
    result.on(slope).is_learned == any leg in legs {
      leg.is_timed
        and leg.noted_on(slope, route) >= leg.noted / 2
        and leg.ridden_on(slope, route) >= 1000
    }
  }

  // No guess promises her more than the usual speed.
  claim every slope: Slope {
    result.on(slope).is_learned or result.on(slope).speed <= usual_speed(slope, unit)
  }

  timed = legs.filter(leg => leg.is_timed)
  fitted = fit_pace(timed.map(leg => sample_of(leg, route)), unit)
  Pace { by_slope: for_each_slope(slope => believed(fitted.on(slope), slope, timed, route, unit)) }
}

// The lesser part of a leg is fitted as quick as the rest of it was, which may be far too hopeful.
fn believed(fitted: SlopePace, slope: Slope, timed: [Leg], route: Route, unit: Unit) -> SlopePace {
  if timed.any(leg => teaches(leg, slope, route)) {
    return SlopePace { ..fitted, is_learned: true }
  }

  SlopePace { speed: speed_of(min(fitted.speed, usual_speed(slope, unit))), timed: fitted.timed }
}

// The half is rounded down, since a change of unit can leave two equal parts a thousandth apart.
fn teaches(leg: Leg, slope: Slope, route: Route) -> Bool {
  leg.noted_on(slope, route) >= leg.noted / 2 and leg.ridden_on(slope, route) >= enough_to_learn
}

// A leg that passes unseen landmarks may climb and descend, and has only one time. That's shared
// among its slopes by the speeds so far, and the speeds are worked out again, until they settle.
fn fit_pace(samples: [Sample], unit: Unit) -> Pace {
  var pace = first_guess(samples, unit)
  for _ in 0..rounds {
    pace = Pace { by_slope: for_each_slope(slope => refined(pace, slope, samples, unit)) }
  }

  pace
}

// A leg that isn't timed has no part in her pace, whatever its figures are.
pub proof fn only_timed_legs_teach_the_pace(legs: [Leg], others: [Leg], route: Route, unit: Unit) {
  require legs.filter(leg => leg.is_timed) == others.filter(leg => leg.is_timed)
  claim if learn_pace(legs, route, unit) returns pace
      and learn_pace(others, route, unit) returns other {
    identical(pace, other)
  }
}

fn for_each_slope<T>(make: fn(Slope) -> T) -> [T; 3] { [make(:up), make(:level), make(:down)] }

fn sample_of(leg: Leg, route: Route) -> Sample {
  Sample {
    seconds: F64(leg.seconds),
    distances: for_each_slope(slope => F64(leg.ridden_on(slope, route))),
  }
}

// If she has been slower than usual, so are the guesses. They're never made faster, since a quick
// descent says nothing about the next climb.
fn first_guess(samples: [Sample], unit: Unit) -> Pace {
  usual = usual_pace(unit, 1.0)
  expected = samples.sum(sample => sample.expected_seconds(usual))
  taken = samples.sum(sample => sample.seconds)
  if taken > expected { usual_pace(unit, expected / taken) } else { usual }
}

fn usual_pace(unit: Unit, factor: F64) -> Pace {
  speeds = for_each_slope(slope => SlopePace { speed: speed_of(usual_speed(slope, unit) * factor) })
  Pace { by_slope: speeds }
}

fn refined(pace: Pace, slope: Slope, samples: [Sample], unit: Unit) -> SlopePace {
  distance = samples.sum(sample => sample.distances[Int(slope)])
  guess = SlopePace { speed: pace.on(slope).speed, timed: distance.to_int() else 0 }
  if guess.timed < enough_to_learn { return guess }
  seconds = samples.sum(sample => sample.seconds * sample.share_of_time(slope, pace))
  speed = min(distance * F64(hour) / seconds, usual_speed(slope, unit) * most_over_usual)
  SlopePace { ..guess, speed: speed_of(speed) }
}

fn Sample.seconds_on(self, slope: Slope, pace: Pace) -> F64 {
  @distances[Int(slope)] * F64(hour) / pace.on(slope).speed
}

fn Sample.expected_seconds(self, pace: Pace) -> F64 {
  Slope.all.sum(slope => @seconds_on(slope, pace))
}

fn Sample.share_of_time(self, slope: Slope, pace: Pace) -> F64 {
  expected = @expected_seconds(pace)
  if expected > 0.0 { @seconds_on(slope, pace) / expected } else { 0.0 }
}

fn speed_of(per_hour: F64) -> Speed {
  if per_hour > slowest { per_hour } else { slowest }
}
