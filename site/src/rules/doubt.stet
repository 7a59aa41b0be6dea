// Which readings the rider should be asked about before they're used.
import ./entry { Mark }
import ./forecast { distances_ahead }
import ./ride { Ride }
import ./route { Route }
import ./scale { Scale }
import ./units { Reading, hour, one_unit }

// A tap, held against the reading that was `expected` at its landmark. If she says that she went
// out of her way, `excess` of her progress becomes a detour.
pub data Mismatch { landmark: Size, expected: Int, excess: Size }

pub type Doubt =
  // She has already matched this landmark, or one that comes after it.
  | out_of_order(landmark: Size)
  // A reading has put her beyond the landmark, and she has ridden since, perhaps back to it.
  | passed(Mismatch)
  // The notes put the landmark at quite another reading.
  | far_from_notes(Mismatch)
  // Nobody could have ridden so far since the last reading.
  | leap(distance: Int)

pub fn doubt_about(
  reading: Reading,
  mark: Mark,
  now: Int,
  route: Route,
  ride: Ride,
  scale: Scale,
) -> Doubt? {
  // A landmark is questioned as out of order exactly when it's at or behind one that's matched.
  claim (result is some(:out_of_order(_)))
    == (mark is :landmark(index, _) and ride.matches.all.any(it => it.landmark >= index))

  // A reading is held against the one that the forecast gave.
  claim if result is some(:far_from_notes(it) | :passed(it))
      and ride.landmark_count == route.landmarks.size {
    mark is :landmark(index, _)
      and index == it.landmark
      and distances_ahead(route, ride, scale)[index - ride.matches.frontier()].odometer
        == it.expected
  }

  // Riding on from a reading that's beyond a landmark never gets her to it without a question.
  claim if mark is :landmark(index, _)
      and ride.matches.all.last() is some(last)
      and index > last.landmark
      and reading > ride.trip.odometer
      and ride.trip.unconfirmed() > scale.to_odometer(route.between(last.landmark, index)) {
    result is some(:passed(_))
  }

  last = ride.matches.all.last() else return none
  if mark is :landmark(index, _) {
    if index <= last.landmark { return :out_of_order(index) }
    leg = scale.to_odometer(route.between(last.landmark, index))
    expected = ride.trip.odometer + leg - ride.trip.unconfirmed()
    mismatch = Mismatch { landmark: index, expected, excess: ride.trip.excess(reading, expected) }
    if ride.trip.farthest_before(reading) > leg { return :passed(mismatch) }
    if ride.is_position_known() {
      is_far = (reading - expected).abs() > max(one_unit * 3 / 2, leg * 3 / 10)
      return if is_far { :far_from_notes(mismatch) } else { none }
    }
  }

  moved = reading - ride.trip.odometer
  if is_leap(moved, now - ride.trip.time) { :leap(moved) } else { none }
}

// This catches a slipped decimal point or a wrong first digit.
fn is_leap(distance: Int, seconds: Int) -> Bool {
  distance > 30 * one_unit and distance * hour > 60 * one_unit * seconds
}
