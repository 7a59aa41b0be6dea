// Ten kilometers along the route, in an hour, from a reading of 100.
fn under_way() -> Trip {
  var trip = Trip(100_000, 0)
  trip.advance(110_000, 3600)
  trip
}

fn Trip.ledger(self) -> (Int, Int, Int) { (@ridden, @totals.on_route, @detours) }

test "a side trip is ridden, but isn't progress" {
  var trip = under_way()
  trip.leave_route()
  trip.advance(113_000, 4000)
  trip.rejoin()
  trip.advance(114_000, 5000)
  expect trip.ledger() == (14_000, 11_000, 3_000)
}

test "a wrong turn costs twice the way back" {
  var trip = under_way()
  trip.turn_round(115_000, 4000)
  expect trip.ledger() == (15_000, 10_000, 0)
  trip.advance(117_000, 5000)
  trip.rejoin()
  expect trip.ledger() == (17_000, 13_000, 4_000)
}

test "a reading that was taken on the wrong road is taken back" {
  var trip = under_way()
  trip.turn_round(111_000, 4000)
  trip.advance(114_000, 5000)
  trip.rejoin()
  expect trip.ledger() == (14_000, 8_000, 6_000)
}

test "a wrong turn takes back nothing that a landmark confirmed" {
  var trip = under_way()
  trip.confirm()
  trip.turn_round(111_000, 4000)
  trip.advance(114_000, 5000)
  trip.rejoin()
  expect trip.ledger() == (14_000, 10_000, 4_000)
}

test "riding back to a landmark makes all since then a detour" {
  var trip = under_way()
  then = trip.totals
  trip.advance(112_000, 4000)
  trip.turn_round(113_000, 4500)
  trip.advance(116_000, 5000)
  trip.return_to(then)
  expect trip.ledger() == (16_000, 10_000, 6_000)
}

test "a stop isn't riding time, and nor is a wait between two equal readings" {
  var trip = under_way()
  trip.advance(110_000, 3900)
  trip.stop()
  trip.ride_on(7200)
  trip.advance(112_000, 7800)
  expect (trip.totals.riding_seconds, trip.totals.time_gaps) == (4200, 0)
}

test "moving during a stop ends it, and leaves the riding time uncertain" {
  var trip = under_way()
  trip.stop()
  trip.advance(112_000, 7800)
  expect (trip.is_stopped, trip.totals.riding_seconds, trip.totals.time_gaps) == (false, 3600, 1)
}

test "resetting the odometer adds no distance" {
  var trip = under_way()
  trip.reset_odometer(0)
  trip.advance(2_000, 4000)
  expect trip.ledger() == (12_000, 12_000, 0)
}
