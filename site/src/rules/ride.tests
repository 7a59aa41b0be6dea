import ./helpers { marked, ride_of, skipped, tapped }

fn Ride.matched(self) -> List<(Int, Int)> {
  @matches.all.map(it => (Int(it.landmark), it.totals.on_route))
}

fn three_matched() -> Ride {
  ride_of([tapped(0, 500, 0), tapped(30, 560, 1), tapped(60, 650, 4)])
}

test "the first tap starts the ride, at any landmark and any reading" {
  var ride = Ride(8)
  expect ride.record(marked(0, 10, :stopped)) fails :not_started
  ride.record(tapped(0, 9000, 3))
  expect (ride.matched(), ride.trip.ridden) == ([(3, 0)], 0)
}

test "a landmark at or behind the last match is refused" {
  var ride = three_matched()
  expect ride.record(tapped(70, 700, each(0, 2, 4))) fails :out_of_order
}

test "the odometer can't go backward" {
  var ride = three_matched()
  expect ride.record(tapped(70, 649, 5)) fails :odometer_went_back
}

test "overruling drops only the matches that are in the way" {
  var ride = three_matched()
  ride.record(tapped(70, 700, 3, fit: :overruling))
  expect ride.matched() == [(0, 0), (1, 6_000), (3, 20_000)]
}

test "riding back to a landmark undoes the progress since" {
  var ride = three_matched()
  expect ride.record(tapped(70, 740, 5, fit: :ridden_back)) fails :not_passed
  ride.record(tapped(70, 740, 1, fit: :ridden_back))
  expect ride.matched() == [(0, 0), (1, 6_000)]
  expect (ride.trip.ridden, ride.trip.detours) == (24_000, 18_000)
}

test "a skipped landmark can still be tapped, but a matched one can't be skipped" {
  var ride = three_matched()
  expect ride.record(skipped(4)) fails :out_of_order
  ride.record(skipped(5))
  expect ride.skipped.has(5)
  ride.record(tapped(70, 700, 5))
  expect not ride.skipped.has(5)
}

test "a tap ends a detour" {
  var ride = three_matched()
  ride.record(marked(65, 660, :left_route))
  ride.record(tapped(90, 720, 5))
  expect not ride.trip.is_off_route()
  expect (ride.trip.totals.on_route, ride.trip.detours) == (16_000, 6_000)
}

test "a replay leaves out what's refused, and goes on" {
  log = [tapped(0, 10, 2), tapped(5, 20, 1), tapped(9, 30, 9), skipped(3)]
  ride = replay(8, log)
  expect (ride.matched(), ride.skipped.has(3)) == ([(2, 0)], true)
  expect replay(8, log[..1]).refusal_of(log[1]) == :out_of_order
}

test "however a ride goes, its skips make no difference to its matches" (
  steps: [(u8, Mark, Bool)],
) {
  var log = [tapped(0, 0, 0)].list(), tenths = 0
  for i, (step, mark, is_skip) in steps {
    tenths += step
    log.push(if is_skip { skipped(step % 8) } else { marked(i, tenths, mark) })
  }

  without_skips = log.filter(entry => entry.event is not :skipped(_))
  expect replay(8, log).matches == replay(8, without_skips).matches
}
