import ./entry { Entry }
import ./helpers { hill_route, marked, ride_of, route_of, tapped }

// She matched the pass at 100.0, and it's now an hour later.
fn doubt(tenths: Int, mark: Mark, since: [Entry] = []) -> Doubt? {
  ride = ride_of([tapped(0, 1000, 2)].list() + since)
  doubt_about(Reading(tenths * 100), mark, hour, hill_route(), ride, Scale {})
}

test "the first landmark is never questioned" {
  expect doubt_about(999_000, :landmark(5, :in_order), 0, hill_route(), ride_of([]), Scale {})
    is none
}

test "a landmark at or behind the last match is out of order" {
  expect doubt(1100, :landmark(1, :in_order)) == :out_of_order(1)
  expect doubt(1100, :landmark(2, :in_order)) == :out_of_order(2)
}

test "a reading is questioned once it's off by three tenths of the leg" {
  expect doubt(each(1070, 1130), :landmark(3, :in_order)) is none
  expect doubt(each(1069, 1131), :landmark(3, :in_order)) == :far_from_notes(3, 110_000)
}

test "on a short leg, a reading is questioned once it's off by 1.5" {
  (route, ride) = (route_of("0 Gate\n2 Ford"), ride_of([tapped(0, 0, 0)], landmark_count: 2))
  ford = Mark.landmark(1, :in_order)
  expect doubt_about(each(500, 3_500), ford, hour, route, ride, Scale {}) is none
  expect doubt_about(each(499, 3_501), ford, hour, route, ride, Scale {})
    == :far_from_notes(1, 2_000)
}

test "after a detour of unknown length, no reading is expected" {
  since = [marked(5, 1010, :left_route), marked(30, 1050, :rejoined_elsewhere)]
  expect doubt(1200, :landmark(3, :in_order), since: since) is none
  expect doubt(11_200, :landmark(3, :in_order), since: since) == :leap(1_015_000)
}

test "any reading is questioned if nobody could have ridden so far" {
  expect doubt(1600, :stopped) is none
  expect doubt(1601, :stopped) == :leap(60_100)
}
