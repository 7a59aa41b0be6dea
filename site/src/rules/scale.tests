import ./helpers { hill_legs, marked, ride_of, route_of, tapped }
import ./legs { legs_of }

test "with nothing matched, the two scales are taken to agree" {
  expect learn_scale([]).to_odometer(12_345) == 12_345
}

test "the scale is all that's ridden over all that's noted" {
  scale = learn_scale(hill_legs([tapped(0, 0, 0), tapped(60, 120, 1), tapped(180, 330, 3)]))
  expect scale == Scale { ratio: 1_100_000, leg_count: 2, typical_miss: 1_000 }
  expect (scale.to_odometer(10_000), scale.to_notes(22_000)) == (11_000, 20_000)
  expect (scale.excess_per_mille(), scale.margin(10_000)) == (100, 1_300)
}

test "a marked detour doesn't stretch the scale" {
  legs = hill_legs([
    tapped(0, 0, 0),
    marked(30, 60, :turned_round),
    marked(40, 80, :rejoined),
    tapped(90, 145, 1),
  ])
  expect learn_scale(legs).ratio == 1_050_000
}

test "a leg whose length isn't known teaches nothing" {
  unfinished = [tapped(0, 0, 0), marked(30, 80, :left_route), tapped(90, 145, 1)]
  expect learn_scale(hill_legs(unfinished)) == Scale {}
  unmarked = [tapped(0, 0, 0), tapped(90, 160, 1, fit: :after_detour(5_000))]
  expect learn_scale(hill_legs(unmarked)) == Scale {}
}

test "nor does one that's nowhere near the notes" {
  expect learn_scale(hill_legs([tapped(0, 0, 0), tapped(90, each(39, 211), 1)])) == Scale {}
}

test "one short leg moves the scale only a little" {
  matches = ride_of([tapped(0, 0, 0), tapped(5, 10, 1)]).matches
  expect learn_scale(legs_of(route_of("0 Gate\n0.5 Ford"), matches)).ratio == 1_100_000
}

// The legs are 10 km each in the notes, and these are their lengths in tenths.
fn measured(lengths: [Int]) -> List<Bool> {
  taps = List.filled_by(lengths.size + 1, i => tapped(i * 60, lengths[..i].sum(), Size(i)))
  hill_legs(taps).map(it => it.is_measured)
}

test "a leg that's nowhere near the notes counts if it brings one beside it nearer to them" {
  expect measured([170, 30]) == [true, true] and measured([30, 170]) == [true, true]
  expect measured([100, 30, 170]) == [true, true, true]
  expect measured([130, 11]) == [true, true] and measured([130, 10]) == [true, false]
}

test "it takes a leg that's measured in its own right, and that adjoins it" {
  expect measured([220, 10]) == [false, false]
  expect measured([170, 30, 220]) == [true, true, false]
  expect measured([170, 100, 30]) == [true, true, false]
}

test "a leg whose length isn't known makes up for no other" {
  log = [tapped(0, 0, 0), tapped(60, 170, 1), tapped(90, 210, 2, fit: :after_detour(1_000))]
  expect hill_legs(log).map(it => it.is_measured) == [true, false]
}

test "a few steps between two landmarks at one distance don't let a wrong leg in" {
  matches = ride_of([tapped(0, 0, 0), tapped(1, 1, 1), tapped(90, 300, 2)]).matches
  expect legs_of(route_of("0 Gate\n0 Pump\n10 Ford"), matches).map(it => it.is_measured)
    == [true, false]
}
