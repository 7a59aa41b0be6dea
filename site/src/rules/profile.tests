import ./helpers { hill_forecast, hill_route, route_of, tapped }

test "the road passes through each height, and straight past a landmark that has none" {
  profile = Profile(route_of("0 A, 1000m\n5 B\n10 C, 2000m\n20 D, 1500m"), 0)
  expect profile.line(0, 20_000) == "5.0,80.0 50.0,34.0 95.0,57.0"
  expect (profile.top(5_000), profile.low, profile.high) == (57.0, 1000, 2000)
  expect profile.ticks() == [0, 5_000, 10_000, 15_000, 20_000]
}

test "notes without heights are sketched from their slopes" {
  profile = Profile(hill_route(), 0)
  expect [0, 20_000, 30_000, 70_000].map(it => profile.top(it)) == [80.0, 34.0, 57.0, 57.0]
}

test "a long route is shown around the rider" {
  route = route_of("0 A\n500 B")
  expect [0, 222_000, 500_000].map(it => Profile(route, it).from) == [0, 200_000, 390_000]
}

test "a route with no length can still be drawn" {
  expect Profile(route_of(each("", "3 A", "3 A, 10m\n3 B, 20m")), 3_000).ground().size > 0
}

test "her reach is where she'll be at her stopping time" {
  ahead = hill_forecast([tapped(0, 0, 3)], 0)
  reaches = [-10, 20, 100, 160].map(minutes => reach(hill_route(), 30_000, ahead, 0, minutes * 60))
  expect reaches == [30_000, 35_000, 55_000, none]
}
