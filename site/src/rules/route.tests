fn over_the_pass() -> Route {
  var route = Route("Over the pass")
  route.add(Landmark { name: "Mill", distance: 2_000 })
  route.add(Landmark { name: "Pass", distance: 12_000, approach: :up })
  route.add(Landmark { name: "Lake", distance: 15_000, approach: :level })
  route
}

test "a landmark may share a distance with the last, but not come before it" {
  var route = over_the_pass()
  expect not route.add(Landmark { name: "Ford", distance: 14_999 })
  expect route.add(Landmark { name: "Jetty", distance: 15_000 })
  expect route.landmarks.map(it => it.name) == ["Mill", "Pass", "Lake", "Jetty"]
}

test "from the other end, distances count from there and the climb is a descent" {
  landmarks = over_the_pass().reversed().landmarks
  expect landmarks.map(it => it.name) == ["Lake", "Pass", "Mill"]
  expect landmarks.map(it => it.distance) == [0, 3_000, 13_000]
  expect landmarks.map(it => it.approach) == [:level, :level, :down]
}

test "turned round again, the descent is a climb" {
  expect over_the_pass().reversed().reversed().landmarks.map(it => it.approach)
    == [:level, :up, :level]
}
