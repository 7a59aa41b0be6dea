import ./drawn_line { DrawnLine }
import ./forecast { learn }
import ./helpers { hill_route, ride_of, route_of, tapped }
import ./sample

test "measured legs get their measured lengths, and the rest follow the scale" {
  ride = ride_of([tapped(0, 0, 0), tapped(60, 130, 1), tapped(180, 330, 3)])
  written = write_notes(hill_route(), learn(hill_route(), ride, :kilometer), :kilometer)
  expect route_of(written).landmarks.map(it => it.distance / 1000)
    == [0, 13, 23, 33, 44, 55, 66, 77]
}

test "notes that haven't been ridden read back as the same route" {
  route = route_of(
    each(sample.notes_text, "# 3 cols\n0 Karasu, village, no water\n4 Inn, no shelter, up")
  )
  expect route_of(write_notes(route, learn(route, ride_of([]), :kilometer), :kilometer)) == route
}

test "any line reads back with the same water and shelter" (line: DrawnLine) {
  start = each("", "Water, ", "Shelter, ", "Village, ")
  route = route_of("1 {start}{line.written()}")
  again = route_of(write_notes(route, learn(route, ride_of([]), :kilometer), :kilometer))
  expect again.landmarks.map(it => (it.has_water, it.has_shelter))
    == [(route.landmarks[0].has_water, route.landmarks[0].has_shelter)]
}
