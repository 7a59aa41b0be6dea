import ./drawn_line { DrawnLine }
import ./forecast { learn }
import ./helpers { hill_route, ride_of, route_of, tapped }
import ./notes { Notes }
import ./sample

test "measured legs get their measured lengths, and the rest follow the scale" {
  ride = ride_of([tapped(0, 0, 0), tapped(60, 130, 1), tapped(180, 330, 3)])
  written = write_notes(hill_route(), learn(hill_route(), ride, :kilometer), :kilometer)
  expect route_of(written).landmarks.map(it => it.distance / 1000)
    == [0, 13, 23, 33, 44, 55, 66, 77]
}

// Her odometer agrees with the notes from the village to the cairn.
test "wherever one landmark is noted, and wherever it really is, it moves no other" {
  for noted in 0..=30 {
    route = route_of("0 Village\n{noted} Bridge\n30 Cairn\n60 Spring")
    for really in 0..=30 {
      log = [tapped(0, 0, 0), tapped(really * 4, really * 10, 1), tapped(120, 300, 2)]
      learned = learn(route, ride_of(log), :kilometer)
      expect (noted, really, learned.scale.ratio) == (noted, really, 1_000_000)
      written = route_of(write_notes(route, learned, :kilometer)).landmarks.map(it => it.distance)
      expect (noted, really, written[2], written[3]) == (noted, really, 30_000, 60_000)
    }
  }
}

test "notes that haven't been ridden read back as the same route" {
  route = route_of(
    each(sample.notes_text, "# 3 cols\n0 Karasu, village, no water\n4 Inn, no shelter, up")
  )
  expect route_of(write_notes(route, learn(route, ride_of([]), :kilometer), :kilometer)) == route
}

test "any line reads back with the same water and shelter" (line: DrawnLine) {
  start = each("", "Water, ", "Shelter, ", "Village, ")
  route = route_of("1 {start}{line.written()}")
  again = route_of(write_notes(route, learn(route, ride_of([]), :kilometer), :kilometer))
  expect again.landmarks.map(it => (it.has_water, it.has_shelter))
    == [(route.landmarks[0].has_water, route.landmarks[0].has_shelter)]
}

// The details that the page takes in, and doesn't keep as a remark.
table Keyword | spelled: Str {
  water       | "water"
  no_water    | "No water"
  shelter     | "shelter"
  no_shelter  | "no shelter"
  well        | "well"
  town        | "Town"
  inn         | "inn"
  bridge      | "bridge"
  up          | "up"
}

type Keywords = List<Keyword> where it.size <= 3

// What's pointed out in notes of one landmark, and whether it's water and shelter.
fn verdict(text: Str) -> (List<Text>, Bool, Bool) {
  found = Notes { text }.read(:kilometer)
  landmark = found.route.landmarks[0]
  (found.uncounted.map(it => "{it.supply.name}"), landmark.has_water, landmark.has_shelter)
}

fn handed_on(text: Str) -> Text {
  route = route_of(text)
  write_notes(route, learn(route, ride_of([]), :kilometer), :kilometer).trim()
}

test "any line is handed on with the same doubts, and what was ruled out still is" (
  line: DrawnLine,
  keywords: Keywords,
) {
  for start in [line.written(), "Karasu", "Water", "Shelter, ruined"] {
    own = "1 {start}{keywords.map(it => ", {it.spelled}").join("")}"
    for added in ["", ", water, shelter"] {
      expect verdict(handed_on(own) + added) == verdict(own + added)
    }

    expect handed_on(handed_on(own)) == handed_on(own)
  }
}

test "a download neither reopens what she ruled out, nor drops the word that's in doubt" {
  expect verdict(handed_on("7 Stream, good water, no water")) == ([], false, false)
  expect verdict(handed_on("7 Ford, bridge, well")) == (["water"], false, false)
}
