import ./drawn_line { Apostrophe, DrawnLine, Gap, Phrase, Words, drinking_words, negations }

fn landmark(line: Str) -> Landmark { read_line(line, :kilometer, :kilometer).landmark }

fn supplies(line: Str) -> (Bool, Bool) { (landmark(line).has_water, landmark(line).has_shelter) }

test "a line has a distance, a name and details" {
  expect landmark("12.5 Cold spring, 3,450 m, tastes of iron, left of the road") == Landmark {
    name: "Cold spring",
    distance: 12_500,
    kind: :spring,
    has_water: true,
    height: 3450,
    remark: "tastes of iron, left of the road",
  }
}

test "a distance may be written in many ways" {
  found = landmark(each("12.5 Mill", "km 12,5 Mill", "~12.5km - Mill", "12.5, Mill", "12.5\tMill"))
  expect (found.distance, found.name) == (12_500, "Mill")
}

test "miles and feet are converted" {
  expect landmark("10 mi Mill").distance == 16_093
  expect read_line("10 Mill", :mile, :kilometer).landmark.distance == 16_093
  expect read_line("10 km Mill", :mile, :mile).landmark.distance == 6_214
  expect landmark("3 Mill; 10,000 ft").height == 3048
}

test "water and shelter are guessed from the name, and the details override that" {
  expect supplies("1 Upper village") == (true, true)
  expect supplies("1 Karasu, village") == (true, true)
  expect supplies("1 Herders' hut") == (false, true)
  expect supplies("1 Herders' hut, water") == (true, true)
  expect supplies("1 Karasu, village, no water") == (false, true)
  expect supplies("1 Culvert, shelter") == (false, true)
}

test "nothing is promised where the notes cast doubt on it" {
  expect supplies(
    each(
      "1 Dry well",
      "1 Spring, was dry in August",
      "1 Spring, “dry”",
      "1 Ruined hut",
      "1 Hut, roof good—locked",
      "1 Village (abandoned)",
      "1 Hot spring bridge",
      "1 Turn-off for the village",
      "1 River",
      "1 Village, no water or beds, no shelter at all",
    )
  ) == (false, false)
}

test "water that the notes warn against isn't water, though a bed there still counts" {
  expect supplies(
    each(
      "1 Spring, no drinking water",
      "2 Spring, Don’t drink",
      "3 Tap (non-potable)",
      "4 Well, undrinkable",
    )
  ) == (false, false)
  expect supplies("5 Village, do not drink the water") == (false, true)
}

test "a warning's two words have to share a detail, and a plain water overrules it" {
  expect supplies("6 Village, no shop, good water") == (true, true)
  expect supplies("7 Spring, good to drink") == (true, false)
  expect supplies("8 Spring, not drinkable, water") == (true, false)
}

test "no water overrules water, and no shelter overrules shelter" {
  (line, expected) = each(
    ("1 Spring, water, no water", (false, false)),
    ("2 Spring, no water, water", (false, false)),
    ("3 Hut, shelter, no shelter", (false, false)),
    ("4 Village, water, shelter, No Water", (false, true)),
    ("5 Spring, not drinkable, water", (true, false)),
  )
  expect supplies(line) == expected
  expect read_line(line, :kilometer, :kilometer).uncounted.is_empty()
}

test "wherever a detail rules out water or shelter, that alone is no longer offered" (
  line: DrawnLine,
) {
  parts = line.phrases().map(it => it.written()) + ["water", "Shelter"]
  for at in 1..=parts.size {
    for (detail, expected) in [("no water", (false, true)), ("NO Shelter", (true, false))] {
      var ruled_out = copy parts
      ruled_out.insert(at, detail)
      expect supplies("1 {ruled_out.join(", ")}") == expected
    }
  }
}

test "a place is water exactly when nothing warns against it, or it's said to be" (
  drawn: DrawnLine,
) {
  line = drawn.without([:shelter, :spring, :well, :village, :hut, :bridge, :dry, :closed])
  is_water = line.is_said_to_be_water() or not line.warns()
  expect supplies("1 Spring {line.written()}") == (is_water, false)
  expect supplies("1 Village {line.written()}") == (is_water, true)
}

test "no line that warns against its water is water, unless a detail says so" (line: DrawnLine) {
  if line.warns() {
    expect landmark("1 {line.written()}").has_water == line.is_said_to_be_water()
  }
}

test "every warning is heeded, however it's typed" {
  (gap, apostrophe, is_upper) = (each(Gap.all), each(Apostrophe.all), each(false, true))
  for negation in negations {
    for drinking in drinking_words {
      warning = Phrase { words: [negation, drinking], gap, apostrophe, is_upper }.written()
      expect supplies("1 Village ({warning})") == (false, true)
      expect supplies("1 Village, 900 m, {warning} here") == (false, true)
    }
  }
}

test "a whole name of Water counts as a spring does, and one of Shelter as a hut does" {
  expect supplies(each("12 Water", "12 water, 900 m", "12 WATER")) == (true, false)
  expect supplies(each("20 Shelter", "20 shelter, 900 m", "20 SHELTER")) == (false, true)
  expect supplies(
    each(
      "12 water, dry in August",
      "12 Water, not drinkable",
      "12 Water tower",
      "20 SHELTER, ruined",
      "20 Bus shelter",
    )
  ) == (false, false)
}

test "the guessing has the limits that the README gives as examples" {
  expect supplies("1 Spring, never drink") == (true, false)
  expect supplies("1 Road to the village") == (true, true)
}

test "a line needs a distance and a name" {
  expect landmark("Bridge") fails :no_distance
  expect landmark("1,234 Bridge") fails :no_distance
  expect landmark("12 km") fails :no_name
}

test "no line causes a panic" (before: Text, after: Text) {
  _ = landmark("{before}") catch _ { Landmark { name: "", distance: 0 } }
  _ = landmark("1{before} é{after}") catch _ { Landmark { name: "", distance: 0 } }
}

// Web pages put a hard space between a number and its unit.
test "a pasted line keeps its unit, its height and its want of shelter" {
  found = landmark("12\u{a0}mi Hut, 3\u{202f}620\u{a0}m, no\u{a0}shelter")
  expect (found.name, found.distance, found.height) == ("Hut", 19_312, 3620)
  expect not found.has_shelter
}

test "nothing is promised because of how a line is spaced or hyphenated" {
  expect supplies(each("1 Hut, no  shelter", "1 Hut (no-shelter)", "1 Village turn\u{2011}off"))
    == (false, false)
}

test "a name that begins like a unit isn't one" {
  name = each("Miño bridge", "Mi’kmaq village")
  expect (landmark("12 {name}").distance, landmark("12 {name}").name) == (12_000, name)
}

test "a line reads the same whatever its spaces are" (line: DrawnLine) {
  plain = "12 mi {line.written().replace("\u{a0}", " ")}, 3 450 m, up"
  spaced = plain.replace(" ", each("  ", "\u{a0}", "\u{202f}", "\u{2009}", " \u{a0}"))
  expect read_line(spaced, :kilometer, :kilometer) == read_line(plain, :kilometer, :kilometer)
}

test "whatever parts the words of a name, it has the same water and shelter" (words: Words) {
  expect supplies("1 Old {Phrase { words, gap: each(Gap.all) }.written()} hut")
    == supplies("1 Old {Phrase { words }.written()} hut")
}

test "a unit is a whole word" (next: Char) {
  name = "{each("Mi", "Miles", "Km")}{next}a"
  if unicode.is_letter(next) {
    found = landmark("12 {name}")
    expect (found.distance, found.name) == (12_000, name)
  }
}
