import ./drawn_line { DrawnLine }

fn read(text: Str) -> ReadNotes { Notes { text }.read(:kilometer) }

fn slopes(text: Str) -> List<Slope> { read(text).route.landmarks.map(it => it.approach) }

test "the first line may be a title, and comments are passed over" {
  expect read("Over the top\n\n0 Mill\n# Ask for Ali.\n4 Ford").route.title == "Over the top"
  expect read("# 3 passes\n0 Mill").route.title == "3 passes"
  expect read("0 Mill").route.title == "Borrowed notes"
}

test "each line that can't be used is reported, and the rest are kept" {
  found = read("Title\n0 Mill\nFord\n9 Pass\n\n8 Lake\n12\n14 Inn")
  expect found.route.landmarks.map(it => it.name) == ["Mill", "Pass", "Inn"]
  expect found.problems.map(it => (it.line, it.fault))
    == [(3, :no_distance), (6, :out_of_order), (7, :no_name)]
}

test "slopes come from the heights, even across a landmark that has none" {
  expect slopes("0 A, 1000m\n4 B\n10 C, 1150m\n20 D, 1299m\n25 E, 900m\n30 F")
    == [:level, :up, :up, :level, :down, :level]
}

test "a slope that's written out is believed" {
  expect slopes("0 A, 1000m\n4 B, down\n10 C, 1000m, up") == [:level, :down, :up]
}

test "a gradient is the same whatever the odometer counts in" {
  route = Notes { text: "0 A, 1000m\n10 B, 1140m" }.read(:mile).route
  expect route.landmarks[1].approach == :level
}

test "notes from the other end are turned round" {
  route = Notes { text: "0 A\n4 B, up", is_reversed: true }.read(:kilometer).route
  expect route.landmarks.map(it => (it.name, it.approach)) == [("B", :level), ("A", :down)]
}

test "water or shelter that a line names is counted, ruled out or else pointed out" (
  line: DrawnLine,
  is_reversed: Bool,
) {
  found = Notes { text: "Title\n\n1 {line.written()}", is_reversed }.read(:kilometer)
  expect found.problems.is_empty() and found.route.landmarks.size == 1
  (landmark, name) = (found.route.landmarks[0], line.name.written().replace("\u{a0}", " "))
  var expected = List<Uncounted>()
  if line.has([:water, :spring, :well, :village]) and not landmark.has_water {
    if not line.says_just([:no, :water]) {
      expected.push(Uncounted { line: 3, name, supply: :water })
    }
  }

  if line.has([:shelter, :hut, :village]) and not landmark.has_shelter {
    if not line.says_just([:no, :shelter]) {
      expected.push(Uncounted { line: 3, name, supply: :shelter })
    }
  }

  expect found.uncounted == expected
}

test "adding what the editor suggests settles a line, either way" (line: DrawnLine) {
  for doubt in read("1 {line.written()}").uncounted {
    for (detail, is_counted) in [("{doubt.supply.name}", true), ("no {doubt.supply.name}", false)] {
      found = read("1 {line.written()}, {detail}")
      landmark = found.route.landmarks[0]
      expect not found.uncounted.has(doubt)
      expect is_counted
        == if doubt.supply is :water { landmark.has_water } else { landmark.has_shelter }
    }
  }
}
