import ./helpers { marked, skipped, tapped }

fn journey() -> Journey {
  Journey {
    notes: Notes { text: "0 Mill\n5 Bridge\n9 Bridge\n12 Well\n20 Inn" },
    log: [tapped(0, 100, 0), marked(9, 120, :stopped), tapped(50, 190, 2), skipped(3)],
  }
}

fn matched_under(text: Str) -> List<Size>? {
  (try journey().under(Notes { text }, :kilometer)).ride().matches.all.map(it => it.landmark)
}

test "an entry that's refused isn't logged" {
  var changed = journey()
  expect changed.record(tapped(60, 200, 1)) fails :out_of_order
  expect changed == journey()
}

test "a correction reaches the ride, unless it clashes with another reading" {
  var changed = journey()
  changed.correct(2, 19_500)
  expect changed.ride().trip.ridden == 9_500
  expect changed.correct(1, 19_600) fails Conflict { refusal: :odometer_went_back, .. }
  expect changed.log[1] == journey().log[1]
}

test "an entry can be removed, unless a later one depends on it" {
  var changed = journey()
  expect changed.remove(0) fails Conflict { refusal: :not_started, .. }
  changed.remove(2)
  expect changed.ride().matches.all.size == 1
}

test "matches follow their landmarks when the notes are edited" {
  expect matched_under("0 Mill\n2 Ford\n5 Bridge\n9.5 Bridge\n20 Inn") == [0, 3]
  expect matched_under("0 Old mill\n5 Bridge\n9 Red bridge\n12 Well\n20 Inn") == [0, 2]
}

test "a ride doesn't carry over to notes that lose or reorder what she tapped" {
  expect matched_under("0 Mill\n12 Well") is none
  expect matched_under("0 Bridge\n9 Mill") is none
}

test "a journey reads back as it was saved" (saved: Journey) {
  expect json.try_decode<Journey>(json.encode(saved)) == saved
}
