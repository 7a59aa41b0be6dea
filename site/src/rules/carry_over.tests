// What an edit of the notes does to her marks: first by example, and then on drawn edits.
import ./edits { follow_lines }
import ./entry { Entry }
import ./helpers { journey_to_second_bridge, skipped, tapped }
import ./journey { Journey }
import ./notes { Notes }
import ./units { Unit }

fn Journey.under(self, notes: Notes, odometer_unit: Unit) -> Journey? {
  carry_over(self, notes, odometer_unit)?.journey
}

// Where each line of the old notes goes, or -1.
fn followed(was: Str, now: Str) -> List<Int> {
  lines = follow_lines(
    Notes { text: was }.landmarks_as_written(:kilometer),
    Notes { text: now }.landmarks_as_written(:kilometer),
  )
  lines.map(it => it.map(to => Int(to)) else -1)
}

test "names come before distances when the notes are counted from another start" {
  expect followed("0 Mill\n10 Ford\n20 Well", "0 Ford\n10 Well") == [-1, 0, 1]
  expect followed("0 Mill\n10 Ford\n20 Well", "0 Gate\n10 Mill\n20 Ford\n30 Well") == [1, 2, 3]
}

test "other notes that also start at 0 aren't taken for a renaming" {
  expect followed("0 Mill\n10 Ford\n20 Well", "0 Harbor\n8 Lighthouse") == [-1, -1, -1]
}

test "nothing is guessed when a line goes and several move up into its place" {
  expect followed("0 Mill\n10 Ford\n25 Well\n45 Inn", "0 Mill\n10 Well\n30 Inn") == [0, -1, -1, 2]
}

test "an old name is followed if it's close by, and is otherwise a new line's" {
  was = "0 Mill\n30 Spring\n70 Hut"
  expect followed(was, "0 Mill\n30 Bridge\n33 Spring\n70 Hut") == [0, 2, 3]
  expect followed(was, "0 Mill\n30 Dry hole\n70 Hut\n90 Spring") == [0, 1, 2]
}

test "a renaming isn't guessed at when another line at that distance goes" {
  expect followed("0 Mill\n30 Hut\n30 Well", "0 Mill\n30 Deep well") == [0, -1, -1]
  expect followed("0 Mill\n30 Hut\n30 Well", "0 Mill\n30 Hut\n30 Deep well") == [0, 1, 2]
}

fn matched_under(text: Str) -> List<Size>? {
  (try journey_to_second_bridge().under(Notes { text }, :kilometer)).ride().matches.all
    .map(it => it.landmark)
}

test "matches follow their landmarks when the notes are edited" {
  expect matched_under("0 Mill\n2 Ford\n5 Bridge\n9.5 Bridge\n20 Inn") == [0, 3]
  expect matched_under("0 Old mill\n5 Bridge\n9 Red bridge\n12 Well\n20 Inn") == [0, 2]
}

test "a ride doesn't carry over to notes that lose or reorder what she tapped" {
  expect matched_under("0 Mill\n12 Well") is none
  expect matched_under("0 Bridge\n9 Mill") is none
}

test "a match stays with its own bridge when a unit is corrected" {
  at_bridge = Journey { ..journey_to_second_bridge(), log: [tapped(0, 100, each(1, 2))] }
  notes = Notes {
    text: at_bridge.notes.text + each("", "\n25 Gate"),
    unit: each(Unit.kilometer, Unit.mile),
  }

  expect at_bridge.under(notes, each(Unit.kilometer, Unit.mile))?.log == at_bridge.log
}

test "deleting a landmark doesn't pass its match or its skip to another of that name" {
  expect matched_under("0 Mill\n5 Bridge\n12 Well\n20 Inn") is none

  notes = Notes { text: "0 Mill\n5 Spring\n9 Ford\n30 Spring" }
  not_found = Journey { notes, log: [tapped(0, 0, 0), skipped(1)] }
  expect not_found.under(Notes { text: "0 Mill\n9 Ford\n30 Spring" }, :kilometer)?.log
    == [tapped(0, 0, 0)].list()
}

test "edited notes can't make an old overruling drop another match" {
  log = [tapped(0, 0, 0), tapped(9, 50, 1), tapped(19, 90, 3), tapped(29, 120, 2, fit: :overruling)]
  overruled = Journey { notes: Notes { text: "0 Mill\n5 Ford\n9 Well\n12 Inn" }, log }
  expect overruled.under(Notes { text: "0 Mill\n4 Well\n5 Ford\n12 Inn" }, :kilometer) is none
}

test "a match stays with its own bridge when the distances are edited" {
  expect matched_under("0 Mill\n5 Bridge\n14 Bridge\n16 Well\n20 Inn") == [0, 2]
  expect matched_under("0 Gate\n5 Mill\n10 Bridge\n14 Bridge\n17 Well\n25 Inn") == [1, 3]
}

test "a match isn't guessed at when its namesakes and their distances both change" {
  expect matched_under("0 Mill\n5 Bridge\n7 Bridge\n9 Bridge\n12 Well\n20 Inn") == [0, 3]
  expect matched_under("0 Gate\n5 Mill\n10 Bridge\n17 Well\n25 Inn") is none
  expect matched_under("0 Mill\n9 Bridge\n12 Well\n15 Bridge\n22 Inn") is none
}

test "a match stays with its own line when one namesake is deleted and another added" {
  expect matched_under("0 Mill\n9 Bridge\n12 Well\n15 Bridge\n20 Inn") == [0, 1]
  expect matched_under("0 Mill\n9 Bridge\n11 Bridge\n12 Well\n20 Inn") == [0, 1]
}

test "the second bridge is still the second when every distance moves by the gap between them" {
  expect matched_under("4 Mill\n9 Bridge\n13 Bridge\n16 Well\n24 Inn") == [0, 2]
}

test "of two lines at one distance, a skip stays with the one that reads the same" {
  notes = Notes { text: "0 Mill\n9 Spring, left\n9 Spring, right\n9 Spring, right" }
  kept = [1, 2, 3].map(
    it => Journey { notes, log: [skipped(Size(it))] }.under(
      Notes { text: "0 Mill\n9 Spring, right" },
      :kilometer,
    )?.log.size
  )
  expect kept == [0, 1, 1]
}

// She skipped the well, and has since been told that it was before the second bridge.
test "a ride carries over when a skipped landmark is moved behind a match" {
  expect matched_under("0 Mill\n5 Bridge\n7 Well\n9 Bridge\n20 Inn") == [0, 3]
}

test "a match isn't guessed at when its landmark moves and gains a namesake" {
  saved = Journey { notes: Notes { text: "0 Mill\n9 Bridge" }, log: [tapped(0, 0, 1)] }
  expect saved.under(Notes { text: "5 Mill\n10 Bridge\n14 Bridge" }, :kilometer) is none
  expect saved.under(Notes { text: "0 Mill\n5 Bridge\n9 Bridge" }, :kilometer)?.log
    == [tapped(0, 0, 2)].list()
}

test "a choice of where to sleep follows its landmark as a skip does, and so does its rest" {
  (text, place) = each(
    ("0 Mill\n5 Bridge\n9 Bridge\n10 Gate\n12 Well\n20 Inn", [4].list()),
    ("0 Mill\n5 Bridge\n9 Bridge\n12 Deep well\n20 Inn", [3].list()),
    ("0 Mill\n5 Bridge\n9 Bridge\n20 Inn", List<Int>()),
    ("0 Mill\n2 Well\n5 Bridge\n9 Bridge\n20 Inn", List<Int>()),
  )
  edited = Journey { ..journey_to_second_bridge(), chosen: [3], rests: [3] }.under(
    Notes { text },
    :kilometer,
  ) else panic("her matches are kept")
  expect edited.chosen.map(it => Int(it)) == place and edited.rests == edited.chosen
  expect edited.ride().skipped == Set.of(place)
}

test "a choice is kept at the landmark that she has reached" {
  notes = Notes { text: "0 Mill\n2 Ford\n5 Bridge\n9 Bridge" }
  expect Journey { ..journey_to_second_bridge(), chosen: [2] }.under(notes, :kilometer)?.chosen
    == [3]
}

test "edited notes keep a rest where she is, and give none to another choice" {
  notes = Notes { text: "0 Mill\n2 Ford\n5 Bridge\n9 Bridge\n12 Well\n20 Inn" }
  expect Journey { ..journey_to_second_bridge(), chosen: [2, 4], rests: [2] }.under(
    notes, :kilometer,
  )?.rests == [3]
}

type SharedName = bridge | spring | hut
type WideGap = Int where 1 <= it <= 6

// A landmark, with its distance from the last before and after the notes are edited.
data Edited { name: SharedName, gap: WideGap, new_gap: WideGap, is_after_new_gate: Bool }

// Each line's remark says which landmark it really is.
test "however the distances are edited, a match never moves to another landmark" (
  landmarks: [Edited; 5],
) {
  var text = "", edited = "", distance = 0, new_distance = 0
  for i, it in landmarks {
    if it.is_after_new_gate { edited.add("{new_distance} Gate\n") }
    (distance, new_distance) = (distance + it.gap, new_distance + it.new_gap)
    text.add("{distance} {it.name.name}, number {i}\n")
    edited.add("{new_distance} {it.name.name}, number {i}\n")
  }

  for i in 0..landmarks.size {
    saved = Journey { notes: Notes { text }, log: [tapped(0, 0, i)] }
    if saved.under(Notes { text: edited }, :kilometer) is some(kept) {
      expect kept.ride().matches.all.map(it => kept.route().landmarks[it.landmark].remark)
        == ["number {i}"]
    } else {
      expect landmarks.any(it => it.is_after_new_gate)
      expect landmarks.count(it => it.name == landmarks[i].name) > 1
    }
  }
}

type Seen = tapped | skipped | missed

fn notes_in_order(order: [Int]) -> Notes {
  Notes { text: List.filled_by(order.size, i => "{i} Place {order[i]}").join("\n") }
}

test "wherever a landmark that she hasn't tapped is moved, her matches are kept" (day: [Seen; 5]) {
  var log = List<Entry>()
  for i, seen in day {
    if seen is :tapped {
      log.push(tapped(i, i, i))
    } else if seen is :skipped {
      log.push(skipped(i))
    }
  }

  saved = Journey { notes: notes_in_order([0, 1, 2, 3, 4]), log }
  for moved in 0..5 {
    if day[moved] is :tapped { continue }
    for to in 0..5 {
      var order = [0, 1, 2, 3, 4].filter(it => it != moved)
      order.insert(to, moved)
      ride = saved.under(notes_in_order(order), :kilometer).map(it => it.ride())
      expect ride?.matches.all.map(it => order[it.landmark])
        == saved.ride().matches.all.map(it => Int(it.landmark))
      if day[moved] is :skipped and ride is some(kept) and to >= kept.matches.frontier() {
        expect kept.skipped.has(to)
      }
    }
  }
}

type Gap = Int where 1 <= it <= 3
type Fate = stays | deleted | added

// A line that isn't a Spring has a name of its own.
data Slot { is_spring: Bool, gap: Gap, fate: Fate }

data Line { slot: Int, text: Text }

fn lines_of(slots: [Slot], is_edited: Bool) -> List<Line> {
  var lines = List<Line>(), distance = 0
  for i, it in slots {
    distance += it.gap
    if it.fate == if is_edited { Fate.deleted } else { Fate.added } { continue }
    lines.push(Line {
      slot: i,
      text: "{distance} {if it.is_spring { "Spring" } else { "Place {i}" }}",
    })
  }

  lines
}

fn notes_of(lines: [Line], is_reversed: Bool) -> Notes {
  Notes { text: lines.map(it => it.text).join("\n"), is_reversed }
}

// The lines' slots, in the order that she rides them.
fn as_ridden(lines: [Line], is_reversed: Bool) -> List<Int> {
  slots = lines.map(it => it.slot)
  if is_reversed { slots.reversed() } else { slots }
}

// With no `to`, the tap stops the ride from being carried over, and the other marks are dropped.
fn expect_marks_to_go(from: Size, to: Size?, before: Notes, after: Notes) {
  at_it = Journey { notes: before, log: [tapped(0, 0, from)] }
  expect at_it.under(after, :kilometer)?.log == to.map(it => [tapped(0, 0, it)].list())

  marked = Journey { notes: before, log: [skipped(from)], chosen: [from], rests: [from] }
  kept = marked.under(after, :kilometer) else panic("there's no match to lose")
  wanted: List<Size> = if to is some(it) { [it] } else { [] }
  expect (kept.log, kept.chosen, kept.rests) == (wanted.map(it => skipped(it)), wanted, wanted)
}

test "whichever way the notes run, before and after, each mark stays with its own line" (
  slots: [Slot; 6],
  was_reversed: Bool,
  is_reversed: Bool,
) {
  (was, now) = (lines_of(slots, false), lines_of(slots, true))
  (before, after) = (notes_of(was, was_reversed), notes_of(now, is_reversed))
  for from, slot in as_ridden(was, was_reversed) {
    // Deleting one Spring and adding another is also the way to move it.
    is_moved = slots[slot].is_spring and slots.any(it => it.is_spring and it.fate is :added)
    if slots[slot].fate is :deleted and is_moved { continue }

    expect_marks_to_go(from, as_ridden(now, is_reversed).find(slot), before, after)
  }
}

test "turning the notes round keeps all that she has marked ahead of her" (slots: [Slot; 6]) {
  lines = lines_of(slots, false)
  (is_reversed, last) = (each(false, true), lines.size - 1)
  for at in 0..last {
    ahead = List.filled_by(last - at, i => Size(at + 1 + i))
    log = [tapped(0, 0, Size(at))].list() + ahead.map(it => skipped(it))
    saved = Journey { notes: notes_of(lines, is_reversed), log, chosen: ahead, rests: ahead }
    turned =
      saved.under(notes_of(lines, not is_reversed), :kilometer) else panic("one match is in order")
    behind = ahead.map(it => Size(last - it))
    expect turned.ride().matches.all.map(it => Int(it.landmark)) == [last - at]
    expect turned.ride().skipped == Set.of(behind.map(it => Int(it)))
    expect (turned.chosen, turned.rests) == (behind, behind)
  }
}

type Name = Int where 0 <= it <= 4

// Names only go up, or only down, since exchanging two names is the way to move their landmarks.
test "however many lines are renamed in place, each keeps its marks" (
  names: [(Name, Name); 6],
  is_upward: Bool,
  is_reversed: Bool,
) {
  var before = Notes { text: "0 Village", is_reversed }, after = copy before
  for i, (one, other) in names {
    (low, high) = (min(one, other), max(one, other))
    before.text.add("\n{i + 1} Place {if is_upward { low } else { high }}")
    after.text.add("\n{i + 1} Place {if is_upward { high } else { low }}")
  }

  for at in 0..=names.size { expect_marks_to_go(Size(at), Size(at), before, after) }
}

test "a line that's given any other's name keeps its marks, while others come and go" (
  drawn: [Slot; 5],
  is_reversed: Bool,
) {
  slots = [Slot { is_spring: false, gap: 1, fate: :stays }].list() + drawn
  (was, now) = (lines_of(slots, false), lines_of(slots, true))
  are_springs_changed = slots.any(it => it.is_spring and it.fate is not :stays)
  is_spring_astray =
    [Fate.added, Fate.deleted].all(fate => slots.any(it => it.is_spring and it.fate == fate))
  for at, line in now {
    if at == 0 or slots[line.slot].fate is :added { continue }
    for name in ["Oasis", "Spring", "Place 0", "Place 1", "Place 3", "Place 5"] {
      // With another Spring added or deleted too, this is also the way to move one.
      if are_springs_changed and (name == "Spring" or slots[line.slot].is_spring) { continue }

      var renamed = copy now
      renamed[at].text = "{line.text.cut(' ').0} {name}"
      for from, slot in as_ridden(was, is_reversed) {
        if slots[slot].fate is :deleted and slots[slot].is_spring { continue }
        to = as_ridden(now, is_reversed).find(slot)
        (before, after) = (notes_of(was, is_reversed), notes_of(renamed, is_reversed))

        // If a Spring seems to have moved, so may the deleted line whose name this one takes. A
        // mark may then be dropped, but still never goes to another line.
        is_unclear = is_spring_astray
          and was.any(it => it.text.ends_with(name) and slots[it.slot].fate is :deleted)
        at_it = Journey { notes: before, log: [tapped(0, 0, from)] }
        is_dropped = is_unclear and at_it.under(after, :kilometer) is none
        expect_marks_to_go(from, if is_dropped { none } else { to }, before, after)
      }
    }
  }
}

test "a tap keeps its spring when reversed notes are replaced by their own download" {
  before = Notes { text: "0 Town\n20 Spring\n90 Spring\n100 Village", is_reversed: true }
  after = Notes { text: "0 Village\n10 Spring\n80 Spring\n100 Town" }
  for at in 0..4 { expect_marks_to_go(Size(at), Size(at), before, after) }
}
