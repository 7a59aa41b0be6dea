// Draws edits of the notes, and so knows which line is which.
import ./helpers { skipped, tapped }
import ./journey { Journey }
import ./notes { Notes }

type Gap = Int where 1 <= it <= 3
type Fate = stays | deleted | added

// A line that isn't a Spring has a name of its own.
data Slot { is_spring: Bool, gap: Gap, fate: Fate }

data Line { slot: Int, text: Text }

fn lines_of(slots: [Slot], is_edited: Bool) -> List<Line> {
  var lines = List<Line>(), distance = 0
  for i, it in slots {
    distance += it.gap
    if it.fate == if is_edited { Fate.deleted } else { Fate.added } { continue }
    lines.push(Line {
      slot: i,
      text: "{distance} {if it.is_spring { "Spring" } else { "Place {i}" }}",
    })
  }

  lines
}

fn notes_of(lines: [Line], is_reversed: Bool) -> Notes {
  Notes { text: lines.map(it => it.text).join("\n"), is_reversed }
}

// The lines' slots, in the order that she rides them.
fn as_ridden(lines: [Line], is_reversed: Bool) -> List<Int> {
  slots = lines.map(it => it.slot)
  if is_reversed { slots.reversed() } else { slots }
}

// With no `to`, the tap stops the ride from being carried over, and the other marks are dropped.
fn expect_marks_to_go(from: Size, to: Size?, before: Notes, after: Notes) {
  at_it = Journey { notes: before, log: [tapped(0, 0, from)] }
  expect at_it.under(after, :kilometer)?.log == to.map(it => [tapped(0, 0, it)].list())

  marked = Journey { notes: before, log: [skipped(from)], chosen: [from], rests: [from] }
  kept = marked.under(after, :kilometer) else panic("there's no match to lose")
  wanted: List<Size> = if to is some(it) { [it] } else { [] }
  expect (kept.log, kept.chosen, kept.rests) == (wanted.map(it => skipped(it)), wanted, wanted)
}

test "whichever way the notes run, before and after, each mark stays with its own line" (
  slots: [Slot; 6],
  was_reversed: Bool,
  is_reversed: Bool,
) {
  (was, now) = (lines_of(slots, false), lines_of(slots, true))
  (before, after) = (notes_of(was, was_reversed), notes_of(now, is_reversed))
  for from, slot in as_ridden(was, was_reversed) {
    // Deleting one Spring and adding another is also the way to move it.
    is_moved = slots[slot].is_spring and slots.any(it => it.is_spring and it.fate is :added)
    if slots[slot].fate is :deleted and is_moved { continue }

    expect_marks_to_go(from, as_ridden(now, is_reversed).find(slot), before, after)
  }
}

test "turning the notes round keeps all that she has marked ahead of her" (slots: [Slot; 6]) {
  lines = lines_of(slots, false)
  (is_reversed, last) = (each(false, true), lines.size - 1)
  for at in 0..last {
    ahead = List.filled_by(last - at, i => Size(at + 1 + i))
    log = [tapped(0, 0, Size(at))].list() + ahead.map(it => skipped(it))
    saved = Journey { notes: notes_of(lines, is_reversed), log, chosen: ahead, rests: ahead }
    turned =
      saved.under(notes_of(lines, not is_reversed), :kilometer) else panic("one match is in order")
    behind = ahead.map(it => Size(last - it))
    expect turned.ride().matches.all.map(it => Int(it.landmark)) == [last - at]
    expect turned.ride().skipped == Set.of(behind.map(it => Int(it)))
    expect (turned.chosen, turned.rests) == (behind, behind)
  }
}

type Name = Int where 0 <= it <= 4

// Names only go up, or only down, since exchanging two names is the way to move their landmarks.
test "however many lines are renamed in place, each keeps its marks" (
  names: [(Name, Name); 6],
  is_upward: Bool,
  is_reversed: Bool,
) {
  var before = Notes { text: "0 Village", is_reversed }, after = copy before
  for i, (one, other) in names {
    (low, high) = (min(one, other), max(one, other))
    before.text.add("\n{i + 1} Place {if is_upward { low } else { high }}")
    after.text.add("\n{i + 1} Place {if is_upward { high } else { low }}")
  }

  for at in 0..=names.size { expect_marks_to_go(Size(at), Size(at), before, after) }
}

test "a line that's given any other's name keeps its marks, while others come and go" (
  drawn: [Slot; 5],
  is_reversed: Bool,
) {
  slots = [Slot { is_spring: false, gap: 1, fate: :stays }].list() + drawn
  (was, now) = (lines_of(slots, false), lines_of(slots, true))
  are_springs_changed = slots.any(it => it.is_spring and it.fate is not :stays)
  is_spring_astray =
    [Fate.added, Fate.deleted].all(fate => slots.any(it => it.is_spring and it.fate == fate))
  for at, line in now {
    if at == 0 or slots[line.slot].fate is :added { continue }
    for name in ["Oasis", "Spring", "Place 0", "Place 1", "Place 3", "Place 5"] {
      // With another Spring added or deleted too, this is also the way to move one.
      if are_springs_changed and (name == "Spring" or slots[line.slot].is_spring) { continue }

      var renamed = copy now
      renamed[at].text = "{line.text.cut(' ').0} {name}"
      for from, slot in as_ridden(was, is_reversed) {
        if slots[slot].fate is :deleted and slots[slot].is_spring { continue }
        to = as_ridden(now, is_reversed).find(slot)
        (before, after) = (notes_of(was, is_reversed), notes_of(renamed, is_reversed))

        // If a Spring seems to have moved, so may the deleted line whose name this one takes. A
        // mark may then be dropped, but still never goes to another line.
        is_unclear = is_spring_astray
          and was.any(it => it.text.ends_with(name) and slots[it.slot].fate is :deleted)
        at_it = Journey { notes: before, log: [tapped(0, 0, from)] }
        is_dropped = is_unclear and at_it.under(after, :kilometer) is none
        expect_marks_to_go(from, if is_dropped { none } else { to }, before, after)
      }
    }
  }
}

// Where each line of the old notes goes, or -1.
fn followed(was: Str, now: Str) -> List<Int> {
  lines = follow_lines(
    Notes { text: was }.landmarks_as_written(:kilometer),
    Notes { text: now }.landmarks_as_written(:kilometer),
  )
  lines.map(it => it.map(to => Int(to)) else -1)
}

test "names come before distances when the notes are counted from another start" {
  expect followed("0 Mill\n10 Ford\n20 Well", "0 Ford\n10 Well") == [-1, 0, 1]
  expect followed("0 Mill\n10 Ford\n20 Well", "0 Gate\n10 Mill\n20 Ford\n30 Well") == [1, 2, 3]
}

test "other notes that also start at 0 aren't taken for a renaming" {
  expect followed("0 Mill\n10 Ford\n20 Well", "0 Harbor\n8 Lighthouse") == [-1, -1, -1]
}

test "nothing is guessed when a line goes and several move up into its place" {
  expect followed("0 Mill\n10 Ford\n25 Well\n45 Inn", "0 Mill\n10 Well\n30 Inn") == [0, -1, -1, 2]
}

test "an old name is followed if it's close by, and is otherwise a new line's" {
  was = "0 Mill\n30 Spring\n70 Hut"
  expect followed(was, "0 Mill\n30 Bridge\n33 Spring\n70 Hut") == [0, 2, 3]
  expect followed(was, "0 Mill\n30 Dry hole\n70 Hut\n90 Spring") == [0, 1, 2]
}

test "a renaming isn't guessed at when another line at that distance goes" {
  expect followed("0 Mill\n30 Hut\n30 Well", "0 Mill\n30 Deep well") == [0, -1, -1]
  expect followed("0 Mill\n30 Hut\n30 Well", "0 Mill\n30 Hut\n30 Deep well") == [0, 1, 2]
}

test "a tap keeps its spring when reversed notes are replaced by their own download" {
  before = Notes { text: "0 Town\n20 Spring\n90 Spring\n100 Village", is_reversed: true }
  after = Notes { text: "0 Village\n10 Spring\n80 Spring\n100 Town" }
  for at in 0..4 { expect_marks_to_go(Size(at), Size(at), before, after) }
}
