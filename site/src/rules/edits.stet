// Works out which line of edited notes is which line of the old ones. It sees both as they're
// written, from the top, so the way that she rides them makes no difference. Its tests are in
// carry_over.tests.
import ./route { Landmark }

// These say what the claims mean, apart from the code that they check.
pub spec fn is_same_place(was: Landmark, now: Landmark) -> Bool {
  was.name == now.name or was.distance == now.distance
}

// The names keep their order, and the edit can't be read as deleting one line and adding a
// namesake: no line has taken another's distance, or else a landmark with a name of its own has
// moved too.
pub spec fn is_in_same_order(was: [Landmark], now: [Landmark]) -> Bool {
  was.size == now.size
    and (every i, it in was { it.name == now[i].name })
    and ((every i, it in was {
      it.distance == now[i].distance or not now.any(other => is_same_line(it, other))
    })
      or any i, it in was {
        it.distance != now[i].distance
          and count_named(it.name, was) == 1
          and count_named(it.name, now) == 1
      })
}

// It has a name of its own, and has neither taken another line's distance nor given its own to one.
spec fn is_unmistakable(i: Int, was: [Landmark], now: [Landmark]) -> Bool {
  has_own_name(was[i], was, now) and every line in now {
    if line.name == was[i].name {
      every other, it in was { other == i or it.distance != line.distance }
    } else {
      line.distance != was[i].distance
    }
  }
}

// Each line keeps its name or its distance, and one that can't be mistaken for another is never
// lost.
spec fn is_faithful(new_lines: [Size?], was: [Landmark], now: [Landmark]) -> Bool {
  new_lines.size == was.size and every i, it in new_lines {
    match it {
      some(to) => to < now.size and is_same_place(was[i], now[to])
      none => not is_unmistakable(i, was, now)
    }
  }
}

// Where each old line is in the edited notes, or none if it's gone or can't be told from another.
pub fn follow_lines(was: [Landmark], now: [Landmark]) -> List<Size?> {
  claim is_faithful(result, was, now)
  claim if is_in_same_order(was, now) {
    every i, it in result { it == i }
  }

  match read_edit(was, now) {
    :same_order => List.filled_by(was.size, i => Size(i))
    :from_other_end => List.filled_by(was.size, i => Size(was.size - 1 - i))
    :none_stayed(pairs) => as_other_notes(pairs)
    :renamings(pairs) => as_renamings(pairs)
    :renamings_or_moves(pairs) => agreed(as_renamings(pairs), as_moves(pairs))
  }
}

// The ways to read an edit, of which the first that fits wins. The last three hold the pairs of the
// lines that stayed put, and differ in what they make of the rest.
type Edit =
  // The same names are in the same order.
  | same_order
  // The same list is written from its other end.
  | from_other_end
  // No line has stayed put.
  | none_stayed(Pairs)
  // No distance has changed, or at most one name turns up somewhere else.
  | renamings(Pairs)
  // Several names turn up somewhere else. They may be new names for the lines at those distances,
  // or landmarks that have moved there.
  | renamings_or_moves(Pairs)

fn read_edit(was: [Landmark], now: [Landmark]) -> Edit {
  if keeps_order(was, now) { return :same_order }
  if is_written_backward(was, now) { return :from_other_end }

  var pairs = Pairs { was, now, to: List.filled(was.size, none), from: List.filled(now.size, none) }
  pairs.pair_identical_lines()
  pairs.pair_lines_with_new_details()
  if pairs.to.all(it => it is none) { return :none_stayed(pairs) }
  if has_same_distances(was, now) or pairs.count_astray() <= 1 { return :renamings(pairs) }
  :renamings_or_moves(pairs)
}

// Names come before distances.
fn as_moves(take pairs: Pairs) -> List<Size?> {
  claim is_faithful(result, old pairs.was, old pairs.now)

  pairs.pair_namesakes()
  pairs.pair_stand_ins((_, _) => true)
  pairs.new_lines()
}

// Distances come before names.
fn as_renamings(take pairs: Pairs) -> List<Size?> {
  pairs.pair_renamed_lines()
  as_moves(pairs)
}

// The distances may only happen to agree, so a line isn't taken to be renamed unless it has kept
// its position too, in a list of the same length.
fn as_other_notes(take pairs: Pairs) -> List<Size?> {
  claim is_faithful(result, old pairs.was, old pairs.now)

  is_as_long = pairs.was.size == pairs.now.size
  pairs.pair_namesakes()
  pairs.pair_stand_ins((i, j) => is_as_long and i == j)
  pairs.new_lines()
}

// Only what's so either way is believed.
fn agreed(one: [Size?], other: [Size?]) -> List<Size?> {
  List.filled_by(one.size, i => if one[i] == other[i] { one[i] } else { none })
}

// A line's slope can come from its neighbors' heights, so it's left out.
fn is_same_line(one: Landmark, other: Landmark) -> Bool {
  one.distance == other.distance and Landmark { ..one, approach: other.approach } == other
}

pub fn names_in(lines: [Landmark]) -> List<Text> { lines.map(it => it.name) }

fn count_named(name: Str, lines: [Landmark]) -> Int { lines.count(it => it.name == name) }

fn has_own_name(line: Landmark, was: [Landmark], now: [Landmark]) -> Bool {
  count_named(line.name, was) == 1 and count_named(line.name, now) == 1
}

fn has_same_distances(was: [Landmark], now: [Landmark]) -> Bool {
  was.map(it => it.distance) == now.map(it => it.distance)
}

// It's sure to have a new distance.
fn has_moved(line: Landmark, was: [Landmark], now: [Landmark]) -> Bool {
  not now.any(it => it.distance == line.distance and it.name == line.name)
    and has_own_name(line, was, now)
}

// With the same names in the same order, only the distances and details have been edited. But if a
// line reads the same at another position, and nothing else has moved, a namesake came and another
// went.
fn keeps_order(was: [Landmark], now: [Landmark]) -> Bool {
  claim result == is_in_same_order(was, now)

  if names_in(was) != names_in(now) { return false }
  moved = positions(was.size, i => was[i].distance != now[i].distance)
  moved.any(i => has_own_name(was[i], was, now))
    or not moved.any(i => now.any(it => is_same_line(was[i], it)))
}

// The same list from its other end, as a download of reversed notes is. It takes two names to tell.
fn is_written_backward(was: [Landmark], now: [Landmark]) -> Bool {
  names_in(was).reversed() == names_in(now) and was.count(it => has_own_name(it, was, now)) >= 2
}

// The lines that have been paired so far. One that hasn't is free.
type Pairs { was: [Landmark], now: [Landmark], to: List<Size?>, from: List<Size?> }
  claim @to.size == @was.size and @from.size == @now.size
  // No line is paired twice, or with one that shares neither its name nor its distance.
  claim every i, it in @to {
    if it is some(j) {
      j < @now.size and @from[j] == i and is_same_place(@was[i], @now[j])
    }
  }
  claim every j, it in @from {
    if it is some(i) { i < @was.size and @to[i] == j }
  }

fn Pairs.pair(edit self, i: Size, j: Size) {
  proved require i < @was.size and j < @now.size and is_same_place(@was[i], @now[j])

  if @to[i] is none and @from[j] is none { (@to[i], @from[j]) = (j, i) }
}

// These give the positions of the free lines that pass a test.
fn Pairs.free_before(self, passes: pure fn(Landmark) -> Bool) -> List<Size> {
  positions(@was.size, i => @to[i] is none and passes(@was[i]))
}

fn Pairs.free_now(self, passes: pure fn(Landmark) -> Bool) -> List<Size> {
  positions(@now.size, j => @from[j] is none and passes(@now[j]))
}

fn positions(count: Size, passes: pure fn(Size) -> Bool) -> List<Size> {
  List.filled_by(count, i => Size(i)).filter(i => passes(i))
}

// A line that reads just the same is the same line. But once some landmark is sure to have moved, a
// namesake may have moved into its place, so then it has to have the right turn among them too.
fn Pairs.pair_identical_lines(edit self) {
  has_any_moved = not has_same_distances(@was, @now) and @was.any(it => has_moved(it, @was, @now))
  for i in 0..@was.size {
    j = @free_now(it => is_same_line(@was[i], it)).first() else continue
    if not has_any_moved or @fits_turn(i, j) { @pair(i, j) }
  }
}

// A line that has kept only its name and its distance always has to have the right turn.
fn Pairs.pair_lines_with_new_details(edit self) {
  for i in 0..@was.size {
    if @to[i] is not none { continue }
    line = @was[i]
    j = @free_now(it => it.distance == line.distance and it.name == line.name).first() else continue
    if @fits_turn(i, j) { @pair(i, j) }
  }
}

// A line that's renamed may take another's name, which shows that the other was renamed too.
fn Pairs.pair_renamed_lines(edit self) {
  for first in 0..@was.size {
    var i = Size(first)
    while @stand_in(i) is some(j) and (@has_lost_name(i) or @has_given_name_away(i, j)) {
      @pair(i, j)
      i = @free_before(it => it.name == @now[j].name).first() else break
    }
  }
}

// The second bridge is still the second, unless the distances suggest that one has been deleted and
// another added.
fn Pairs.pair_namesakes(edit self) {
  for i in 0..@was.size {
    invariant every done in 0..i {
      @to[done] is not none or not is_unmistakable(done, @was, @now)
    }

    if @to[i] is not none { continue }
    j = @in_turn(i) else continue
    (line, distance) = (@was[i], @now[j].distance)
    is_disputed = @now.any(it => it.distance == line.distance and it.name == line.name)
      or @was.any(it => it.distance == distance and it.name == line.name)
    if distance == line.distance or not is_disputed { @pair(i, j) }
  }
}

// A line whose name has gone is the one that now stands at its distance, if `may_pair` agrees.
fn Pairs.pair_stand_ins(edit self, may_pair: pure fn(Size, Size) -> Bool) {
  claim every i, it in old @to { it is none or @to[i] == it }

  for i in 0..@was.size {
    if @stand_in(i) is some(j) and @has_lost_name(i) and may_pair(i, j) { @pair(i, j) }
  }
}

// Where each old line has gone. A line that was there twice, and now is there once, stands for
// both.
fn Pairs.new_lines(self) -> List<Size?> {
  List.filled_by(@was.size, i => {
    if @to[i] is some(to) { return to }
    @to[try @was.find_where(it => is_same_line(it, @was[i]))]
  })
}

// The free lines whose names turn up somewhere else.
fn Pairs.count_astray(self) -> Int {
  @free_before(line => not @free_now(it => it.name == line.name).is_empty()).size
}

// The free line that's at a free one's distance, unless lines have come or gone there.
fn Pairs.stand_in(self, i: Size) -> Size? {
  if @to[i] is not none { return none }
  distance = @was[i].distance
  (were, are) =
    (@free_before(it => it.distance == distance), @free_now(it => it.distance == distance))
  if were.size == are.size { are[try were.find(i)] } else { none }
}

fn Pairs.has_lost_name(self, i: Size) -> Bool {
  name = @was[i].name
  @free_before(it => it.name == name).size > @free_now(it => it.name == name).size
}

// The line at `j` has a new name, and the old one only turns up beyond a line that has stayed put.
// Any nearer, and it's the landmark itself, moved along to make room.
fn Pairs.has_given_name_away(self, i: Size, j: Size) -> Bool {
  count_named(@now[j].name, @was) == 0
    and @free_now(it => it.name == @was[i].name)
      .all(other => @from[min(j, other)..max(j, other)].any(it => it is not none))
}

// The line that has the same turn among its namesakes, if there are still as many of them.
fn Pairs.in_turn(self, i: Size) -> Size? {
  name = @was[i].name
  are = positions(@now.size, j => @now[j].name == name)
  if are.size != count_named(name, @was) { return none }
  are[count_named(name, @was[..i])]
}

// If namesakes have come or gone, turns say nothing, and any line fits.
fn Pairs.fits_turn(self, i: Size, j: Size) -> Bool { (@in_turn(i) else j) == j }
