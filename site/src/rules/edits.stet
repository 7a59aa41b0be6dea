// Works out which line of edited notes is which line of the old ones. It sees both as they're
// written, from the top, so the way that she rides them makes no difference.
import ./route { Landmark }

// These say what the claims mean, apart from the code that they check.
pub spec fn is_same_place(was: Landmark, now: Landmark) -> Bool {
  was.name == now.name or was.distance == now.distance
}

// The names keep their order, and the edit can't be read as deleting one line and adding a
// namesake: no line has taken another's distance, or else a landmark with a name of its own has
// moved too.
pub spec fn is_in_same_order(was: [Landmark], now: [Landmark]) -> Bool {
  was.size == now.size
    and (every i, it in was { it.name == now[i].name })
    and ((every i, it in was {
      it.distance == now[i].distance or not now.any(other => is_same_line(it, other))
    })
      or any i, it in was {
        it.distance != now[i].distance
          and count_named(it.name, was) == 1
          and count_named(it.name, now) == 1
      })
}

// It has a name of its own, and has neither taken another line's distance nor given its own to one.
spec fn is_unmistakable(i: Int, was: [Landmark], now: [Landmark]) -> Bool {
  has_own_name(was[i], was, now) and every line in now {
    if line.name == was[i].name {
      every other, it in was { other == i or it.distance != line.distance }
    } else {
      line.distance != was[i].distance
    }
  }
}

// Where each old line is in the edited notes, or none if it's gone or can't be told from another.
pub fn follow_lines(was: [Landmark], now: [Landmark]) -> List<Size?> {
  claim result.size == was.size
  claim every i, it in result {
    if it is some(to) { to < now.size and is_same_place(was[i], now[to]) }
  }

  claim if is_in_same_order(was, now) {
    every i, it in result { it == i }
  }

  // A landmark that can't be mistaken for another is never lost.
  claim every i, it in result { it is not none or not is_unmistakable(i, was, now) }

  if keeps_order(was, now) { return List.filled_by(was.size, i => Size(i)) }
  if is_written_backward(was, now) { return List.filled_by(was.size, i => Size(was.size - 1 - i)) }
  has_same_distances = was.map(it => it.distance) == now.map(it => it.distance)
  is_steady = has_same_distances or not was.any(it => has_moved(it, was, now))
  var pairs = Pairs { was, now, to: List.filled(was.size, none), from: List.filled(now.size, none) }
  for i in 0..was.size { pairs.pair_unchanged(Size(i), is_steady) }
  for i in 0..was.size { pairs.pair_unmoved(Size(i)) }

  // If no line has stayed put, these may be other notes, whose distances only happen to agree.
  is_anchored = pairs.to.any(it => it is not none)
  names_first = pairs.completed(is_anchored)
  if not is_anchored { return names_first }

  // A name at another line's distance may be a renaming, or a landmark that has moved there. It's a
  // renaming unless several may have moved, and then only what's so either way is believed.
  is_renaming = has_same_distances or pairs.count_astray() <= 1
  for i in 0..was.size { pairs.pair_renamed(Size(i)) }
  distances_first = pairs.completed(is_anchored)
  List.filled_by(was.size, i => {
    if is_renaming or distances_first[i] == names_first[i] { distances_first[i] } else { none }
  })
}

// A line's slope can come from its neighbors' heights, so it's left out.
fn is_same_line(one: Landmark, other: Landmark) -> Bool {
  one.distance == other.distance and Landmark { ..one, approach: other.approach } == other
}

pub fn names_in(lines: [Landmark]) -> List<Text> { lines.map(it => it.name) }

fn count_named(name: Str, lines: [Landmark]) -> Int { lines.count(it => it.name == name) }

fn has_own_name(line: Landmark, was: [Landmark], now: [Landmark]) -> Bool {
  count_named(line.name, was) == 1 and count_named(line.name, now) == 1
}

// It's sure to have a new distance, so others may have too.
fn has_moved(line: Landmark, was: [Landmark], now: [Landmark]) -> Bool {
  not now.any(it => it.distance == line.distance and it.name == line.name)
    and has_own_name(line, was, now)
}

// With the same names in the same order, only the distances and details have been edited. But if a
// line reads the same at another position, and nothing else has moved, a namesake came and another
// went.
fn keeps_order(was: [Landmark], now: [Landmark]) -> Bool {
  claim result == is_in_same_order(was, now)

  if names_in(was) != names_in(now) { return false }
  moved = positions(was.size, i => was[i].distance != now[i].distance)
  moved.any(i => has_own_name(was[i], was, now))
    or not moved.any(i => now.any(it => is_same_line(was[i], it)))
}

// The same list from its other end, as a download of reversed notes is. It takes two names to tell.
fn is_written_backward(was: [Landmark], now: [Landmark]) -> Bool {
  names_in(was).reversed() == names_in(now) and was.count(it => has_own_name(it, was, now)) >= 2
}

// The lines that have been paired so far. One that hasn't is free.
type Pairs { was: [Landmark], now: [Landmark], to: List<Size?>, from: List<Size?> }
  claim @to.size == @was.size and @from.size == @now.size
  // No line is paired twice, or with one that shares neither its name nor its distance.
  claim every i, it in @to {
    if it is some(j) {
      j < @now.size and @from[j] == i and is_same_place(@was[i], @now[j])
    }
  }
  claim every j, it in @from {
    if it is some(i) { i < @was.size and @to[i] == j }
  }

fn Pairs.pair(edit self, i: Size, j: Size) {
  proved require i < @was.size and j < @now.size and is_same_place(@was[i], @now[j])

  if @to[i] is none and @from[j] is none { (@to[i], @from[j]) = (j, i) }
}

// These give the positions of the free lines that pass a test.
fn Pairs.free_before(self, passes: pure fn(Landmark) -> Bool) -> List<Size> {
  positions(@was.size, i => @to[i] is none and passes(@was[i]))
}

fn Pairs.free_now(self, passes: pure fn(Landmark) -> Bool) -> List<Size> {
  positions(@now.size, j => @from[j] is none and passes(@now[j]))
}

fn positions(count: Size, passes: pure fn(Size) -> Bool) -> List<Size> {
  List.filled_by(count, i => Size(i)).filter(i => passes(i))
}

// While no distance is known to have changed, a line that reads the same is the same.
fn Pairs.pair_unchanged(edit self, i: Size, is_steady: Bool) {
  j = @free_now(it => is_same_line(@was[i], it)).first() else return
  if is_steady or (@in_turn(i) else j) == j { @pair(i, j) }
}

// One with new details is known by its name and distance, unless its turn says otherwise.
fn Pairs.pair_unmoved(edit self, i: Size) {
  if @to[i] is not none { return }
  line = @was[i]
  j = @free_now(it => it.distance == line.distance and it.name == line.name).first() else return
  if (@in_turn(i) else j) == j { @pair(i, j) }
}

// The free lines whose names turn up somewhere else.
fn Pairs.count_astray(self) -> Int {
  @free_before(line => not @free_now(it => it.name == line.name).is_empty()).size
}

// Where each old line goes, once the free ones have followed their names, or else been renamed.
fn Pairs.completed(self, is_anchored: Bool) -> List<Size?> {
  claim result.size == @was.size
  claim every i, it in result {
    match it {
      some(to) => to < @now.size and is_same_place(@was[i], @now[to])
      none => not is_unmistakable(i, @was, @now)
    }
  }

  var pairs = copy self
  for i in 0..@was.size {
    invariant every done in 0..i {
      pairs.to[done] is not none or not is_unmistakable(done, @was, @now)
    }

    pairs.pair_namesake(Size(i))
  }

  for i in 0..@was.size {
    invariant every at, it in pairs.to { it is not none or not is_unmistakable(at, @was, @now) }

    if pairs.stand_in(Size(i)) is some(j)
        and pairs.has_lost_name(Size(i))
        and (is_anchored or (j == i and @was.size == @now.size)) {
      pairs.pair(Size(i), j)
    }
  }

  // A line that was there twice, and now is there once, stands for both.
  List.filled_by(@was.size, i => {
    if pairs.to[i] is some(to) { return to }
    pairs.to[try @was.find_where(it => is_same_line(it, @was[i]))]
  })
}

// A line that's renamed may take another's name, which shows that the other was renamed too.
fn Pairs.pair_renamed(edit self, first: Size) {
  var i = first
  while @stand_in(i) is some(j) and (@has_lost_name(i) or @has_given_name_away(i, j)) {
    @pair(i, j)
    i = @free_before(it => it.name == @now[j].name).first() else return
  }
}

// The free line that's at a free one's distance, unless lines have come or gone there.
fn Pairs.stand_in(self, i: Size) -> Size? {
  if @to[i] is not none { return none }
  distance = @was[i].distance
  (were, are) =
    (@free_before(it => it.distance == distance), @free_now(it => it.distance == distance))
  if were.size == are.size { are[try were.find(i)] } else { none }
}

fn Pairs.has_lost_name(self, i: Size) -> Bool {
  name = @was[i].name
  @free_before(it => it.name == name).size > @free_now(it => it.name == name).size
}

// The line at `j` has a new name, and the old one only turns up beyond a line that has stayed put.
// Any nearer, and it's the landmark itself, moved along to make room.
fn Pairs.has_given_name_away(self, i: Size, j: Size) -> Bool {
  count_named(@now[j].name, @was) == 0
    and @free_now(it => it.name == @was[i].name)
      .all(other => @from[min(j, other)..max(j, other)].any(it => it is not none))
}

// The second bridge is still the second, unless the distances suggest that one has been deleted and
// another added.
fn Pairs.pair_namesake(edit self, i: Size) {
  claim @to[i] is not none or not is_unmistakable(i, @was, @now)

  if @to[i] is not none { return }
  j = @in_turn(i) else return
  (line, distance) = (@was[i], @now[j].distance)
  is_disputed = @now.any(it => it.distance == line.distance and it.name == line.name)
    or @was.any(it => it.distance == distance and it.name == line.name)
  if distance == line.distance or not is_disputed { @pair(i, j) }
}

// The line that has the same turn among its namesakes, if there are still as many of them.
fn Pairs.in_turn(self, i: Size) -> Size? {
  name = @was[i].name
  are = positions(@now.size, j => @now[j].name == name)
  if are.size != count_named(name, @was) { return none }
  are[count_named(name, @was[..i])]
}
