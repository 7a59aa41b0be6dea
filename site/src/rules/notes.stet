// Reads a traveler's notes: a title, and then a line for each landmark.
import ./note_line { Fault, NoteLine, read_line }
import ./route { Landmark, Route, Slope, Supply }
import ./units { Unit, convert }

pub data Notes {
  text: Text = "",
  // The unit of a distance that doesn't give its own.
  unit: Unit = :kilometer,
  // Whether the traveler who wrote them came from the other end.
  is_reversed: Bool = false,
}

// Lines count from 1.
pub data Problem { key line: Size, fault: Fault }

// A line that names water or shelter, but neither counts as that nor rules it out.
pub data Uncounted { line: Size, name: Text, supply: Supply }

// The route has every line that could be read, and there's a problem for each of the others.
pub data ReadNotes { route: Route, problems: List<Problem>, uncounted: List<Uncounted> }

pub fn Notes.read(self, odometer_unit: Unit) -> ReadNotes {
  var found = @read_as_written(odometer_unit)
  if @is_reversed { found.route = found.route.reversed() }
  found
}

// The landmarks from the top, at their own lines' distances, whichever way she rides them.
pub fn Notes.landmarks_as_written(self, odometer_unit: Unit) -> List<Landmark> {
  spec ridden = @read(odometer_unit).route.landmarks
  claim result.size == ridden.size
  claim every i, it in ridden { result[@mirror_if_reversed(i, ridden.size)].name == it.name }

  @read_as_written(odometer_unit).route.landmarks
}

// Converts a position among `count` landmarks from the order that she rides them in to the order
// that they're written in, or back.
pub fn Notes.mirror_if_reversed(self, position: Int, count: Int) -> Size {
  Size(if @is_reversed { count - 1 - position } else { position })
}

fn Notes.read_as_written(self, odometer_unit: Unit) -> ReadNotes {
  var title: Text? = none, lines = List<NoteLine>(), problems = List<Problem>()
  var uncounted = List<Uncounted>()
  for index, line in @text.lines() {
    if line.is_blank() { continue }
    is_first = title is none and lines.is_empty() and problems.is_empty()
    if line.trim().strip_prefix("#") is some(comment) {
      if is_first { title = comment.trim() }
      continue
    }

    note = read_line(line, @unit, odometer_unit) catch fault {
      if is_first and fault == :no_distance and not line.trim()[0].is_digit() {
        title = line.trim()
      } else {
        problems.push(Problem { line: index + 1, fault })
      }

      continue
    }

    if note.landmark.distance < (lines.last()?.landmark.distance else 0) {
      problems.push(Problem { line: index + 1, fault: :out_of_order })
    } else {
      for supply in note.uncounted {
        uncounted.push(Uncounted { line: index + 1, name: note.landmark.name, supply })
      }

      lines.push(note)
    }
  }

  var route = Route(title else "Borrowed notes")
  for i, note in lines {
    approach = note.slope else slope_to(i, lines, odometer_unit)
    route.add(Landmark { ..note.landmark, approach })
  }

  ReadNotes { route, problems, uncounted }
}

// A road counts as a hill once it rises or falls by this many meters in a thousand.
const least_gradient = 15

// The slope between the nearest heights before and after the stretch that ends at `index`.
fn slope_to(index: Size, lines: [NoteLine], unit: Unit) -> Slope {
  from = lines[..index].last_where(it => it.landmark.height is not none) else return :level
  to = lines[index..].first_where(it => it.landmark.height is not none) else return :level
  rise = (to.landmark.height else 0) - (from.landmark.height else 0)
  meters = convert(to.landmark.distance - from.landmark.distance, unit, :kilometer)
  if rise == 0 or rise.abs() * 1000 < meters * least_gradient { return :level }
  if rise > 0 { :up } else { :down }
}
