// Finds the parts of a floor that an alignment doesn't speak for.
//
// When a bay is widened, inserted or cut out, or an annex is moved, some lines move and the rest
// don't. An alignment follows one lot, and what stands by the others may or may not have gone
// along.
import ./changes { Changes, doubt }
import ./geometry { Point, Vector, left_of }
import ./measures { max_wall_move, tolerance }
import ./motion { Motion }
import ./overlay { Line, Overlay, Stray }
import ./plan { Plan }

// Takes back the match of all that reaches into a bay beside a line that has moved further than a
// wall can be followed.
pub fn doubt_altered(edit changes: Changes, before: Plan, after: Plan) {
  for bay in altered(before, after, changes.motion, max_wall_move) {
    doubt(edit changes.walls, (id, _) => bay.meets(before.walls[id].ends()))
    doubt(edit changes.doors, (id, _) => bay.meets(before.doors[id].ends()))
    doubt(edit changes.rooms, (id, _) => bay.meets(before.rooms[id].outline))
  }
}

// The part of the old plan that's between two distances in the direction `sideways`.
pub type Bay { sideways: Vector, low: F64, high: F64 }

// Whether the shape with these corners reaches into the bay. Standing on its edge doesn't count.
pub fn Bay.meets(self, corners: [Point]) -> Bool {
  corners.any(corner => @sideways.dot(corner.vector()) > @low + tolerance)
    and corners.any(corner => @sideways.dot(corner.vector()) < @high - tolerance)
}

// Returns the bays around each line that has moved by over `slack`. `motion` is the alignment of
// the two plans.
pub fn altered(before: Plan, after: Plan, motion: Motion, slack: F64) -> List<Bay> {
  grids = Overlay(before, after, motion, slack)
  strays = grids.strays().map(stray => stray.from)
  stayed = grids.olds.filter(line => grids.has_stayed(line))
  var bays = List<Bay>()
  for stray in grids.moved() {
    // If the lines were lettered again too, a label may have stayed in place only by chance.
    steady: [Line] = if grids.has_other_labels_beside(stray.from) { [] } else { stayed }
    bays.push(around(stray.from, strays, steady, slack))
  }

  for stray in grids.strays() {
    if is_pushed_along(stray, stayed, grids) {
      bays.push(around(stray.from, strays, stayed, slack))
    }
  }

  bays
}

// In an even grid, the lines beyond a bay that's inserted or cut out land in each other's places.
// Then only their labels show that they've moved, and only the grid's width that it wasn't just
// lettered again. That's the width of the whole family, or of the lines beside this one.
fn is_pushed_along(stray: Stray, stayed: [Line], grids: Overlay) -> Bool {
  Stray { from, to } = stray
  from.is_parallel_to(to)
    and (has_changed_width(grids, from, stayed, line => line.is_parallel_to(from))
      or has_changed_width(grids, from, stayed, line => from.runs_beside(line)))
}

// Whether a row of lines has changed its width, while one of its labels stayed.
fn has_changed_width(
  grids: Overlay,
  from: Line,
  stayed: [Line],
  is_in_row: fn(Line) -> Bool,
) -> Bool {
  sideways = left_of(from.ruler.direction)
  olds = places(grids.olds.filter(is_in_row), sideways)
  news = places(grids.news.filter(is_in_row), sideways)
  stayed.any(is_in_row) and (width(news) - width(olds)).abs() > grids.slack
}

fn width(row: [F64]) -> F64 { (row.max() else return 0) - (row.min() else return 0) }

// The bay covers every stray that runs beside this line, since any steady line between two of them
// may belong to another part of the floor. It reaches to the nearest steady line on either side, or
// else to the plan's edge. One that was in line with a stray doesn't bound it.
fn around(from: Line, strays: [Line], steady: [Line], slack: F64) -> Bay {
  sideways = left_of(from.ruler.direction)
  moved = places(strays.filter(line => from.runs_beside(line)), sideways)
  bounds = places(steady.filter(line => from.runs_beside(line)), sideways)
  below = bounds.filter(bound => moved.all(place => bound < place - slack))
  above = bounds.filter(bound => moved.all(place => bound > place + slack))
  Bay { sideways, low: below.max() else -F64.infinity(), high: above.min() else F64.infinity() }
}

fn places(lines: [Line], sideways: Vector) -> List<F64> {
  lines.map(line => sideways.dot(line.ruler.middle()))
}
