// Finds the parts of a floor that an alignment doesn't speak for.
//
// When a bay is widened, inserted or cut out, or an annex is moved, some lines move and the rest
// don't. An alignment follows one lot, and what stands by the others may or may not have gone
// along.
import ./changes { Changes, doubt }
import ./geometry { Point, Vector }
import ./grid { Family, Line }
import ./measures { max_wall_move, tolerance }
import ./motion { Motion }
import ./overlay { Move, Overlay }
import ./plan { Plan }

// Takes back the match of all that reaches into a bay beside a line that has moved further than a
// wall can be followed.
pub fn doubt_altered(edit changes: Changes, before: Plan, after: Plan) {
  for bay in altered(before, after, changes.motion, max_wall_move) {
    doubt(edit changes.walls, (id, _) => bay.meets(before.walls[id].ends()))
    doubt(edit changes.doors, (id, _) => bay.meets(before.doors[id].ends()))
    doubt(edit changes.rooms, (id, _) => bay.meets(before.rooms[id].outline))
  }
}

// The part of the old plan that's between two distances in the direction `sideways`.
pub type Bay { sideways: Vector, low: F64, high: F64 }

// Whether the shape with these corners reaches into the bay. Standing on its edge doesn't count.
pub fn Bay.meets(self, corners: [Point]) -> Bool {
  corners.any(corner => @sideways.dot(corner.vector()) > @low + tolerance)
    and corners.any(corner => @sideways.dot(corner.vector()) < @high - tolerance)
}

// Returns the bays around each line that has moved by over `slack`. `motion` is the alignment of
// the two plans.
pub fn altered(before: Plan, after: Plan, motion: Motion, slack: F64) -> List<Bay> {
  grids = Overlay(before, after, motion, slack)
  (moved_labels, unmoved_labels) = (grids.moved_labels(), grids.unmoved_labels())
  old_lines = moved_labels.map(move => move.from)
  var bays = List<Bay>()
  for move in grids.moved_lines() {
    // If the lines were lettered again too, a label may be in its old place only by chance.
    edges: [Line] = if grids.has_other_labels_beside(move.from) { [] } else { unmoved_labels }
    bays.push(around(move.from, old_lines, edges, slack))
  }

  for move in moved_labels {
    if is_pushed_along(move, unmoved_labels, grids) {
      bays.push(around(move.from, old_lines, unmoved_labels, slack))
    }
  }

  bays
}

// In an even grid, the lines beyond a bay that's inserted or cut out land in each other's places.
// Then only their labels show that they've moved, and only the grid's width that it wasn't just
// lettered again. That's the width of the whole family, or of the lines beside this one.
fn is_pushed_along(move: Move, unmoved_labels: [Line], grids: Overlay) -> Bool {
  Move { from, to } = move
  from.is_parallel_to(to)
    and (has_changed_width(grids, unmoved_labels, lines => Family.of(from, lines))
      or has_changed_width(grids, unmoved_labels, lines => Family.beside(from, lines)))
}

// Whether the family that's gathered has changed its width, though one of its labels hasn't moved.
fn has_changed_width(grids: Overlay, unmoved_labels: [Line], gather: fn([Line]) -> Family) -> Bool {
  not gather(unmoved_labels).lines.is_empty()
    and (gather(grids.news).width() - gather(grids.olds).width()).abs() > grids.slack
}

// The bay takes in each of `covered` that runs beside this line, since an unmoved line between two
// of them may belong to another part of the floor. It reaches to the nearest of `edges` on either
// side, or else to the end of the plan. One that's in line with a covered line doesn't bound it.
fn around(line: Line, covered: [Line], edges: [Line], slack: F64) -> Bay {
  family = Family.beside(line, covered)
  (places, bounds) = (family.places(), Family.beside(line, edges).places())
  below = bounds.filter(bound => places.all(place => bound < place - slack))
  above = bounds.filter(bound => places.all(place => bound > place + slack))
  Bay {
    sideways: family.sideways(),
    low: below.max() else -F64.infinity(),
    high: above.min() else F64.infinity(),
  }
}
