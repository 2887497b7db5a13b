// Finds the parts of a floor that an alignment doesn't speak for.
//
// When a bay is widened, the lines on one side of it move and the rest don't. An alignment follows
// one lot, and what stands by the others may or may not have gone along with them.
import ./alignment { Motion, tolerance }
import ./geometry { Point, Vector, left_of }
import ./grid { Family }
import ./matching { max_wall_move }
import ./plan { Plan }

// The part of the old plan that's between two distances in the direction `sideways`.
pub type Bay { sideways: Vector, low: F64, high: F64 }

// Whether the shape with these corners reaches into the bay. Standing on its edge doesn't count.
pub fn Bay.meets(self, corners: [Point]) -> Bool {
  corners.any(corner => @sideways.dot(corner.vector()) > @low + tolerance)
    and corners.any(corner => @sideways.dot(corner.vector()) < @high - tolerance)
}

// Returns the bays around each line that has moved. `motion` is the alignment of the two plans.
pub fn altered(before: Plan, after: Plan, motion: Motion) -> List<Bay> {
  (first, second) = grid.main_pair(grid.families(before.grid)) else panic("the grids were aligned")
  new_families = grid.families(after.grid)
  altered_in(first, new_families, motion) + altered_in(second, new_families, motion)
}

fn altered_in(family: Family, new_families: [Family], motion: Motion) -> List<Bay> {
  (sideways, direction) = (left_of(family.direction), motion.turn.apply(family.direction))
  new_family = new_families.first_where(it => grid.are_parallel(it.direction, direction))
    else panic("the grids were aligned")

  // Each line's place is its distance from the old plan's origin.
  olds = Map.of(family.lines, line => (line.label, sideways.dot(line.middle)))
  news = Map.of(new_family.lines, line => {
    (line.label, left_of(direction).dot(line.middle - motion.shift()))
  })

  (old_places, new_places) = (olds.values(), news.values())
  var strays = List<Stray>(), steady = List<F64>()
  for label, from in olds {
    if news.get(label) is some(to) and not is_among(from, [to]) {
      strays.push(Stray { from, to })
    } else if is_among(from, new_places) {
      steady.push(from)
    }
  }

  // Labels also move along when a line is added or removed, but that doesn't do both of these.
  has_left_a_place = strays.any(stray => not is_among(stray.from, new_places))
  has_taken_a_new_one = strays.any(stray => not is_among(stray.to, old_places))
  if not (has_left_a_place and has_taken_a_new_one) { return [] }

  strays.map(stray => Bay {
    sideways,
    low: steady.filter(place => place < stray.from).max() else -F64.infinity(),
    high: steady.filter(place => place > stray.from).min() else F64.infinity(),
  })
}

// The old and new places of a label that isn't where it was.
data Stray { from: F64, to: F64 }

// The walls on a line that has moved no further than this can still be followed.
fn is_among(place: F64, places: [F64]) -> Bool {
  places.any(other => (other - place).abs() <= max_wall_move)
}
