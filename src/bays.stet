// Finds the parts of a floor that an alignment doesn't speak for.
//
// When a bay is widened, inserted or cut out, the lines on one side of it move and the rest don't.
// An alignment follows one lot, and what stands by the others may or may not have gone along.
import ./alignment { Motion, tolerance }
import ./geometry { Point, Vector, left_of }
import ./grid { Family }
import ./matching { max_wall_move }
import ./plan { Plan }

// The part of the old plan that's between two distances in the direction `sideways`.
pub type Bay { sideways: Vector, low: F64, high: F64 }

// Whether the shape with these corners reaches into the bay. Standing on its edge doesn't count.
pub fn Bay.meets(self, corners: [Point]) -> Bool {
  corners.any(corner => @sideways.dot(corner.vector()) > @low + tolerance)
    and corners.any(corner => @sideways.dot(corner.vector()) < @high - tolerance)
}

// Returns the bays around each line that has moved. `motion` is the alignment of the two plans.
pub fn altered(before: Plan, after: Plan, motion: Motion) -> List<Bay> {
  (families, new_families) = (grid.families(before.grid), grid.families(after.grid))
  (first, second) = grid.main_pair(families) else panic("the grids were aligned")
  main = [first, second].filter_map(family => places_of(family, new_families, motion))
  all = families.filter_map(family => places_of(family, new_families, motion))
  main.flat_map(places => places.widened()) + all.flat_map(places => places.inserted())
}

// Where one family's labels are on each plan, as distances from the old plan's origin. `growth` is
// how much wider the family has become.
data Places { sideways: Vector, olds: Map<Text, F64>, news: Map<Text, F64>, growth: F64 }

// Returns none if the new plan has no such family.
fn places_of(family: Family, new_families: [Family], motion: Motion) -> Places? {
  (sideways, direction) = (left_of(family.direction), motion.turn.apply(family.direction))
  new_family = try new_families.first_where(it => grid.are_parallel(it.direction, direction))
  Places {
    sideways,
    olds: Map.of(family.lines, line => (line.label, sideways.dot(line.middle))),
    news: Map.of(new_family.lines, line => {
      (line.label, left_of(direction).dot(line.middle - motion.shift()))
    }),
    growth: new_family.width() - family.width(),
  }
}

// The bays around lines that have moved to where there were none.
fn Places.widened(self) -> List<Bay> {
  (old_places, new_places, strays) = (@olds.values(), @news.values(), @strays())

  // Labels also move along when a line is added or removed, but that doesn't do both of these.
  has_left_a_place = strays.any(stray => not is_among(stray.from, new_places))
  has_taken_a_new_one = strays.any(stray => not is_among(stray.to, old_places))
  if not (has_left_a_place and has_taken_a_new_one) { return [] }

  @around_strays(@olds.filter_map((label, from) => {
    candidates = if @news.get(label) is some(to) { [to] } else { new_places }
    if is_among(from, candidates) { some(from) } else { none }
  }))
}

// In an even grid, the lines beyond a bay that's inserted or cut out land in each other's places.
// Then only their labels show that they've moved, and only the grid's width that it wasn't just
// lettered again.
fn Places.inserted(self) -> List<Bay> {
  stayed = @olds.filter_map((label, from) => {
    if is_among(from, [try @news.get(label)]) { some(from) } else { none }
  })

  if stayed.is_empty() or @growth.abs() <= max_wall_move { [] } else { @around_strays(stayed) }
}

// Each bay reaches to the nearest steady place on either side, or else to the plan's edge.
fn Places.around_strays(self, steady: [F64]) -> List<Bay> {
  @strays().map(stray => Bay {
    sideways: @sideways,
    low: steady.filter(place => place < stray.from).max() else -F64.infinity(),
    high: steady.filter(place => place > stray.from).min() else F64.infinity(),
  })
}

fn Places.strays(self) -> List<Stray> {
  @olds.filter_map((label, from) => {
    to = try @news.get(label)
    if is_among(from, [to]) { none } else { some(Stray { from, to }) }
  })
}

// The old and new places of a label that isn't where it was.
data Stray { from: F64, to: F64 }

// The walls on a line that has moved no further than this can still be followed.
fn is_among(place: F64, places: [F64]) -> Bool {
  places.any(other => (other - place).abs() <= max_wall_move)
}
