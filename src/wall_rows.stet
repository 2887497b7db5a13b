// Finds the walls that seem to be in place only because part of a row has moved along by one.
//
// Pairing sees that when whole walls leave and arrive. But a wall can also stay for most of its
// length, while one stretch of it is set back into its neighbor's place.
import ./changes { Changes, Outcome, doubt }
import ./geometry { Ruler }
import ./measures { lie_same_way, max_wall_move, tolerance }
import ./motion { Motion }
import ./plan { Name, Plan }

pub fn doubt_displaced(edit changes: Changes, before: Plan, after: Plan) {
  found = displaced(stretches(before, after, changes.motion, changes.walls))
  doubt(edit changes.walls, (id, _) => found.has(id))
}

// Returns each old wall that stands in a row between a stretch that has gone and one that's new.
fn displaced(all: Stretches) -> Set<Name> {
  Stretches { gone, kept, built } = all
  var found = Set<Name>()
  for stretch in gone {
    kept_beside = kept.filter_map(it => Neighbor { wall: it.0, offset: try offset(stretch, it.1) })
    built_beside = built.filter_map(it => offset(stretch, it))
    for side in [1.0, -1.0] {
      var row = kept_beside.filter(it => it.offset * side > 0)
      row.sort_by(it => it.offset * side)

      // The row ends at the first gap that's too wide for a wall to have moved across.
      var reach = max_wall_move
      for it in row {
        if it.offset * side <= reach { reach = it.offset * side + max_wall_move }
      }

      end = built_beside.map(it => it * side).filter(it => it <= reach).max() else continue
      for it in row {
        if it.offset * side < end { found.add(it.wall) }
      }
    }
  }

  found
}

data Neighbor { wall: Str, offset: F64 }

// How far to the left of `stretch` the other one is, or none if they don't run side by side.
fn offset(stretch: Ruler, other: Ruler) -> F64? {
  if not lie_same_way(stretch, other) { return none }

  (first, last) = other.span_beside(stretch)
  if last - first > tolerance { stretch.across(other.at((first + last) / 2, 0)) } else { none }
}

// The parts of the walls that are on just the old plan, on both, and on just the new.
data Stretches { gone: List<Ruler> = [], kept: List<(Name, Ruler)> = [], built: List<Ruler> = [] }

fn stretches(before: Plan, after: Plan, motion: Motion, outcomes: Map<Name, Outcome>) -> Stretches {
  var found = Stretches {}, predecessors = Map<Name, List<Ruler>>()
  for id, outcome in outcomes {
    wall = motion.ruler(before.walls[id])
    var successors = List<Ruler>()
    if outcome is :became(ids) {
      for new_id in ids {
        successors.push(after.walls[new_id].ruler())
        predecessors.get_or_insert(new_id, []).push(wall)
      }
    }

    found.kept += successors.map(new => (id, wall.part(wall.span_beside(new))))
    found.gone += uncovered(wall, successors)
  }

  for id, new in after.walls {
    found.built += uncovered(new.ruler(), predecessors.swap_remove(id) else [])
  }

  found
}

// The parts of a wall that none of the others runs beside.
fn uncovered(wall: Ruler, others: [Ruler]) -> List<Ruler> {
  var parts = List<Ruler>(), reached: F64 = 0
  spans = others.map(other => wall.span_beside(other)).sorted_by(span => span.0)
  for (first, last) in spans + [(wall.length, wall.length)] {
    if first - reached > tolerance { parts.push(wall.part((reached, first))) }
    reached = max(reached, last)
  }

  parts
}
