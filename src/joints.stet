// Walls that are drawn in pieces, which meet end to end.
import ./bays
import ./changes { Changes, Outcome }
import ./geometry { Ruler, Segment }
import ./measures { are_in_line, max_wall_move, tolerance }
import ./motion { no_motion }
import ./plan { Name, Plan }
import ./shapes { rulers }

// Returns each matched wall that meets another on its own line, end to end.
pub fn joined(walls: Map<Name, Segment>, outcomes: Map<Name, Outcome>) -> Set<Name> {
  all = rulers(walls, no_motion)
  var found = Set<Name>()
  for wall in all {
    if outcomes[wall.id] is :became(_) and all.any(other => {
      wall.bounds.is_near(other.bounds, 2 * tolerance)
        and other.id != wall.id
        and are_end_to_end(wall.form, other.form)
    }) {
      found.add(wall.id)
    }
  }

  found
}

fn are_end_to_end(wall: Ruler, other: Ruler) -> Bool {
  (a, b) = (wall.along(other.start), wall.along(other.end()))
  (max(a, b).abs() <= tolerance or (min(a, b) - wall.length).abs() <= tolerance)
    and are_in_line(wall, other)
}

// Beside a line that has moved only a little, a wall in pieces may have gone along. Its pins stay
// level, so those near a joint mustn't go to the next piece, which has come over the end of theirs.
pub fn keep_to_own_pieces(edit changes: Changes, before: Plan, after: Plan) {
  motion = changes.motion
  nudged = bays.altered(before, after, motion, tolerance)
  for id, edit outcome in changes.walls {
    wall = before.walls[id]
    if outcome is :became(ids) and nudged.any(bay => bay.meets(wall.ends())) {
      own = ids.filter(new => not has_crept_onto(motion.ruler(wall), after.walls[new].ruler()))
      outcome = if own.is_empty() { :ambiguous } else { :became(own) }
    }
  }
}

// Whether `new` reaches in from beyond an end of the wall, but no further than a wall can move.
fn has_crept_onto(wall: Ruler, new: Ruler) -> Bool {
  (first, last) = wall.span_beside(new)
  last - first <= max_wall_move + tolerance and new.length > last - first + tolerance
}
