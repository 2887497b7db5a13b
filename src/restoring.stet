// Decides whether a waiting pin can go back to its last known spot, on a later plan.
//
// It takes more than the same identifier and point. A wall may have moved past its pin, its
// identifier may have passed to another, or the whole drawing may have been turned around.
import ./alignment { Motion, Turn, no_motion, tolerance }
import ./carrying
import ./geometry { Ruler, Segment, left_of }
import ./grid
import ./matching
import ./pairing { Link }
import ./plan { Name, Plan, Spot }

// `spot` is on `before`, and `turn` is what `turn_of` gave for it.
pub fn can_go_back(spot: Spot, before: Plan, after: Plan, turn: Turn?) -> Bool {
  claim result == fits(spot, before, after, turn)

  if after.problem_with(spot) is not none { return false }

  (segment, new) = match spot.kind {
    :wall => (before.walls[spot.feature], after.walls[spot.feature])
    :door => (before.doors[spot.feature], after.doors[spot.feature])
    :room => return true
  }

  turn is some(known) and carrying.is_same_side(spot.at, segment, new, known)
}

// The point is at the feature, and on the side of a wall or a door that it was.
pub spec fn fits(spot: Spot, before: Plan, after: Plan, turn: Turn?) -> Bool {
  after.has_spot(spot)
    and (spot.kind is :room
      or (turn is some(known) and carrying.stays_with(spot, before, spot, after, known)))
}

// The revisions in between play no part, since one of them was bad. If these two don't align
// either, the manager is trusted that it's the same sheet, unless the labels say otherwise.
pub fn motion_between(before: Plan, after: Plan) -> Motion? {
  if alignment.align(before, after) is some(motion) { return motion }
  if has_reversed_labels(before, after) { none } else { no_motion }
}

// Whether some grid lines have changed ends, as they do in a mirror image.
fn has_reversed_labels(before: Plan, after: Plan) -> Bool {
  grid.families(before.grid).any(family => {
    sideways = left_of(family.direction)
    kept = family.lines.filter(line => after.grid.has(line.label))
    places = kept
      .sorted_by(line => sideways.dot(line.middle))
      .map(line => sideways.dot(after.grid[line.label].ruler().middle()))
    places.size > 1 and places[places.size - 1] < places[0] - tolerance
  })
}

// Returns how the spot's wall or door has been turned with the drawing, or none if its identifier
// no longer names it. A room has no sides, so it gets none too.
pub fn turn_of(spot: Spot, before: Plan, after: Plan, motion: Motion) -> Turn? {
  is_own = match spot.kind {
    :wall => keeps_its_name(spot.feature, before.walls, after.walls, motion, matching.link_walls)
    :door => keeps_its_name(spot.feature, before.doors, after.doors, motion, matching.link_doors)
    :room => false
  }

  if is_own { motion.turn } else { none }
}

// An identifier is believed unless its two shapes lie different ways, or they're in different
// places and a third is in the place of either.
fn keeps_its_name(
  id: Name,
  olds: Map<Name, Segment>,
  news: Map<Name, Segment>,
  motion: Motion,
  link: fn(Ruler, Ruler) -> Link,
) -> Bool {
  (was, now) = (motion.ruler(olds[id]), (news.get(id) else return false).ruler())
  if link(was, now) is :in_place { return true }

  was.direction.cross(now.direction).abs() <= matching.max_tilt
    and not news.any((_, other) => link(was, other.ruler()) is :in_place)
    and not olds.any((_, other) => link(motion.ruler(other), now) is :in_place)
}
