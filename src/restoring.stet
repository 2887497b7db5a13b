// Decides whether a waiting pin can go back to its last known spot, on a later plan.
//
// It takes more than the same identifier and point. A wall may have moved past its pin, its
// identifier may have passed to another, or the whole drawing may have been shifted or turned.
import ./alignment
import ./carrying
import ./geometry { Point, Ruler, Segment }
import ./grid
import ./measures { lie_same_way, tolerance }
import ./motion { Motion, billion, no_motion }
import ./pairing { Link }
import ./plan { Name, Plan, Spot }
import ./shapes

// How a pin's last known plan lies to the current one. If they don't align, the manager is trusted
// that it's the same sheet. But if their labels are also reversed, a wall's sides may have swapped.
pub type Relation = aligned(Motion) | unaligned | unaligned_and_reversed

// What comparing the two plans showed about a spot. `is_id_reused` is whether its identifier was
// found to have passed to another feature. That isn't looked into for a room, which is known
// only by its identifier, or on reversed plans, where no wall's or door's pin goes back.
pub data Finding { relation: Relation, is_id_reused: Bool }

// `spot` is on `before`, and `finding` is what `examine` gave for it.
pub fn can_go_back(spot: Spot, before: Plan, after: Plan, finding: Finding) -> Bool {
  claim result == fits(spot, before, after, finding)

  if after.problem_with(spot) is not none { return false }
  if finding.relation is :aligned(motion) and not leaves_in_place(motion, spot.at) { return false }

  (segment, new) = match spot.kind {
    :wall => (before.walls[spot.feature], after.walls[spot.feature])
    :door => (before.doors[spot.feature], after.doors[spot.feature])
    :room => return true
  }

  not finding.is_id_reused and match finding.relation {
    :aligned(motion) => carrying.is_same_side(spot.at, segment, new, motion.turn)
    :unaligned => carrying.is_same_side(spot.at, segment, new, no_motion.turn)
    :unaligned_and_reversed => false
  }
}

// A turn is in billionths, and so are these lengths, which keeps the test exact.
const max_drift: i128 = 20 * billion

fn leaves_in_place(motion: Motion, at: Point) -> Bool {
  claim result == moves_20_at_most(motion, at)

  (cos, sin) = (i128(motion.turn.cos), i128(motion.turn.sin))
  x = cos * at.x - sin * at.y + (i128(motion.shift_x) - at.x) * billion
  y = sin * at.x + cos * at.y + (i128(motion.shift_y) - at.y) * billion
  is_short(x, y)
}

// Each part is tested first, since a long one's square could overflow.
fn is_short(x: i128, y: i128) -> Bool {
  claim result == (x * x + y * y <= max_drift * max_drift)

  x.abs() <= max_drift and y.abs() <= max_drift and x * x + y * y <= max_drift * max_drift
}

// The point is at the feature, hasn't moved with the drawing, and is on the side of a wall or a
// door that it was.
pub spec fn fits(spot: Spot, before: Plan, after: Plan, finding: Finding) -> Bool {
  after.has_spot(spot)
    and (if finding.relation is :aligned(motion) { moves_20_at_most(motion, spot.at) })
    and (spot.kind is :room
      or (not finding.is_id_reused and match finding.relation {
        :aligned(motion) => carrying.stays_with(spot, before, spot, after, motion.turn)
        :unaligned => carrying.stays_with(spot, before, spot, after, no_motion.turn)
        :unaligned_and_reversed => false
      }))
}

// A turn is in billionths, and so are these coordinates.
spec fn moves_20_at_most(motion: Motion, at: Point) -> Bool {
  unit = 1_000_000_000
  x = motion.turn.cos * at.x - motion.turn.sin * at.y + unit * motion.shift_x
  y = motion.turn.sin * at.x + motion.turn.cos * at.y + unit * motion.shift_y
  (x - unit * at.x) * (x - unit * at.x) + (y - unit * at.y) * (y - unit * at.y)
    <= 20 * 20 * unit * unit
}

// The revisions in between play no part, since one of them was bad.
pub fn relation_between(before: Plan, after: Plan) -> Relation {
  if alignment.align(before, after) is some(motion) { return :aligned(motion) }
  if has_reversed_labels(before, after) { :unaligned_and_reversed } else { :unaligned }
}

// Whether some grid lines have changed ends, as they do in a mirror image.
fn has_reversed_labels(before: Plan, after: Plan) -> Bool {
  grid.families(before.grid).any(family => {
    sideways = family.sideways()
    kept = family.lines.filter(line => after.grid.has(line.label))
    places = kept
      .sorted_by(line => sideways.dot(line.ruler.middle()))
      .map(line => sideways.dot(after.grid[line.label].ruler().middle()))
    places.size > 1 and places[places.size - 1] < places[0] - tolerance
  })
}

pub fn examine(spot: Spot, before: Plan, after: Plan, relation: Relation) -> Finding {
  claim result.relation == relation

  motion = if relation is :aligned(found) { found } else { no_motion }
  is_id_reused = relation is not :unaligned_and_reversed and match spot.kind {
    :wall => names_another(spot.feature, before.walls, after.walls, motion, shapes.link_walls)
    :door => names_another(spot.feature, before.doors, after.doors, motion, shapes.link_doors)
    :room => false
  }

  Finding { relation, is_id_reused }
}

// An identifier is believed unless its two shapes lie different ways, or they're in different
// places and a third is in the place of either.
fn names_another(
  id: Name,
  olds: Map<Name, Segment>,
  news: Map<Name, Segment>,
  motion: Motion,
  link: fn(Ruler, Ruler) -> Link,
) -> Bool {
  (was, now) = (motion.ruler(olds[id]), (news.get(id) else return false).ruler())
  if link(was, now) is :in_place { return false }

  not lie_same_way(was, now)
    or news.any((_, other) => link(was, other.ruler()) is :in_place)
    or olds.any((_, other) => link(motion.ruler(other), now) is :in_place)
}
