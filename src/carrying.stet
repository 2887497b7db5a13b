// Moves a pin's spot from one revision to the next, along with its feature.
//
// Floats propose each new spot, and an exact test in whole numbers then accepts or refuses it.
import json { Json }
import vectors { vec2 }
import ./changes { Changes }
import ./geometry { Bounds, Point, Ruler, Segment, Vector }
import ./measures { max_wall_move, tolerance }
import ./motion { Motion, Turn, no_motion }
import ./plan { Kind, Name, Plan, Room, Spot }

// Why a pin needs the site manager. `vanished` may be just the part of its feature that it was on.
pub type Reason = vanished | ambiguous | grids_unaligned
pub Reason is Json

pub type Carried = moved(Spot) | stuck(Reason)

// `spot` is on `before`, and `changes` is what comparing the two plans gave.
pub fn carry(spot: Spot, before: Plan, after: Plan, changes: Changes?) -> Carried {
  // Nothing is guessed.
  claim if changes is none { result == :stuck(:grids_unaligned) }
  claim if changes?.outcome(spot.kind, spot.feature) == :ambiguous { result == :stuck(:ambiguous) }
  claim if changes?.outcome(spot.kind, spot.feature) == :vanished { result == :stuck(:vanished) }

  // A pin goes to a feature that its own became, and only if no other of those reaches it.
  claim if result is :moved(new) {
    changes is some(known)
      and known.outcome(spot.kind, spot.feature) is some(:became(ids))
      and ids.has(new.feature)
      and every id in ids {
        id == new.feature or follow(spot, before, id, after, known) is none
      }
  }

  // The manager isn't asked for nothing. A matched pin waits only if none or two of them reach it.
  claim if result is :stuck(reason)
      and changes is some(known)
      and known.outcome(spot.kind, spot.feature) is some(:became(ids)) {
    match reason {
      :vanished => every id in ids { follow(spot, before, id, after, known) is none }
      :ambiguous => any i in 0..ids.size {
        follow(spot, before, ids[i], after, known) is not none
          and any j in 0..i { follow(spot, before, ids[j], after, known) is not none }
      }
      :grids_unaligned => false
    }
  }

  // A pin stays within 500 mm of its wall or door, or inside its room.
  claim if result is :moved(new) { after.has_spot(new) }

  // It stays on its side of a wall or a door.
  claim if result is :moved(new) {
    changes is some(known) and stays_with(spot, before, new, after, known.motion.turn)
  }

  known = changes else return :stuck(:grids_unaligned)
  successors = match known.outcome(spot.kind, spot.feature) else panic("a spot is on its plan") {
    :became(ids) => ids
    :vanished => return :stuck(:vanished)
    :ambiguous => return :stuck(:ambiguous)
  }

  var found: Spot? = none
  for done, id in successors {
    invariant every i in 0..done {
      follow(spot, before, successors[i], after, known) is none or found?.feature == successors[i]
    }

    invariant if found is not none {
      any i in 0..done { follow(spot, before, successors[i], after, known) == found }
    }

    new = follow(spot, before, id, after, known) else continue
    if found is not none { return :stuck(:ambiguous) }
    found = new
  }

  :moved(found else return :stuck(:vanished))
}

pub spec fn stays_with(spot: Spot, before: Plan, new: Spot, after: Plan, turn: Turn) -> Bool {
  new.kind == spot.kind and match spot.kind {
    :wall => before.walls.get(spot.feature) is some(wall)
      and after.walls.get(new.feature) is some(new_wall)
      and faces_same_way(wall, spot.at, new_wall, new.at, turn)
    :door => before.doors.get(spot.feature) is some(door)
      and after.doors.get(new.feature) is some(new_door)
      and faces_same_way(door, spot.at, new_door, new.at, turn)
    :room => after.rooms.get(new.feature) is some(room) and geometry.contains(room.outline, new.at)
  }
}

// The way from a wall to its pin is within a right angle of what it was, allowing for the turn of
// the whole drawing. This doesn't depend on which end either wall is drawn from.
spec fn faces_same_way(
  wall: Segment,
  at: Point,
  new_wall: Segment,
  new_at: Point,
  turn: Turn,
) -> Bool {
  (x, y) = facing(wall, at)
  (new_x, new_y) = facing(new_wall, new_at)
  (turn.cos * x - turn.sin * y) * new_x + (turn.sin * x + turn.cos * y) * new_y > 0
}

// A vector that points straight from the wall toward the pin, or zero if the pin is on its line.
spec fn facing(wall: Segment, at: Point) -> (Int, Int) {
  (x, y) = (wall.from.y - wall.to.y, wall.to.x - wall.from.x)
  toward = x * (at.x - wall.from.x) + y * (at.y - wall.from.y)
  if toward > 0 { (x, y) } else if toward < 0 { (-x, -y) } else { (0, 0) }
}

// In a builder's terms: if the drawing wasn't turned, a defect on the east face of a wall that runs
// north is never shown on its west face, or the other way around.
pub proof fn east_stays_east(spot: Spot, before: Plan, after: Plan, changes: Changes) {
  require spot.kind is :wall, changes.motion.turn == no_motion.turn
  claim if carry(spot, before, after, changes) is :moved(new)
      and before.walls.get(spot.feature) is some(wall)
      and wall.from.x == wall.to.x
      and after.walls.get(new.feature) is some(new_wall)
      and new_wall.from.x == new_wall.to.x {
    (spot.at.x - wall.from.x).sign() == (new.at.x - new_wall.from.x).sign()
  }

  if carry(spot, before, after, changes) is :moved(new)
      and before.walls.get(spot.feature) is some(wall)
      and after.walls.get(new.feature) is some(new_wall) {
    north_walls_face_east_or_west(wall, spot.at, new_wall, new.at)
  }
}

proof fn north_walls_face_east_or_west(wall: Segment, at: Point, new_wall: Segment, new_at: Point) {
  claim if wall.from.x == wall.to.x
      and new_wall.from.x == new_wall.to.x
      and faces_same_way(wall, at, new_wall, new_at, no_motion.turn) {
    (at.x - wall.from.x).sign() == (new_at.x - new_wall.from.x).sign()
  }
}

// Returns the spot on the new feature `id`, or none if that doesn't reach as far as the pin.
fn follow(spot: Spot, before: Plan, id: Name, after: Plan, changes: Changes) -> Spot? {
  claim if result is some(new) { new.feature == id and after.has_spot(new) }
  claim if result is some(new) { stays_with(spot, before, new, after, changes.motion.turn) }

  at = try match spot.kind {
    :wall => beside(spot, before.walls[spot.feature], after.walls[id], changes)
    :door => beside(spot, before.doors[spot.feature], after.doors[id], changes)
    :room => inside(spot.at, before.rooms[spot.feature], after.rooms[id], changes.motion)
  }

  Spot { kind: spot.kind, feature: id, at }
}

fn beside(spot: Spot, segment: Segment, new: Segment, changes: Changes) -> Point? {
  claim if result is some(at) { plan.is_beside(new, at) }
  claim if result is some(at) {
    faces_same_way(segment, spot.at, new, at, changes.motion.turn)
  }

  agreement = agreement_of(segment, new, changes.motion.turn)
  oriented = if agreement > 0 { new } else { Segment { from: new.to, to: new.from } }
  at = try propose_beside(spot, segment, oriented, changes)
  if plan.problem_beside(new, at) is not none { return none }

  side = try segment.side(spot.at)
  if agreement != 0 and oriented.side(at) == side { at } else { none }
}

// Whether a point that stays put is on the same side of `new` as it was of `segment`.
pub fn is_same_side(at: Point, segment: Segment, new: Segment, turn: Turn) -> Bool {
  claim result == faces_same_way(segment, at, new, at, turn)

  agreement = agreement_of(segment, new, turn)
  (side, new_side) = (segment.side(at) else return false, new.side(at) else return false)
  if side == new_side { agreement > 0 } else { agreement < 0 }
}

// Is positive if the two run the same way, once the first is turned, and negative if they're
// opposed.
fn agreement_of(segment: Segment, new: Segment, turn: Turn) -> i128 {
  (x, y) = (i128(segment.to.x - segment.from.x), i128(segment.to.y - segment.from.y))
  (new_x, new_y) = (i128(new.to.x - new.from.x), i128(new.to.y - new.from.y))
  (turn.cos * x - turn.sin * y) * new_x + (turn.sin * x + turn.cos * y) * new_y
}

fn propose_beside(spot: Spot, segment: Segment, new_segment: Segment, changes: Changes) -> Point? {
  (ruler, new) = (segment.ruler(), new_segment.ruler())
  (along, across) = (ruler.along(spot.at.vector()), ruler.across(spot.at.vector()))

  // A pin that's past an end goes with that end.
  foot = along.clamp(0, ruler.length)
  new_foot = foot_on(new, spot, changes.motion.ruler(segment), foot, changes.joined)
  if not (-tolerance <= new_foot <= new.length + tolerance) { return none }

  // Rounding moves a point by under a millimetre, so from this far out it can't cross the line.
  offset = if segment.side(spot.at) == :left { max(across, 1) } else { min(across, -1) }
  new_along = new_foot + along - foot
  at = try geometry.nearest_point(new.at(new_along, offset))
  if new_segment.reaches(at, plan.max_pin_offset) { return at }

  // Rounding, or an end that has crept back, left the pin just out of reach, so it's drawn in.
  reach = F64(plan.max_pin_offset - 1)
  geometry.nearest_point(
    new.at(new_along.clamp(-reach, new.length + reach), offset.clamp(-reach, reach))
  )
}

// A pin keeps its share of a door's width, and slides with a lone wall that has moved in one piece.
// On a wall that was cut or extended, or that's a piece of a longer one, it stays level with where
// it was.
fn foot_on(new: Ruler, spot: Spot, aligned: Ruler, foot: F64, joined: Set<Name>) -> F64 {
  if spot.kind is :door { return foot / aligned.length * new.length }

  is_whole = (new.length - aligned.length).abs() <= tolerance
    and new.along(aligned.start).abs() <= max_wall_move
    and not joined.has(spot.feature)
  if is_whole { foot } else { new.along(aligned.at(foot, 0)) }
}

// A pin moves with a room that has kept its size. If the room was reshaped, the pin stays put.
fn inside(at: Point, room: Room, new: Room, motion: Motion) -> Point? {
  claim if result is some(new_at) { geometry.contains(new.outline, new_at) }

  var aligned = motion.apply(at.vector())
  corners = room.outline.map(corner => motion.apply(corner.vector()))
  if shift_of(corners, new.corners()) is some(shift) { aligned += shift }
  new_at = try geometry.nearest_point(aligned)
  if geometry.contains(new.outline, new_at) { new_at } else { none }
}

// Returns how far an outline has moved, or none if it has been reshaped. Different shapes can fill
// the same upright box, so they're also measured along its diagonals.
fn shift_of(corners: [Vector], new_corners: [Vector]) -> Vector? {
  (bounds, new_bounds) = (Bounds.around(corners), Bounds.around(new_corners))
  (shift, far_shift) = (new_bounds.low - bounds.low, new_bounds.high - bounds.high)
  is_whole = (far_shift - shift).length() <= tolerance and diagonals.all(way => {
    growth = extent(new_corners, way) - extent(corners, way) - way.dot(shift)
    growth.abs() <= tolerance * way.length()
  })

  if is_whole { shift } else { none }
}

const diagonals: [Vector] = [vec2(1, 1), vec2(1, -1), vec2(-1, 1), vec2(-1, -1)]

fn extent(corners: [Vector], way: Vector) -> F64 {
  corners.map(corner => way.dot(corner)).max() else panic("an outline has corners")
}
