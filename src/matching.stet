// Works out what became of each wall, door and room between two revisions. It goes by shape and
// position alone, since an identifier may have been changed, or reused for something else.
import ./alignment
import ./bays
import ./changes { Changes, Outcome, doubt }
import ./geometry { Bounds, Ruler, Segment, Vector }
import ./measures { are_in_line, lie_same_way, max_wall_move, tolerance }
import ./motion { Motion, no_motion }
import ./pairing { Link }
import ./plan { Name, Plan, Room }
import ./wall_rows

// Returns none if the grids can't be aligned.
pub fn compare(before: Plan, after: Plan) -> Changes? {
  motion = try alignment.align(before, after)
  still = no_motion
  (walls, new_walls) = (rulers(before.walls, motion), rulers(after.walls, still))
  var changes = Changes {
    motion,
    walls: pair_up(walls, new_walls, link_walls),
    doors: pair_up(rulers(before.doors, motion), rulers(after.doors, still), link_doors),
    rooms: pair_up(regions(before.rooms, motion), regions(after.rooms, still), link_rooms),
  }

  // This comes first, since it bounds the work of the rest.
  drop_piles(edit changes, before.walls.size + after.walls.size)

  displaced = wall_rows.displaced(before, after, motion, changes.walls)
  doubt(edit changes.walls, (id, _) => displaced.has(id))

  strayed = out_of_their_walls(moved_sideways(before, after, changes), walls, new_walls)
  doubt(edit changes.doors, (id, _) => strayed.has(id))

  // The walls on a line that has moved no further than this can still be followed.
  for bay in bays.altered(before, after, motion, max_wall_move) {
    doubt(edit changes.walls, (id, _) => bay.meets(before.walls[id].ends()))
    doubt(edit changes.doors, (id, _) => bay.meets(before.doors[id].ends()))
    doubt(edit changes.rooms, (id, _) => bay.meets(before.rooms[id].outline))
  }

  keep_to_own_pieces(edit changes, before, after)

  // This comes last, so that a door waits with its wall, whatever has cast doubt on that.
  hosts = walls.map(wall => Host { wall, successors: successors_of(wall.id, changes.walls, after) })
  doubt(edit changes.doors, (id, ids) => {
    door = shape_of(id, before.doors[id], motion)
    not ids.all(
      new => keeps_its_wall(door, shape_of(new, after.doors[new], still), hosts, new_walls)
    )
  })

  changes.joined = joined(before.walls, changes.walls)
  changes
}

// Beside a line that has moved only a little, a wall in pieces may have gone along. Its pins stay
// level, so those near a joint mustn't go to the next piece, which has come over the end of theirs.
fn keep_to_own_pieces(edit changes: Changes, before: Plan, after: Plan) {
  motion = changes.motion
  nudged = bays.altered(before, after, motion, tolerance)
  for id, edit outcome in changes.walls {
    wall = before.walls[id]
    if outcome is :became(ids) and nudged.any(bay => bay.meets(wall.ends())) {
      own = ids.filter(new => not has_crept_onto(motion.ruler(wall), after.walls[new].ruler()))
      outcome = if own.is_empty() { :ambiguous } else { :became(own) }
    }
  }
}

// Whether `new` reaches in from beyond an end of the wall, but no further than a wall can move.
fn has_crept_onto(wall: Ruler, new: Ruler) -> Bool {
  (first, last) = wall.span_beside(new)
  last - first <= max_wall_move + tolerance and new.length > last - first + tolerance
}

// Returns the old doors whose matches aren't on their own lines.
fn moved_sideways(before: Plan, after: Plan, changes: Changes) -> List<Shape<Ruler>> {
  rulers(before.doors, changes.motion).filter(door => {
    changes.doors[door.id] is :became(ids)
      and ids.any(id => sideways_move(door.form, after.doors[id].ruler()) > tolerance)
  })
}

// Returns those of the doors that stood in a wall that's still in its place. Whether that wall
// could be matched doesn't matter.
fn out_of_their_walls(
  doors: [Shape<Ruler>],
  walls: [Shape<Ruler>],
  new_walls: [Shape<Ruler>],
) -> Set<Name> {
  stayed = walls.filter(wall => {
    doors.any(door => stands_in(door, wall))
      and new_walls.any(new => link_between(wall, new, link_walls) is :in_place)
  })

  Set.of(doors.filter(door => stayed.any(wall => stands_in(door, wall))).map(door => door.id))
}

// An old wall, and the new ones that it's matched to.
data Host { wall: Shape<Ruler>, successors: List<Ruler> }

fn successors_of(id: Name, outcomes: Map<Name, Outcome>, after: Plan) -> List<Ruler> {
  if outcomes[id] is :became(ids) { ids.map(new => after.walls[new].ruler()) } else { [] }
}

// Whether the new door is in line with what became of one of the old door's walls. It needn't be if
// there were none, or if the wall has just been left off.
fn keeps_its_wall(
  door: Shape<Ruler>,
  new: Shape<Ruler>,
  hosts: [Host],
  new_walls: [Shape<Ruler>],
) -> Bool {
  var had_wall = false
  for host in hosts {
    if not stands_in(door, host.wall) { continue }
    if host.successors.any(wall => are_in_line(new.form, wall)) { return true }
    had_wall = true
  }

  not had_wall
    or (are_in_line(door.form, new.form) and not new_walls.any(wall => stands_in(new, wall)))
}

// A wall may be drawn through its door, or only up to it.
fn stands_in(door: Shape<Ruler>, wall: Shape<Ruler>) -> Bool {
  if not door.bounds.is_near(wall.bounds, 2 * tolerance) { return false }

  (first, last) = wall.form.span_beside(door.form)
  last - first >= -tolerance and are_in_line(door.form, wall.form)
}

// Returns each matched wall that meets another on its own line, end to end.
fn joined(walls: Map<Name, Segment>, outcomes: Map<Name, Outcome>) -> Set<Name> {
  shapes = rulers(walls, no_motion)
  var found = Set<Name>()
  for wall in shapes {
    if outcomes[wall.id] is :became(_) and shapes.any(other => {
      wall.bounds.is_near(other.bounds, 2 * tolerance)
        and other.id != wall.id
        and are_end_to_end(wall.form, other.form)
    }) {
      found.add(wall.id)
    }
  }

  found
}

fn are_end_to_end(wall: Ruler, other: Ruler) -> Bool {
  (a, b) = (wall.along(other.start), wall.along(other.end()))
  (max(a, b).abs() <= tolerance or (min(a, b) - wall.length).abs() <= tolerance)
    and are_in_line(wall, other)
}

// Shapes that are drawn over each other could each have many successors, which all have to be saved
// and tried for each pin. Only a wall has pieces, and cutting and joining walls makes fewer matches
// than there are walls on the two plans.
fn drop_piles(edit changes: Changes, wall_count: Int) {
  matches = changes.walls.map((_, it) => if it is :became(ids) { ids.size } else { 0 }).sum()
  if matches > 2 * wall_count { doubt(edit changes.walls, (_, ids) => ids.size > 2) }
  doubt(edit changes.doors, (_, ids) => ids.size > 2)
  doubt(edit changes.rooms, (_, ids) => ids.size > 2)
}

data Shape<T> { id: Name, bounds: Bounds, form: T }

fn link_between<T>(shape: Shape<T>, new: Shape<T>, link: fn(T, T) -> Link) -> Link {
  if shape.bounds.is_near(new.bounds, max_door_move) { link(shape.form, new.form) } else { :apart }
}

fn pair_up<T>(olds: [Shape<T>], news: [Shape<T>], link: fn(T, T) -> Link) -> Map<Name, Outcome> {
  found = pairing.outcomes(
    olds.size,
    news.map(new => new.id),
    (i, j) => link_between(olds[i], news[j], link),
  )
  Map.of_pairs(List.filled_by(olds.size, i => (olds[i].id, found[i])))
}

// A door that's any further from an old one, in millimetres, is taken for a new feature.
const max_door_move: F64 = 1_000

// A door that has slid no further than this is still in its place, unless it's narrow.
const door_tolerance: F64 = 200

fn rulers(segments: Map<Name, Segment>, motion: Motion) -> List<Shape<Ruler>> {
  segments.map((id, segment) => shape_of(id, segment, motion))
}

fn shape_of(id: Name, segment: Segment, motion: Motion) -> Shape<Ruler> {
  ruler = motion.ruler(segment)
  Shape { id, bounds: Bounds.around([ruler.start, ruler.end()]), form: ruler }
}

// Two walls are compared along the stretch where they run side by side.
pub fn link_walls(wall: Ruler, new: Ruler) -> Link {
  if not lie_same_way(wall, new) { return :apart }

  (first, last) = wall.span_beside(new)
  (stretch, shorter) = (last - first, min(wall.length, new.length))
  if stretch <= min(tolerance, shorter / 2) { return :apart }

  gap = max(new.across(wall.at(first, 0)).abs(), new.across(wall.at(last, 0)).abs())
  if gap <= tolerance { return :in_place }
  if gap > max_wall_move or stretch < shorter / 4 { return :apart }
  if stretch >= max(wall.length, new.length) / 2 { :similar } else { :nearby }
}

// A door may slide along its wall, and move with it.
pub fn link_doors(door: Ruler, new: Ruler) -> Link {
  if not lie_same_way(door, new) { return :apart }

  (distance, gap) = ((new.middle() - door.middle()).length(), sideways_move(door, new))
  if distance > max_door_move or gap > max_wall_move { return :apart }

  // Under half a width, so that a door can't be in the place of two that stand side by side.
  slack = min(door_tolerance, min(door.length, new.length) / 3)
  if distance <= slack and gap <= tolerance { :in_place } else { :similar }
}

fn sideways_move(door: Ruler, new: Ruler) -> F64 { door.across(new.middle()).abs() }

data Region { corners: List<Vector>, area: F64 }

fn regions(rooms: Map<Name, Room>, motion: Motion) -> List<Shape<Region>> {
  rooms.map((id, room) => {
    corners = room.corners().map(corner => motion.apply(corner))
    Shape { id, bounds: Bounds.around(corners), form: Region { corners, area: room.area() } }
  })
}

fn link_rooms(room: Region, new: Region) -> Link {
  shared = geometry.shared_area(room.corners, new.corners)
  (smaller, larger) = (min(room.area, new.area), max(room.area, new.area))
  if shared >= 0.8 * larger { return :in_place }
  if shared >= larger / 2 { return :similar }
  if shared >= smaller / 4 { :nearby } else { :apart }
}
