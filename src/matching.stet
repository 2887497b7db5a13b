// Works out what became of each wall, door and room between two revisions. It goes by shape and
// position alone, since an identifier may have been changed, or reused for something else.
import ./alignment
import ./bays
import ./changes { Changes, Outcome, doubt }
import ./geometry { Ruler }
import ./joints
import ./measures { are_in_line, max_wall_move, tolerance }
import ./motion { Motion, no_motion }
import ./pairing { Link }
import ./piles
import ./plan { Name, Plan }
import ./shapes {
  Shape, link_between, link_doors, link_rooms, link_walls, regions, rulers, shape_of, sideways_move,
}
import ./wall_rows

// Returns none if the grids can't be aligned.
pub fn compare(before: Plan, after: Plan) -> Changes? {
  motion = try alignment.align(before, after)
  still = no_motion
  (walls, new_walls) = (rulers(before.walls, motion), rulers(after.walls, still))
  var changes = Changes {
    motion,
    walls: pair_up(walls, new_walls, link_walls),
    doors: pair_up(rulers(before.doors, motion), rulers(after.doors, still), link_doors),
    rooms: pair_up(regions(before.rooms, motion), regions(after.rooms, still), link_rooms),
  }

  // This comes first, since it bounds the work of the rest.
  piles.doubt_piled(edit changes, before, after)

  displaced = wall_rows.displaced(before, after, motion, changes.walls)
  doubt(edit changes.walls, (id, _) => displaced.has(id))

  strayed = out_of_their_walls(moved_sideways(before, after, changes), walls, new_walls)
  doubt(edit changes.doors, (id, _) => strayed.has(id))

  // The walls on a line that has moved no further than this can still be followed.
  for bay in bays.altered(before, after, motion, max_wall_move) {
    doubt(edit changes.walls, (id, _) => bay.meets(before.walls[id].ends()))
    doubt(edit changes.doors, (id, _) => bay.meets(before.doors[id].ends()))
    doubt(edit changes.rooms, (id, _) => bay.meets(before.rooms[id].outline))
  }

  joints.keep_to_own_pieces(edit changes, before, after)

  // This comes last, so that a door waits with its wall, whatever has cast doubt on that.
  hosts = walls.map(wall => Host { wall, successors: successors_of(wall.id, changes.walls, after) })
  doubt(edit changes.doors, (id, ids) => {
    door = shape_of(id, before.doors[id], motion)
    not ids.all(
      new => keeps_its_wall(door, shape_of(new, after.doors[new], still), hosts, new_walls)
    )
  })

  changes.joined = joints.joined(before.walls, changes.walls)
  changes
}

// Returns the old doors whose matches aren't on their own lines.
fn moved_sideways(before: Plan, after: Plan, changes: Changes) -> List<Shape<Ruler>> {
  rulers(before.doors, changes.motion).filter(door => {
    changes.doors[door.id] is :became(ids)
      and ids.any(id => sideways_move(door.form, after.doors[id].ruler()) > tolerance)
  })
}

// Returns those of the doors that stood in a wall that's still in its place. Whether that wall
// could be matched doesn't matter.
fn out_of_their_walls(
  doors: [Shape<Ruler>],
  walls: [Shape<Ruler>],
  new_walls: [Shape<Ruler>],
) -> Set<Name> {
  stayed = walls.filter(wall => {
    doors.any(door => stands_in(door, wall))
      and new_walls.any(new => link_between(wall, new, link_walls) is :in_place)
  })

  Set.of(doors.filter(door => stayed.any(wall => stands_in(door, wall))).map(door => door.id))
}

// An old wall, and the new ones that it's matched to.
data Host { wall: Shape<Ruler>, successors: List<Ruler> }

fn successors_of(id: Name, outcomes: Map<Name, Outcome>, after: Plan) -> List<Ruler> {
  if outcomes[id] is :became(ids) { ids.map(new => after.walls[new].ruler()) } else { [] }
}

// Whether the new door is in line with what became of one of the old door's walls. It needn't be if
// there were none, or if the wall has just been left off.
fn keeps_its_wall(
  door: Shape<Ruler>,
  new: Shape<Ruler>,
  hosts: [Host],
  new_walls: [Shape<Ruler>],
) -> Bool {
  var had_wall = false
  for host in hosts {
    if not stands_in(door, host.wall) { continue }
    if host.successors.any(wall => are_in_line(new.form, wall)) { return true }
    had_wall = true
  }

  not had_wall
    or (are_in_line(door.form, new.form) and not new_walls.any(wall => stands_in(new, wall)))
}

// A wall may be drawn through its door, or only up to it.
fn stands_in(door: Shape<Ruler>, wall: Shape<Ruler>) -> Bool {
  if not door.bounds.is_near(wall.bounds, 2 * tolerance) { return false }

  (first, last) = wall.form.span_beside(door.form)
  last - first >= -tolerance and are_in_line(door.form, wall.form)
}

fn pair_up<T>(olds: [Shape<T>], news: [Shape<T>], link: fn(T, T) -> Link) -> Map<Name, Outcome> {
  found = pairing.outcomes(
    olds.size,
    news.map(new => new.id),
    (i, j) => link_between(olds[i], news[j], link),
  )
  Map.of_pairs(List.filled_by(olds.size, i => (olds[i].id, found[i])))
}
