// Works out what became of each wall, door and room between two revisions. It goes by shape and
// position alone, since an identifier may have been changed, or reused for something else.
import ./alignment
import ./bays
import ./changes { Changes, Outcome }
import ./door_walls
import ./joints
import ./motion { Motion, no_motion }
import ./pairing { Link }
import ./piles
import ./plan { Name, Plan }
import ./shapes { Shape, link_between, link_doors, link_rooms, link_walls, regions, rulers }
import ./wall_rows

// Returns none if the grids can't be aligned.
pub fn compare(before: Plan, after: Plan) -> Changes? {
  motion = try alignment.align(before, after)
  var changes = pair_shapes(before, after, motion)

  // Each of these steps only takes matches back. Piles come first, which bounds the work of the
  // rest. Rows are next, since they take any unmatched wall for one that has gone. Doors come last,
  // so that a door waits with its wall, whatever has cast doubt on that.
  piles.doubt_piled(edit changes, before, after)
  wall_rows.doubt_displaced(edit changes, before, after)
  bays.doubt_altered(edit changes, before, after)
  joints.keep_to_own_pieces(edit changes, before, after)
  door_walls.doubt_parted(edit changes, before, after)

  changes.joined = joints.joined(before.walls, changes.walls)
  changes
}

fn pair_shapes(before: Plan, after: Plan, motion: Motion) -> Changes {
  Changes {
    motion,
    walls: pair_up(rulers(before.walls, motion), rulers(after.walls, no_motion), link_walls),
    doors: pair_up(rulers(before.doors, motion), rulers(after.doors, no_motion), link_doors),
    rooms: pair_up(regions(before.rooms, motion), regions(after.rooms, no_motion), link_rooms),
  }
}

fn pair_up<T>(olds: [Shape<T>], news: [Shape<T>], link: fn(T, T) -> Link) -> Map<Name, Outcome> {
  found = pairing.outcomes(
    olds.size,
    news.map(new => new.id),
    (i, j) => link_between(olds[i], news[j], link),
  )
  Map.of_pairs(List.filled_by(olds.size, i => (olds[i].id, found[i])))
}
