// Shapes that are drawn over each other could each have many successors, which would all have to be
// saved, and tried for each pin.
import ./changes { Changes, doubt }
import ./plan { Plan }

// Only a wall has pieces, and cutting and joining walls makes fewer matches than there are walls on
// the two plans.
pub fn doubt_piled(edit changes: Changes, before: Plan, after: Plan) {
  wall_count = before.walls.size + after.walls.size
  matches = changes.walls.map((_, it) => if it is :became(ids) { ids.size } else { 0 }).sum()
  if matches > 2 * wall_count { doubt(edit changes.walls, (_, ids) => ids.size > 2) }
  doubt(edit changes.doors, (_, ids) => ids.size > 2)
  doubt(edit changes.rooms, (_, ids) => ids.size > 2)
}
