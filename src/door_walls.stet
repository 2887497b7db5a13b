// Keeps a door's pins with the door's wall. Doors are paired by their own shapes, so one may have
// been matched to a door in the next wall.
//
// A door's walls are the old ones that it stands in. It mustn't leave any of them behind, and it
// has to go with one of them.
import ./changes { Changes, doubt }
import ./geometry { Ruler }
import ./measures { are_in_line, tolerance }
import ./motion { no_motion }
import ./plan { Plan }
import ./shapes { Shape, link_between, link_walls, rulers, shape_of, sideways_move }

// Takes back the match of each door that hasn't kept its wall.
pub fn doubt_parted(edit changes: Changes, before: Plan, after: Plan) {
  var walls = Walls(before, after, changes)
  motion = changes.motion
  doubt(edit changes.doors, (id, successors) => {
    door = shape_of(id, before.doors[id], motion)
    successors.any(new_id => {
      new = shape_of(new_id, after.doors[new_id], no_motion)
      walls.is_any_left_behind(door, new) or walls.are_all_lost(door, new)
    })
  })
}

// Whether the door has moved sideways, out of a wall that's still in its place. Whether that wall
// could be matched doesn't matter.
fn Walls.is_any_left_behind(edit self, door: Shape<Ruler>, new: Shape<Ruler>) -> Bool {
  if sideways_move(door.form, new.form) <= tolerance { return false }

  for edit wall in @olds {
    if stands_in(door, wall.shape) and wall.is_in_place(@news) { return true }
  }

  false
}

// Whether the door had walls, and none is matched to one in line with the new door. They don't
// count as lost if they've just been left off the new plan, around a door that has kept its line.
fn Walls.are_all_lost(self, door: Shape<Ruler>, new: Shape<Ruler>) -> Bool {
  var had_wall = false
  for wall in @olds {
    if not stands_in(door, wall.shape) { continue }
    if wall.successors.any(successor => are_in_line(new.form, successor)) { return false }
    had_wall = true
  }

  had_wall and (not are_in_line(door.form, new.form) or @news.any(wall => stands_in(new, wall)))
}

// A wall may be drawn through its door, or only up to it.
fn stands_in(door: Shape<Ruler>, wall: Shape<Ruler>) -> Bool {
  if not door.bounds.is_near(wall.bounds, 2 * tolerance) { return false }

  (first, last) = wall.form.span_beside(door.form)
  last - first >= -tolerance and are_in_line(door.form, wall.form)
}

// The walls of both plans, in the new one's coordinates.
type Walls { olds: List<OldWall>, news: List<Shape<Ruler>> }

fn Walls.new(before: Plan, after: Plan, changes: Changes) -> Walls {
  olds = rulers(before.walls, changes.motion).map(shape => OldWall {
    shape,
    successors: match changes.walls[shape.id] {
      :became(ids) => ids.map(id => after.walls[id].ruler())
      :vanished | :ambiguous => []
    },
  })

  Walls { olds, news: rulers(after.walls, no_motion) }
}

// `successors` are the new walls that it's matched to.
type OldWall { shape: Shape<Ruler>, successors: List<Ruler>, found_in_place: Bool? = none }

// Whether any part of it is. The search is slow, so its answer is kept for the wall's other doors.
fn OldWall.is_in_place(edit self, news: [Shape<Ruler>]) -> Bool {
  answer = @found_in_place else news.any(new => link_between(@shape, new, link_walls) is :in_place)
  @found_in_place = answer
  answer
}
