// Measures how an old wall, door or room lies to a new one, once their plans are aligned.
import ./geometry { Bounds, Ruler, Segment, Vector }
import ./measures { lie_same_way, max_wall_move, tolerance }
import ./motion { Motion }
import ./pairing { Link }
import ./plan { Name, Room }

// A door that's any further from an old one, in millimetres, is taken for a new feature.
const max_door_move: F64 = 1_000

// A door that has slid no further than this is still in its place, unless it's narrow.
const door_tolerance: F64 = 200

// `form` is in the coordinates that a motion has taken it to.
pub data Shape<T> { id: Name, bounds: Bounds, form: T }

pub fn rulers(segments: Map<Name, Segment>, motion: Motion) -> List<Shape<Ruler>> {
  segments.map((id, segment) => shape_of(id, segment, motion))
}

pub fn shape_of(id: Name, segment: Segment, motion: Motion) -> Shape<Ruler> {
  ruler = motion.ruler(segment)
  Shape { id, bounds: Bounds.around([ruler.start, ruler.end()]), form: ruler }
}

// Shapes that are far apart aren't measured.
pub fn link_between<T>(shape: Shape<T>, new: Shape<T>, link: fn(T, T) -> Link) -> Link {
  if shape.bounds.is_near(new.bounds, max_door_move) { link(shape.form, new.form) } else { :apart }
}

// Two walls are compared along the stretch where they run side by side.
pub fn link_walls(wall: Ruler, new: Ruler) -> Link {
  if not lie_same_way(wall, new) { return :apart }

  (first, last) = wall.span_beside(new)
  (stretch, shorter) = (last - first, min(wall.length, new.length))
  if stretch <= min(tolerance, shorter / 2) { return :apart }

  gap = max(new.across(wall.at(first, 0)).abs(), new.across(wall.at(last, 0)).abs())
  if gap <= tolerance { return :in_place }
  if gap > max_wall_move or stretch < shorter / 4 { return :apart }
  if stretch >= max(wall.length, new.length) / 2 { :similar } else { :nearby }
}

// A door may slide along its wall, and move with it.
pub fn link_doors(door: Ruler, new: Ruler) -> Link {
  if not lie_same_way(door, new) { return :apart }

  (distance, gap) = ((new.middle() - door.middle()).length(), sideways_move(door, new))
  if distance > max_door_move or gap > max_wall_move { return :apart }

  // Under half a width, so that a door can't be in the place of two that stand side by side.
  slack = min(door_tolerance, min(door.length, new.length) / 3)
  if distance <= slack and gap <= tolerance { :in_place } else { :similar }
}

pub fn sideways_move(door: Ruler, new: Ruler) -> F64 { door.across(new.middle()).abs() }

pub data Region { corners: List<Vector>, area: F64 }

pub fn regions(rooms: Map<Name, Room>, motion: Motion) -> List<Shape<Region>> {
  rooms.map((id, room) => {
    corners = room.corners().map(corner => motion.apply(corner))
    Shape { id, bounds: Bounds.around(corners), form: Region { corners, area: room.area() } }
  })
}

pub fn link_rooms(room: Region, new: Region) -> Link {
  shared = geometry.shared_area(room.corners, new.corners)
  (smaller, larger) = (min(room.area, new.area), max(room.area, new.area))
  if shared >= 0.8 * larger { return :in_place }
  if shared >= larger / 2 { return :similar }
  if shared >= smaller / 4 { :nearby } else { :apart }
}
