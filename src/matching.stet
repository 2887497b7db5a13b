// Works out what became of each wall, door and room between two revisions. It goes by shape and
// position alone, since an identifier may have been changed, or reused for something else.
import graph { UnionFind }
import ./alignment { Motion, tolerance }
import ./geometry { Bounds, Ruler, Segment, Vector }
import ./plan { Kind, Name, Plan, Room }

// A wall that was only divided up differently has become several new ones.
pub type Outcome = became(List<Name>) | vanished | ambiguous

// Each map has every feature of the old plan.
pub data Changes {
  motion: Motion,
  walls: Map<Name, Outcome>,
  doors: Map<Name, Outcome>,
  rooms: Map<Name, Outcome>,
}

pub fn Changes.outcome(self, kind: Kind, feature: Name) -> Outcome? {
  match kind {
    :wall => @walls.get(feature)
    :door => @doors.get(feature)
    :room => @rooms.get(feature)
  }
}

// Returns none if the grids can't be aligned.
pub fn compare(before: Plan, after: Plan) -> Changes? {
  motion = try alignment.align(before, after)
  still = alignment.no_motion
  Changes {
    motion,
    walls: pair_up(rulers(before.walls, motion), rulers(after.walls, still), link_walls),
    doors: pair_up(rulers(before.doors, motion), rulers(after.doors, still), link_doors),
    rooms: pair_up(regions(before.rooms, motion), regions(after.rooms, still), link_rooms),
  }
}

// How an old shape lies to a new one. A `nearby` shape is too different to be taken for the same
// feature, but close enough to cast doubt on a match.
type Link = apart | nearby | similar | in_place

// Shapes that are linked, directly or through others. `departed` counts the old ones that have
// nothing in their place, and `arrived` the new ones that are in no old one's place.
data Group { size: Int = 0, departed: Int = 0, arrived: Int = 0 }

// The new shapes that one old shape is linked to.
data Partners { in_place: List<Name> = [], similar: Name? = none }

// More shapes than this in one's place are treated as a muddle, and not as its pieces.
const max_pieces = 100

// If a group has both lost and gained a shape, something in it may have moved, and even a shape
// that seems to be in place may be its neighbor. That's only clear when there's no neighbor.
fn decide(partners: Partners, group: Group) -> Outcome {
  claim if group.departed > 0 and group.arrived > 0 and group.size > 2 { result is :ambiguous }

  if group.departed > 0 and group.arrived > 0 {
    if group.size == 2 and partners.similar is some(moved) { :became([moved]) } else { :ambiguous }
  } else if partners.in_place.is_empty() {
    :vanished
  } else if partners.in_place.size > max_pieces {
    :ambiguous
  } else {
    :became(partners.in_place)
  }
}

data Shape<T> { id: Name, bounds: Bounds, form: T }

// In the UnionFind, the old shapes are numbered first, and then the new.
fn pair_up<T>(olds: [Shape<T>], news: [Shape<T>], link: fn(T, T) -> Link) -> Map<Name, Outcome> {
  var linked = UnionFind(), is_replacement = List.filled(news.size, false)
  var partners = List.filled(olds.size, Partners {})
  for i, shape in olds {
    for j, new in news {
      if not shape.bounds.is_near(new.bounds, max_door_move) { continue }
      match link(shape.form, new.form) {
        :apart => continue
        :nearby => {}
        :similar => partners[i].similar = new.id
        :in_place => {
          is_replacement[j] = true
          if partners[i].in_place.size <= max_pieces { partners[i].in_place.push(new.id) }
        }
      }

      _ = linked.union(i, olds.size + j)
    }
  }

  var groups = List.filled(olds.size + news.size, Group {})
  for node in 0..groups.size {
    edit group = groups[linked.find(node)]
    group.size += 1
    if node < olds.size and partners[node].in_place.is_empty() { group.departed += 1 }
    if node >= olds.size and not is_replacement[node - olds.size] { group.arrived += 1 }
  }

  var outcomes = Map<Name, Outcome>()
  for i, shape in olds {
    outcomes[shape.id] = decide(partners[i], groups[linked.find(i)])
  }

  outcomes
}

// Beyond these distances, in millimetres, a shape is taken for a new feature.
pub const max_wall_move: F64 = 500
const max_door_move: F64 = 1_000

// No two doors are this close, so one that has moved less is still in its place.
const door_tolerance: F64 = 200

// The sine of 10 degrees.
const max_tilt: F64 = 0.174

fn rulers(segments: Map<Name, Segment>, motion: Motion) -> List<Shape<Ruler>> {
  segments.map((id, segment) => {
    ruler = motion.ruler(segment)
    Shape { id, bounds: Bounds.around([ruler.start, ruler.end()]), form: ruler }
  })
}

// Two walls are compared along the stretch where they run side by side.
fn link_walls(wall: Ruler, new: Ruler) -> Link {
  if wall.direction.cross(new.direction).abs() > max_tilt { return :apart }

  (a, b) = (wall.along(new.start), wall.along(new.end()))
  (first, last) = (max(min(a, b), 0), min(max(a, b), wall.length))
  (stretch, shorter) = (last - first, min(wall.length, new.length))
  if stretch <= min(tolerance, shorter / 2) { return :apart }

  gap = max(new.across(wall.at(first, 0)).abs(), new.across(wall.at(last, 0)).abs())
  if gap <= tolerance { return :in_place }
  if gap > max_wall_move or stretch < shorter / 4 { return :apart }
  if stretch >= max(wall.length, new.length) / 2 { :similar } else { :nearby }
}

// A door may slide along its wall, and move with it.
fn link_doors(door: Ruler, new: Ruler) -> Link {
  if door.direction.cross(new.direction).abs() > max_tilt { return :apart }

  (distance, gap) = ((new.middle() - door.middle()).length(), door.across(new.middle()).abs())
  if distance > max_door_move or gap > max_wall_move { return :apart }
  if distance <= door_tolerance and gap <= tolerance { :in_place } else { :similar }
}

data Region { corners: List<Vector>, area: F64 }

fn regions(rooms: Map<Name, Room>, motion: Motion) -> List<Shape<Region>> {
  rooms.map((id, room) => {
    corners = room.corners().map(corner => motion.apply(corner))
    Shape { id, bounds: Bounds.around(corners), form: Region { corners, area: room.area() } }
  })
}

fn link_rooms(room: Region, new: Region) -> Link {
  shared = geometry.shared_area(room.corners, new.corners)
  (smaller, larger) = (min(room.area, new.area), max(room.area, new.area))
  if shared >= 0.8 * larger { return :in_place }
  if shared >= larger / 2 { return :similar }
  if shared >= smaller / 4 { :nearby } else { :apart }
}
