// Finds the room that a pin is listed under.
import ./geometry { Bounds, Point, Segment }
import ./plan { Name, Outline, Plan, Spot }

data Entry { id: Name, bounds: Bounds, outline: Outline }

// The rooms are smallest first, so a booth is found before the open floor around it.
pub type RoomFinder { rooms: List<Entry> }

pub fn RoomFinder.new(drawing: Plan) -> RoomFinder {
  ranked = drawing.rooms.map((id, room) => {
    (room.area(), Entry { id, bounds: Bounds.around(room.corners()), outline: room.outline })
  })

  RoomFinder { rooms: ranked.sorted_by(it => it.0).map(it => it.1) }
}

// A pin on a wall or a door is in the room on its side. `drawing` is the plan that this was made
// from.
pub fn RoomFinder.room_of(self, spot: Spot, drawing: Plan) -> Name? {
  match spot.kind {
    :wall => @room_beside(drawing.walls[spot.feature], spot.at)
    :door => @room_beside(drawing.doors[spot.feature], spot.at)
    :room => spot.feature
  }
}

// Outlines often follow a wall's face, which leaves a pin near its centre line outside its room. So
// this also looks further out, at these distances from the line.
const probes: [F64] = [150, 300, F64(plan.max_pin_offset)]

fn RoomFinder.room_beside(self, segment: Segment, at: Point) -> Name? {
  ruler = segment.ruler()
  (along, across) = (ruler.along(at.vector()), ruler.across(at.vector()))
  side: F64 = if segment.side(at) == :left { 1 } else { -1 }
  behind = geometry.nearest_point(ruler.at(along, -side * probes[0]))
  further = probes
    .filter(distance => distance > across.abs())
    .filter_map(distance => geometry.nearest_point(ruler.at(along, side * distance)))

  var found: read Entry? = none
  for point in [at] + further {
    if found is some(outer) and not outer.contains(point) { break }
    room = @rooms.first_where(it => it.contains(point)) else continue
    found = room

    // If this room is on both sides of the wall, that may be the wall of a booth inside it.
    if not (behind is some(back) and room.contains(back)) { break }
  }

  found?.id
}

fn Entry.contains(self, at: Point) -> Bool {
  @bounds.is_near(Bounds { low: at.vector(), high: at.vector() }, 0)
    and geometry.contains(@outline, at)
}
