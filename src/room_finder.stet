// Finds the room that a pin is listed under.
import ./geometry { Bounds, Point, Segment }
import ./plan { Name, Outline, Plan, Spot }

data Entry { id: Name, bounds: Bounds, outline: Outline }

// The rooms are smallest first, so a booth is found before the open floor around it.
pub type RoomFinder { rooms: List<Entry> }

pub fn RoomFinder.new(drawing: Plan) -> RoomFinder {
  ranked = drawing.rooms.map((id, room) => {
    (room.area(), Entry { id, bounds: Bounds.around(room.corners()), outline: room.outline })
  })

  RoomFinder { rooms: ranked.sorted_by(it => it.0).map(it => it.1) }
}

// A pin on a wall or a door is in the room on its side. `drawing` is the plan that this was made
// from.
pub fn RoomFinder.room_of(self, spot: Spot, drawing: Plan) -> Name? {
  match spot.kind {
    :wall => @room_beside(drawing.walls[spot.feature], spot.at)
    :door => @room_beside(drawing.doors[spot.feature], spot.at)
    :room => spot.feature
  }
}

// Outlines often follow a wall's face, which leaves a pin near its centre line in no room. So this
// also looks further out, at these distances from the line.
const probes: [F64] = [150, 300, F64(plan.max_pin_offset)]

fn RoomFinder.room_beside(self, segment: Segment, at: Point) -> Name? {
  if @room_at(at) is some(room) { return room }

  ruler = segment.ruler()
  (along, across) = (ruler.along(at.vector()), ruler.across(at.vector()))
  for distance in probes {
    if distance <= across.abs() { continue }
    offset = if segment.side(at) == :left { distance } else { -distance }
    probe = try geometry.nearest_point(ruler.at(along, offset))
    if @room_at(probe) is some(room) { return room }
  }

  none
}

fn RoomFinder.room_at(self, at: Point) -> Name? {
  here = Bounds { low: at.vector(), high: at.vector() }
  @rooms.first_where(
    room => room.bounds.is_near(here, 0) and geometry.contains(room.outline, at)
  )?.id
}
