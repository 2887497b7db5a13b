// One revision of a floor's drawing, and the spots on it that a pin can describe.
import error
import json { Json }
import ./geometry { Point, Segment }
import ./grid
import ./measures { tolerance }

// A grid line's label, or the identifier of a floor, a feature, a pin, a note, a mark or a trade.
pub type Name = Text
  where 1 <= it.size <= 64 and is_printable(it), "must be 1 to 64 printable bytes"

fn is_printable(text: Str) -> Bool { text.bytes.all(byte => byte >= ' ' and byte != 0x7f) }

pub type Outline = List<Point> where 3 <= it.size <= 500, "must have 3 to 500 corners"

pub data Room { name: Name? = none, outline: Outline }

// A wall is its centre line, and a door is a segment across its opening.
pub data Plan is Json {
  grid: Map<Name, Segment>,
  walls: Map<Name, Segment> = Map(),
  doors: Map<Name, Segment> = Map(),
  rooms: Map<Name, Room> = Map(),
}

const max_grid_lines = 100
const max_walls = 5_000
const max_doors = 2_000
const max_corners = 10_000

// Fails with a 400 that names the part at fault.
pub fn Plan.validate(self) {
  corners = @rooms.values().sum(room => room.outline.size)
  if @grid.size > max_grid_lines { fail invalid("grid", "can have {max_grid_lines} lines") }
  if @walls.size > max_walls { fail invalid("walls", "can have {max_walls} walls") }
  if @doors.size > max_doors { fail invalid("doors", "can have {max_doors} doors") }
  if corners > max_corners {
    fail invalid("rooms", "can have {max_corners} corners in all")
  }

  (first, second) =
    grid.main_pair(grid.families(@grid)) else fail invalid("grid", "needs lines that cross")

  // One line can't say which of its sides is which, so a mirror image would look the same.
  if first.width() <= tolerance or second.width() <= tolerance {
    fail invalid("grid", "needs two lines each way that are over 20 mm apart")
  }

  for id, room in @rooms {
    if geometry.crosses_itself(room.outline) or not geometry.winds_once(room.corners()) {
      fail invalid("rooms.{id}", "crosses itself")
    }

    if room.area() == 0 { fail invalid("rooms.{id}", "has no area") }
  }
}

fn invalid(field: Str, take reason: error.Sentence) -> error.Error {
  error.with_field(error.bad_request(reason, code: "bad_plan"), field)
}

pub fn Room.corners(self) -> List<geometry.Vector> { @outline.map(corner => corner.vector()) }
pub fn Room.area(self) -> F64 { geometry.area(@corners()) }

pub type Kind = wall | door | room

// A place on one plan, and the feature there that a pin describes.
pub data Spot is Json { kind: Kind, feature: Name, at: Point }

// How far a pin may be from its wall's or its door's segment, across it or past an end.
pub const max_pin_offset = 500

pub type SpotProblem = unknown_feature | off_feature | on_centre_line

pub fn Plan.problem_with(self, spot: Spot) -> SpotProblem? {
  claim (result is none) == @has_spot(spot)

  match spot.kind {
    :wall => problem_beside(@walls.get(spot.feature) else return :unknown_feature, spot.at)
    :door => problem_beside(@doors.get(spot.feature) else return :unknown_feature, spot.at)
    :room => {
      room = @rooms.get(spot.feature) else return :unknown_feature
      if geometry.contains(room.outline, spot.at) { none } else { :off_feature }
    }
  }
}

pub fn problem_beside(segment: Segment, at: Point) -> SpotProblem? {
  claim (result is none) == is_beside(segment, at)

  if not segment.reaches(at, max_pin_offset) { return :off_feature }

  // Such a pin wouldn't say which face it describes.
  if segment.side(at) is none { :on_centre_line } else { none }
}

// The plan has the spot's feature, and the point is at it.
pub spec fn Plan.has_spot(self, spot: Spot) -> Bool {
  match spot.kind {
    :wall => @walls.get(spot.feature) is some(wall) and is_beside(wall, spot.at)
    :door => @doors.get(spot.feature) is some(door) and is_beside(door, spot.at)
    :room => @rooms.get(spot.feature) is some(room) and geometry.contains(room.outline, spot.at)
  }
}

// The point is off the wall's centre line, but at most 500 mm from it or past either end.
pub spec fn is_beside(wall: Segment, at: Point) -> Bool {
  (x, y) = (wall.to.x - wall.from.x, wall.to.y - wall.from.y)
  across = x * (at.y - wall.from.y) - y * (at.x - wall.from.x)
  across != 0
    and is_at_most_500(across, x, y)
    and is_at_most_500(-across, x, y)
    and is_at_most_500(x * (wall.from.x - at.x) + y * (wall.from.y - at.y), x, y)
    and is_at_most_500(x * (at.x - wall.to.x) + y * (at.y - wall.to.y), x, y)
}

// `scaled` is a distance, which may be negative, times the length of the vector (x, y).
pub spec fn is_at_most_500(scaled: Int, x: Int, y: Int) -> Bool {
  scaled <= 0 or scaled * scaled <= 500 * 500 * (x * x + y * y)
}
