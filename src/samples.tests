// Plans for the tests.
import ./geometry { Point, Segment }
import ./plan { Kind, Name, Plan, Room, Spot }

pub fn point(x: Int, y: Int) -> Point { Point { x, y } }

pub fn segment(x1: Int, y1: Int, x2: Int, y2: Int) -> Segment {
  Segment { from: point(x1, y1), to: point(x2, y2) }
}

// Runs east-west.
pub fn level(from: Int, to: Int, y: Int = 0) -> Segment { segment(from, y, to, y) }

// Runs north-south. Most of the samples are 6 m deep.
pub fn upright(x: Int, from: Int = 0, to: Int = 6_000) -> Segment { segment(x, from, x, to) }

pub fn rectangle(x1: Int, y1: Int, x2: Int, y2: Int) -> Room {
  Room { outline: [point(x1, y1), point(x2, y1), point(x2, y2), point(x1, y2)] }
}

pub fn spot(kind: Kind, feature: Str, x: Int, y: Int) -> Spot {
  Spot { kind, feature, at: point(x, y) }
}

// Two rooms on a grid of 6 m, with a door in the south wall of the office.
//
//     2 +--------+----------------+
//       | office | hall           |
//     1 +--[  ]--+----------------+
//       A        partition  B     C
pub fn two_rooms(partition_x: Int = 4_000) -> Plan {
  Plan {
    grid: Map.of_pairs([
      ("A", upright(0, -1_000, 7_000)),
      ("B", upright(6_000, -1_000, 7_000)),
      ("C", upright(12_000, -1_000, 7_000)),
      ("1", segment(-1_000, 0, 13_000, 0)),
      ("2", segment(-1_000, 6_000, 13_000, 6_000)),
    ]),
    walls: Map.of_pairs([
      ("south", segment(0, 0, 12_000, 0)),
      ("east", upright(12_000)),
      ("north", segment(12_000, 6_000, 0, 6_000)),
      ("west", upright(0, 6_000, 0)),
      ("partition", upright(partition_x)),
    ]),
    doors: Map.of_pairs([("entry", segment(1_000, 0, 1_900, 0))]),
    rooms: Map.of_pairs([
      ("office", rectangle(0, 0, partition_x, 6_000)),
      ("hall", rectangle(partition_x, 0, 12_000, 6_000)),
    ]),
  }
}

// One bay each way, and wall w.
pub fn plain_plan(w: Int = 4_000) -> Plan {
  Plan {
    grid: Map.of_pairs([
      ("A", upright(0)),
      ("B", upright(9_000)),
      ("1", segment(0, 0, 9_000, 0)),
      ("2", segment(0, 6_000, 9_000, 6_000)),
    ]),
    walls: Map.of_pairs([("w", upright(w))]),
  }
}

// Room R is between walls w and v.
pub fn one_room(w: Int = 4_000) -> Plan {
  var floor = plain_plan(w)
  floor.walls["v"] = upright(8_000)
  floor.rooms["R"] = rectangle(w, 0, 8_000, 6_000)
  floor
}

// Wall w and R's west side have moved 300 mm east, and wall v has gone.
pub fn without_v() -> Plan {
  var floor = one_room(4_300)
  floor.walls.retain((id, _) => id != "v")
  floor
}

pub fn name(x: Int) -> Name { "{x}" }

fn numbered(segments: [Segment]) -> Map<Name, Segment> {
  Map.of_pairs(List.filled_by(segments.size, i => (name(i), segments[i])))
}

// A floor with nothing but these walls, or these doors, which are named by their order.
pub fn with_segments(kind: Kind, segments: [Segment]) -> Plan {
  (grid, named) = (two_rooms().grid, numbered(segments))
  if kind is :door { Plan { grid, doors: named } } else { Plan { grid, walls: named } }
}

// Has a north-south wall at each x, named by it.
pub fn walls_at(xs: [Int]) -> Plan {
  Plan { grid: two_rooms().grid, walls: Map.of_pairs(xs.map(x => (name(x), upright(x)))) }
}

// A grid whose north-south lines are at these x, and whose east-west lines are at these y.
pub fn grid_at(xs: [(Name, Int)], ys: [(Name, Int)]) -> Map<Name, Segment> {
  Map.of_pairs(
    xs.map(((label, x)) => (label, upright(x, 0, 14_000)))
      + ys.map(((label, y)) => (label, level(0, 27_000, y)))
  )
}

pub const tower_xs: [(Name, Int)] = [("A", 0), ("B", 9_000), ("C", 18_000), ("D", 27_000)]
pub const tower_ys: [(Name, Int)] = [("1", 0), ("2", 7_000), ("3", 14_000)]

// No other sample's grid can be laid over this one.
pub fn skewed_grid() -> Map<Name, Segment> {
  Map.of_pairs([
    ("A", segment(0, 0, 5_000, 5_000)),
    ("B", segment(5_000, 0, 10_000, 5_000)),
    ("1", level(0, 5_000)),
    ("2", level(0, 5_000, 5_000)),
  ])
}

// A floor of three bays by two, whose walls and doors are named by their order.
pub fn tower(walls: [Segment], doors: [Segment] = []) -> Plan {
  Plan { grid: grid_at(tower_xs, tower_ys), walls: numbered(walls), doors: numbered(doors) }
}

// This grid fits over itself in only one way, even if the walls come to look like their mirror
// image.
pub fn on_uneven_grid(walls: [Segment], doors: [Segment] = []) -> Plan {
  var floor = Plan { ..tower(walls, doors), grid: two_rooms().grid }
  floor.grid["A.2"] = upright(1_000)
  floor.grid["1.2"] = level(0, 12_000, 1_000)
  floor
}

// Divides a floor of 11 m at whole metres.
pub fn divided_at(cuts: [Digit]) -> List<(Int, Int)> {
  sides = Set.of(cuts.map(cut => 1_000 + 1_000 * cut) + [0, 11_000]).keys().sorted()
  List.filled_by(sides.size - 1, i => (sides[i], sides[i + 1]))
}

// A floor with nothing but rooms of equal depth, each given by its west and east sides.
pub fn with_rooms(sides: [(Int, Int)]) -> Plan {
  rooms = List.filled_by(sides.size, i => (name(i), rectangle(sides[i].0, 0, sides[i].1, 6_000)))
  Plan { grid: two_rooms().grid, rooms: Map.of_pairs(rooms) }
}

// A way to put the same floor on another sheet: turned about the origin, and then shifted.
pub data Sheet { degrees: Int = 0, x: Int = 0, y: Int = 0 }

pub fn Sheet.place(self, at: Point) -> Point {
  angle = F64(@degrees).to_radians()
  x = F64(at.x) * angle.cos() - F64(at.y) * angle.sin()
  y = F64(at.x) * angle.sin() + F64(at.y) * angle.cos()
  point(@x + rounded(x), @y + rounded(y))
}

fn rounded(number: F64) -> Int { number.round().to_int() else panic("a sample is small") }

pub fn Sheet.draw(self, take floor: Plan) -> Plan {
  var drawn = floor
  drawn.grid = @draw_segments(drawn.grid)
  drawn.walls = @draw_segments(drawn.walls)
  drawn.doors = @draw_segments(drawn.doors)
  for _, edit room in drawn.rooms { room.outline = room.outline.map(corner => @place(corner)) }
  drawn
}

fn Sheet.draw_segments(self, segments: Map<Name, Segment>) -> Map<Name, Segment> {
  Map.of_pairs(segments.map((id, it) => (id, Segment { from: @place(it.from), to: @place(it.to) })))
}

pub fn together(parts: [Plan]) -> Plan {
  var floor = Plan { grid: Map() }
  for it in parts {
    for label, line in it.grid { floor.grid[label] = line }
    for id, wall in it.walls { floor.walls[id] = wall }
    for id, door in it.doors { floor.doors[id] = door }
    for id, room in it.rooms { floor.rooms[id] = room }
  }

  floor
}

// Gives everything but the grid a new identifier, lists it in the opposite order, and draws it in
// the opposite direction. None of that changes the building.
pub fn redrawn(floor: Plan) -> Plan {
  rooms =
    floor.rooms.map((id, room) => (renamed(id), Room { ..room, outline: room.outline.reversed() }))
  Plan {
    grid: floor.grid,
    walls: redrawn_segments(floor.walls),
    doors: redrawn_segments(floor.doors),
    rooms: Map.of_pairs(rooms.reversed()),
  }
}

fn renamed(id: Str) -> Name { "{id}'" }

fn redrawn_segments(segments: Map<Name, Segment>) -> Map<Name, Segment> {
  pairs = segments.map((id, it) => (renamed(id), Segment { from: it.to, to: it.from }))
  Map.of_pairs(pairs.reversed())
}

pub fn is_near(a: Point, b: Point, within: Int) -> Bool {
  (a.x - b.x).abs() <= within and (a.y - b.y).abs() <= within
}

// Generated plans are made from coarse numbers, so that one feature often lands just where another
// was.
pub type Digit = Int where 0 <= it <= 9
pub type Slot = Int where 0 <= it < 12

// A step back, none, or a step forward.
pub type Slip = Int where -1 <= it <= 1

// These are short enough for a wall to be followed across them.
pub type Move = Int where -450 <= it <= 450
pub type Spacing = Int where 60 <= it <= 490
