// Where a pin goes once its feature has been matched. joints.tests has walls that are in pieces.
import ./outcomes { carried, carried_to }
import ./samples {
  Move, Sheet, is_near, point, rectangle, redrawn, segment, spot, tower, two_rooms, upright,
}

test "nothing is carried between grids that don't align" {
  expect carry(spot(:room, "office", 900, 50), two_rooms(), two_rooms(), none)
    == :stuck(:grids_unaligned)
}

test "a revision that changes nothing moves nothing" (kind: Kind, x: u16, y: u16) {
  floor = two_rooms()
  for feature in floor.walls.keys() + floor.doors.keys() + floor.rooms.keys() {
    pin = spot(kind, feature, Int(x) % 13_000 - 500, Int(y) % 7_000 - 500)
    if floor.problem_with(pin) is none { expect carried_to(floor, pin) == :moved(pin) }
  }
}

// Pins on walls and doors.

test "a pin keeps its face when its wall moves past it and is drawn the other way" {
  after = redrawn(two_rooms(4_400))
  expect carried_to(after, spot(:wall, "partition", 4_060, 900))
    == :moved(spot(:wall, "partition'", 4_460, 900))
  expect carried_to(after, spot(:wall, "partition", 3_940, 900))
    == :moved(spot(:wall, "partition'", 4_340, 900))
}

test "a pin slides with a whole wall, and stays level on one that's extended" {
  var after = two_rooms()
  pin = spot(:wall, "partition", 4_060, 900)
  after.walls["partition"] = upright(4_000, 300, 6_300)
  expect carried_to(after, pin) == :moved(spot(:wall, "partition", 4_060, 1_200))
  after.walls["partition"] = upright(4_100, -2_000, 6_000)
  expect carried_to(after, pin) == :moved(spot(:wall, "partition", 4_160, 900))
}

test "a pin follows a door that's moved and widened" {
  var after = two_rooms()
  after.doors["entry"] = segment(2_700, 0, 1_500, 0)
  expect carried_to(after, spot(:door, "entry", 1_300, -40))
    == :moved(spot(:door, "entry", 1_900, -40))
  expect carried_to(after, spot(:door, "entry", 1_950, 40))
    == :moved(spot(:door, "entry", 2_750, 40))
}

type Offset = Int where 1 <= it <= 500
data Revised { partition_move: Move, degrees: u16, x: i16, y: i16, is_redrawn: Bool }

// This knows where the partition really went, and also shows that the exact test refuses no pin
// that should have been carried.
test "through any revisions, a pin stays with its face of the partition" (
  revisions: List<Revised>,
  offset: Offset,
  is_east: Bool,
) {
  across = if is_east { offset } else { -offset }
  var floor = two_rooms()
  var pin = spot(:wall, "partition", 4_000 + across, 2_000)
  var partition_x = 4_000
  for step, it in revisions.first_items(6) {
    partition_x += it.partition_move
    sheet = Sheet { degrees: it.degrees, x: it.x, y: it.y }
    next = sheet.draw(
      if it.is_redrawn { redrawn(two_rooms(partition_x)) } else { two_rooms(partition_x) }
    )
    :moved(new) = carried(pin, floor, next) else panic("the pin is stuck")
    expect new.feature == if it.is_redrawn { "partition'" } else { "partition" }
    expect is_near(new.at, sheet.place(point(partition_x + across, 2_000)), 2 * step + 2)

    // The north end is `to`, unless it's redrawn, and east is to the right when facing north.
    expect next.walls[new.feature].side(new.at)
      == if is_east != it.is_redrawn { :right } else { :left }
    pin = new
    floor = next
  }
}

// Pins at the edge of their reach.

test "rounding on a turned sheet doesn't take a pin more than 500 mm from its wall" {
  after = Sheet { degrees: each(0..90) }.draw(two_rooms())
  for (x, y) in [(4_500, 900), (3_500, -500), (4_001, 6_500)] {
    expect carried_to(after, spot(:wall, "partition", x, y)) is :moved(new)
      and after.problem_with(new) is none
  }
}

test "a pin that's past the end of a wall is drawn in as that end creeps back" {
  var floor = two_rooms(), pin = spot(:wall, "partition", 4_060, 6_500)
  for step in 1..=5 {
    var next = two_rooms()
    next.walls["partition"] = upright(4_000, 100 * step, 6_000 - 20 * step)
    :moved(new) = carried(pin, floor, next) else panic("the pin is stuck")
    expect new.at == point(4_060, 6_499 - 20 * step)
    pin = new
    floor = next
  }
}

test "a pin that an earlier version let drift is drawn in by its next carry" {
  expect carried_to(two_rooms(), spot(:wall, "partition", 3_498, 6_600))
    == :moved(spot(:wall, "partition", 3_501, 6_499))
}

test "a pin isn't carried out of the range of coordinates" {
  after = Sheet { x: 1_000_000_000 - 12_000 }.draw(Plan { ..two_rooms(), grid: inner_grid() })
  expect carried_to(after, spot(:wall, "east", 12_060, 900)) == :stuck(:vanished)
}

fn inner_grid() -> Map<Name, Segment> {
  var grid = two_rooms().grid
  grid["1"] = segment(0, 0, 12_000, 0)
  grid["2"] = segment(0, 6_000, 12_000, 6_000)
  grid
}

// Pins in rooms.

test "a pin moves with a whole room, stays put in a reshaped one, and isn't left outside" {
  var after = two_rooms()
  after.rooms["office"] = rectangle(-500, 200, 3_500, 6_200)
  expect carried_to(after, spot(:room, "office", 3_900, 50))
    == :moved(spot(:room, "office", 3_400, 250))

  smaller = two_rooms(3_500)
  expect carried_to(smaller, spot(:room, "office", 900, 50))
    == :moved(spot(:room, "office", 900, 50))
  expect carried_to(smaller, spot(:room, "office", 3_900, 50)) == :stuck(:vanished)
}

test "a wall or a room has kept its size if that's changed by up to 20 mm" {
  (growth, y) = each((20, 1_200), (21, 900), (-20, 1_200), (-21, 900))
  var after = two_rooms()
  after.walls["partition"] = upright(4_000, 300, 6_300 + growth)
  after.rooms["office"] = rectangle(0, 300, 4_000, 6_300 + growth)
  for (kind, feature) in [(Kind.wall, "partition"), (Kind.room, "office")] {
    expect carried_to(after, spot(kind, feature, 3_940, 900))
      == :moved(spot(kind, feature, 3_940, y))
  }
}

fn with_room(corners: [(Int, Int)]) -> Plan {
  room = Room { outline: corners.map(((x, y)) => point(1_000 * x, 1_000 * y)) }
  Plan { grid: two_rooms().grid, rooms: Map.of_pairs([("r", room)]) }
}

test "a pin stays put when its room's alcove goes to the other side" {
  before = with_room([(-1, 0), (4, 0), (4, 6), (0, 6), (0, 1), (-1, 1)])
  after = with_room([(0, 0), (5, 0), (5, 1), (4, 1), (4, 6), (0, 6)])
  pin = spot(:room, "r", 2_000, 3_000)
  expect carried(pin, before, after) == :moved(pin)
}

test "a pin stays put in a room that has moved and lost its south-west corner" {
  corners = [(1_300, 300), (6_300, 300), (6_300, 6_300), (300, 6_300), (300, 1_300)]
  var before = tower([]), after = tower([])
  before.rooms["r"] = rectangle(0, 0, 6_000, 6_000)
  after.rooms["r"] = Room { outline: corners.map(((x, y)) => point(x, y)) }
  pin = spot(:room, "r", 3_000, 3_000)
  expect carried(pin, before, after) == :moved(pin)
}

// Each corner of a square is left alone, or has a metre cut off it.
fn with_corners_cut(cuts: [Bool], x: Int, y: Int) -> Plan {
  square = [(0, 0), (9, 0), (9, 9), (0, 9)]
  var corners = List<(Int, Int)>()
  for i, (at_x, at_y) in square {
    towards: List<Int> = if cuts[i] { [(i + 3) % 4, (i + 1) % 4] } else { [i] }
    for (to_x, to_y) in towards.map(j => square[j]) {
      corners.push((x + at_x + (to_x - at_x).sign(), y + at_y + (to_y - at_y).sign()))
    }
  }

  with_room(corners)
}

test "whichever corner of a room is cut off or filled in, its pins stay put" {
  (corner, is_filled) = (each(0..4), each(false, true))
  others = each(false, true)
  cuts = List.filled_by(4, i => if i == corner { is_filled } else { others })
  new_cuts = List.filled_by(4, i => if i == corner { not is_filled } else { others })
  (x, y) = each((1, 0), (0, -1), (-1, 1))
  sheet = Sheet { degrees: each(0, 30, 90) }
  (before, pin) = (with_corners_cut(cuts, 0, 0), spot(:room, "r", 4_000, 5_000))
  expect carried(pin, before, sheet.draw(with_corners_cut(new_cuts, x, y))) is :moved(new)
    and is_near(new.at, sheet.place(pin.at), 2)
  expect carried(pin, before, sheet.draw(with_corners_cut(cuts, x, y))) is :moved(slid)
    and is_near(slid.at, sheet.place(point(4_000 + 1_000 * x, 5_000 + 1_000 * y)), 2)
}

test "on any sheet, a pin moves with a room that has slid, and not with one that's reshaped" {
  sheet = Sheet { degrees: 15 * each(0..12) }
  before = sheet.draw(with_room([(0, 0), (9, 0), (9, 9), (0, 9)]))
  pin = Spot { kind: :room, feature: "r", at: sheet.place(point(3_000, 4_000)) }
  (west, south, east, north) = (each(-1..=1), each(-1..=1), each(-1..=1), each(-1..=1))
  after = with_room([(west, south), (9 + east, south), (9 + east, 9 + north), (west, 9 + north)])
  (x, y) = if west == east and south == north { (west, south) } else { (0, 0) }
  expect carried(pin, before, sheet.draw(after)) is :moved(new)
    and is_near(new.at, sheet.place(point(3_000 + 1_000 * x, 4_000 + 1_000 * y)), 2)
}
