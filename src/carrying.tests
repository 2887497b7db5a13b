import ./samples { Sheet, is_near, point, rectangle, redrawn, segment, spot, two_rooms }

fn carried(from: Spot, before: Plan, after: Plan) -> Carried {
  carry(from, before, after, matching.compare(before, after))
}

fn carried_to(after: Plan, from: Spot) -> Carried { carried(from, two_rooms(), after) }

test "a pin keeps its face when its wall moves past it and is drawn the other way" {
  after = redrawn(two_rooms(4_400))
  expect carried_to(after, spot(:wall, "partition", 4_060, 900))
    == :moved(spot(:wall, "partition'", 4_460, 900))
  expect carried_to(after, spot(:wall, "partition", 3_940, 900))
    == :moved(spot(:wall, "partition'", 4_340, 900))
}

test "a pin slides with a whole wall, and stays level on one that's extended" {
  var after = two_rooms()
  pin = spot(:wall, "partition", 4_060, 900)
  after.walls["partition"] = segment(4_000, 300, 4_000, 6_300)
  expect carried_to(after, pin) == :moved(spot(:wall, "partition", 4_060, 1_200))
  after.walls["partition"] = segment(4_100, -2_000, 4_100, 6_000)
  expect carried_to(after, pin) == :moved(spot(:wall, "partition", 4_160, 900))
}

test "on a wall that's cut up, a pin finds its piece, unless it's in a gap or at a joint" {
  var after = two_rooms()
  after.walls["south"] = segment(0, 0, 5_000, 0)
  after.walls["middle"] = segment(8_000, 0, 6_000, 0)
  after.walls["end"] = segment(8_000, 0, 12_000, 0)
  expect carried_to(after, spot(:wall, "south", 7_000, 60))
    == :moved(spot(:wall, "middle", 7_000, 60))
  expect carried_to(after, spot(:wall, "south", 5_500, 60)) == :stuck(:vanished)
  expect carried_to(after, spot(:wall, "south", 8_000, 60)) == :stuck(:ambiguous)
  expect carried(spot(:wall, "end", 9_000, -60), after, two_rooms())
    == :moved(spot(:wall, "south", 9_000, -60))
}

test "a pin follows a door that's moved and widened" {
  var after = two_rooms()
  after.doors["entry"] = segment(2_700, 0, 1_500, 0)
  expect carried_to(after, spot(:door, "entry", 1_300, -40))
    == :moved(spot(:door, "entry", 1_900, -40))
  expect carried_to(after, spot(:door, "entry", 1_950, 40))
    == :moved(spot(:door, "entry", 2_750, 40))
}

test "a pin moves with a whole room, stays put in a reshaped one, and isn't left outside" {
  var after = two_rooms()
  after.rooms["office"] = rectangle(-500, 200, 3_500, 6_200)
  expect carried_to(after, spot(:room, "office", 3_900, 50))
    == :moved(spot(:room, "office", 3_400, 250))

  smaller = two_rooms(3_500)
  expect carried_to(smaller, spot(:room, "office", 900, 50))
    == :moved(spot(:room, "office", 900, 50))
  expect carried_to(smaller, spot(:room, "office", 3_900, 50)) == :stuck(:vanished)
}

test "nothing is carried between grids that don't align" {
  expect carry(spot(:room, "office", 900, 50), two_rooms(), two_rooms(), none)
    == :stuck(:grids_unaligned)
}

test "a pin isn't carried out of the range of coordinates" {
  after = Sheet { x: 1_000_000_000 - 12_000 }.draw(Plan { ..two_rooms(), grid: inner_grid() })
  expect carried_to(after, spot(:wall, "east", 12_060, 900)) == :stuck(:vanished)
}

fn inner_grid() -> Map<Name, Segment> {
  var grid = two_rooms().grid
  grid["1"] = segment(0, 0, 12_000, 0)
  grid["2"] = segment(0, 6_000, 12_000, 6_000)
  grid
}

type Offset = Int where 1 <= it <= 500
type Move = Int where -450 <= it <= 450
data Revised { partition_move: Move, degrees: u16, x: i16, y: i16, is_redrawn: Bool }

// This knows where the partition really went, and also shows that the exact test refuses no pin
// that should have been carried.
test "through any revisions, a pin stays with its face of the partition" (
  revisions: List<Revised>,
  offset: Offset,
  is_east: Bool,
) {
  across = if is_east { offset } else { -offset }
  var floor = two_rooms()
  var pin = spot(:wall, "partition", 4_000 + across, 2_000)
  var partition_x = 4_000
  for step, it in revisions.first_items(6) {
    partition_x += it.partition_move
    sheet = Sheet { degrees: it.degrees, x: it.x, y: it.y }
    next = sheet.draw(
      if it.is_redrawn { redrawn(two_rooms(partition_x)) } else { two_rooms(partition_x) }
    )
    :moved(new) = carried(pin, floor, next) else panic("the pin is stuck")
    expect new.feature == if it.is_redrawn { "partition'" } else { "partition" }
    expect is_near(new.at, sheet.place(point(partition_x + across, 2_000)), 2 * step + 2)

    // The north end is `to`, unless it's redrawn, and east is to the right when facing north.
    expect next.walls[new.feature].side(new.at)
      == if is_east != it.is_redrawn { :right } else { :left }
    pin = new
    floor = next
  }
}

test "a revision that changes nothing moves nothing" (kind: Kind, x: u16, y: u16) {
  floor = two_rooms()
  for feature in floor.walls.keys() + floor.doors.keys() + floor.rooms.keys() {
    pin = spot(kind, feature, Int(x) % 13_000 - 500, Int(y) % 7_000 - 500)
    if floor.problem_with(pin) is none { expect carried_to(floor, pin) == :moved(pin) }
  }
}

test "rounding on a turned sheet doesn't take a pin more than 500 mm from its wall" {
  after = Sheet { degrees: each(0..90) }.draw(two_rooms())
  for (x, y) in [(4_500, 900), (3_500, -500), (4_001, 6_500)] {
    expect carried_to(after, spot(:wall, "partition", x, y)) is :moved(new)
      and after.problem_with(new) is none
  }
}

test "a pin that's past the end of a wall is drawn in as that end creeps back" {
  var floor = two_rooms(), pin = spot(:wall, "partition", 4_060, 6_500)
  for step in 1..=5 {
    var next = two_rooms()
    next.walls["partition"] = segment(4_000, 100 * step, 4_000, 6_000 - 20 * step)
    :moved(new) = carried(pin, floor, next) else panic("the pin is stuck")
    expect new.at == point(4_060, 6_499 - 20 * step)
    pin = new
    floor = next
  }
}

test "a pin is ambiguous within 20 mm of a joint, and has vanished from 20 mm into a gap" {
  var after = two_rooms()
  after.walls["south"] = segment(0, 0, 5_000, 0)
  after.walls["middle"] = each(segment(6_000, 0, 8_000, 0), segment(8_000, 0, 6_000, 0))
  after.walls["end"] = segment(8_000, 0, 12_000, 0)
  y = each(-60, 60)
  for (x, piece) in [(5_020, "south"), (5_980, "middle"), (7_979, "middle"), (8_021, "end")] {
    expect carried_to(after, spot(:wall, "south", x, y)) == :moved(spot(:wall, piece, x, y))
  }

  for x in [5_021, 5_979] {
    expect carried_to(after, spot(:wall, "south", x, y)) == :stuck(:vanished)
  }

  for x in [7_980, 8_020] {
    expect carried_to(after, spot(:wall, "south", x, y)) == :stuck(:ambiguous)
  }
}

test "a wall or a room has kept its size if that's changed by up to 20 mm" {
  (growth, y) = each((20, 1_200), (21, 900), (-20, 1_200), (-21, 900))
  var after = two_rooms()
  after.walls["partition"] = segment(4_000, 300, 4_000, 6_300 + growth)
  after.rooms["office"] = rectangle(0, 300, 4_000, 6_300 + growth)
  for (kind, feature) in [(Kind.wall, "partition"), (Kind.room, "office")] {
    expect carried_to(after, spot(kind, feature, 3_940, 900))
      == :moved(spot(kind, feature, 3_940, y))
  }
}
