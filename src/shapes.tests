// The distances, angles and shares by which shapes are matched, each at its edge.
import ./changes { Outcome }
import ./outcomes { fate_of, first_outcome, outcome_of, wall_fate }
import ./plan { Kind }
import ./samples { level, segment, two_rooms, with_rooms }

// Walls.

expect wall_fate([4_000], [4_500]) == :became(["4500"])
expect wall_fate([4_000], [4_501]) == :vanished

test "a wall or a door may tilt by 10 degrees either way, and no more" {
  (kind, sign) = (each(Kind.wall, Kind.door), each(-1, 1))
  before = [level(0, 2_000)]

  // These are 9.98 and 10.04 degrees.
  expect fate_of(kind, before, [segment(0, -176 * sign, 2_000, 176 * sign)]) == :became(["0"])
  expect fate_of(kind, before, [segment(0, -177 * sign, 2_000, 177 * sign)]) == :vanished
}

test "neither end of a wall may swing out by more than 500 mm" {
  (start, end) = each((0, 1), (1, 0), (0, -1), (-1, 0))
  before = [level(0, 6_000)]

  // The old end is then 499.3 or 500.3 mm from the new wall.
  expect fate_of(:wall, before, [segment(0, 501 * start, 6_000, 501 * end)]) == :became(["0"])
  expect fate_of(:wall, before, [segment(0, 502 * start, 6_000, 502 * end)]) == :vanished
}

// A wall is in place to within 20 mm, and after that a new neighbor competes with it.
expect wall_fate([4_000], [4_020, 4_300]) == :became(["4020"])
expect wall_fate([4_000], [4_021, 4_300]) == :ambiguous

// A rival counts from as far away as a wall can move.
expect wall_fate([4_000], [4_100, 3_500]) == :ambiguous
expect wall_fate([4_000], [4_100, 3_499]) == :became(["4100"])

test "a wall that moves has to run beside half of the longer, and casts doubt from a quarter" {
  before = [level(0, 4_000)]
  expect fate_of(:wall, before, [level(0, 2_000, 100)]) == :became(["0"])
  expect fate_of(:wall, before, [level(0, 1_999, 100)]) == :ambiguous
  expect fate_of(:wall, before, [level(0, 8_000, 100)]) == :became(["0"])
  expect fate_of(:wall, before, [level(0, 8_001, 100)]) == :ambiguous
  expect fate_of(:wall, before, [level(3_000, 9_000, 100)]) == :ambiguous
  expect fate_of(:wall, before, [level(3_001, 9_000, 100)]) == :vanished
}

// Doors.

test "a door slides up to a metre, unless there are two that it could be" {
  var after = two_rooms()
  after.doors["entry"] = segment(2_001, 0, 2_901, 0)
  expect outcome_of(:door, "entry", two_rooms(), after) == :vanished
  after.doors["entry"] = segment(2_000, 0, 2_900, 0)
  expect outcome_of(:door, "entry", two_rooms(), after) == :became(["entry"])
  after.doors["other"] = segment(100, 0, 1_000, 0)
  expect outcome_of(:door, "entry", two_rooms(), after) == :ambiguous
}

test "a door moves sideways only as far as its wall can" {
  sign = each(-1, 1)
  expect fate_of(:door, [level(0, 900)], [level(0, 900, 500 * sign)]) == :became(["0"])
  expect fate_of(:door, [level(0, 900)], [level(0, 900, 501 * sign)]) == :vanished
}

test "a door is in place to within 200 mm along its wall, and 20 mm across it" {
  (before, added) = ([level(0, 900)], level(-1_000, -100))
  expect fate_of(:door, before, [level(200, 1_100), added]) == :became(["0"])
  expect fate_of(:door, before, [level(201, 1_101), added]) == :ambiguous
  expect fate_of(:door, before, [level(0, 900, 20), added]) == :became(["0"])
  expect fate_of(:door, before, [level(0, 900, 21), added]) == :ambiguous
}

test "a narrow door is in place to within a third of its width" {
  (before, added) = ([level(0, 300)], level(-400, -100))
  expect fate_of(:door, before, [level(100, 400), added]) == :became(["0"])
  expect fate_of(:door, before, [level(101, 401), added]) == :ambiguous
}

// Rooms.

fn room_fate(before: [(Int, Int)], after: [(Int, Int)]) -> Outcome? {
  first_outcome(:room, with_rooms(before), with_rooms(after))
}

test "a room that shrinks, grows or slides has to share half of the larger area" {
  (half, less) =
    each(((0, 2_000), (0, 1_999)), ((0, 8_000), (0, 8_001)), ((2_000, 6_000), (2_001, 6_001)))
  expect room_fate([(0, 4_000)], [half]) == :became(["0"])
  expect room_fate([(0, 4_000)], [less]) == :ambiguous
}

test "a room is a rival if it shares a quarter of the smaller area" {
  expect room_fate([(0, 4_000)], [(0, 3_000), (3_000, 9_000)]) == :ambiguous
  expect room_fate([(0, 4_000)], [(0, 3_000), (3_001, 9_000)]) == :became(["0"])
}

test "a room survives a split or a merger if it shares 80% of the larger area" {
  whole = [(0, 4_000)]
  (uneven, closer) = ([(0, 3_200), (3_200, 4_000)], [(0, 3_199), (3_199, 4_000)])
  expect room_fate(whole, uneven) == :became(["0"]) and room_fate(uneven, whole) == :became(["0"])
  expect room_fate(whole, closer) == :ambiguous and room_fate(closer, whole) == :ambiguous
}
