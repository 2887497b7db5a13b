import ./plan { Kind }
import ./samples { Sheet, level, point, rectangle, spot, two_rooms, upright, with_segments }

fn room_in(floor: Plan, pin: Spot) -> Name? { RoomFinder(floor).room_of(pin, floor) }

expect room_in(two_rooms(), spot(:wall, "partition", 3_999, 900)) == "office"
expect room_in(two_rooms(), spot(:wall, "partition", 4_001, 900)) == "hall"
expect room_in(two_rooms(), spot(:door, "entry", 1_300, 40)) == "office"
expect room_in(two_rooms(), spot(:door, "entry", 1_300, -40)) is none

test "a pin inside a thick wall is in the room that its face is in" {
  var floor = two_rooms()
  floor.rooms["office"] = rectangle(0, 0, 3_700, 6_000)
  floor.rooms["hall"] = rectangle(4_050, 0, 12_000, 6_000)
  expect room_in(floor, spot(:wall, "partition", 3_999, 900)) == "office"
  expect room_in(floor, spot(:wall, "partition", 4_001, 900)) == "hall"
}

test "of two rooms that overlap, a wall's pin is in the smaller" {
  var floor = two_rooms()
  floor.rooms["booth"] = rectangle(4_000, 0, 5_000, 1_000)
  expect room_in(floor, spot(:wall, "partition", 4_060, 900)) == "booth"
  expect room_in(floor, spot(:room, "hall", 4_060, 900)) == "hall"
}

test "a pin on the inner face of a booth's wall is in the booth" {
  var floor = two_rooms()
  floor.walls["side"] = upright(8_000, 1_000, 3_000)
  floor.rooms["booth"] = rectangle(6_050, 1_050, 7_950, 2_950)
  expect room_in(floor, spot(:wall, "side", 7_950, 2_000)) == "booth"
}

type Depth = Int where 1 <= it <= 450

test "however thick a booth's wall is, each of its faces is in its own room" (
  face: Depth,
  offset: Depth,
) {
  (kind, sheet) = (each(Kind.wall, Kind.door), Sheet { degrees: 90 * each(0..4) })
  var floor = with_segments(kind, [level(0, 2_000)])
  floor.rooms["open"] = rectangle(-9_000, -9_000, 9_000, 9_000)
  floor.rooms["booth"] = rectangle(0, face, 2_000, 2_000)
  for (y, room) in [(offset, "booth"), (-offset, "open")] {
    pin = Spot { kind, feature: "0", at: sheet.place(point(900, y)) }
    expect room_in(sheet.draw(floor), pin) == room
  }
}

test "a pin isn't listed under a room that only stands near its wall" {
  var floor = two_rooms()
  floor.walls["screen"] = upright(4_400, 1_000, 3_000)
  floor.rooms["booth"] = rectangle(6_000, 250, 8_000, 2_000)
  expect room_in(floor, spot(:wall, "screen", 4_340, 2_000)) == "hall"
  expect room_in(floor, spot(:wall, "south", 7_000, 60)) == "hall"
}
