import ./samples { rectangle, spot, two_rooms }

fn room_in(floor: Plan, pin: Spot) -> Name? { RoomFinder(floor).room_of(pin, floor) }

expect room_in(two_rooms(), spot(:wall, "partition", 3_999, 900)) == "office"
expect room_in(two_rooms(), spot(:wall, "partition", 4_001, 900)) == "hall"
expect room_in(two_rooms(), spot(:door, "entry", 1_300, 40)) == "office"
expect room_in(two_rooms(), spot(:door, "entry", 1_300, -40)) is none

test "a pin inside a thick wall is in the room that its face is in" {
  var floor = two_rooms()
  floor.rooms["office"] = rectangle(0, 0, 3_700, 6_000)
  floor.rooms["hall"] = rectangle(4_050, 0, 12_000, 6_000)
  expect room_in(floor, spot(:wall, "partition", 3_999, 900)) == "office"
  expect room_in(floor, spot(:wall, "partition", 4_001, 900)) == "hall"
}

test "of two rooms that overlap, a wall's pin is in the smaller" {
  var floor = two_rooms()
  floor.rooms["booth"] = rectangle(4_000, 0, 5_000, 1_000)
  expect room_in(floor, spot(:wall, "partition", 4_060, 900)) == "booth"
  expect room_in(floor, spot(:room, "hall", 4_060, 900)) == "hall"
}

test "a pin on the inner face of a booth's wall is in the booth" {
  var floor = two_rooms()
  floor.walls["side"] = samples.segment(8_000, 1_000, 8_000, 3_000)
  floor.rooms["booth"] = rectangle(6_050, 1_050, 7_950, 2_950)
  expect room_in(floor, spot(:wall, "side", 7_950, 2_000)) == "booth"
}
