// Plans for the tests.
import ./geometry { Point, Segment }
import ./plan { Kind, Plan, Room, Spot }

pub fn point(x: Int, y: Int) -> Point { Point { x, y } }

pub fn segment(x1: Int, y1: Int, x2: Int, y2: Int) -> Segment {
  Segment { from: point(x1, y1), to: point(x2, y2) }
}

pub fn rectangle(x1: Int, y1: Int, x2: Int, y2: Int) -> Room {
  Room { outline: [point(x1, y1), point(x2, y1), point(x2, y2), point(x1, y2)] }
}

pub fn spot(kind: Kind, feature: Str, x: Int, y: Int) -> Spot {
  Spot { kind, feature, at: point(x, y) }
}

// Two rooms on a grid of 6 m, with a door in the south wall of the office.
//
//     2 +--------+----------------+
//       | office | hall           |
//     1 +--[  ]--+----------------+
//       A        partition  B     C
pub fn two_rooms(partition_x: Int = 4_000) -> Plan {
  Plan {
    grid: Map.of_pairs([
      ("A", segment(0, -1_000, 0, 7_000)),
      ("B", segment(6_000, -1_000, 6_000, 7_000)),
      ("C", segment(12_000, -1_000, 12_000, 7_000)),
      ("1", segment(-1_000, 0, 13_000, 0)),
      ("2", segment(-1_000, 6_000, 13_000, 6_000)),
    ]),
    walls: Map.of_pairs([
      ("south", segment(0, 0, 12_000, 0)),
      ("east", segment(12_000, 0, 12_000, 6_000)),
      ("north", segment(12_000, 6_000, 0, 6_000)),
      ("west", segment(0, 6_000, 0, 0)),
      ("partition", segment(partition_x, 0, partition_x, 6_000)),
    ]),
    doors: Map.of_pairs([("entry", segment(1_000, 0, 1_900, 0))]),
    rooms: Map.of_pairs([
      ("office", rectangle(0, 0, partition_x, 6_000)),
      ("hall", rectangle(partition_x, 0, 12_000, 6_000)),
    ]),
  }
}
