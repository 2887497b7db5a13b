// What becomes of a pin or a feature between two plans, for the tests that don't run the server.
import ./carrying { Carried }
import ./changes { Outcome }
import ./geometry { Segment }
import ./matching { compare }
import ./plan { Kind, Name, Plan, Spot }
import ./samples { Sheet, two_rooms, walls_at, with_segments }

pub fn carried(from: Spot, before: Plan, after: Plan) -> Carried {
  carrying.carry(from, before, after, compare(before, after))
}

pub fn carried_to(after: Plan, from: Spot) -> Carried { carried(from, two_rooms(), after) }

pub fn outcome_of(kind: Kind, feature: Name, before: Plan, after: Plan) -> Outcome? {
  compare(before, after)?.outcome(kind, feature)
}

// A quarter turn rounds nothing, so an edge is in the same place on each of these sheets.
pub fn first_outcome(kind: Kind, before: Plan, after: Plan) -> Outcome? {
  outcome = outcome_of(kind, "0", before, after)
  for degrees in [90, 180, 270] {
    expect outcome_of(kind, "0", before, Sheet { degrees, x: 777 }.draw(after)) == outcome
  }

  outcome
}

pub fn fate_of(kind: Kind, before: [Segment], after: [Segment]) -> Outcome? {
  first_outcome(kind, with_segments(kind, before), with_segments(kind, after))
}

// What becomes of the wall at x = 4,000.
pub fn wall_fate(before: [Int], after: [Int]) -> Outcome? {
  outcome_of(:wall, "4000", walls_at(before), walls_at(after))
}
