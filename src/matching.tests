import ./samples { Sheet, point, rectangle, redrawn, segment, two_rooms }

fn outcome_of(kind: Kind, feature: Name, before: Plan, after: Plan) -> Outcome? {
  compare(before, after)?.outcome(kind, feature)
}

// Has a north-south wall at each x, named by it.
fn walls_at(xs: [Int]) -> Plan {
  Plan {
    grid: two_rooms().grid,
    walls: Map.of_pairs(xs.map(x => (name(x), segment(x, 0, x, 6_000)))),
  }
}

fn name(x: Int) -> Name { "{x}" }

// What becomes of the wall at x = 4,000.
fn fate(before: [Int], after: [Int]) -> Outcome? {
  outcome_of(:wall, "4000", walls_at(before), walls_at(after))
}

expect fate([4_000], [4_500]) == :became(["4500"])
expect fate([4_000], [4_501]) == :vanished

// It could be either of two new walls, even if one of them is much closer.
expect fate([4_000], [3_800, 4_200]) == :ambiguous
expect fate([4_000], [4_050, 4_450]) == :ambiguous

// Either of two old walls could be the new one.
expect fate([4_000, 4_400], [4_200]) == :ambiguous

// One leaf of a double wall is kept or taken out, or a second is added.
expect fate([4_000, 4_200], [4_000, 4_200]) == :became(["4000"])
expect fate([4_000, 4_200], [4_200]) == :vanished
expect fate([4_000], [4_000, 4_200]) == :became(["4000"])

// A row of walls moves along by one, so the wall that's at 4,000 now may be another.
expect fate([3_600, 4_000, 4_400], [4_000, 4_400, 4_800]) == :ambiguous

test "features are followed through new identifiers, on any sheet" (degrees: u16, x: i16, y: i16) {
  after = Sheet { degrees, x, y }.draw(redrawn(two_rooms(4_300)))
  changes = compare(two_rooms(), after) else panic("the grids are the same")
  for outcomes in [changes.walls, changes.doors, changes.rooms] {
    for id, outcome in outcomes { expect outcome == :became(["{id}'"]) }
  }
}

test "an identifier that's reused elsewhere doesn't attract the match" {
  var after = two_rooms()
  after.walls["partition"] = segment(12_000, 0, 12_000, 6_000)
  after.walls["east"] = segment(4_000, 0, 4_000, 6_000)
  expect outcome_of(:wall, "partition", two_rooms(), after) == :became(["east"])
}

test "a wall that's cut in two becomes both pieces, and not the wall that it only touches" {
  var after = two_rooms()
  after.walls["south"] = segment(0, 0, 5_000, 0)
  after.walls["rest"] = segment(5_000, 0, 12_000, 0)
  after.walls["beyond"] = segment(12_000, 0, 15_000, 0)
  expect outcome_of(:wall, "south", two_rooms(), after) == :became(["south", "rest"])
}

test "a nib isn't taken for the long wall that was beside it" {
  var after = two_rooms()
  after.walls["partition"] = segment(4_200, 0, 4_200, 600)
  expect outcome_of(:wall, "partition", two_rooms(), after) == :ambiguous
}

test "a door slides up to a metre, unless there are two that it could be" {
  var after = two_rooms()
  after.doors["entry"] = segment(2_001, 0, 2_901, 0)
  expect outcome_of(:door, "entry", two_rooms(), after) == :vanished
  after.doors["entry"] = segment(2_000, 0, 2_900, 0)
  expect outcome_of(:door, "entry", two_rooms(), after) == :became(["entry"])
  after.doors["other"] = segment(100, 0, 1_000, 0)
  expect outcome_of(:door, "entry", two_rooms(), after) == :ambiguous
}

test "rooms that are split or merged are ambiguous, and their neighbors aren't" {
  var split = two_rooms()
  split.rooms["office"] = rectangle(0, 0, 4_000, 3_000)
  split.rooms["store"] = rectangle(0, 3_000, 4_000, 6_000)
  expect outcome_of(:room, "office", two_rooms(), split) == :ambiguous
  expect outcome_of(:room, "hall", two_rooms(), split) == :became(["hall"])
  expect outcome_of(:room, "store", split, two_rooms()) == :ambiguous
}

test "a room may lose a corner to a cupboard, or disappear" {
  var after = two_rooms()
  _ = after.rooms.swap_remove("hall")
  after.rooms["cupboard"] = rectangle(0, 0, 1_000, 1_000)
  after.rooms["office"] = Room {
    outline: [(1, 0), (4, 0), (4, 6), (0, 6), (0, 1), (1, 1)].map(
      ((x, y)) => point(x * 1_000, y * 1_000)
    ),
  }

  expect outcome_of(:room, "office", two_rooms(), after) == :became(["office"])
  expect outcome_of(:room, "hall", two_rooms(), after) == :vanished
}

type Slot = Int where 0 <= it < 12

// The test knows which wall is which, and the code has to work it out or say that it can't.
test "when walls shift together, none is matched to another" (slots: List<Slot>, step: Slot) {
  shift = 100 * (step % 6)
  xs = Set.of(slots).keys().map(slot => 2_000 + 200 * slot)
  for x in xs {
    outcome = outcome_of(:wall, name(x), walls_at(xs), walls_at(xs.map(it => it + shift)))
    expect outcome == :became([name(x + shift)]) or (shift > 0 and outcome == :ambiguous)
  }
}

test "a wall is followed into as many as 100 pieces" {
  count = each(100, 101)
  var after = walls_at([])
  for i in 0..count {
    after.walls[name(i)] = segment(4_000, 50 * i, 4_000, 50 * i + 50)
  }

  expect outcome_of(:wall, "4000", walls_at([4_000]), after)
    == if count == 100 { :became(after.walls.keys()) } else { :ambiguous }
}
