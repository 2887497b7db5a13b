import ./outcomes { fate_of, first_outcome, outcome_of }
import ./plan { Kind, Room }
import ./samples {
  Sheet, level, name, point, rectangle, redrawn, segment, two_rooms, upright, walls_at, with_rooms,
  with_segments,
}

// What becomes of the wall at x = 4,000.
fn fate(before: [Int], after: [Int]) -> Outcome? {
  outcome_of(:wall, "4000", walls_at(before), walls_at(after))
}

expect fate([4_000], [4_500]) == :became(["4500"])
expect fate([4_000], [4_501]) == :vanished

// It could be either of two new walls, even if one of them is much closer.
expect fate([4_000], [3_800, 4_200]) == :ambiguous
expect fate([4_000], [4_050, 4_450]) == :ambiguous

// Either of two old walls could be the new one.
expect fate([4_000, 4_400], [4_200]) == :ambiguous

// One leaf of a double wall is kept or taken out, or a second is added.
expect fate([4_000, 4_200], [4_000, 4_200]) == :became(["4000"])
expect fate([4_000, 4_200], [4_200]) == :vanished
expect fate([4_000], [4_000, 4_200]) == :became(["4000"])

// A row of walls moves along by one, so the wall that's at 4,000 now may be another.
expect fate([3_600, 4_000, 4_400], [4_000, 4_400, 4_800]) == :ambiguous

test "features are followed through new identifiers, on any sheet" (degrees: u16, x: i16, y: i16) {
  after = Sheet { degrees, x, y }.draw(redrawn(two_rooms(4_300)))
  changes = compare(two_rooms(), after) else panic("the grids are the same")
  for outcomes in [changes.walls, changes.doors, changes.rooms] {
    for id, outcome in outcomes { expect outcome == :became(["{id}'"]) }
  }
}

test "an identifier that's reused elsewhere doesn't attract the match" {
  var after = two_rooms()
  after.walls["partition"] = upright(12_000)
  after.walls["east"] = upright(4_000)
  expect outcome_of(:wall, "partition", two_rooms(), after) == :became(["east"])
}

test "a nib isn't taken for the long wall that was beside it" {
  var after = two_rooms()
  after.walls["partition"] = upright(4_200, 0, 600)
  expect outcome_of(:wall, "partition", two_rooms(), after) == :ambiguous
}

test "a door slides up to a metre, unless there are two that it could be" {
  var after = two_rooms()
  after.doors["entry"] = segment(2_001, 0, 2_901, 0)
  expect outcome_of(:door, "entry", two_rooms(), after) == :vanished
  after.doors["entry"] = segment(2_000, 0, 2_900, 0)
  expect outcome_of(:door, "entry", two_rooms(), after) == :became(["entry"])
  after.doors["other"] = segment(100, 0, 1_000, 0)
  expect outcome_of(:door, "entry", two_rooms(), after) == :ambiguous
}

test "rooms that are split or merged are ambiguous, and their neighbors aren't" {
  var split = two_rooms()
  split.rooms["office"] = rectangle(0, 0, 4_000, 3_000)
  split.rooms["store"] = rectangle(0, 3_000, 4_000, 6_000)
  expect outcome_of(:room, "office", two_rooms(), split) == :ambiguous
  expect outcome_of(:room, "hall", two_rooms(), split) == :became(["hall"])
  expect outcome_of(:room, "store", split, two_rooms()) == :ambiguous
}

test "a room may lose a corner to a cupboard, or disappear" {
  var after = two_rooms()
  _ = after.rooms.swap_remove("hall")
  after.rooms["cupboard"] = rectangle(0, 0, 1_000, 1_000)
  after.rooms["office"] = Room {
    outline: [(1, 0), (4, 0), (4, 6), (0, 6), (0, 1), (1, 1)].map(
      ((x, y)) => point(x * 1_000, y * 1_000)
    ),
  }

  expect outcome_of(:room, "office", two_rooms(), after) == :became(["office"])
  expect outcome_of(:room, "hall", two_rooms(), after) == :vanished
}

type Slot = Int where 0 <= it < 12

// The test knows which wall is which, and the code has to work it out or say that it can't.
test "when walls shift together, none is matched to another" (slots: List<Slot>, step: Slot) {
  shift = 100 * (step % 6)
  xs = Set.of(slots).keys().map(slot => 2_000 + 200 * slot)
  for x in xs {
    outcome = outcome_of(:wall, name(x), walls_at(xs), walls_at(xs.map(it => it + shift)))
    expect outcome == :became([name(x + shift)]) or (shift > 0 and outcome == :ambiguous)
  }
}

test "a wall or a door may tilt by 10 degrees either way, and no more" {
  (kind, sign) = (each(Kind.wall, Kind.door), each(-1, 1))
  before = [level(0, 2_000)]

  // These are 9.98 and 10.04 degrees.
  expect fate_of(kind, before, [segment(0, -176 * sign, 2_000, 176 * sign)]) == :became(["0"])
  expect fate_of(kind, before, [segment(0, -177 * sign, 2_000, 177 * sign)]) == :vanished
}

test "neither end of a wall may swing out by more than 500 mm" {
  (start, end) = each((0, 1), (1, 0), (0, -1), (-1, 0))
  before = [level(0, 6_000)]

  // The old end is then 499.3 or 500.3 mm from the new wall.
  expect fate_of(:wall, before, [segment(0, 501 * start, 6_000, 501 * end)]) == :became(["0"])
  expect fate_of(:wall, before, [segment(0, 502 * start, 6_000, 502 * end)]) == :vanished
}

// A wall is in place to within 20 mm, and after that a new neighbor competes with it.
expect fate([4_000], [4_020, 4_300]) == :became(["4020"])
expect fate([4_000], [4_021, 4_300]) == :ambiguous

// A rival counts from as far away as a wall can move.
expect fate([4_000], [4_100, 3_500]) == :ambiguous
expect fate([4_000], [4_100, 3_499]) == :became(["4100"])

test "a wall that moves has to run beside half of the longer, and casts doubt from a quarter" {
  before = [level(0, 4_000)]
  expect fate_of(:wall, before, [level(0, 2_000, 100)]) == :became(["0"])
  expect fate_of(:wall, before, [level(0, 1_999, 100)]) == :ambiguous
  expect fate_of(:wall, before, [level(0, 8_000, 100)]) == :became(["0"])
  expect fate_of(:wall, before, [level(0, 8_001, 100)]) == :ambiguous
  expect fate_of(:wall, before, [level(3_000, 9_000, 100)]) == :ambiguous
  expect fate_of(:wall, before, [level(3_001, 9_000, 100)]) == :vanished
}

test "a door moves sideways only as far as its wall can" {
  sign = each(-1, 1)
  expect fate_of(:door, [level(0, 900)], [level(0, 900, 500 * sign)]) == :became(["0"])
  expect fate_of(:door, [level(0, 900)], [level(0, 900, 501 * sign)]) == :vanished
}

test "a door is in place to within 200 mm along its wall, and 20 mm across it" {
  (before, added) = ([level(0, 900)], level(-1_000, -100))
  expect fate_of(:door, before, [level(200, 1_100), added]) == :became(["0"])
  expect fate_of(:door, before, [level(201, 1_101), added]) == :ambiguous
  expect fate_of(:door, before, [level(0, 900, 20), added]) == :became(["0"])
  expect fate_of(:door, before, [level(0, 900, 21), added]) == :ambiguous
}

test "a narrow door is in place to within a third of its width" {
  (before, added) = ([level(0, 300)], level(-400, -100))
  expect fate_of(:door, before, [level(100, 400), added]) == :became(["0"])
  expect fate_of(:door, before, [level(101, 401), added]) == :ambiguous
}

fn room_fate(before: [(Int, Int)], after: [(Int, Int)]) -> Outcome? {
  first_outcome(:room, with_rooms(before), with_rooms(after))
}

test "a room that shrinks, grows or slides has to share half of the larger area" {
  (half, less) =
    each(((0, 2_000), (0, 1_999)), ((0, 8_000), (0, 8_001)), ((2_000, 6_000), (2_001, 6_001)))
  expect room_fate([(0, 4_000)], [half]) == :became(["0"])
  expect room_fate([(0, 4_000)], [less]) == :ambiguous
}

test "a room is a rival if it shares a quarter of the smaller area" {
  expect room_fate([(0, 4_000)], [(0, 3_000), (3_000, 9_000)]) == :ambiguous
  expect room_fate([(0, 4_000)], [(0, 3_000), (3_001, 9_000)]) == :became(["0"])
}

test "a room survives a split or a merger if it shares 80% of the larger area" {
  whole = [(0, 4_000)]
  (uneven, closer) = ([(0, 3_200), (3_200, 4_000)], [(0, 3_199), (3_199, 4_000)])
  expect room_fate(whole, uneven) == :became(["0"]) and room_fate(uneven, whole) == :became(["0"])
  expect room_fate(whole, closer) == :ambiguous and room_fate(closer, whole) == :ambiguous
}

// A revision saves each of these names, and a pin is tried on each of its own feature's.
fn successor_counts(outcomes: Map<Name, Outcome>) -> List<Int> {
  outcomes.map((_, outcome) => if outcome is :became(ids) { ids.size } else { 0 })
}

test "a wall that's drawn 100 times over doesn't have 10,000 matches" {
  pile = with_segments(:wall, List.filled(100, level(0, 900)))
  changes = compare(pile, pile) else panic("the grids are the same")
  expect successor_counts(changes.walls).sum() == 0
}

type Copies = Int where 1 <= it <= 30
data Pile { start: Slot, length: Slot, copies: Copies }

fn piled_up(piles: [Pile]) -> Plan {
  sides = piles.flat_map(it => List.filled(it.copies, (50 * it.start, 3_000 + 50 * it.length)))
  walls = with_segments(:wall, sides.map(((from, to)) => level(from, to))).walls
  Plan { ..with_rooms(sides), walls, doors: walls }
}

test "however shapes are piled up, their matches are in proportion to the plans" (
  olds: [Pile; 2],
  news: [Pile; 2],
) {
  (before, after) = (piled_up(olds), piled_up(news))
  changes = compare(before, after) else panic("the grids are the same")
  expect successor_counts(changes.walls).sum() <= 2 * (before.walls.size + after.walls.size)
  expect successor_counts(each(changes.doors, changes.rooms)).all(count => count <= 2)
}

test "a pile of walls doesn't hold up one that's cut in two elsewhere" {
  pile = List.filled(100, level(0, 900, 3_000))
  after = [level(0, 2_000), level(2_000, 4_000)] + pile
  expect fate_of(:wall, [level(0, 4_000)] + pile, after) == :became(["0", "1"])
}
