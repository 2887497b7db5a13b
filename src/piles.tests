// Shapes that are drawn over each other.
import ./changes { Outcome }
import ./matching { compare }
import ./outcomes { fate_of }
import ./plan { Name }
import ./samples { Slot, level, with_rooms, with_segments }

// A revision saves each of these names, and a pin is tried on each of its own feature's.
fn successor_counts(outcomes: Map<Name, Outcome>) -> List<Int> {
  outcomes.map((_, outcome) => if outcome is :became(ids) { ids.size } else { 0 })
}

test "a wall that's drawn 100 times over doesn't have 10,000 matches" {
  pile = with_segments(:wall, List.filled(100, level(0, 900)))
  changes = compare(pile, pile) else panic("the grids are the same")
  expect successor_counts(changes.walls).sum() == 0
}

type Copies = Int where 1 <= it <= 30
data Pile { start: Slot, length: Slot, copies: Copies }

fn piled_up(piles: [Pile]) -> Plan {
  sides = piles.flat_map(it => List.filled(it.copies, (50 * it.start, 3_000 + 50 * it.length)))
  walls = with_segments(:wall, sides.map(((from, to)) => level(from, to))).walls
  Plan { ..with_rooms(sides), walls, doors: walls }
}

test "however shapes are piled up, their matches are in proportion to the plans" (
  olds: [Pile; 2],
  news: [Pile; 2],
) {
  (before, after) = (piled_up(olds), piled_up(news))
  changes = compare(before, after) else panic("the grids are the same")
  expect successor_counts(changes.walls).sum() <= 2 * (before.walls.size + after.walls.size)
  expect successor_counts(each(changes.doors, changes.rooms)).all(count => count <= 2)
}

test "a pile of walls doesn't hold up one that's cut in two elsewhere" {
  pile = List.filled(100, level(0, 900, 3_000))
  after = [level(0, 2_000), level(2_000, 4_000)] + pile
  expect fate_of(:wall, [level(0, 4_000)] + pile, after) == :became(["0", "1"])
}
