// A door's pin stays with the door's wall. Examples come first, then the rules' edges, and then
// generated plans.
import ./carrying { carry }
import ./changes { Outcome }
import ./geometry { Segment }
import ./matching
import ./outcomes { carried, first_outcome, outcome_of }
import ./plan { Name, Spot }
import ./samples {
  Move, Sheet, Slip, Spacing, grid_at, is_near, level, name, on_uneven_grid, point, redrawn, spot,
  tower, upright,
}

test "a door's pin doesn't go to a hatch in the wall behind" {
  walls = [level(0, 9_000), level(0, 9_000, 400)]
  (before, after) = (tower(walls, [level(1_000, 1_900)]), tower(walls, [level(1_200, 1_600, 400)]))
  expect carried(spot(:door, "0", 1_400, 40), before, after) == :stuck(:ambiguous)
}

test "a door's pin moves sideways with the door's wall" {
  before = tower([level(0, 9_000)], [level(1_000, 1_900)])
  after = tower([level(0, 9_000, 400)], [level(1_000, 1_900, 400)])
  expect carried(spot(:door, "0", 1_400, 40), before, after) == :moved(spot(:door, "0", 1_400, 440))
}

// Has north-south walls at these x, and doors 900 mm wide that begin at these points.
fn partitioned(xs: [Int], doors: [(Int, Int)]) -> Plan {
  floor = tower(xs.map(x => upright(x)), doors.map(((x, y)) => upright(x, y, y + 900)))
  Plan { ..floor, grid: grid_at([("A", 0), ("B", 9_000)], [("1", 0), ("2", 6_000)]) }
}

test "a door's pin doesn't go to the door of a wall that has moved into its own wall's place" {
  before = partitioned([4_000, 4_300], [(4_000, 1_000), (4_300, 1_000)])
  after = partitioned([4_300, 4_600], [(4_300, 1_000)])
  expect carried(spot(:door, "1", 4_360, 1_400), before, after) == :stuck(:ambiguous)
}

test "a door's pin doesn't go to a door in the next wall when its own has gone" {
  before = partitioned([4_000, 4_400], [(4_000, 1_000)])
  after = partitioned([4_400], [(4_400, 1_500)])
  expect carried(spot(:door, "0", 3_940, 1_400), before, after) == :stuck(:ambiguous)
}

test "a door's pin is carried with its wall, along it, or where there's none" {
  cases: List<(List<Int>, List<Int>, (Int, Int))> = [
    ([4_000], [4_300], (4_300, 1_000)),
    ([4_000], [4_000], (4_000, 1_600)),
    ([4_000], [], (4_000, 1_000)),
    ([], [], (4_300, 1_000)),
  ]
  (xs, new_xs, (x, y)) = each(cases)
  (before, after) = (partitioned(xs, [(4_000, 1_000)]), partitioned(new_xs, [(x, y)]))
  expect carried(spot(:door, "0", 3_940, 1_400), before, after)
    == :moved(spot(:door, "0", x - 60, y + 400))
}

// What becomes of a door on y = 0, from x = 1,000 to 1,900, that's then drawn on the line `y`.
fn door_fate(walls: [Segment], new_walls: [Segment], y: Int = 400) -> Outcome? {
  before = tower(walls, [level(1_000, 1_900)])
  first_outcome(:door, before, tower(new_walls, [level(1_000, 1_900, y)]))
}

test "a door may stray 20 mm from a wall that has stayed" {
  (walls, sign) = ([level(0, 9_000)], each(-1, 1))
  expect door_fate(walls, walls, 20 * sign) == :became(["0"])
  expect door_fate(walls, walls, 21 * sign) == :ambiguous
}

test "a door's wall is one on its line that it overlaps or touches, to within 20 mm" {
  own = each(level(0, 9_000, 20), level(0, 980), level(9_000, 1_920), level(1_200, 1_300, -20))
  expect door_fate([own], [own]) == :ambiguous
  for other in [level(0, 9_000, 21), level(0, 979), level(9_000, 1_921), upright(990, 0, 900)] {
    expect door_fate([other], [other]) == :became(["0"])
  }
}

test "a door's wall has stayed if any of it is in its place, even if it can't be matched" {
  wall = level(0, 9_000)
  expect door_fate([wall], [level(0, 9_000, 20)], each(30, 400)) == :ambiguous
  expect door_fate([wall], [level(0, 9_000, 21)], 30) == :became(["0"])
  expect door_fate([wall], [level(0, 3_000, 400), level(3_000, 9_000)]) == :ambiguous
  expect door_fate([wall, level(0, 9_000, -200)], [wall, level(0, 9_000, 400)]) == :ambiguous
}

test "a door follows a wall of its own that's matched, if that's within 20 mm of its new line" {
  (wall, sign) = (level(0, 9_000), each(-1, 1))
  expect door_fate([wall], [level(0, 9_000, 400 + 20 * sign)]) == :became(["0"])
  expect door_fate([wall], [level(0, 9_000, 400 + 21 * sign)]) == :ambiguous
  expect door_fate([wall], [level(0, 9_000, 21)]) == :ambiguous

  // One of its walls is enough, and that needn't reach the new door.
  pieces = [level(0, 1_000), level(1_900, 9_000)]
  expect door_fate(pieces, [level(3_000, 9_000, 400)]) == :became(["0"])
}

test "a door whose wall isn't matched has to be on its old line, and in no wall" {
  (wall, sign) = (level(0, 9_000), each(-1, 1))
  expect door_fate([wall], [], 20 * sign) == :became(["0"])
  expect door_fate([wall], [], each(21, 400) * sign) == :ambiguous

  // The door only touches its wall, and the new one is on its other side.
  own = level(0, 1_000)
  expect door_fate([own], [level(1_920, 9_000, 20 * sign)], 0) == :ambiguous
  expect door_fate([own], [level(1_921, 9_000)], 0) == :became(["0"])
  expect door_fate([own], [level(1_900, 9_000, 21 * sign)], 0) == :became(["0"])
}

test "a door waits with a wall whose match is taken back, though the door is in another bay" {
  before = tower([level(0, 27_000)], [level(1_000, 1_900)])
  var after = copy before
  after.grid["D"] = upright(28_000, 0, 14_000)
  expect outcome_of(:wall, "0", before, after) == :ambiguous
  expect outcome_of(:door, "0", before, after) == :ambiguous
}

type Framing = through | cut_around | on_one_side

// A wall on the line `y`, with an opening from x = 3,000 to 3,900.
fn framed(framing: Framing, y: Int) -> List<Segment> {
  match framing {
    :through => [level(0, 9_000, y)]
    :cut_around => [level(0, 3_000, y), level(9_000, 3_900, y)]
    :on_one_side => [level(3_900, 4_200, y)]
  }
}

// The door's wall stays. The opening on the new plan is in that wall, or else in one behind it,
// which may be new.
test "however a door is framed, its pin never goes to an opening in another wall" (
  framings: [Framing; 2],
  spacing: Spacing,
  slide: Move,
  degrees: u16,
  new_degrees: u16,
) {
  behind = spacing * each(-1, 1)
  (was_there, y) = (each(true, false), each(behind, 0))
  (own, other) = (framed(framings[0], 0), framed(framings[1], behind))
  (sheet, new_sheet) = (Sheet { degrees }, Sheet { degrees: new_degrees, x: 777 })
  before = on_uneven_grid(if was_there { own + other } else { own }, [level(3_000, 3_900)])
  after = on_uneven_grid(own + other, [level(3_000 + slide, 3_900 + slide, y)])
  pin = Spot { kind: :door, feature: "0", at: sheet.place(point(3_400, 40)) }
  match carried(pin, sheet.draw(before), new_sheet.draw(redrawn(after))) {
    :moved(new) => expect y == 0 and is_near(new.at, new_sheet.place(point(3_400 + slide, 40)), 3)
    :stuck(reason) => expect y == behind and reason is :ambiguous
  }
}

// One of a row of close walls. Each moves by a number of steps or is removed, and may have a door
// on either plan.
data Leaf { framing: Framing, steps: Slip, is_removed: Bool, had_door: Bool, has_door: Bool }

// The test knows which wall each door is in. If a wall's own pins are carried to another, the plans
// can't be told from those in which it did move there, and its door's pin has to go with them.
test "whatever becomes of a row of walls, a door's pin stays with its wall, or waits" (
  leaves: [Leaf; 3],
  spacing: Spacing,
  slide: Move,
  degrees: u16,
) {
  var before = on_uneven_grid([]), after = on_uneven_grid([])
  for i, leaf in leaves {
    (y, new_y) = (spacing * i, spacing * (i + leaf.steps))
    before.add_leaf(name(i), leaf.framing, y, 0, leaf.had_door)
    if leaf.is_removed or after.walls.any((_, wall) => wall.from.y == new_y) { continue }
    after.add_leaf(name(i), leaf.framing, new_y, slide, leaf.has_door)
  }

  drawn = Sheet { degrees, x: 777 }.draw(after)
  changes = matching.compare(before, drawn)
  for id, door in before.doors {
    :moved(new) =
      carry(spot(:door, id, 3_400, door.from.y + 25), before, drawn, changes) else continue
    walls = before.walls.filter_map((wall_id, wall) => {
      if wall.from.y == door.from.y { changes?.outcome(:wall, wall_id) } else { none }
    })

    expect walls.any(wall => {
      wall is :became(ids) and ids.any(it => it.starts_with("{new.feature} "))
    })
  }
}

// The pieces' identifiers begin with the door's.
fn Plan.add_leaf(edit self, id: Name, framing: Framing, y: Int, slide: Int, has_door: Bool) {
  for i, piece in framed(framing, y) {
    @walls["{id} {i}"] = level(piece.from.x + slide, piece.to.x + slide, y)
  }

  if has_door { @doors[id] = level(3_000 + slide, 3_900 + slide, y) }
}
