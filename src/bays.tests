// Grid lines that move against the rest. parts.tests has wings and annexes that move with theirs.
import ./carrying { carry }
import ./matching
import ./outcomes { carried }
import ./plan { Kind, Name, Spot }
import ./samples {
  Sheet, grid_at, level, name, point, rectangle, segment, spot, tower, tower_xs, tower_ys, upright,
}

// Has north-south grid lines with these labels, and north-south walls at these x.
fn offices(lines: [(Name, Int)], xs: [Int]) -> Plan {
  Plan { ..tower(xs.map(x => upright(x))), grid: grid_at(lines, tower_ys) }
}

const office_xs: [Int] = [0, 4_000, 13_000, 22_000, 27_000]

// Four bays of 6 m, with a wall every 3 m. One bay is widened, which takes all that's east of it
// along, and new walls fill the space.
fn widened(bay: Int, growth: Int) -> Plan {
  var floor = Plan { grid: Map.of_pairs([("S", level(0, 24_000)), ("N", level(0, 24_000, 6_000))]) }
  for i in 0..=8 {
    x = 3_000 * i + if i > 2 * bay + 1 { growth } else { 0 }
    if i % 2 == 0 { floor.grid[name(i)] = upright(x) }
    floor.add_office(name(i), x)
  }

  for i in 0..growth / 3_000 {
    floor.add_office(name(10 + i), 6_000 * (bay + 1) + 3_000 * i)
  }

  floor
}

fn Plan.add_office(edit self, id: Name, x: Int) {
  @walls[id] = upright(x)
  @doors[id] = upright(x, 500, 1_400)
  @rooms[id] = rectangle(x, 0, x + 1_000, 6_000)
}

// A line that moves by itself.

test "a grid line casts doubt on the bays beside it once it has moved by over 500 mm" {
  x = each(12_500, 12_501)
  var after = widened(0, 0)
  after.grid["4"] = upright(x)
  for i in 0..=8 {
    pin = spot(:wall, name(i), 3_000 * i + 60, 900)
    expect carried(pin, widened(0, 0), after)
      == if x == 12_501 and 2 < i < 6 { :stuck(:ambiguous) } else { :moved(pin) }
  }
}

test "the pins beside an east-west line that has moved wait" {
  before = tower([0, 3_000, 11_000, 14_000].map(y => level(0, 27_000, y)))
  var after = tower([0, 3_000, 14_000, 17_000].map(y => level(0, 27_000, y)))
  after.grid["3"] = level(0, 27_000, 17_000)
  near = spot(:wall, "1", 3_000, 3_060)
  expect carried(near, before, after) == :moved(near)
  expect carried(spot(:wall, "3", 3_000, 14_060), before, after) == :stuck(:ambiguous)
}

// An inner line leaves the grid's width as it was, so this can't pass for an inserted bay.
test "whichever line moves, on any sheet, just the pins in the bays beside it wait" {
  (label, step) = (each(tower([]).grid.keys()), each(-1_500, 1_500))
  var floor = tower([]), corners = List<(Int, Int)>()
  for x in [3_000, 12_000, 21_000] {
    for y in [2_000, 9_000] {
      floor.walls[name(corners.size)] = level(x, x + 2_000, y)
      corners.push((x, y))
    }
  }

  line = floor.grid[label]
  is_level = line.from.y == line.to.y
  var revised = copy floor
  revised.grid[label] = if is_level {
    level(0, 27_000, line.from.y + step)
  } else {
    upright(line.from.x + step, 0, 14_000)
  }

  sheet = Sheet { degrees: each(0, 90) }
  (before, after) = (sheet.draw(floor), each(sheet, Sheet { degrees: 30, y: 777 }).draw(revised))
  for i, (x, y) in corners {
    is_beside = if is_level {
      (y - line.from.y).abs() < 7_000
    } else {
      (x - line.from.x).abs() < 9_000
    }

    pin = Spot { kind: :wall, feature: name(i), at: sheet.place(point(x + 500, y + 60)) }
    match carried(pin, before, after) {
      :moved(new) => expect new.feature == name(i) and not is_beside
      :stuck(reason) => expect reason is :ambiguous and is_beside
    }
  }
}

// README.md warns of this.
test "one line that slides over 500 mm along itself makes the pins beside it wait" {
  slide = each(500, 501, -500, -501)
  before = offices(tower_xs, office_xs)
  var after = copy before
  after.grid["B"] = upright(9_000, slide, 14_000 + slide)
  for i, x in office_xs {
    pin = spot(:wall, name(i), x + 60, 900)
    expect carried(pin, before, after)
      == if slide.abs() > 500 and 0 < x < 18_000 { :stuck(:ambiguous) } else { :moved(pin) }
  }
}

// Bays that are widened or narrowed.

test "when a bay is widened, a pin on the west wall isn't taken to the next one" {
  (before, after) = (widened(1, 0), widened(1, 3_000))
  expect carried(spot(:wall, "0", -60, 900), before, after) == :stuck(:ambiguous)
  expect carried(spot(:wall, "4", 12_060, 900), before, after)
    == :moved(spot(:wall, "4", 15_060, 900))
}

test "however a bay is widened or narrowed, no pin ends up on another feature" {
  (bay, growth) = (each(0..4), each(-2_000, -400, 400, 1_000, 2_700, 3_000, 6_000, 9_000))
  before = Sheet { degrees: each(0, 90) }
  (floor, after) = (
    before.draw(widened(bay, 0)),
    each(before, Sheet { degrees: 30, x: 777 }).draw(widened(bay, growth)),
  )
  changes = matching.compare(floor, after)
  for i in 0..=8 {
    for kind in Kind.all {
      pin = Spot { kind, feature: name(i), at: before.place(point(3_000 * i + 60, 900)) }
      match carry(pin, floor, after, changes) {
        :moved(new) => expect new.feature == name(i)
        :stuck(_) => expect growth.abs() > 500
      }
    }
  }
}

// Bays that are inserted or cut out.

test "the pins beyond an inserted bay aren't left a bay away" {
  lines: List<(Name, Int)> = [("A", 0), ("B", 9_000), ("B1", 18_000), ("C", 27_000), ("D", 36_000)]
  before = offices(tower_xs, office_xs)
  after = offices(lines, [0, 4_000, 13_000, 22_000, 31_000, 36_000])
  expect carried(spot(:wall, "3", 22_060, 900), before, after) == :stuck(:ambiguous)
  expect carried(spot(:wall, "2", 13_060, 900), before, after) == :stuck(:ambiguous)
  expect carried(spot(:wall, "1", 4_060, 900), before, after)
    == :moved(spot(:wall, "1", 4_060, 900))
}

// A row of equal bays, each of which is named by the line on its west. Each has the same office.
fn row_of(bays: [Name]) -> Plan {
  labels: List<Name> = bays + ["end"]
  lines: List<(Name, Int)> = List.filled_by(labels.size, i => (labels[i], 6_000 * i))
  var floor = Plan { grid: grid_at(lines, [("1", 0), ("2", 7_000), ("3", 9_000)]) }
  for i, id in bays {
    x = 6_000 * i + 2_000
    floor.walls[id] = upright(x)
    floor.doors[id] = upright(x, 500, 1_400)
    floor.rooms[id] = rectangle(x, 0, x + 1_000, 6_000)
  }

  floor
}

// Grids are aligned by their largest families, so these lines decide which of those the row's is.
fn with_more_lines(take floor: Plan, ways: Int) -> Plan {
  var fuller = floor
  for i in 0..9 {
    at = 10_000 + 1_000 * i * i
    if ways >= 1 { fuller.grid["level {i}"] = level(0, 27_000, at) }
    if ways >= 2 {
      fuller.grid["slant {i}"] = segment(0, at, 20_000, at + 20_000)
    }
  }

  fuller
}

test "wherever bays are inserted or cut out, no pin ends up in another bay" {
  few: List<Name> = ["A", "B", "C", "D"]
  added: List<Name> = each(["new"], ["new", "newer"])
  at = each(1..=4)
  more = few[..at] + added + few[at..]
  (olds, news) = each((few, more), (more, few))
  ways = each(0..=2)

  // Either end of the building may be the one that keeps its coordinates.
  sheet =
    each(Sheet {}, Sheet { x: 6_000 * (olds.size - news.size) }, Sheet { degrees: 30, x: 777 })
  before = with_more_lines(row_of(olds), ways)
  after = sheet.draw(with_more_lines(row_of(news), ways))
  changes = matching.compare(before, after)
  for i, id in olds {
    for kind in Kind.all {
      carry = carrying.carry(spot(kind, id, 6_000 * i + 2_060, 900), before, after, changes)
      if carry is :moved(new) { expect new.feature == id }
    }
  }
}

// Returns the x of each wall that's in doubt once the grid has these lines. No wall moves.
fn doubted(lines: [(Name, Int)]) -> List<Int> {
  xs = [-4_000, 4_000, 9_000, 13_000, 22_000, 31_000]
  (before, after) = (offices(tower_xs, xs), offices(lines, xs))
  changes = matching.compare(before, after) else panic("most lines are where they were")
  xs.filter(x => changes.walls.get(name(xs.find(x) else -1)) == :ambiguous)
}

test "labels that move along cast doubt once the grid's width has changed by over 500 mm" {
  growth = each(500, 501, -500, -501)
  expect doubted([("A", 0), ("X", 9_000), ("B", 18_000), ("C", 27_000 + growth)])
    == if growth.abs() > 500 { [4_000, 9_000, 13_000, 22_000, 31_000] } else { [] }
}

test "the doubt reaches the nearest label that stayed, past any line that has lost its label" {
  expect doubted([("A", 0), ("X", 9_000), ("Y", 18_000), ("C", 27_000), ("D", 36_000)])
    == [4_000, 9_000, 13_000, 22_000, 31_000]
  expect doubted([("A", -9_000), ("X", 0), ("B", 9_000), ("C", 18_000), ("D", 27_000)])
    == [-4_000, 4_000]
}

// Lines that are only added, removed or lettered again.

test "a line that's only added, removed or lettered again leaves its bays' pins alone" {
  fewer = widened(0, 0)
  var more = widened(0, 0)
  for label, x in Map.of_pairs([(4, 9_000), (6, 12_000), (8, 18_000), (10, 24_000)]) {
    more.grid[name(label)] = upright(x)
  }

  pin = spot(:wall, "5", 15_060, 900)
  expect carried(pin, fewer, more) == :moved(pin) and carried(pin, more, fewer) == :moved(pin)
}

test "a line that's added within the building moves labels along, and no pins" {
  lines: List<(Name, Int)> = [("A", 0), ("B", 9_000), ("C", 13_500), ("D", 18_000), ("E", 27_000)]
  i = each(1..=3)
  pin = spot(:wall, name(i), office_xs[i] + 60, 900)
  expect carried(pin, offices(tower_xs, office_xs), offices(lines, office_xs)) == :moved(pin)
}

test "a bay that's added at the end casts no doubt, even if every label moves along" {
  expect doubted(tower_xs + [("E", 36_000)]) == []
  expect doubted([("A", -9_000), ("B", 0), ("C", 9_000), ("D", 18_000), ("E", 27_000)]) == []
}
