// Floors of several parts, such as a block and its wing or annex, each with its own grid lines.
import ./carrying { Carried }
import ./matching
import ./plan { Name, Plan, Spot }
import ./samples { Sheet, level, name, rectangle, segment, spot, together }

fn carried(from: Spot, before: Plan, after: Plan) -> Carried {
  carrying.carry(from, before, after, matching.compare(before, after))
}

const block_xs: [Int] = [0, 6_000, 12_000, 18_000, 24_000]

// Eight rooms by two. Its lines are lettered from the west, and numbered from the south.
fn block(xs: [Int] = block_xs, ys: [Int] = [0, 6_000]) -> Plan {
  var floor = Plan { grid: Map() }
  for i, x in xs {
    floor.grid["{"ABCDEF".char_list()[i]}"] = segment(x, 0, x, 6_000)
  }

  for i, y in ys { floor.grid[name(i + 1)] = level(0, 24_000, y) }
  floor.walls["s"] = segment(6_000, 0, 6_000, 3_000)
  floor.walls["n"] = segment(6_000, 3_000, 6_000, 6_000)
  for x in 0..24_000 by 3_000 {
    for y in [0, 3_000] {
      floor.rooms["{x} {y}"] = rectangle(x, y, x + 3_000, y + 3_000)
    }
  }

  floor
}

// `east` is how far the sheet has been shifted.
fn block_pins(east: Int = 0) -> List<Spot> {
  [
    spot(:room, "6000 0", 7_500 + east, 900),
    spot(:wall, "s", 6_060 + east, 900),
    spot(:wall, "s", 6_060 + east, 2_800),
  ]
}

// It's turned by 30 degrees, and has slid along its own x.
fn wing(slide: Int = 0) -> Plan {
  var floor = Plan { grid: Map() }
  for i in 0..3 {
    floor.grid["W{i + 1}"] = segment(6_000 * i, 0, 6_000 * i, 6_000)
  }

  for i in 0..2 { floor.grid["V{i + 1}"] = level(0, 12_000, 6_000 * i) }
  Sheet { degrees: 30, x: 50_000 }.draw(Sheet { x: slide }.draw(floor))
}

test "moving an angled wing doesn't move the pins in the main block" {
  (slide, east) = each((1_500, 1_000), (200, 0))
  after = Sheet { x: east }.draw(together([block(), wing(slide)]))
  for pin in block_pins() {
    expect carried(pin, together([block(), wing()]), after) == :stuck(:grids_unaligned)
  }
}

test "a block and its wing are followed onto another sheet" {
  before = together([block(), wing()])
  for i, pin in block_pins() {
    expect carried(pin, before, Sheet { x: 1_000 }.draw(before)) == :moved(block_pins(1_000)[i])
  }
}
