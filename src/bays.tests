import ./carrying { Carried }
import ./geometry { Segment }
import ./plan { Kind, Name, Spot }
import ./samples { Sheet, grid_at, level, name, point, segment, spot, tower, tower_xs, tower_ys }

fn carried(from: Spot, before: Plan, after: Plan) -> Carried {
  carrying.carry(from, before, after, matching.compare(before, after))
}

// Has north-south grid lines with these labels, and north-south walls at these x.
fn offices(lines: [(Name, Int)], xs: [Int]) -> Plan {
  Plan { ..tower(xs.map(x => segment(x, 0, x, 6_000))), grid: grid_at(lines, tower_ys) }
}

const office_xs: [Int] = [0, 4_000, 13_000, 22_000, 27_000]

test "the pins beyond an inserted bay aren't left a bay away" {
  lines: List<(Name, Int)> = [("A", 0), ("B", 9_000), ("B1", 18_000), ("C", 27_000), ("D", 36_000)]
  before = offices(tower_xs, office_xs)
  after = offices(lines, [0, 4_000, 13_000, 22_000, 31_000, 36_000])
  expect carried(spot(:wall, "3", 22_060, 900), before, after) == :stuck(:ambiguous)
  expect carried(spot(:wall, "2", 13_060, 900), before, after) == :stuck(:ambiguous)
  expect carried(spot(:wall, "1", 4_060, 900), before, after)
    == :moved(spot(:wall, "1", 4_060, 900))
}

test "a line that's added within the building moves labels along, and no pins" {
  lines: List<(Name, Int)> = [("A", 0), ("B", 9_000), ("C", 13_500), ("D", 18_000), ("E", 27_000)]
  i = each(1..=3)
  pin = spot(:wall, name(i), office_xs[i] + 60, 900)
  expect carried(pin, offices(tower_xs, office_xs), offices(lines, office_xs)) == :moved(pin)
}
