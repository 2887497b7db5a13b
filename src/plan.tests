import ./samples { grid_at, point, segment, spot, two_rooms, upright }

fn with_outline(take outline: Outline) -> Plan {
  Plan { grid: two_rooms().grid, rooms: Map.of_pairs([("r", Room { outline })]) }
}

test "an outline has to enclose an area without crossing itself" {
  two_rooms().validate()
  with_outline([point(0, 0), point(9, 0), point(0, 9), point(0, 0)]).validate()
  bow_tie = with_outline([point(0, 0), point(9, 9), point(9, 0), point(0, 20)])
  expect bow_tie.validate() fails error.Error { status: 400, .. }
  flat = with_outline([point(0, 0), point(5, 5), point(9, 9)])
  expect flat.validate() fails error.Error { status: 400, .. }
}

test "a plan has at most 5,000 walls" {
  var large = Plan { grid: two_rooms().grid }
  for i in 0..5_000 { large.walls["{i}"] = upright(i, 0, 1) }
  large.validate()
  large.walls["one more"] = segment(0, 0, 1, 1)
  expect large.validate() fails error.Error { status: 400, .. }
}

test "JSON with a repeated identifier or a segment of no length is refused" {
  line = `{"from":{"x":0,"y":0},"to":{"x":0,"y":9}}`
  expect json.try_decode<Plan>("\{\"grid\":\{\"A\":{line}}}") is not none
  expect json.try_decode<Plan>("\{\"grid\":\{\"A\":{line},\"A\":{line}}}") is none
  expect json.try_decode<Plan>("\{\"grid\":\{\"A\":{line.replace("9", "0")}}}") is none
}

test "a spot has to be at its feature, and on one side of a wall or a door" {
  floor = two_rooms()
  expect floor.problem_with(spot(:wall, "partition", 4_500, 3_000)) is none
  expect floor.problem_with(spot(:wall, "partition", 4_501, 3_000)) == :off_feature
  expect floor.problem_with(spot(:wall, "partition", 4_000, 3_000)) == :on_centre_line
  expect floor.problem_with(spot(:door, "entry", 2_401, 50)) == :off_feature
  expect floor.problem_with(spot(:door, "partition", 4_100, 3_000)) == :unknown_feature
  expect floor.problem_with(spot(:room, "office", 3_999, 3_000)) is none
  expect floor.problem_with(spot(:room, "office", 4_001, 3_000)) == :off_feature
}

test "the 500 mm are exact beside a slanting wall, and past its ends" {
  far = each(0, 999_000_000)
  wall = segment(far, far, far + 3_000, far + 4_000)
  for (x, y) in [(-700, -100), (100, -700), (3_700, 4_100), (2_900, 4_700)] {
    expect problem_beside(wall, point(far + x, far + y)) is none
  }

  for (x, y) in [(1_099, 2_300), (1_901, 1_700), (-341, -370), (3_341, 4_370)] {
    expect problem_beside(wall, point(far + x, far + y)) == :off_feature
  }
}

test "a spot is judged at the ends of the range" {
  far = 1_000_000_000
  at = point(each(-far, far), far)
  expect problem_beside(segment(-far, -far, far, far - 1), at)
    == if at.x == far { none } else { some(:off_feature) }
}

test "a grid needs lines that cross" {
  var floor = two_rooms()
  floor.grid.retain((label, _) => label is "A" | "B")
  expect floor.validate() fails error.Error { status: 400, .. }
}

test "each of the families that align a plan needs two lines that are over 20 mm apart" {
  gap = each(0, 20, 21)
  close: List<(Name, Int)> = [("A", 0), ("B", gap)]
  far: List<(Name, Int)> = [("1", 0), ("2", 7_000)]
  floor = Plan { grid: each(grid_at(close, far), grid_at(far, close)) }
  if gap > 20 {
    floor.validate()
  } else {
    expect floor.validate() fails error.Error { status: 400, .. }
  }
}

test "a smaller family doesn't make up for one that aligns the plan, or count against it" {
  var floor = two_rooms()
  floor.grid["slant"] = segment(0, 0, 6_000, 6_000)
  floor.validate()

  for label in ["again", "once more"] { floor.grid[label] = segment(0, 0, 6_000, 6_000) }
  expect floor.validate() fails error.Error { status: 400, .. }
}

test "an outline can't cross itself at a corner" {
  corners = [(0, 0), (2, 2), (6, 6), (6, -2), (2, 2), (0, 4)]
  bow_tie = with_outline(corners.map(((x, y)) => point(1_000 * x, 1_000 * y)))
  expect bow_tie.validate() fails error.Error { status: 400, .. }
}

type Step = Int where 0 <= it <= 4

// The outline goes along the lines of a chessboard, so the test can count how often it goes around
// each square.
test "an outline that's accepted goes around each part of its room once, the same way" (
  xs: [Step; 4],
  ys: [Step; 4],
) {
  far = each(0, 999_000_000)
  var corners = List<Point>(), windings = Set<Int>()
  for i in 0..4 {
    for y in [ys[i], ys[(i + 1) % 4]] { corners.push(point(far + 1_000 * xs[i], far + 1_000 * y)) }
  }

  for x in 0..4 {
    for y in 0..4 {
      var winding = 0
      for i in 0..4 {
        if xs[i] > x and ys[i] <= y < ys[(i + 1) % 4] { winding += 1 }
        if xs[i] > x and ys[(i + 1) % 4] <= y < ys[i] { winding -= 1 }
      }

      if winding != 0 { windings.add(winding) }
    }
  }

  if windings.keys() is [1] | [-1] and not geometry.crosses_itself(corners) {
    with_outline(corners).validate()
  } else {
    expect with_outline(corners).validate() fails error.Error { status: 400, .. }
  }
}

test "an outline may touch itself, to go around a core, but not be traced twice" (degrees: u16) {
  sheet = samples.Sheet { degrees, x: each(0, 999_000_000), y: each(0, -999_000_000) }
  corners = [(0, 0), (9, 0), (9, 9), (0, 9), (0, 0), (3, 3), (3, 6), (6, 6), (6, 3), (3, 3)]
  ring = corners.map(((x, y)) => sheet.place(point(5_000 * x, 5_000 * y)))
  with_outline(ring).validate()
  expect with_outline(ring + ring).validate() fails error.Error { status: 400, .. }
}
