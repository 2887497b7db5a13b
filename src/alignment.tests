import ./geometry { Segment }
import ./motion { no_motion }
import ./outcomes { carried }
import ./plan { Name }
import ./samples {
  Sheet, grid_at, is_near, level, on_uneven_grid, point, redrawn, segment, spot, tower, tower_xs,
  two_rooms, upright, with_segments,
}

// Whether the alignment takes the floor's far corners where the sheet does.
fn finds(before: Plan, after: Plan, sheet: Sheet) -> Bool {
  motion = align(before, sheet.draw(after)) else return false
  [point(0, 0), point(12_000, 6_000)].all(corner => {
    geometry.nearest_point(motion.apply(corner.vector())) is some(at)
      and is_near(at, sheet.place(corner), 5)
  })
}

// Gives the lines new labels, in the order that they're listed.
fn relabeled(take floor: Plan, labels: [Name]) -> Plan {
  lines = floor.grid.values()
  Plan { ..floor, grid: Map.of_pairs(List.filled_by(lines.size, i => (labels[i], lines[i]))) }
}

// Adds a line to the west of A, and letters them all again from there.
fn relettered(take floor: Plan) -> Plan {
  var wider = relabeled(floor, ["B", "C", "D", "1", "2"])
  wider.grid["A"] = upright(-6_000, -1_000, 7_000)
  wider
}

fn bare() -> Plan { Plan { grid: two_rooms().grid } }

expect align(two_rooms(), two_rooms()) == no_motion

test "a drawing may be turned and shifted by any amount" (degrees: u16, x: i16, y: i16) {
  sheet = Sheet { degrees, x: Int(x) * 10_000, y }
  expect finds(two_rooms(), redrawn(two_rooms(4_300)), sheet)
}

test "a shift of exactly one bay isn't mistaken for none" {
  expect finds(bare(), bare(), Sheet { x: 6_000 })
}

test "an unchanged grid is trusted, even if the new rooms look like the old ones turned around" {
  expect finds(two_rooms(4_000), two_rooms(8_000), Sheet {})
}

test "one line may move, go or be added" {
  var after = two_rooms()
  match each(0..3) {
    0 => after.grid["C"] = upright(12_300, -1_000, 7_000)
    1 => _ = after.grid.swap_remove("A")
    else => after.grid["B.5"] = upright(9_000, -1_000, 7_000)
  }

  expect finds(two_rooms(), after, each(Sheet {}, Sheet { degrees: 30, x: 777 }))
}

test "when every label changes, the shapes find the way" {
  after = relabeled(two_rooms(), ["P", "Q", "R", "8", "9"])
  expect finds(two_rooms(), after, each(Sheet {}, Sheet { degrees: 180, x: 50_000, y: 3 }))
}

test "labels that have moved along by a line don't drag the pins with them" {
  expect finds(two_rooms(), relettered(two_rooms()), Sheet {})
}

test "there's no alignment if the labels and the shapes disagree on a new sheet" {
  sheet = Sheet { x: each(6_000, 777) }
  expect align(two_rooms(), sheet.draw(relettered(two_rooms()))) is none
}

test "there's no alignment if nothing tells two fits apart" {
  expect align(bare(), relettered(bare())) is none

  // This floor is the same when it's turned around.
  even = Plan { ..two_rooms(6_000), doors: Map() }
  expect align(even, Sheet { x: 777 }.draw(relabeled(even, ["P", "Q", "R", "8", "9"]))) is none
}

test "there's no alignment with a drawing at another scale" {
  doubled = Plan {
    grid: Map.of_pairs(two_rooms().grid.map((label, it) => {
      (label, segment(2 * it.from.x, 2 * it.from.y, 2 * it.to.x, 2 * it.to.y))
    })),
    walls: Map.of_pairs([("south", segment(0, 0, 24_000, 0))]),
  }

  expect align(two_rooms(), doubled) is none
}

test "a grid's lines needn't be square to each other" {
  skewed = Plan {
    grid: Map.of_pairs([
      ("A", segment(0, 0, 3_000, 9_000)),
      ("B", segment(5_000, 0, 8_000, 9_000)),
      ("1", segment(0, 0, 12_000, 0)),
    ]),
  }

  expect finds(skewed, skewed, Sheet { degrees: 77, x: -40_000, y: 9_000 })
}

// As when a drawing is exported with y pointing down.
fn upside_down(lines: Map<Name, Segment>, y: Int) -> Map<Name, Segment> {
  Map.of_pairs(lines.map((id, it) => (id, segment(it.from.x, y - it.from.y, it.to.x, y - it.to.y))))
}

fn mirrored(floor: Plan, y: Int) -> Plan {
  Plan {
    grid: upside_down(floor.grid, y),
    walls: upside_down(floor.walls, y),
    doors: upside_down(floor.doors, y),
  }
}

test "there's no alignment with a mirror image, which would swap the north and south walls" {
  var floor = Plan { ..two_rooms(), rooms: Map(), doors: each(Map(), two_rooms().doors) }
  floor.grid["1.5"] = segment(-1_000, 3_000, 13_000, 3_000)
  expect align(floor, mirrored(floor, each(0, 6_000))) is none
}

// Keeps the grid lines whose labels are letters of `labels`.
fn with_lines(labels: Str) -> Plan {
  var floor = Plan { ..two_rooms(), rooms: Map() }
  floor.grid.retain((label, _) => labels.contains(label))
  floor
}

// One line can't say which of its sides is which, so such a grid fits over itself when it's
// flipped.
test "a wall's sides aren't swapped when a drawing is turned around its only crossing" {
  floor = with_lines("B1")
  expect align(floor, Sheet { degrees: 180, x: 12_000 }.draw(floor)) is none
}

test "a wall's sides aren't swapped when a drawing is mirrored in its only line that way" {
  floor = with_lines(each("B1", "AB1", "ABC1"))
  expect align(floor, mirrored(floor, each(0, 777))) is none
}

test "a sparse grid is still followed, on any sheet" (degrees: u16) {
  floor = with_lines(each("B1", "AB1", "ABC1", "A12"))
  after = Plan { ..floor, walls: two_rooms(4_300).walls }
  expect finds(floor, after, Sheet {}) and finds(floor, after, Sheet { degrees, x: 777, y: 555 })
}

test "there's no alignment if the grid is moved over a building that hasn't" {
  after = Plan { ..two_rooms(), grid: Sheet { x: 4_000 }.draw(two_rooms()).grid }
  expect align(two_rooms(), after) is none
}

type Metres = Int where -12 <= it <= 12

test "wherever the grid is put, a building that has stayed put isn't taken to have moved" (
  x: Metres,
  y: Metres,
  degrees: u16,
) {
  sheet = Sheet { degrees: each(0, degrees), x: 1_000 * x, y: each(0, 1_000 * y) }
  after = Plan { ..two_rooms(), grid: sheet.draw(two_rooms()).grid }
  motion = align(two_rooms(), after) else return
  for _, wall in after.walls {
    expect (motion.apply(wall.from.vector()) - wall.from.vector()).length() <= 500
  }
}

test "a grid may be moved by itself as far as a wall is followed" {
  x = each(500, 501)
  after = Plan { ..two_rooms(), grid: Sheet { x }.draw(two_rooms()).grid }
  expect (align(two_rooms(), after) is none) == (x == 501)
}

fn enlarged(lines: Map<Name, Segment>, percent: Int) -> Map<Name, Segment> {
  Map.of_pairs(lines.map((id, it) => {
    ends = [it.from, it.to].map(end => point(end.x * percent / 100, end.y * percent / 100))
    (id, Segment { from: ends[0], to: ends[1] })
  }))
}

fn scaled(floor: Plan, percent: Int) -> Plan {
  Plan {
    grid: enlarged(floor.grid, percent),
    walls: enlarged(floor.walls, percent),
    doors: enlarged(floor.doors, percent),
  }
}

test "there's no alignment with a sparse grid at twice the scale" {
  walls = [2_000, 4_000, 7_000, 9_000, 11_000].map(x => upright(x))
  floor = Plan { ..with_segments(:wall, walls), grid: with_lines("AB1").grid }
  expect align(floor, scaled(floor, 200)) is none
}

test "no grid is aligned with the same drawing at another scale" {
  floor = with_lines(each("A", "B", "AB", "AC", "BC", "ABC") + each("1", "2", "12"))
  after = scaled(floor, each(10, 50, 150, 200, 1_000, 2_540))
  expect align(floor, each(Sheet {}, Sheet { degrees: 30, x: 777 }).draw(after)) is none
}

test "a grid that's labeled from its other corner doesn't turn the building around" {
  after = relabeled(two_rooms(), ["C", "B", "A", "2", "1"])
  expect align(two_rooms(), Sheet { x: 777 }.draw(after)) is none
}

test "however the labels are shuffled, an unchanged floor is aligned rightly or not at all" {
  labels = each("ABC", "ACB", "BAC", "BCA", "CAB", "CBA") + each("12", "21")
  floor = Plan { ..two_rooms(), rooms: Map() }
  after = relabeled(floor, labels.char_list().map(letter => label_of(letter)))
  sheet = each(Sheet {}, Sheet { x: 6_000 }, Sheet { degrees: 33 }, Sheet { degrees: 180 })
  expect finds(floor, after, sheet) or align(floor, sheet.draw(after)) is none
}

fn label_of(letter: Char) -> Name { "{letter}" }

test "a mirror image isn't followed because its labels were reversed too" {
  var floor = Plan { ..two_rooms(), rooms: Map() }
  floor.doors["back"] = segment(9_000, 0, 9_900, 0)
  labels = each("CBA12", "ABC21").char_list().map(letter => label_of(letter))
  expect align(floor, relabeled(mirrored(floor, 0), labels)) is none
}

fn is_accepted(floor: Plan) -> Bool {
  floor.validate() catch _ { return false }
  true
}

// The walls' middles are symmetric about y = 0, so only the grid can give the mirror away.
test "whatever grid is accepted, a mirror image of its floor isn't aligned" {
  ys: List<Int> = each([0], [0, 0], [-10, 10], [0, 21], [0, 7_000], [-7_000, 7_000], [0, 0, 7_000])
  xs: List<Int> = each([0], [0, 20], [0, 9_000], [0, 9_000, 18_000])
  lines = grid_at(
    List.filled_by(xs.size, i => (label_of("ABC".char_list()[i]), xs[i])),
    List.filled_by(ys.size, i => (label_of("123".char_list()[i]), ys[i])),
  )

  walls = [segment(0, -4_000, 6_000, -4_000), segment(2_000, 4_000, 4_000, 4_000)]
  floor = Plan { ..tower(walls), grid: lines }
  sheet = Sheet { degrees: each(0, 90) }
  after = each(sheet, Sheet { degrees: 180, x: 777 }).draw(mirrored(floor, 0))
  if is_accepted(sheet.draw(floor)) { expect align(sheet.draw(floor), after) is none }
}

// The walls' middles are symmetric about y = 0, and so are these lines.
fn on_close_lines(gap: Int) -> Plan {
  walls = [segment(0, -4_000, 6_000, -4_000), segment(2_000, 4_000, 4_000, 4_000)]
  Plan { ..tower(walls), grid: grid_at(tower_xs, [("1", -gap), ("2", 0), ("3", gap)]) }
}

test "a mirror image isn't aligned because its lines are each within 20 mm of the next" {
  floor = on_close_lines(15)
  expect is_accepted(floor) and align(floor, mirrored(floor, 0)) is none
}

test "however close an accepted grid's lines are, it's aligned with itself and not its mirror" {
  floor = on_close_lines(each(0..=45))
  if not is_accepted(floor) { return }

  sheet = each(Sheet {}, Sheet { degrees: 90, x: 777 })
  expect finds(floor, floor, sheet) and align(floor, sheet.draw(mirrored(floor, 0))) is none
}

test "walls that move into their mirror image are followed if the grid rules a mirror out" {
  (olds, news) = (
    [level(0, 900, 2_750), level(3_000, 3_900, 2_750)],
    [level(0, 900, 3_240), level(3_000, 3_900, 3_240)],
  )
  (pin, sheet) = (spot(:wall, "0", 100, 2_800), Sheet { x: 777 })
  expect carried(pin, with_segments(:wall, olds), sheet.draw(with_segments(:wall, news)))
    == :stuck(:grids_unaligned)
  expect carried(pin, on_uneven_grid(olds), sheet.draw(on_uneven_grid(news)))
    == :moved(spot(:wall, "0", 877, 3_290))
}
