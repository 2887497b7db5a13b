// Floors of several parts, such as a block and its wing or annex, each with its own grid lines.
import ./carrying
import ./matching
import ./outcomes { carried }
import ./plan { Name, Plan, Spot }
import ./samples {
  Sheet, is_near, level, name, point, rectangle, segment, spot, together, upright, with_rooms,
}

const block_xs: [Int] = [0, 6_000, 12_000, 18_000, 24_000]

// Eight rooms by two. Its lines are lettered from the west, and numbered from the south.
pub fn block(xs: [Int] = block_xs, ys: [Int] = [0, 6_000]) -> Plan {
  var floor = Plan { grid: Map() }
  for i, x in xs { floor.grid["{"ABCDEF".char_list()[i]}"] = upright(x) }

  for i, y in ys { floor.grid[name(i + 1)] = level(0, 24_000, y) }
  floor.walls["s"] = upright(6_000, 0, 3_000)
  floor.walls["n"] = upright(6_000, 3_000, 6_000)
  for x in 0..24_000 by 3_000 {
    for y in [0, 3_000] {
      floor.rooms["{x} {y}"] = rectangle(x, y, x + 3_000, y + 3_000)
    }
  }

  floor
}

// `east` is how far the sheet has been shifted.
pub fn block_pins(east: Int = 0) -> List<Spot> {
  [
    spot(:room, "6000 0", 7_500 + east, 900),
    spot(:wall, "s", 6_060 + east, 900),
    spot(:wall, "s", 6_060 + east, 2_800),
  ]
}

// It's turned by 30 degrees, and has slid along its own x.
pub fn wing(slide: Int = 0) -> Plan {
  var floor = Plan { grid: Map() }
  for i in 0..3 { floor.grid["W{i + 1}"] = upright(6_000 * i) }

  for i in 0..2 { floor.grid["V{i + 1}"] = level(0, 12_000, 6_000 * i) }
  Sheet { degrees: 30, x: 50_000 }.draw(Sheet { x: slide }.draw(floor))
}

test "moving an angled wing doesn't move the pins in the main block" {
  (slide, east) = each((1_500, 1_000), (200, 0))
  after = Sheet { x: east }.draw(together([block(), wing(slide)]))
  for pin in block_pins() {
    expect carried(pin, together([block(), wing()]), after) == :stuck(:grids_unaligned)
  }
}

test "a block and its wing are followed onto another sheet" {
  before = together([block(), wing()])
  for i, pin in block_pins() {
    expect carried(pin, before, Sheet { x: 1_000 }.draw(before)) == :moved(block_pins(1_000)[i])
  }
}

// A part with a line every 6 m that runs north, and `rows` that run east. It's filled with two rows
// of rooms, each with a door and its own pieces of wall. Every label and id begins with `prefix`.
data Part { prefix: Text, columns: Int, rows: Int }

fn Part.width(self) -> Int { 6_000 * (@columns - 1) }

fn Part.corners(self) -> List<(Int, Int)> {
  List.filled_by(@width() / 1_500, i => (3_000 * (i / 2), 3_000 * (i % 2)))
}

fn Part.id(self, x: Int, y: Int) -> Name { "{@prefix} {x} {y}" }

fn Part.plan(self) -> Plan {
  var floor = Plan { grid: Map() }
  for i in 0..@columns { floor.grid["{@prefix} x{i}"] = upright(6_000 * i) }

  for i in 0..@rows {
    floor.grid["{@prefix} y{i}"] = level(0, @width(), 6_000 * i / (@rows - 1))
  }

  for (x, y) in @corners() {
    floor.rooms[@id(x, y)] = rectangle(x, y, x + 3_000, y + 3_000)
    floor.doors[@id(x, y)] = level(x + 500, x + 1_400, y)
    floor.walls[@id(x, y)] = level(x, x + 3_000, y)
    floor.walls["{@id(x, y)} west"] = upright(x, y, y + 3_000)
  }

  floor
}

// A wall has a pin near each end.
fn Part.pins(self) -> List<Spot> {
  @corners().flat_map(((x, y)) => [
    spot(:room, @id(x, y), x + 1_500, y + 1_500),
    spot(:door, @id(x, y), x + 900, y + 60),
    spot(:wall, @id(x, y), x + 100, y + 60),
    spot(:wall, @id(x, y), x + 2_900, y + 60),
    spot(:wall, "{@id(x, y)} west", x + 60, y + 100),
    spot(:wall, "{@id(x, y)} west", x + 60, y + 2_900),
  ])
}

fn with_new_labels(floor: Plan) -> Plan {
  Plan { ..floor, grid: Map.of_pairs(floor.grid.map((label, line) => (primed(label), line))) }
}

fn primed(label: Str) -> Name { "{label}'" }

// Between them, these let any two of the four families be the ones that align the plan.
type Lines = Int where 2 <= it <= 4
data Layout { columns: Lines, rows: Lines }
type Angle = Int where 15 <= it <= 75
type Steps = Int where -20 <= it <= 20

test "however an angled wing slides, the block's pins stay where they were on it, or wait" (
  layouts: [Layout; 2],
  angle: Angle,
  steps: Steps,
  degrees: u16,
) {
  main = Part { prefix: "block", columns: layouts[0].columns, rows: layouts[0].rows }
  other = Part { prefix: "wing", columns: layouts[1].columns, rows: layouts[1].rows }
  (site, step) = (Sheet { degrees: angle, x: 40_000 }, steps * each(15, 300))
  slid = each(Sheet { x: step }, Sheet { y: step }).draw(other.plan())
  sheet = each(Sheet {}, Sheet { degrees, x: 1_000 })
  before = together([main.plan(), site.draw(other.plan())])
  revised = sheet.draw(together([main.plan(), site.draw(slid)]))
  after = if each(false, true) { with_new_labels(revised) } else { revised }
  changes = matching.compare(before, after)
  for pin in main.pins() {
    match carrying.carry(pin, before, after, changes) {
      :moved(new) => expect new.feature == pin.feature and is_near(new.at, sheet.place(pin.at), 25)
      :stuck(_) => expect step != 0
    }
  }
}

test "rounding on a turned sheet isn't taken for a wing that has moved" {
  (narrow, degrees) = (Part { prefix: "narrow", columns: 2, rows: 3 }, each(0..360))
  sharp = Sheet { degrees: 15, x: 40_000 }.draw(Part { ..narrow, prefix: "wing" }.plan())
  floor = each(together([block(), wing()]), together([narrow.plan(), sharp]))
  expect is_aligned(floor, Sheet { degrees, x: 1_000 }.draw(floor))
  expect is_aligned(Sheet { degrees }.draw(floor), Sheet { degrees: 7 * degrees }.draw(floor))
}

// Four lines each way make the block's the two families that align the plan.
fn deep_block() -> Plan { block(ys: [0, 2_000, 4_000, 6_000]) }

fn is_aligned(before: Plan, after: Plan) -> Bool { matching.compare(before, after) is not none }

// These three lines help to align a plain block, whose lines 1 and 2 are then a third family.
fn slanted() -> Plan {
  lines = List.filled_by(3, i => (name(10 + i), segment(5_000 * i, 0, 5_000 * i + 4_000, 3_000)))
  Plan { grid: Map.of_pairs(lines) }
}

// The slanted lines move sideways by four fifths of that, which is 19.2 or 20.8 mm.
test "a third family may disagree by 20 mm, whether or not it keeps its labels" {
  north = each(24, 26, -24, -26)
  revised = together([deep_block(), Sheet { y: north }.draw(slanted())])
  after = if each(false, true) { with_new_labels(revised) } else { revised }
  expect is_aligned(together([deep_block(), slanted()]), after) == (north.abs() == 24)
}

test "a family that's turned disagrees too" {
  after = together([deep_block(), Sheet { degrees: 1 }.draw(wing())])
  expect not is_aligned(together([deep_block(), wing()]), after)
}

test "a family doesn't disagree because a line is added, removed, renamed or moved by itself" {
  ys: List<Int> = each([0, 3_000, 6_000], [-6_000, 0, 6_000], [6_000], [0, 6_300], [])
  revised = together([block(ys: ys), slanted()])
  after = if each(false, true) { with_new_labels(revised) } else { revised }
  expect is_aligned(together([block(), slanted()]), after)
}

// Its lines are in line with the block's B, C and D, until it moves east.
fn annex(east: Int = 0) -> Plan {
  var floor = Plan { grid: Map() }
  for i in 0..3 { floor.grid["N{i + 1}"] = upright(6_000 * i, 0, 4_000) }

  for i in 0..4 {
    floor.rooms["r{i + 1}"] = rectangle(3_000 * i, 0, 3_000 * i + 3_000, 4_000)
  }

  Sheet { x: 6_000 + east, y: 20_000 }.draw(floor)
}

fn annex_pins(east: Int = 0) -> List<Spot> {
  List.filled_by(4, i => spot(:room, "r{i + 1}", 7_500 + 3_000 * i + east, 22_000))
}

test "an annex that moves with its grid lines doesn't hand its pins to the rooms next door" {
  (before, after) = (together([block(), annex()]), together([block(), annex(each(3_000, 6_000))]))
  expect annex_pins().all(pin => carried(pin, before, after) is :stuck(_))
}

test "lettering the block again moves no pin, in the block or the annex" {
  relettered = block(xs: [0, 6_000, 9_000, 12_000, 18_000, 24_000])
  for pin in block_pins() + annex_pins() {
    expect carried(pin, together([block(), annex()]), together([relettered, annex()]))
      == :moved(pin)
  }
}

fn wing_of_offices(slide: Int = 0) -> Plan {
  offices = with_rooms(List.filled_by(4, i => (3_000 * i + slide, 3_000 * (i + 1) + slide)))
  Plan { ..wing(slide), rooms: Sheet { degrees: 30, x: 50_000 }.draw(offices).rooms }
}

test "a wing that moves with its grid lines doesn't hand its pins to the offices next door" {
  before = together([deep_block(), wing_of_offices()])
  after = together([deep_block(), wing_of_offices(3_000)])
  for i, (x, y) in [(49_799, 3_348), (52_397, 4_848), (54_995, 6_348), (57_593, 7_848)] {
    pin = spot(:room, name(i), x, y)
    expect carried(pin, before, before) == :moved(pin)
    expect carried(pin, before, after) == :stuck(:grids_unaligned)
  }
}

// Checks that each of the parts' pins is on its own feature, if it doesn't wait.
fn expect_own_features(parts: [(Part, Sheet)], before: Plan, after: Plan) {
  changes = matching.compare(before, after)
  for (part, site) in parts {
    for pin in part.pins().map(it => Spot { ..it, at: site.place(it.at) }) {
      if carrying.carry(pin, before, after, changes) is :moved(new) {
        expect new.feature == pin.feature
      }
    }
  }
}

// Which lines the annex has, whether the block's run north through it, and whether the block gains
// one and is lettered again.
data Drafting {
  layout: Layout,
  has_rows: Bool = false,
  has_long_lines: Bool = true,
  is_relettered: Bool = false,
}

const main_part = Part { prefix: "block", columns: 5, rows: 2 }

fn Drafting.block(self, is_revised: Bool) -> Plan {
  var floor = main_part.plan()
  xs: List<Int> = if is_revised and @is_relettered { block_xs + [9_000] } else { block_xs }
  for i, x in xs.sorted() {
    floor.grid["block x{i}"] = upright(x, 0, if @has_long_lines { 60_000 } else { 6_000 })
  }

  floor
}

fn Drafting.annex(self) -> Part {
  Part { prefix: "annex", columns: @layout.columns, rows: if @has_rows { @layout.rows } else { 0 } }
}

type Rooms = Int where -3 <= it <= 3

// The numbers are coarse, so that lines and rooms often land just where others were.
test "wherever a part moves with its grid lines, each pin stays on its own feature, or waits" (
  drafting: Drafting,
  start: Rooms,
  east: Rooms,
  north: Rooms,
  degrees: u16,
) {
  part = drafting.annex()
  site = Sheet { degrees: each(0, 30, 90), x: 3_000 * start + each(0, 1_000), y: 30_000 }
  move = each(
    Sheet { x: 3_000 * east },
    Sheet { y: 3_000 * north },
    Sheet { degrees: each(0, 10, 90), x: 3_000 * east, y: 3_000 * north },
  )

  // A square grid that's turned onto itself has only been labeled again, which doesn't count.
  if move == (Sheet { degrees: 90, x: 6_000 }) and part.columns == 2 and part.rows == 2 { return }

  before = together([drafting.block(false), site.draw(part.plan())])
  after = together([drafting.block(true), site.draw(move.draw(part.plan()))])
  sheet = each(Sheet {}, Sheet { degrees, x: 777 })
  expect_own_features([(main_part, Sheet {}), (part, site)], before, sheet.draw(after))
}

test "a part's pins wait between its lines, even where one of the block's runs between them" {
  drafting = Drafting { layout: Layout { columns: 4, rows: 2 }, has_rows: true }
  (part, site) = (drafting.annex(), Sheet { x: each(0, 1_000), y: 30_000 })
  var sparse = part.plan()
  sparse.grid.retain((label, _) => label != "annex x1" and label != "annex x2")
  before = together([drafting.block(false), site.draw(sparse)])
  after = together([drafting.block(true), site.draw(Sheet { x: 3_000 }.draw(sparse))])
  for pin in part.pins() {
    expect carried(Spot { ..pin, at: site.place(pin.at) }, before, after) is :stuck(_)
  }
}

test "a bay that's inserted in an annex is noticed, though the block is wider" {
  var longer = annex(6_000)
  longer.grid["N1"] = annex().grid["N1"]
  longer.grid["N1a"] = annex().grid["N2"]
  after = together([block(), longer])
  expect annex_pins().all(pin => carried(pin, together([block(), annex()]), after) is :stuck(_))
}

test "an annex's lines count as moved from 501 mm, across or along them" {
  (step, is_east) = (each(500, 501, -500, -501), each(true, false))
  move = if is_east { Sheet { x: step } } else { Sheet { y: step } }
  (before, after) = (together([block(), annex()]), together([block(), move.draw(annex())]))
  for pin in annex_pins() {
    expect carried(pin, before, after)
      == if step.abs() > 500 {
        :stuck(:ambiguous)
      } else {
        :moved(Spot { ..pin, at: move.place(pin.at) })
      }
  }
}

// The family as a whole keeps its width, or it would count as a bay that's inserted or cut out.
test "lines that are only added, removed, lettered again or drawn longer move no pin" {
  xs: List<Int> = each(block_xs, [0, 12_000, 18_000, 24_000], [0, 3_000] + block_xs[1..])
  annex_xs: List<Int> = each([6_000, 12_000, 18_000], [12_000, 18_000], [0, 6_000, 12_000, 18_000])
  (from, to) = each((20_000, 24_000), (19_000, 25_000), (20_000, 30_000))
  var after = together([block(xs: xs), Plan { ..annex(), grid: Map() }])
  for i, x in annex_xs { after.grid["N{i + 1}"] = upright(x, from, to) }
  for pin in block_pins() + annex_pins() {
    expect carried(pin, together([block(), annex()]), after) == :moved(pin)
  }
}

// It's the annex that the alignment follows. In the second case, two of the block's labels have
// moved along by just as far.
test "a block that's lettered again doesn't have its pins carried along with an annex" {
  (columns, from, to) = each((4, 3_000, 6_000), (2, 0, -6_000))
  drafting = Drafting {
    layout: Layout { columns, rows: 2 },
    has_long_lines: columns == 4,
    is_relettered: true,
  }

  part = drafting.annex().plan()
  before = together([drafting.block(false), Sheet { x: from, y: 30_000 }.draw(part)])
  after = together([drafting.block(true), Sheet { x: to, y: 30_000 }.draw(part)])
  for x in [9_000, 18_000] {
    pin = spot(:wall, "block {x} 0 west", x + 60, 900)
    expect carried(pin, before, Sheet { x: 777 }.draw(after)) == :stuck(:ambiguous)
  }
}

test "an annex's move isn't hidden by a new line of the block that runs where its own did" {
  (from, move) = each((9_000, Sheet { x: 6_000 }), (-3_000, Sheet { degrees: 90, x: 6_000 }))
  layout = Layout { columns: 3, rows: 2 }
  drafting = Drafting { layout, has_rows: move.degrees == 90, is_relettered: true }
  (part, site) = (drafting.annex().plan(), Sheet { x: from, y: 30_000 })
  before = together([drafting.block(false), site.draw(part)])
  after = together([drafting.block(true), site.draw(move.draw(part))])
  for pin in drafting.annex().pins() {
    expect carried(Spot { ..pin, at: site.place(pin.at) }, before, after) is :stuck(_)
  }
}

test "a wing that slides along its only lines is noticed, though the block's run across them" {
  drafting = Drafting { layout: Layout { columns: 2, rows: 2 } }
  (part, site) = (drafting.annex().plan(), Sheet { degrees: each(30, 90), x: 3_000, y: 30_000 })
  before = together([drafting.block(false), site.draw(part)])
  after = together([drafting.block(true), site.draw(Sheet { y: 3_000 }.draw(part))])
  pin = Spot { kind: :room, feature: "annex 0 3000", at: site.place(point(900, 3_900)) }
  expect carried(pin, before, after) is :stuck(_)
}

test "a family's lines may all be drawn further along, if others cross them" {
  var after = block()
  for _, edit line in after.grid {
    if line.from.x == line.to.x { line = upright(line.from.x, 2_000, 8_000) }
  }

  for pin in block_pins() { expect carried(pin, block(), after) == :moved(pin) }
}

// No line has moved far enough to cast doubt on its bays, and a piece of wall leaves its pins
// level.
test "when an annex moves a little, a pin near a joint isn't left on the next piece of wall" {
  (part, site) = (Part { prefix: "annex", columns: 3, rows: 0 }, Sheet { x: 6_000, y: 30_000 })
  before = together([main_part.plan(), site.draw(part.plan())])
  after = together([main_part.plan(), Sheet { ..site, x: 6_400 }.draw(part.plan())])
  expect carried(spot(:wall, "annex 3000 0", 9_100, 30_060), before, after) == :stuck(:vanished)
  middle = spot(:wall, "annex 3000 0", 10_500, 30_060)
  expect carried(middle, before, after) == :moved(middle)
}

type Nudge = Int where -500 <= it <= 500

test "however little a part moves with its lines, each pin stays on its own feature, or waits" (
  drafting: Drafting,
  east: Nudge,
  north: Nudge,
  degrees: u16,
) {
  (part, site) = (drafting.annex(), Sheet { degrees: each(0, 30), x: 6_000, y: 30_000 })
  move = each(Sheet { x: east }, Sheet { y: north }, Sheet { x: east, y: north })
  before = together([drafting.block(false), site.draw(part.plan())])
  after = together([drafting.block(true), site.draw(move.draw(part.plan()))])
  sheet = each(Sheet {}, Sheet { degrees, x: 777 })
  expect_own_features([(main_part, Sheet {}), (part, site)], before, sheet.draw(after))
}
