import ./matching
import ./outcomes { carried }
import ./samples {
  Digit, Move, Sheet, Slip, is_near, level, name, on_uneven_grid, point, rectangle, redrawn,
  segment, spot, tower, two_rooms, upright, with_rooms, with_segments,
}

fn carried_to(after: Plan, from: Spot) -> Carried { carried(from, two_rooms(), after) }

test "a pin keeps its face when its wall moves past it and is drawn the other way" {
  after = redrawn(two_rooms(4_400))
  expect carried_to(after, spot(:wall, "partition", 4_060, 900))
    == :moved(spot(:wall, "partition'", 4_460, 900))
  expect carried_to(after, spot(:wall, "partition", 3_940, 900))
    == :moved(spot(:wall, "partition'", 4_340, 900))
}

test "a pin slides with a whole wall, and stays level on one that's extended" {
  var after = two_rooms()
  pin = spot(:wall, "partition", 4_060, 900)
  after.walls["partition"] = upright(4_000, 300, 6_300)
  expect carried_to(after, pin) == :moved(spot(:wall, "partition", 4_060, 1_200))
  after.walls["partition"] = upright(4_100, -2_000, 6_000)
  expect carried_to(after, pin) == :moved(spot(:wall, "partition", 4_160, 900))
}

test "on a wall that's cut up, a pin finds its piece, unless it's in a gap or at a joint" {
  var after = two_rooms()
  after.walls["south"] = segment(0, 0, 5_000, 0)
  after.walls["middle"] = segment(8_000, 0, 6_000, 0)
  after.walls["end"] = segment(8_000, 0, 12_000, 0)
  expect carried_to(after, spot(:wall, "south", 7_000, 60))
    == :moved(spot(:wall, "middle", 7_000, 60))
  expect carried_to(after, spot(:wall, "south", 5_500, 60)) == :stuck(:vanished)
  expect carried_to(after, spot(:wall, "south", 8_000, 60)) == :stuck(:ambiguous)
  expect carried(spot(:wall, "end", 9_000, -60), after, two_rooms())
    == :moved(spot(:wall, "south", 9_000, -60))
}

test "a pin follows a door that's moved and widened" {
  var after = two_rooms()
  after.doors["entry"] = segment(2_700, 0, 1_500, 0)
  expect carried_to(after, spot(:door, "entry", 1_300, -40))
    == :moved(spot(:door, "entry", 1_900, -40))
  expect carried_to(after, spot(:door, "entry", 1_950, 40))
    == :moved(spot(:door, "entry", 2_750, 40))
}

test "a pin moves with a whole room, stays put in a reshaped one, and isn't left outside" {
  var after = two_rooms()
  after.rooms["office"] = rectangle(-500, 200, 3_500, 6_200)
  expect carried_to(after, spot(:room, "office", 3_900, 50))
    == :moved(spot(:room, "office", 3_400, 250))

  smaller = two_rooms(3_500)
  expect carried_to(smaller, spot(:room, "office", 900, 50))
    == :moved(spot(:room, "office", 900, 50))
  expect carried_to(smaller, spot(:room, "office", 3_900, 50)) == :stuck(:vanished)
}

test "nothing is carried between grids that don't align" {
  expect carry(spot(:room, "office", 900, 50), two_rooms(), two_rooms(), none)
    == :stuck(:grids_unaligned)
}

test "a pin isn't carried out of the range of coordinates" {
  after = Sheet { x: 1_000_000_000 - 12_000 }.draw(Plan { ..two_rooms(), grid: inner_grid() })
  expect carried_to(after, spot(:wall, "east", 12_060, 900)) == :stuck(:vanished)
}

fn inner_grid() -> Map<Name, Segment> {
  var grid = two_rooms().grid
  grid["1"] = segment(0, 0, 12_000, 0)
  grid["2"] = segment(0, 6_000, 12_000, 6_000)
  grid
}

type Offset = Int where 1 <= it <= 500
data Revised { partition_move: Move, degrees: u16, x: i16, y: i16, is_redrawn: Bool }

// This knows where the partition really went, and also shows that the exact test refuses no pin
// that should have been carried.
test "through any revisions, a pin stays with its face of the partition" (
  revisions: List<Revised>,
  offset: Offset,
  is_east: Bool,
) {
  across = if is_east { offset } else { -offset }
  var floor = two_rooms()
  var pin = spot(:wall, "partition", 4_000 + across, 2_000)
  var partition_x = 4_000
  for step, it in revisions.first_items(6) {
    partition_x += it.partition_move
    sheet = Sheet { degrees: it.degrees, x: it.x, y: it.y }
    next = sheet.draw(
      if it.is_redrawn { redrawn(two_rooms(partition_x)) } else { two_rooms(partition_x) }
    )
    :moved(new) = carried(pin, floor, next) else panic("the pin is stuck")
    expect new.feature == if it.is_redrawn { "partition'" } else { "partition" }
    expect is_near(new.at, sheet.place(point(partition_x + across, 2_000)), 2 * step + 2)

    // The north end is `to`, unless it's redrawn, and east is to the right when facing north.
    expect next.walls[new.feature].side(new.at)
      == if is_east != it.is_redrawn { :right } else { :left }
    pin = new
    floor = next
  }
}

test "a revision that changes nothing moves nothing" (kind: Kind, x: u16, y: u16) {
  floor = two_rooms()
  for feature in floor.walls.keys() + floor.doors.keys() + floor.rooms.keys() {
    pin = spot(kind, feature, Int(x) % 13_000 - 500, Int(y) % 7_000 - 500)
    if floor.problem_with(pin) is none { expect carried_to(floor, pin) == :moved(pin) }
  }
}

test "rounding on a turned sheet doesn't take a pin more than 500 mm from its wall" {
  after = Sheet { degrees: each(0..90) }.draw(two_rooms())
  for (x, y) in [(4_500, 900), (3_500, -500), (4_001, 6_500)] {
    expect carried_to(after, spot(:wall, "partition", x, y)) is :moved(new)
      and after.problem_with(new) is none
  }
}

test "a pin that's past the end of a wall is drawn in as that end creeps back" {
  var floor = two_rooms(), pin = spot(:wall, "partition", 4_060, 6_500)
  for step in 1..=5 {
    var next = two_rooms()
    next.walls["partition"] = upright(4_000, 100 * step, 6_000 - 20 * step)
    :moved(new) = carried(pin, floor, next) else panic("the pin is stuck")
    expect new.at == point(4_060, 6_499 - 20 * step)
    pin = new
    floor = next
  }
}

test "a pin that an earlier version let drift is drawn in by its next carry" {
  expect carried_to(two_rooms(), spot(:wall, "partition", 3_498, 6_600))
    == :moved(spot(:wall, "partition", 3_501, 6_499))
}

test "a pin is ambiguous within 20 mm of a joint, and has vanished from 20 mm into a gap" {
  var after = two_rooms()
  after.walls["south"] = segment(0, 0, 5_000, 0)
  after.walls["middle"] = each(segment(6_000, 0, 8_000, 0), segment(8_000, 0, 6_000, 0))
  after.walls["end"] = segment(8_000, 0, 12_000, 0)
  y = each(-60, 60)
  for (x, piece) in [(5_020, "south"), (5_980, "middle"), (7_979, "middle"), (8_021, "end")] {
    expect carried_to(after, spot(:wall, "south", x, y)) == :moved(spot(:wall, piece, x, y))
  }

  for x in [5_021, 5_979] {
    expect carried_to(after, spot(:wall, "south", x, y)) == :stuck(:vanished)
  }

  for x in [7_980, 8_020] {
    expect carried_to(after, spot(:wall, "south", x, y)) == :stuck(:ambiguous)
  }
}

test "a wall or a room has kept its size if that's changed by up to 20 mm" {
  (growth, y) = each((20, 1_200), (21, 900), (-20, 1_200), (-21, 900))
  var after = two_rooms()
  after.walls["partition"] = upright(4_000, 300, 6_300 + growth)
  after.rooms["office"] = rectangle(0, 300, 4_000, 6_300 + growth)
  for (kind, feature) in [(Kind.wall, "partition"), (Kind.room, "office")] {
    expect carried_to(after, spot(kind, feature, 3_940, 900))
      == :moved(spot(kind, feature, 3_940, y))
  }
}

data SlidDoor { width: Digit, gap: Digit, new_gap: Digit }

test "however doors slide along a wall, no pin ends up on another" (
  doors: [SlidDoor; 3],
  degrees: u16,
) {
  var olds = List<Segment>(), news = List<Segment>(), x = 0, new_x = 0
  for door in doors {
    width = 100 + 100 * door.width
    x += 10 * door.gap * door.gap
    new_x = (new_x + 10 * door.new_gap * door.new_gap).clamp(x - 990, x + 990)
    olds.push(level(x, x + width))
    news.push(level(new_x, new_x + width))
    x += width
    new_x += width
  }

  (before, after) = (with_segments(:door, olds), Sheet { degrees }.draw(with_segments(:door, news)))
  for i, door in olds {
    match carried(spot(:door, name(i), door.from.x + 50, 40), before, after) {
      :moved(new) => expect new.feature == name(i)
      :stuck(reason) => expect reason is :ambiguous and olds != news
    }
  }
}

test "a hatch that's halfway between two old ones could be either" {
  before = with_segments(:door, [level(0, 300), level(300, 600)])
  after = with_segments(:door, [level(150, 450), level(900, 1_200)][..each(1, 2)])
  expect carried(spot(:door, "0", 100, 40), before, after) == :stuck(:ambiguous)
  expect carried(spot(:door, "1", 400, 40), before, after) == :stuck(:ambiguous)
}

test "walls that move into their mirror image are followed if the grid rules a mirror out" {
  (olds, news) = (
    [level(0, 900, 2_750), level(3_000, 3_900, 2_750)],
    [level(0, 900, 3_240), level(3_000, 3_900, 3_240)],
  )
  (pin, sheet) = (spot(:wall, "0", 100, 2_800), Sheet { x: 777 })
  expect carried(pin, with_segments(:wall, olds), sheet.draw(with_segments(:wall, news)))
    == :stuck(:grids_unaligned)
  expect carried(pin, on_uneven_grid(olds), sheet.draw(on_uneven_grid(news)))
    == :moved(spot(:wall, "0", 877, 3_290))
}

data MovedWall { start: Digit, length: Digit, gap: Digit, new_gap: Digit }

test "when unequal walls move by unequal amounts, no pin ends up on another" (
  walls: [MovedWall; 4],
  degrees: u16,
) {
  var olds = List<Segment>(), news = List<Segment>(), y = 0, new_y = 0
  for wall in walls {
    (from, to) = (500 * wall.start, 500 * (wall.start + wall.length + 1))
    y += 120 + 120 * wall.gap
    new_y = (new_y + 120 + 120 * wall.new_gap).clamp(y - 480, y + 480)
    olds.push(level(from, to, y))
    news.push(level(from, to, new_y))
  }

  (before, after) = (on_uneven_grid(olds), Sheet { degrees }.draw(on_uneven_grid(news)))
  for i, wall in olds {
    has_rival = news.count(new => (new.from.y - wall.from.y).abs() <= 500) > 1
      or olds.count(other => (news[i].from.y - other.from.y).abs() <= 500) > 1
    match carried(spot(:wall, name(i), wall.from.x + 250, wall.from.y + 40), before, after) {
      :moved(new) => expect new.feature == name(i) and after.walls[name(i)].side(new.at) == :left
      :stuck(reason) => expect reason is :ambiguous and has_rival and olds != news
    }
  }
}

// Divides a floor of 11 m at whole metres.
fn divided_at(cuts: [Digit]) -> List<(Int, Int)> {
  sides = Set.of(cuts.map(cut => 1_000 + 1_000 * cut) + [0, 11_000]).keys().sorted()
  List.filled_by(sides.size - 1, i => (sides[i], sides[i + 1]))
}

fn width(room: (Int, Int)) -> Int { room.1 - room.0 }
fn overlap(a: (Int, Int), b: (Int, Int)) -> Int { min(a.1, b.1) - max(a.0, b.0) }
fn are_rivals(a: (Int, Int), b: (Int, Int)) -> Bool { 4 * overlap(a, b) >= min(width(a), width(b)) }

test "however rooms are split and merged, a pin goes only to a clear heir" (
  cuts: [Digit; 3],
  new_cuts: [Digit; 3],
) {
  (olds, news) = (divided_at(cuts), divided_at(new_cuts))
  for x in 500..11_000 by 1_000 {
    i = olds.partition_point(room => room.1 < x)
    heirs = news.filter(new => {
      larger = max(width(olds[i]), width(new))
      is_alone = news.count(it => are_rivals(olds[i], it)) == 1
        and olds.count(it => are_rivals(it, new)) == 1
      5 * overlap(olds[i], new) >= 4 * larger or (is_alone and 2 * overlap(olds[i], new) >= larger)
    })

    match carried(spot(:room, name(i), x, 900), with_rooms(olds), with_rooms(news)) {
      :moved(new) => expect heirs is [heir] and news.find(heir) == new.feature.to_int()
      :stuck(_) => expect not news.has(olds[i])
    }
  }
}

type Nudge = Int where -30 <= it <= 30

test "wherever a wall is cut, a pin near a cut goes to the only piece within 20 mm" (
  cuts: [Digit; 4],
  removed: Digit,
  nudge: Nudge,
) {
  var pieces = divided_at(cuts)
  if removed < pieces.size { _ = pieces.remove(removed) }
  before = with_segments(:wall, [level(0, 11_000)])
  after = redrawn(with_segments(:wall, pieces.map(((from, to)) => level(from, to))))
  for x in nudge..=11_000 + nudge by 1_000 {
    // A pin that's past an end goes with that end.
    near = pieces.filter(((from, to)) => from - 20 <= x.clamp(0, 11_000) <= to + 20)
    match carried(spot(:wall, "0", x, 60), before, after) {
      :moved(new) => expect near is [(from, to)]
        and after.walls[new.feature] == level(to, from)
        and new.at == point(x, 60)
      :stuck(reason) => expect (reason, near.size) is (:vanished, 0) | (:ambiguous, 2)
    }
  }
}

// Four bays of 6 m, with a wall every 3 m. One bay is widened, which takes all that's east of it
// along, and new walls fill the space.
fn widened(bay: Int, growth: Int) -> Plan {
  var floor = Plan { grid: Map.of_pairs([("S", level(0, 24_000)), ("N", level(0, 24_000, 6_000))]) }
  for i in 0..=8 {
    x = 3_000 * i + if i > 2 * bay + 1 { growth } else { 0 }
    if i % 2 == 0 { floor.grid[name(i)] = upright(x) }
    floor.add_office(name(i), x)
  }

  for i in 0..growth / 3_000 {
    floor.add_office(name(10 + i), 6_000 * (bay + 1) + 3_000 * i)
  }

  floor
}

fn Plan.add_office(edit self, id: Name, x: Int) {
  @walls[id] = upright(x)
  @doors[id] = upright(x, 500, 1_400)
  @rooms[id] = rectangle(x, 0, x + 1_000, 6_000)
}

test "when a bay is widened, a pin on the west wall isn't taken to the next one" {
  (before, after) = (widened(1, 0), widened(1, 3_000))
  expect carried(spot(:wall, "0", -60, 900), before, after) == :stuck(:ambiguous)
  expect carried(spot(:wall, "4", 12_060, 900), before, after)
    == :moved(spot(:wall, "4", 15_060, 900))
}

test "however a bay is widened or narrowed, no pin ends up on another feature" {
  (bay, growth) = (each(0..4), each(-2_000, -400, 400, 1_000, 2_700, 3_000, 6_000, 9_000))
  before = Sheet { degrees: each(0, 90) }
  (floor, after) = (
    before.draw(widened(bay, 0)),
    each(before, Sheet { degrees: 30, x: 777 }).draw(widened(bay, growth)),
  )
  changes = matching.compare(floor, after)
  for i in 0..=8 {
    for kind in Kind.all {
      pin = Spot { kind, feature: name(i), at: before.place(point(3_000 * i + 60, 900)) }
      match carry(pin, floor, after, changes) {
        :moved(new) => expect new.feature == name(i)
        :stuck(_) => expect growth.abs() > 500
      }
    }
  }
}

test "a line that's only added, removed or lettered again leaves its bays' pins alone" {
  fewer = widened(0, 0)
  var more = widened(0, 0)
  for label, x in Map.of_pairs([(4, 9_000), (6, 12_000), (8, 18_000), (10, 24_000)]) {
    more.grid[name(label)] = upright(x)
  }

  pin = spot(:wall, "5", 15_060, 900)
  expect carried(pin, fewer, more) == :moved(pin) and carried(pin, more, fewer) == :moved(pin)
}

test "a grid line casts doubt on the bays beside it once it has moved by over 500 mm" {
  x = each(12_500, 12_501)
  var after = widened(0, 0)
  after.grid["4"] = upright(x)
  for i in 0..=8 {
    pin = spot(:wall, name(i), 3_000 * i + 60, 900)
    expect carried(pin, widened(0, 0), after)
      == if x == 12_501 and 2 < i < 6 { :stuck(:ambiguous) } else { :moved(pin) }
  }
}

fn with_room(corners: [(Int, Int)]) -> Plan {
  room = Room { outline: corners.map(((x, y)) => point(1_000 * x, 1_000 * y)) }
  Plan { grid: two_rooms().grid, rooms: Map.of_pairs([("r", room)]) }
}

test "a pin stays put when its room's alcove goes to the other side" {
  before = with_room([(-1, 0), (4, 0), (4, 6), (0, 6), (0, 1), (-1, 1)])
  after = with_room([(0, 0), (5, 0), (5, 1), (4, 1), (4, 6), (0, 6)])
  pin = spot(:room, "r", 2_000, 3_000)
  expect carried(pin, before, after) == :moved(pin)
}

test "a pin stays put in a room that has moved and lost its south-west corner" {
  corners = [(1_300, 300), (6_300, 300), (6_300, 6_300), (300, 6_300), (300, 1_300)]
  var before = tower([]), after = tower([])
  before.rooms["r"] = rectangle(0, 0, 6_000, 6_000)
  after.rooms["r"] = Room { outline: corners.map(((x, y)) => point(x, y)) }
  pin = spot(:room, "r", 3_000, 3_000)
  expect carried(pin, before, after) == :moved(pin)
}

// Each corner of a square is left alone, or has a metre cut off it.
fn with_corners_cut(cuts: [Bool], x: Int, y: Int) -> Plan {
  square = [(0, 0), (9, 0), (9, 9), (0, 9)]
  var corners = List<(Int, Int)>()
  for i, (at_x, at_y) in square {
    towards: List<Int> = if cuts[i] { [(i + 3) % 4, (i + 1) % 4] } else { [i] }
    for (to_x, to_y) in towards.map(j => square[j]) {
      corners.push((x + at_x + (to_x - at_x).sign(), y + at_y + (to_y - at_y).sign()))
    }
  }

  with_room(corners)
}

test "whichever corner of a room is cut off or filled in, its pins stay put" {
  (corner, is_filled) = (each(0..4), each(false, true))
  others = each(false, true)
  cuts = List.filled_by(4, i => if i == corner { is_filled } else { others })
  new_cuts = List.filled_by(4, i => if i == corner { not is_filled } else { others })
  (x, y) = each((1, 0), (0, -1), (-1, 1))
  sheet = Sheet { degrees: each(0, 30, 90) }
  (before, pin) = (with_corners_cut(cuts, 0, 0), spot(:room, "r", 4_000, 5_000))
  expect carried(pin, before, sheet.draw(with_corners_cut(new_cuts, x, y))) is :moved(new)
    and is_near(new.at, sheet.place(pin.at), 2)
  expect carried(pin, before, sheet.draw(with_corners_cut(cuts, x, y))) is :moved(slid)
    and is_near(slid.at, sheet.place(point(4_000 + 1_000 * x, 5_000 + 1_000 * y)), 2)
}

test "on any sheet, a pin moves with a room that has slid, and not with one that's reshaped" {
  sheet = Sheet { degrees: 15 * each(0..12) }
  before = sheet.draw(with_room([(0, 0), (9, 0), (9, 9), (0, 9)]))
  pin = Spot { kind: :room, feature: "r", at: sheet.place(point(3_000, 4_000)) }
  (west, south, east, north) = (each(-1..=1), each(-1..=1), each(-1..=1), each(-1..=1))
  after = with_room([(west, south), (9 + east, south), (9 + east, 9 + north), (west, 9 + north)])
  (x, y) = if west == east and south == north { (west, south) } else { (0, 0) }
  expect carried(pin, before, sheet.draw(after)) is :moved(new)
    and is_near(new.at, sheet.place(point(3_000 + 1_000 * x, 4_000 + 1_000 * y)), 2)
}

test "a corridor wall's pins stay put when the partitions between its pieces move" {
  before = tower([level(0, 3_000), level(3_000, 6_000), level(6_000, 9_000)])
  after = tower([level(0, 3_300), level(3_300, 6_300), level(6_300, 9_000)])
  (x, piece) = each((4_500, 1), (3_100, 0), (5_900, 1))
  expect carried(spot(:wall, "1", x, 60), before, after) == :moved(spot(:wall, name(piece), x, 60))
}

test "a wall that stands alone takes its pins along" {
  (before, after) = (tower([level(3_000, 6_000)]), tower([level(3_300, 6_300)]))
  expect carried(spot(:wall, "0", 4_500, 60), before, after) == :moved(spot(:wall, "0", 4_800, 60))
}

data Piece { length: Digit, slip: Slip, is_reversed: Bool }

// The wall starts at x = 0, and the far end of each piece slips by `step` either way, or not at
// all.
fn in_pieces(pieces: [Piece], step: Int) -> List<Segment> {
  var walls = List<Segment>(), from = 0, x = 0
  for piece in pieces {
    x += 1_000 + 300 * piece.length
    to = x + step * piece.slip
    walls.push(if piece.is_reversed { level(to, from) } else { level(from, to) })
    from = to
  }

  walls
}

test "however a wall's joints move, its pins stay where they are in the building" (
  pieces: [Piece; 4],
  step: Digit,
  degrees: u16,
  new_degrees: u16,
) {
  (olds, news) = (in_pieces(pieces, 0), in_pieces(pieces, 50 * step))
  (sheet, new_sheet) = (Sheet { degrees }, Sheet { degrees: new_degrees, x: 777 })
  (before, after) = (sheet.draw(on_uneven_grid(olds)), new_sheet.draw(on_uneven_grid(news)))
  changes = matching.compare(before, after)
  for i, wall in olds {
    // Each joint is at a multiple of 50 mm, so no pin is within 20 mm of one.
    for x in min(wall.from.x, wall.to.x) + 25..max(wall.from.x, wall.to.x) by 250 {
      pin = Spot { kind: :wall, feature: name(i), at: sheet.place(point(x, 60)) }
      piece = news.find_where(it => (it.from.x < x) != (it.to.x < x))
      match carry(pin, before, after, changes) {
        :moved(new) =>
          expect new.feature.to_int() == piece and is_near(new.at, new_sheet.place(point(x, 60)), 3)
        :stuck(reason) => expect reason is :vanished and piece is none
      }
    }
  }
}

test "a wall is a piece of a longer one if it meets another in line, to within 20 mm each way" {
  (neighbor, is_joined) = each(
    (level(6_020, 9_000, 20), true),
    (level(9_000, 5_980, -20), true),
    (level(0, 2_980), true),
    (level(3_020, 0), true),
    (level(6_021, 9_000), false),
    (level(5_979, 9_000), false),
    (level(0, 2_979), false),
    (level(6_000, 9_000, 21), false),
    (segment(6_000, 0, 9_000, 21), false),
    (upright(6_000, 0, 3_000), false),
    (upright(6_000, 0, 15), false),
  )

  // The neighbor isn't on the new plan, since it's the old one that counts.
  (before, after) = (tower([level(3_000, 6_000), neighbor]), tower([level(3_010, 6_010)]))
  expect carried(spot(:wall, "0", 4_500, 60), before, after)
    == :moved(spot(:wall, "0", if is_joined { 4_500 } else { 4_510 }, 60))
}

test "a short piece is in line with a long one, however its ends were rounded" {
  sheet = Sheet { degrees: each(0..45) }
  before = sheet.draw(tower([level(0, 300), level(300, 27_000)]))
  after = sheet.draw(tower([level(100, 400), level(400, 27_000)]))
  pin = Spot { kind: :wall, feature: "0", at: sheet.place(point(200, 60)) }
  expect carried(pin, before, after) is :moved(new) and is_near(new.at, pin.at, 2)
}
