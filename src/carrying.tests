import ./outcomes { carried, carried_to }
import ./samples {
  Digit, Move, Sheet, divided_at, is_near, level, name, on_uneven_grid, point, rectangle, redrawn,
  segment, spot, tower, two_rooms, upright, with_rooms, with_segments,
}

test "a pin keeps its face when its wall moves past it and is drawn the other way" {
  after = redrawn(two_rooms(4_400))
  expect carried_to(after, spot(:wall, "partition", 4_060, 900))
    == :moved(spot(:wall, "partition'", 4_460, 900))
  expect carried_to(after, spot(:wall, "partition", 3_940, 900))
    == :moved(spot(:wall, "partition'", 4_340, 900))
}

test "a pin slides with a whole wall, and stays level on one that's extended" {
  var after = two_rooms()
  pin = spot(:wall, "partition", 4_060, 900)
  after.walls["partition"] = upright(4_000, 300, 6_300)
  expect carried_to(after, pin) == :moved(spot(:wall, "partition", 4_060, 1_200))
  after.walls["partition"] = upright(4_100, -2_000, 6_000)
  expect carried_to(after, pin) == :moved(spot(:wall, "partition", 4_160, 900))
}

test "a pin follows a door that's moved and widened" {
  var after = two_rooms()
  after.doors["entry"] = segment(2_700, 0, 1_500, 0)
  expect carried_to(after, spot(:door, "entry", 1_300, -40))
    == :moved(spot(:door, "entry", 1_900, -40))
  expect carried_to(after, spot(:door, "entry", 1_950, 40))
    == :moved(spot(:door, "entry", 2_750, 40))
}

test "a pin moves with a whole room, stays put in a reshaped one, and isn't left outside" {
  var after = two_rooms()
  after.rooms["office"] = rectangle(-500, 200, 3_500, 6_200)
  expect carried_to(after, spot(:room, "office", 3_900, 50))
    == :moved(spot(:room, "office", 3_400, 250))

  smaller = two_rooms(3_500)
  expect carried_to(smaller, spot(:room, "office", 900, 50))
    == :moved(spot(:room, "office", 900, 50))
  expect carried_to(smaller, spot(:room, "office", 3_900, 50)) == :stuck(:vanished)
}

test "nothing is carried between grids that don't align" {
  expect carry(spot(:room, "office", 900, 50), two_rooms(), two_rooms(), none)
    == :stuck(:grids_unaligned)
}

test "a pin isn't carried out of the range of coordinates" {
  after = Sheet { x: 1_000_000_000 - 12_000 }.draw(Plan { ..two_rooms(), grid: inner_grid() })
  expect carried_to(after, spot(:wall, "east", 12_060, 900)) == :stuck(:vanished)
}

fn inner_grid() -> Map<Name, Segment> {
  var grid = two_rooms().grid
  grid["1"] = segment(0, 0, 12_000, 0)
  grid["2"] = segment(0, 6_000, 12_000, 6_000)
  grid
}

type Offset = Int where 1 <= it <= 500
data Revised { partition_move: Move, degrees: u16, x: i16, y: i16, is_redrawn: Bool }

// This knows where the partition really went, and also shows that the exact test refuses no pin
// that should have been carried.
test "through any revisions, a pin stays with its face of the partition" (
  revisions: List<Revised>,
  offset: Offset,
  is_east: Bool,
) {
  across = if is_east { offset } else { -offset }
  var floor = two_rooms()
  var pin = spot(:wall, "partition", 4_000 + across, 2_000)
  var partition_x = 4_000
  for step, it in revisions.first_items(6) {
    partition_x += it.partition_move
    sheet = Sheet { degrees: it.degrees, x: it.x, y: it.y }
    next = sheet.draw(
      if it.is_redrawn { redrawn(two_rooms(partition_x)) } else { two_rooms(partition_x) }
    )
    :moved(new) = carried(pin, floor, next) else panic("the pin is stuck")
    expect new.feature == if it.is_redrawn { "partition'" } else { "partition" }
    expect is_near(new.at, sheet.place(point(partition_x + across, 2_000)), 2 * step + 2)

    // The north end is `to`, unless it's redrawn, and east is to the right when facing north.
    expect next.walls[new.feature].side(new.at)
      == if is_east != it.is_redrawn { :right } else { :left }
    pin = new
    floor = next
  }
}

test "a revision that changes nothing moves nothing" (kind: Kind, x: u16, y: u16) {
  floor = two_rooms()
  for feature in floor.walls.keys() + floor.doors.keys() + floor.rooms.keys() {
    pin = spot(kind, feature, Int(x) % 13_000 - 500, Int(y) % 7_000 - 500)
    if floor.problem_with(pin) is none { expect carried_to(floor, pin) == :moved(pin) }
  }
}

test "rounding on a turned sheet doesn't take a pin more than 500 mm from its wall" {
  after = Sheet { degrees: each(0..90) }.draw(two_rooms())
  for (x, y) in [(4_500, 900), (3_500, -500), (4_001, 6_500)] {
    expect carried_to(after, spot(:wall, "partition", x, y)) is :moved(new)
      and after.problem_with(new) is none
  }
}

test "a pin that's past the end of a wall is drawn in as that end creeps back" {
  var floor = two_rooms(), pin = spot(:wall, "partition", 4_060, 6_500)
  for step in 1..=5 {
    var next = two_rooms()
    next.walls["partition"] = upright(4_000, 100 * step, 6_000 - 20 * step)
    :moved(new) = carried(pin, floor, next) else panic("the pin is stuck")
    expect new.at == point(4_060, 6_499 - 20 * step)
    pin = new
    floor = next
  }
}

test "a pin that an earlier version let drift is drawn in by its next carry" {
  expect carried_to(two_rooms(), spot(:wall, "partition", 3_498, 6_600))
    == :moved(spot(:wall, "partition", 3_501, 6_499))
}

test "a wall or a room has kept its size if that's changed by up to 20 mm" {
  (growth, y) = each((20, 1_200), (21, 900), (-20, 1_200), (-21, 900))
  var after = two_rooms()
  after.walls["partition"] = upright(4_000, 300, 6_300 + growth)
  after.rooms["office"] = rectangle(0, 300, 4_000, 6_300 + growth)
  for (kind, feature) in [(Kind.wall, "partition"), (Kind.room, "office")] {
    expect carried_to(after, spot(kind, feature, 3_940, 900))
      == :moved(spot(kind, feature, 3_940, y))
  }
}

data SlidDoor { width: Digit, gap: Digit, new_gap: Digit }

test "however doors slide along a wall, no pin ends up on another" (
  doors: [SlidDoor; 3],
  degrees: u16,
) {
  var olds = List<Segment>(), news = List<Segment>(), x = 0, new_x = 0
  for door in doors {
    width = 100 + 100 * door.width
    x += 10 * door.gap * door.gap
    new_x = (new_x + 10 * door.new_gap * door.new_gap).clamp(x - 990, x + 990)
    olds.push(level(x, x + width))
    news.push(level(new_x, new_x + width))
    x += width
    new_x += width
  }

  (before, after) = (with_segments(:door, olds), Sheet { degrees }.draw(with_segments(:door, news)))
  for i, door in olds {
    match carried(spot(:door, name(i), door.from.x + 50, 40), before, after) {
      :moved(new) => expect new.feature == name(i)
      :stuck(reason) => expect reason is :ambiguous and olds != news
    }
  }
}

test "a hatch that's halfway between two old ones could be either" {
  before = with_segments(:door, [level(0, 300), level(300, 600)])
  after = with_segments(:door, [level(150, 450), level(900, 1_200)][..each(1, 2)])
  expect carried(spot(:door, "0", 100, 40), before, after) == :stuck(:ambiguous)
  expect carried(spot(:door, "1", 400, 40), before, after) == :stuck(:ambiguous)
}

test "walls that move into their mirror image are followed if the grid rules a mirror out" {
  (olds, news) = (
    [level(0, 900, 2_750), level(3_000, 3_900, 2_750)],
    [level(0, 900, 3_240), level(3_000, 3_900, 3_240)],
  )
  (pin, sheet) = (spot(:wall, "0", 100, 2_800), Sheet { x: 777 })
  expect carried(pin, with_segments(:wall, olds), sheet.draw(with_segments(:wall, news)))
    == :stuck(:grids_unaligned)
  expect carried(pin, on_uneven_grid(olds), sheet.draw(on_uneven_grid(news)))
    == :moved(spot(:wall, "0", 877, 3_290))
}

data MovedWall { start: Digit, length: Digit, gap: Digit, new_gap: Digit }

test "when unequal walls move by unequal amounts, no pin ends up on another" (
  walls: [MovedWall; 4],
  degrees: u16,
) {
  var olds = List<Segment>(), news = List<Segment>(), y = 0, new_y = 0
  for wall in walls {
    (from, to) = (500 * wall.start, 500 * (wall.start + wall.length + 1))
    y += 120 + 120 * wall.gap
    new_y = (new_y + 120 + 120 * wall.new_gap).clamp(y - 480, y + 480)
    olds.push(level(from, to, y))
    news.push(level(from, to, new_y))
  }

  (before, after) = (on_uneven_grid(olds), Sheet { degrees }.draw(on_uneven_grid(news)))
  for i, wall in olds {
    has_rival = news.count(new => (new.from.y - wall.from.y).abs() <= 500) > 1
      or olds.count(other => (news[i].from.y - other.from.y).abs() <= 500) > 1
    match carried(spot(:wall, name(i), wall.from.x + 250, wall.from.y + 40), before, after) {
      :moved(new) => expect new.feature == name(i) and after.walls[name(i)].side(new.at) == :left
      :stuck(reason) => expect reason is :ambiguous and has_rival and olds != news
    }
  }
}

fn width(room: (Int, Int)) -> Int { room.1 - room.0 }
fn overlap(a: (Int, Int), b: (Int, Int)) -> Int { min(a.1, b.1) - max(a.0, b.0) }
fn are_rivals(a: (Int, Int), b: (Int, Int)) -> Bool { 4 * overlap(a, b) >= min(width(a), width(b)) }

test "however rooms are split and merged, a pin goes only to a clear heir" (
  cuts: [Digit; 3],
  new_cuts: [Digit; 3],
) {
  (olds, news) = (divided_at(cuts), divided_at(new_cuts))
  for x in 500..11_000 by 1_000 {
    i = olds.partition_point(room => room.1 < x)
    heirs = news.filter(new => {
      larger = max(width(olds[i]), width(new))
      is_alone = news.count(it => are_rivals(olds[i], it)) == 1
        and olds.count(it => are_rivals(it, new)) == 1
      5 * overlap(olds[i], new) >= 4 * larger or (is_alone and 2 * overlap(olds[i], new) >= larger)
    })

    match carried(spot(:room, name(i), x, 900), with_rooms(olds), with_rooms(news)) {
      :moved(new) => expect heirs is [heir] and news.find(heir) == new.feature.to_int()
      :stuck(_) => expect not news.has(olds[i])
    }
  }
}

fn with_room(corners: [(Int, Int)]) -> Plan {
  room = Room { outline: corners.map(((x, y)) => point(1_000 * x, 1_000 * y)) }
  Plan { grid: two_rooms().grid, rooms: Map.of_pairs([("r", room)]) }
}

test "a pin stays put when its room's alcove goes to the other side" {
  before = with_room([(-1, 0), (4, 0), (4, 6), (0, 6), (0, 1), (-1, 1)])
  after = with_room([(0, 0), (5, 0), (5, 1), (4, 1), (4, 6), (0, 6)])
  pin = spot(:room, "r", 2_000, 3_000)
  expect carried(pin, before, after) == :moved(pin)
}

test "a pin stays put in a room that has moved and lost its south-west corner" {
  corners = [(1_300, 300), (6_300, 300), (6_300, 6_300), (300, 6_300), (300, 1_300)]
  var before = tower([]), after = tower([])
  before.rooms["r"] = rectangle(0, 0, 6_000, 6_000)
  after.rooms["r"] = Room { outline: corners.map(((x, y)) => point(x, y)) }
  pin = spot(:room, "r", 3_000, 3_000)
  expect carried(pin, before, after) == :moved(pin)
}

// Each corner of a square is left alone, or has a metre cut off it.
fn with_corners_cut(cuts: [Bool], x: Int, y: Int) -> Plan {
  square = [(0, 0), (9, 0), (9, 9), (0, 9)]
  var corners = List<(Int, Int)>()
  for i, (at_x, at_y) in square {
    towards: List<Int> = if cuts[i] { [(i + 3) % 4, (i + 1) % 4] } else { [i] }
    for (to_x, to_y) in towards.map(j => square[j]) {
      corners.push((x + at_x + (to_x - at_x).sign(), y + at_y + (to_y - at_y).sign()))
    }
  }

  with_room(corners)
}

test "whichever corner of a room is cut off or filled in, its pins stay put" {
  (corner, is_filled) = (each(0..4), each(false, true))
  others = each(false, true)
  cuts = List.filled_by(4, i => if i == corner { is_filled } else { others })
  new_cuts = List.filled_by(4, i => if i == corner { not is_filled } else { others })
  (x, y) = each((1, 0), (0, -1), (-1, 1))
  sheet = Sheet { degrees: each(0, 30, 90) }
  (before, pin) = (with_corners_cut(cuts, 0, 0), spot(:room, "r", 4_000, 5_000))
  expect carried(pin, before, sheet.draw(with_corners_cut(new_cuts, x, y))) is :moved(new)
    and is_near(new.at, sheet.place(pin.at), 2)
  expect carried(pin, before, sheet.draw(with_corners_cut(cuts, x, y))) is :moved(slid)
    and is_near(slid.at, sheet.place(point(4_000 + 1_000 * x, 5_000 + 1_000 * y)), 2)
}

test "on any sheet, a pin moves with a room that has slid, and not with one that's reshaped" {
  sheet = Sheet { degrees: 15 * each(0..12) }
  before = sheet.draw(with_room([(0, 0), (9, 0), (9, 9), (0, 9)]))
  pin = Spot { kind: :room, feature: "r", at: sheet.place(point(3_000, 4_000)) }
  (west, south, east, north) = (each(-1..=1), each(-1..=1), each(-1..=1), each(-1..=1))
  after = with_room([(west, south), (9 + east, south), (9 + east, 9 + north), (west, 9 + north)])
  (x, y) = if west == east and south == north { (west, south) } else { (0, 0) }
  expect carried(pin, before, sheet.draw(after)) is :moved(new)
    and is_near(new.at, sheet.place(point(3_000 + 1_000 * x, 4_000 + 1_000 * y)), 2)
}
