// Features that compete for a match. The generated tests know which feature is which, and the code
// has to work it out or say that it can't. Each later step of `compare` has its own module's tests.
import ./geometry { Segment }
import ./outcomes { carried, outcome_of, wall_fate }
import ./plan { Room }
import ./samples {
  Digit, Sheet, Slot, divided_at, level, name, on_uneven_grid, point, rectangle, redrawn, spot,
  two_rooms, upright, walls_at, with_rooms, with_segments,
}

test "features are followed through new identifiers, on any sheet" (degrees: u16, x: i16, y: i16) {
  after = Sheet { degrees, x, y }.draw(redrawn(two_rooms(4_300)))
  changes = compare(two_rooms(), after) else panic("the grids are the same")
  for outcomes in [changes.walls, changes.doors, changes.rooms] {
    for id, outcome in outcomes { expect outcome == :became(["{id}'"]) }
  }
}

test "an identifier that's reused elsewhere doesn't attract the match" {
  var after = two_rooms()
  after.walls["partition"] = upright(12_000)
  after.walls["east"] = upright(4_000)
  expect outcome_of(:wall, "partition", two_rooms(), after) == :became(["east"])
}

// Walls.

// It could be either of two new walls, even if one of them is much closer.
expect wall_fate([4_000], [3_800, 4_200]) == :ambiguous
expect wall_fate([4_000], [4_050, 4_450]) == :ambiguous

// Either of two old walls could be the new one.
expect wall_fate([4_000, 4_400], [4_200]) == :ambiguous

// One leaf of a double wall is kept or taken out, or a second is added.
expect wall_fate([4_000, 4_200], [4_000, 4_200]) == :became(["4000"])
expect wall_fate([4_000, 4_200], [4_200]) == :vanished
expect wall_fate([4_000], [4_000, 4_200]) == :became(["4000"])

// A row of walls moves along by one, so the wall that's at 4,000 now may be another.
expect wall_fate([3_600, 4_000, 4_400], [4_000, 4_400, 4_800]) == :ambiguous

test "a nib isn't taken for the long wall that was beside it" {
  var after = two_rooms()
  after.walls["partition"] = upright(4_200, 0, 600)
  expect outcome_of(:wall, "partition", two_rooms(), after) == :ambiguous
}

test "when walls shift together, none is matched to another" (slots: List<Slot>, step: Slot) {
  shift = 100 * (step % 6)
  xs = Set.of(slots).keys().map(slot => 2_000 + 200 * slot)
  for x in xs {
    outcome = outcome_of(:wall, name(x), walls_at(xs), walls_at(xs.map(it => it + shift)))
    expect outcome == :became([name(x + shift)]) or (shift > 0 and outcome == :ambiguous)
  }
}

data MovedWall { start: Digit, length: Digit, gap: Digit, new_gap: Digit }

test "when unequal walls move by unequal amounts, no pin ends up on another" (
  walls: [MovedWall; 4],
  degrees: u16,
) {
  var olds = List<Segment>(), news = List<Segment>(), y = 0, new_y = 0
  for wall in walls {
    (from, to) = (500 * wall.start, 500 * (wall.start + wall.length + 1))
    y += 120 + 120 * wall.gap
    new_y = (new_y + 120 + 120 * wall.new_gap).clamp(y - 480, y + 480)
    olds.push(level(from, to, y))
    news.push(level(from, to, new_y))
  }

  (before, after) = (on_uneven_grid(olds), Sheet { degrees }.draw(on_uneven_grid(news)))
  for i, wall in olds {
    has_rival = news.count(new => (new.from.y - wall.from.y).abs() <= 500) > 1
      or olds.count(other => (news[i].from.y - other.from.y).abs() <= 500) > 1
    match carried(spot(:wall, name(i), wall.from.x + 250, wall.from.y + 40), before, after) {
      :moved(new) => expect new.feature == name(i) and after.walls[name(i)].side(new.at) == :left
      :stuck(reason) => expect reason is :ambiguous and has_rival and olds != news
    }
  }
}

// Doors.

test "a hatch that's halfway between two old ones could be either" {
  before = with_segments(:door, [level(0, 300), level(300, 600)])
  after = with_segments(:door, [level(150, 450), level(900, 1_200)][..each(1, 2)])
  expect carried(spot(:door, "0", 100, 40), before, after) == :stuck(:ambiguous)
  expect carried(spot(:door, "1", 400, 40), before, after) == :stuck(:ambiguous)
}

data SlidDoor { width: Digit, gap: Digit, new_gap: Digit }

test "however doors slide along a wall, no pin ends up on another" (
  doors: [SlidDoor; 3],
  degrees: u16,
) {
  var olds = List<Segment>(), news = List<Segment>(), x = 0, new_x = 0
  for door in doors {
    width = 100 + 100 * door.width
    x += 10 * door.gap * door.gap
    new_x = (new_x + 10 * door.new_gap * door.new_gap).clamp(x - 990, x + 990)
    olds.push(level(x, x + width))
    news.push(level(new_x, new_x + width))
    x += width
    new_x += width
  }

  (before, after) = (with_segments(:door, olds), Sheet { degrees }.draw(with_segments(:door, news)))
  for i, door in olds {
    match carried(spot(:door, name(i), door.from.x + 50, 40), before, after) {
      :moved(new) => expect new.feature == name(i)
      :stuck(reason) => expect reason is :ambiguous and olds != news
    }
  }
}

// Rooms.

test "rooms that are split or merged are ambiguous, and their neighbors aren't" {
  var split = two_rooms()
  split.rooms["office"] = rectangle(0, 0, 4_000, 3_000)
  split.rooms["store"] = rectangle(0, 3_000, 4_000, 6_000)
  expect outcome_of(:room, "office", two_rooms(), split) == :ambiguous
  expect outcome_of(:room, "hall", two_rooms(), split) == :became(["hall"])
  expect outcome_of(:room, "store", split, two_rooms()) == :ambiguous
}

test "a room may lose a corner to a cupboard, or disappear" {
  var after = two_rooms()
  _ = after.rooms.swap_remove("hall")
  after.rooms["cupboard"] = rectangle(0, 0, 1_000, 1_000)
  after.rooms["office"] = Room {
    outline: [(1, 0), (4, 0), (4, 6), (0, 6), (0, 1), (1, 1)].map(
      ((x, y)) => point(x * 1_000, y * 1_000)
    ),
  }

  expect outcome_of(:room, "office", two_rooms(), after) == :became(["office"])
  expect outcome_of(:room, "hall", two_rooms(), after) == :vanished
}

fn width(room: (Int, Int)) -> Int { room.1 - room.0 }
fn overlap(a: (Int, Int), b: (Int, Int)) -> Int { min(a.1, b.1) - max(a.0, b.0) }
fn are_rivals(a: (Int, Int), b: (Int, Int)) -> Bool { 4 * overlap(a, b) >= min(width(a), width(b)) }

test "however rooms are split and merged, a pin goes only to a clear heir" (
  cuts: [Digit; 3],
  new_cuts: [Digit; 3],
) {
  (olds, news) = (divided_at(cuts), divided_at(new_cuts))
  for x in 500..11_000 by 1_000 {
    i = olds.partition_point(room => room.1 < x)
    heirs = news.filter(new => {
      larger = max(width(olds[i]), width(new))
      is_alone = news.count(it => are_rivals(olds[i], it)) == 1
        and olds.count(it => are_rivals(it, new)) == 1
      5 * overlap(olds[i], new) >= 4 * larger or (is_alone and 2 * overlap(olds[i], new) >= larger)
    })

    match carried(spot(:room, name(i), x, 900), with_rooms(olds), with_rooms(news)) {
      :moved(new) => expect heirs is [heir] and news.find(heir) == new.feature.to_int()
      :stuck(_) => expect not news.has(olds[i])
    }
  }
}
