// Walls that are in pieces. parts.tests has those whose pieces move with their grid lines.
import ./carrying { carry }
import ./matching
import ./outcomes { carried, carried_to, outcome_of }
import ./plan { Spot }
import ./samples {
  Digit, Sheet, Slip, divided_at, is_near, level, name, on_uneven_grid, point, redrawn, segment,
  spot, tower, two_rooms, upright, walls_at, with_segments,
}

// A wall that's cut up by a revision.

test "a wall that's cut in two becomes both pieces, and not the wall that it only touches" {
  var after = two_rooms()
  after.walls["south"] = segment(0, 0, 5_000, 0)
  after.walls["rest"] = segment(5_000, 0, 12_000, 0)
  after.walls["beyond"] = segment(12_000, 0, 15_000, 0)
  expect outcome_of(:wall, "south", two_rooms(), after) == :became(["south", "rest"])
}

test "a wall is followed into as many as 100 pieces" {
  count = each(100, 101)
  var after = walls_at([])
  for i in 0..count { after.walls[name(i)] = upright(4_000, 50 * i, 50 * i + 50) }

  expect outcome_of(:wall, "4000", walls_at([4_000]), after)
    == if count == 100 { :became(after.walls.keys()) } else { :ambiguous }
}

test "on a wall that's cut up, a pin finds its piece, unless it's in a gap or at a joint" {
  var after = two_rooms()
  after.walls["south"] = segment(0, 0, 5_000, 0)
  after.walls["middle"] = segment(8_000, 0, 6_000, 0)
  after.walls["end"] = segment(8_000, 0, 12_000, 0)
  expect carried_to(after, spot(:wall, "south", 7_000, 60))
    == :moved(spot(:wall, "middle", 7_000, 60))
  expect carried_to(after, spot(:wall, "south", 5_500, 60)) == :stuck(:vanished)
  expect carried_to(after, spot(:wall, "south", 8_000, 60)) == :stuck(:ambiguous)
  expect carried(spot(:wall, "end", 9_000, -60), after, two_rooms())
    == :moved(spot(:wall, "south", 9_000, -60))
}

test "a pin is ambiguous within 20 mm of a joint, and has vanished from 20 mm into a gap" {
  var after = two_rooms()
  after.walls["south"] = segment(0, 0, 5_000, 0)
  after.walls["middle"] = each(segment(6_000, 0, 8_000, 0), segment(8_000, 0, 6_000, 0))
  after.walls["end"] = segment(8_000, 0, 12_000, 0)
  y = each(-60, 60)
  for (x, piece) in [(5_020, "south"), (5_980, "middle"), (7_979, "middle"), (8_021, "end")] {
    expect carried_to(after, spot(:wall, "south", x, y)) == :moved(spot(:wall, piece, x, y))
  }

  for x in [5_021, 5_979] {
    expect carried_to(after, spot(:wall, "south", x, y)) == :stuck(:vanished)
  }

  for x in [7_980, 8_020] {
    expect carried_to(after, spot(:wall, "south", x, y)) == :stuck(:ambiguous)
  }
}

type Nudge = Int where -30 <= it <= 30

test "wherever a wall is cut, a pin near a cut goes to the only piece within 20 mm" (
  cuts: [Digit; 4],
  removed: Digit,
  nudge: Nudge,
) {
  var pieces = divided_at(cuts)
  if removed < pieces.size { _ = pieces.remove(removed) }
  before = with_segments(:wall, [level(0, 11_000)])
  after = redrawn(with_segments(:wall, pieces.map(((from, to)) => level(from, to))))
  for x in nudge..=11_000 + nudge by 1_000 {
    // A pin that's past an end goes with that end.
    near = pieces.filter(((from, to)) => from - 20 <= x.clamp(0, 11_000) <= to + 20)
    match carried(spot(:wall, "0", x, 60), before, after) {
      :moved(new) => expect near is [(from, to)]
        and after.walls[new.feature] == level(to, from)
        and new.at == point(x, 60)
      :stuck(reason) => expect (reason, near.size) is (:vanished, 0) | (:ambiguous, 2)
    }
  }
}

// A wall that was already in pieces, and whose joints move.

test "a corridor wall's pins stay put when the partitions between its pieces move" {
  before = tower([level(0, 3_000), level(3_000, 6_000), level(6_000, 9_000)])
  after = tower([level(0, 3_300), level(3_300, 6_300), level(6_300, 9_000)])
  (x, piece) = each((4_500, 1), (3_100, 0), (5_900, 1))
  expect carried(spot(:wall, "1", x, 60), before, after) == :moved(spot(:wall, name(piece), x, 60))
}

test "a wall that stands alone takes its pins along" {
  (before, after) = (tower([level(3_000, 6_000)]), tower([level(3_300, 6_300)]))
  expect carried(spot(:wall, "0", 4_500, 60), before, after) == :moved(spot(:wall, "0", 4_800, 60))
}

data Piece { length: Digit, slip: Slip, is_reversed: Bool }

// The wall starts at x = 0, and the far end of each piece slips by `step` either way, or not at
// all.
fn in_pieces(pieces: [Piece], step: Int) -> List<Segment> {
  var walls = List<Segment>(), from = 0, x = 0
  for piece in pieces {
    x += 1_000 + 300 * piece.length
    to = x + step * piece.slip
    walls.push(if piece.is_reversed { level(to, from) } else { level(from, to) })
    from = to
  }

  walls
}

test "however a wall's joints move, its pins stay where they are in the building" (
  pieces: [Piece; 4],
  step: Digit,
  degrees: u16,
  new_degrees: u16,
) {
  (olds, news) = (in_pieces(pieces, 0), in_pieces(pieces, 50 * step))
  (sheet, new_sheet) = (Sheet { degrees }, Sheet { degrees: new_degrees, x: 777 })
  (before, after) = (sheet.draw(on_uneven_grid(olds)), new_sheet.draw(on_uneven_grid(news)))
  changes = matching.compare(before, after)
  for i, wall in olds {
    // Each joint is at a multiple of 50 mm, so no pin is within 20 mm of one.
    for x in min(wall.from.x, wall.to.x) + 25..max(wall.from.x, wall.to.x) by 250 {
      pin = Spot { kind: :wall, feature: name(i), at: sheet.place(point(x, 60)) }
      piece = news.find_where(it => (it.from.x < x) != (it.to.x < x))
      match carry(pin, before, after, changes) {
        :moved(new) =>
          expect new.feature.to_int() == piece and is_near(new.at, new_sheet.place(point(x, 60)), 3)
        :stuck(reason) => expect reason is :vanished and piece is none
      }
    }
  }
}

test "a wall is a piece of a longer one if it meets another in line, to within 20 mm each way" {
  (neighbor, is_joined) = each(
    (level(6_020, 9_000, 20), true),
    (level(9_000, 5_980, -20), true),
    (level(0, 2_980), true),
    (level(3_020, 0), true),
    (level(6_021, 9_000), false),
    (level(5_979, 9_000), false),
    (level(0, 2_979), false),
    (level(6_000, 9_000, 21), false),
    (segment(6_000, 0, 9_000, 21), false),
    (upright(6_000, 0, 3_000), false),
    (upright(6_000, 0, 15), false),
  )

  // The neighbor isn't on the new plan, since it's the old one that counts.
  (before, after) = (tower([level(3_000, 6_000), neighbor]), tower([level(3_010, 6_010)]))
  expect carried(spot(:wall, "0", 4_500, 60), before, after)
    == :moved(spot(:wall, "0", if is_joined { 4_500 } else { 4_510 }, 60))
}

test "a short piece is in line with a long one, however its ends were rounded" {
  sheet = Sheet { degrees: each(0..45) }
  before = sheet.draw(tower([level(0, 300), level(300, 27_000)]))
  after = sheet.draw(tower([level(100, 400), level(400, 27_000)]))
  pin = Spot { kind: :wall, feature: "0", at: sheet.place(point(200, 60)) }
  expect carried(pin, before, after) is :moved(new) and is_near(new.at, pin.at, 2)
}
