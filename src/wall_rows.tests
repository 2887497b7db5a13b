// Rows of close walls, of which only a stretch moves along by one.
import ./carrying { carry }
import ./matching
import ./outcomes { carried }
import ./plan { Spot }
import ./samples { Sheet, Spacing, level, name, point, spot, tower, upright, with_segments }

test "when part of a double wall is set back by a leaf, the lining's pin isn't left on the other" {
  before = with_segments(:wall, [level(4_000, 8_000, 200), level(0, 12_000)])
  after = with_segments(:wall, [
    level(4_000, 8_000, 400),
    level(4_000, 8_000, 200),
    level(0, 4_000),
    level(8_000, 12_000),
  ])
  expect carried(spot(:wall, "0", 6_000, 260), before, after) == :stuck(:ambiguous)
  expect carried(spot(:wall, "1", 900, 60), before, after) == :moved(spot(:wall, "2", 900, 60))
}

// The row's middle moves. Its first leaf may run on beyond that, and so may a wall that's in line
// with where its last leaf ends up.
test "however a row's walls are divided, none gets another's pin when they move along by one" (
  spacing: Spacing,
  degrees: u16,
) {
  (leaves, step) = (each(2..=4), spacing * each(-1, 1))
  var olds = List.filled_by(leaves, i => level(4_000, 8_000, step * i))
  var news = List.filled_by(leaves, i => level(4_000, 8_000, step * (i + 1)))
  if each(false, true) {
    olds[0] = level(0, 8_000)
    news.push(level(0, 4_000))
  }

  if each(false, true) {
    olds.push(level(8_000, 12_000, step * leaves))
    news[leaves - 1] = level(12_000, 4_000, step * leaves)
  }

  (before, after) = (with_segments(:wall, olds), Sheet { degrees }.draw(with_segments(:wall, news)))
  changes = matching.compare(before, after)
  for i in 0..leaves {
    expect carry(spot(:wall, name(i), 6_000, step * i + 25), before, after, changes) is :stuck(_)
  }
}

test "a row that has partly moved is ambiguous on any sheet" (x: i16, y: i16, degrees: u16) {
  before = tower([level(0, 9_000), level(0, 9_000, 300)])
  after = tower([level(0, 6_000), level(0, 9_000, 300), level(6_000, 9_000, 600)])
  (sheet, new_sheet) = each(
    (Sheet {}, Sheet { y: 5_000 }),
    (Sheet { degrees: 90 }, Sheet { degrees: 90, x: 5_000 }),
    (Sheet { x: y, y: x }, Sheet { degrees, x, y }),
  )
  pin = Spot { kind: :wall, feature: "1", at: sheet.place(point(7_500, 340)) }
  expect carried(pin, sheet.draw(before), new_sheet.draw(after)) == :stuck(:ambiguous)

  // The sheet alone casts no doubt on the row.
  expect carried(pin, sheet.draw(before), new_sheet.draw(before)) is :moved(new)
    and new.feature == "1"
}

test "a wall keeps its pins if no neighbor that has left could have pushed it along" {
  before = with_segments(:wall, [level(0, 12_000), level(0, 4_000, -200)])
  shortened = level(0, 2_000, -200)
  added = each(level(4_000, 8_000, 200), level(2_000, 4_000, 501), upright(3_000, 9, 400))
  pin = spot(:wall, "0", 3_000, 60)
  expect carried(pin, before, with_segments(:wall, [level(0, 12_000), shortened, added]))
    == :moved(pin)
}
