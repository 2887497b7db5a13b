import ./samples { point, rectangle, segment }

expect segment(0, 0, 10, 0).side(point(5, 1)) == :left
expect segment(10, 0, 0, 0).side(point(5, 1)) == :right
expect segment(0, 0, 10, 10).side(point(20, 20)) is none

test "a side is exact at the ends of the range" {
  far = 1_000_000_000
  expect segment(-far, -far, far, far).side(point(far - 1, far)) == :left
  expect segment(-far, far, far, -far).side(point(-far, -far)) == :right
}

test "an L contains its arms and not its notch, whichever way it's drawn" {
  ell = [point(0, 0), point(20, 0), point(20, 10), point(10, 10), point(10, 20), point(0, 20)]
  for outline in [copy ell[..], ell.reversed()] {
    expect contains(outline, point(15, 5)) and contains(outline, point(5, 10))
    expect not contains(outline, point(15, 15)) and not contains(outline, point(-1, 10))
    expect area(outline.map(corner => corner.vector())) == 300
  }
}

test "a point on a shared edge is in just one room" {
  rooms = [rectangle(0, 0, 2, 2), rectangle(2, 0, 4, 2), rectangle(0, 2, 4, 4)]
  at = point(each(0..4), each(0..4))
  expect rooms.count(room => contains(room.outline, at)) == 1
}

// A skyline of columns that are each 100 wide, which is seldom convex.
fn skyline(heights: [u8], shift: Int, degrees: u8) -> List<Vector> {
  var outline: List<Point> = [point(shift, 0)]
  for i, height in heights {
    top = 100 * Int(height) + 100
    outline.extend([point(shift + 100 * i, top), point(shift + 100 * i + 100, top)])
  }

  outline.push(point(shift + 100 * heights.size, 0))
  (cos, sin) = (F64(degrees).to_radians().cos(), F64(degrees).to_radians().sin())
  outline.map(corner => corner.vector() * cos + left_of(corner.vector()) * sin)
}

test "two skylines share the lower of each pair of columns" (
  a: List<u8>,
  b: List<u8>,
  degrees: u8,
) {
  var expected = 0
  for i, height in b {
    if a.get(i + 1) is some(other) { expected += 100 * (100 * Int(min(height, other)) + 100) }
  }

  shared = shared_area(skyline(a, 0, degrees), skyline(b, 100, degrees).reversed())
  expect (shared - F64(expected)).abs() < 1
}

type Small = Int where 0 <= it <= 6

// The claims about rooms take `contains` at its word, so this judges it another way.
test "a triangle contains the points that are inside all of its edges" (
  xs: [Small; 3],
  ys: [Small; 3],
) {
  corners = List.filled_by(3, i => point(xs[i], ys[i]))
  for x in -1..=7 {
    for y in -1..=7 {
      // The point is moved a little to the right, and far less upward, to take it off any edge.
      turns = edges(corners).map(((a, b)) => {
        (b.x - a.x) * (10_000 * (y - a.y) + 1) - (b.y - a.y) * (10_000 * (x - a.x) + 100)
      })

      expect contains(corners, point(x, y)) == (turns.all(it => it > 0) or turns.all(it => it < 0))
    }
  }
}
