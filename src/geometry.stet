// Points, segments and outlines. A plan's coordinates are whole millimetres, so the tests that
// decide where a pin is (`side`, `reaches` and `contains`) are exact. Floats only measure.
import json { Json }
import vectors { Vec2, vec2 }

// 1,000 km, which leaves room for survey coordinates, and keeps a cross product inside an Int.
pub type Millimetres = Int where -1_000_000_000 <= it <= 1_000_000_000

pub data Point is Json { x: Millimetres, y: Millimetres }

pub data Segment is Json { from: Point, to: Point } where from != to, "needs two different ends"

pub fn Segment.ends(self) -> [Point; 2] { [@from, @to] }

pub type Vector = Vec2<F64>

pub fn Point.vector(self) -> Vector { vec2(F64(@x), F64(@y)) }

pub fn whole(number: F64) -> Int {
  number.round().to_int() else panic("plans are of limited size")
}

// Returns none if the nearest point is out of range.
pub fn nearest_point(vector: Vector) -> Point? {
  x = try Millimetres.of(try vector.x.round().to_int())
  y = try Millimetres.of(try vector.y.round().to_int())
  Point { x, y }
}

// As seen from a segment's start, looking toward its end, with y pointing up.
pub type Side = left | right

// Returns none if the point is on the segment's line.
pub fn Segment.side(self, point: Point) -> Side? {
  cross = (@to.x - @from.x) * (point.y - @from.y) - (@to.y - @from.y) * (point.x - @from.x)
  if cross > 0 { :left } else if cross < 0 { :right } else { none }
}

// Whether the point is within `distance` of the segment's line, and no further past either end.
pub fn Segment.reaches(self, point: Point, distance: u16) -> Bool {
  (x, y) = (i128(@to.x - @from.x), i128(@to.y - @from.y))

  // Each of these is a distance times the segment's length, so they're compared as squares.
  across = x * (point.y - @from.y) - y * (point.x - @from.x)
  past_start = x * (@from.x - point.x) + y * (@from.y - point.y)
  past_end = x * (point.x - @to.x) + y * (point.y - @to.y)
  limit = i128(distance) * distance * (x * x + y * y)
  across * across <= limit
    and (past_start <= 0 or past_start * past_start <= limit)
    and (past_end <= 0 or past_end * past_end <= limit)
}

// Touching doesn't count.
pub fn Segment.crosses(self, other: Segment) -> Bool { @separates(other) and other.separates(self) }

fn Segment.separates(self, other: Segment) -> Bool {
  @side(other.from) is some(first) and @side(other.to) is some(second) and first != second
}

// A segment as a ruler, which measures along it from its start, and across it to its left.
pub data Ruler { start: Vector, direction: Vector, length: F64 }

pub fn Segment.ruler(self) -> Ruler {
  span = @to.vector() - @from.vector()
  Ruler { start: @from.vector(), direction: span / span.length(), length: span.length() }
}

pub fn Ruler.along(self, point: Vector) -> F64 { @direction.dot(point - @start) }
pub fn Ruler.across(self, point: Vector) -> F64 { @direction.cross(point - @start) }
pub fn Ruler.end(self) -> Vector { @at(@length, 0) }
pub fn Ruler.middle(self) -> Vector { @at(@length / 2, 0) }

pub fn Ruler.at(self, along: F64, across: F64) -> Vector {
  @start + @direction * along + left_of(@direction) * across
}

// Where along this ruler the other starts and stops running beside it. If it never does, the second
// distance is no more than the first.
pub fn Ruler.span_beside(self, other: Ruler) -> (F64, F64) {
  (a, b) = (@along(other.start), @along(other.end()))
  (max(min(a, b), 0), min(max(a, b), @length))
}

pub fn Ruler.part(self, span: (F64, F64)) -> Ruler {
  Ruler { start: @at(span.0, 0), direction: @direction, length: span.1 - span.0 }
}

pub fn left_of(direction: Vector) -> Vector { vec2(-direction.y, direction.x) }

// These reflect in the y axis.
pub fn mirror(vector: Vector) -> Vector { vec2(-vector.x, vector.y) }

pub fn Ruler.mirrored(self) -> Ruler {
  Ruler { start: mirror(@start), direction: mirror(@direction), length: @length }
}

// The smallest upright rectangle around some points.
pub data Bounds { low: Vector, high: Vector }

pub fn Bounds.around(points: [Vector]) -> Bounds {
  require not points.is_empty()

  var low = points[0], high = points[0]
  for point in points {
    low = vec2(min(low.x, point.x), min(low.y, point.y))
    high = vec2(max(high.x, point.x), max(high.y, point.y))
  }

  Bounds { low, high }
}

pub fn Bounds.is_near(self, other: Bounds, margin: F64) -> Bool {
  @low.x - margin <= other.high.x
    and other.low.x - margin <= @high.x
    and @low.y - margin <= other.high.y
    and other.low.y - margin <= @high.y
}

// Pairs each corner of an outline with the next, and the last with the first.
pub fn edges<T: Plain>(corners: [T]) -> List<(T, T)> {
  List.filled_by(corners.size, i => (corners[i], corners[(i + 1) % corners.size]))
}

// A point on the boundary belongs to the outline to its right, or failing that above it, so two
// rooms that share an edge never both contain it.
pub fn contains(outline: [Point], point: Point) -> Bool {
  var is_inside = false, previous = outline.last() else return false
  for corner in outline {
    if (previous.y > point.y) != (corner.y > point.y) {
      (low, high) = if corner.y > previous.y { (previous, corner) } else { (corner, previous) }
      upward = Segment { from: low, to: high }
      if upward.side(point) == :left { is_inside = not is_inside }
    }

    previous = corner
  }

  is_inside
}

pub fn crosses_itself(outline: [Point]) -> Bool {
  sides =
    edges(outline).filter(((from, to)) => from != to).map(((from, to)) => Segment { from, to })
  for i, side in sides {
    if sides[..i].any(earlier => side.crosses(earlier)) { return true }
  }

  false
}

// An outline can also cross itself at a corner, or along an edge. It then goes around some part
// twice or backward, and so shares more with itself than its area. The margin is for rounding.
pub fn winds_once(outline: [Vector]) -> Bool {
  shared_area(outline, outline) <= 1.000_001 * area(outline) + 1
}

pub fn area(outline: [Vector]) -> F64 {
  // Measuring from a corner keeps the products small, however far away the origin is.
  base = outline.first() else return 0
  edges(outline).sum(((from, to)) => (from - base).cross(to - base)).abs() / 2
}

// The area that two outlines have in common, whether or not they're convex.
//
// An outline is what's under its upper edges less what's under its lower ones. Multiplying that out
// for both leaves a signed sum, over each pair of edges, of half the area between the two.
pub fn shared_area(a: [Vector], b: [Vector]) -> F64 {
  var total: F64 = 0
  others = edges(b)
  for (from, to) in edges(a) {
    for (other_from, other_to) in others {
      left = max(min(from.x, to.x), min(other_from.x, other_to.x))
      right = min(max(from.x, to.x), max(other_from.x, other_to.x))
      if left >= right { continue }

      left_gap = height_at(left, from, to) - height_at(left, other_from, other_to)
      right_gap = height_at(right, from, to) - height_at(right, other_from, other_to)
      between = (right - left) * mean_size(left_gap, right_gap)
      total += if (from.x < to.x) == (other_from.x < other_to.x) { between } else { -between }
    }
  }

  total.abs() / 2
}

fn height_at(x: F64, from: Vector, to: Vector) -> F64 {
  from.y + (to.y - from.y) * ((x - from.x) / (to.x - from.x))
}

// The mean absolute value of a number that goes evenly from `first` to `last`.
fn mean_size(first: F64, last: F64) -> F64 {
  sizes = first.abs() + last.abs()
  if first * last >= 0 { sizes / 2 } else { (first * first + last * last) / (2 * sizes) }
}
