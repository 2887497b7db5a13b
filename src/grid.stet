// A plan's grid lines, and their families of parallel lines.
import ./geometry { Ruler, Segment, Vector, left_of, mirror }
import ./measures { tolerance }

// To within about a tenth of a degree.
pub fn are_parallel(a: Vector, b: Vector) -> Bool { a.cross(b).abs() <= 0.002 }

// By at least 15 degrees or so, which is enough to fix a position.
fn are_crossing(a: Vector, b: Vector) -> Bool { a.cross(b).abs() >= 0.25 }

pub data Line { label: Text, ruler: Ruler }

pub fn lines_of<K: Key + Shown>(segments: Map<K, Segment>) -> List<Line> {
  segments.map((label, segment) => Line { label: "{label}", ruler: segment.ruler() })
}

pub fn Line.is_parallel_to(self, other: Line) -> Bool {
  are_parallel(@ruler.direction, other.ruler.direction)
}

// The lines of an annex may be in the same family as the block's, and yet not run beside them.
pub fn Line.runs_beside(self, other: Line) -> Bool { @is_parallel_to(other) and @overlaps(other) }

pub fn Line.overlaps(self, other: Line) -> Bool {
  (first, last) = @ruler.span_beside(other.ruler)
  last - first > min(tolerance, @ruler.length / 2)
}

pub fn Line.is_as_long_as(self, other: Line) -> Bool {
  (@ruler.length - other.ruler.length).abs() <= tolerance
}

// Whether the other is as long, and has moved along this line by over `slack`.
pub fn Line.has_slid_to(self, other: Line, slack: F64) -> Bool {
  @is_as_long_as(other) and (@ruler.along(other.ruler.middle()) - @ruler.length / 2).abs() > slack
}

// Lines that are each parallel to `direction`.
pub data Family { direction: Vector, lines: List<Line> }

// Gathers those of `lines` that are parallel to `guide`. Being parallel has some slack, so another
// of them as the guide may not gather the same ones.
pub fn Family.of(guide: Line, lines: [Line]) -> Family {
  Family { direction: guide.ruler.direction, lines: lines.filter(it => guide.is_parallel_to(it)) }
}

// Gathers just those that also run beside it.
pub fn Family.beside(guide: Line, lines: [Line]) -> Family {
  Family { direction: guide.ruler.direction, lines: lines.filter(it => guide.runs_beside(it)) }
}

pub fn Family.sideways(self) -> Vector { left_of(@direction) }

// How far sideways each line is from the origin.
pub fn Family.places(self) -> List<F64> { @lines.map(line => @sideways().dot(line.ruler.middle())) }

// The distance between the outermost lines, or 0 if there are none.
pub fn Family.width(self) -> F64 {
  places = @places()
  (places.max() else return 0) - (places.min() else return 0)
}

pub fn Family.mirrored(self) -> Family {
  lines = @lines.map(line => Line { ..line, ruler: line.ruler.mirrored() })
  Family { direction: mirror(@direction), lines }
}

// Divides a grid into families, and returns the largest first. Each one's guide is its longest
// line, which rounding has bent the least.
pub fn families<K: Key + Shown>(segments: Map<K, Segment>) -> List<Family> {
  var found = List<Family>(), rest = lines_of(segments)
  rest.sort_by(line => -line.ruler.length)
  while not rest.is_empty() {
    longest = rest[0]
    found.push(Family.of(longest, rest))
    rest.retain(line => not longest.is_parallel_to(line))
  }

  found.sorted_by(family => -family.lines.size)
}

// Returns the largest two families that cross, by which a plan is aligned.
pub fn main_pair(all: [Family]) -> (Family, Family)? {
  for first in all {
    if all.first_where(other => are_crossing(first.direction, other.direction)) is some(second) {
      return (first, second)
    }
  }

  none
}
