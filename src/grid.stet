// A plan's grid lines, sorted into families of parallel lines.
import ./geometry { Segment, Vector, left_of }

pub data Line { label: Text, middle: Vector }

// `direction` is that of the longest line, which rounding has bent the least.
pub data Family { direction: Vector, lines: List<Line> }

// The distance between the outermost lines.
pub fn Family.width(self) -> F64 {
  places = @lines.map(line => left_of(@direction).dot(line.middle))
  (places.max() else panic("a family has lines")) - (places.min() else panic("a family has lines"))
}

// To within about a tenth of a degree.
pub fn are_parallel(a: Vector, b: Vector) -> Bool { a.cross(b).abs() <= 0.002 }

// By at least 15 degrees or so, which is enough to fix a position.
fn are_crossing(a: Vector, b: Vector) -> Bool { a.cross(b).abs() >= 0.25 }

// Returns the largest family first.
pub fn families<K: Key + Shown>(lines: Map<K, Segment>) -> List<Family> {
  var found = List<Family>()
  for (label, ruler) in lines
      .map((label, line) => ("{label}", line.ruler()))
      .sorted_by(it => -it.1.length) {
    line = Line { label, middle: ruler.middle() }
    match found.find_where(family => are_parallel(family.direction, ruler.direction)) {
      some(index) => found[index].lines.push(line)
      none => found.push(Family { direction: ruler.direction, lines: [line] })
    }
  }

  found.sorted_by(family => -family.lines.size)
}

// Returns the largest two families that cross, by which a plan is aligned.
pub fn main_pair(all: [Family]) -> (Family, Family)? {
  for first in all {
    if all.first_where(other => are_crossing(first.direction, other.direction)) is some(second) {
      return (first, second)
    }
  }

  none
}
