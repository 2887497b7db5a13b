// Lays the next plan's grid over a plan's, to tell the lines that have moved from those that have
// only been given other labels.
import ./geometry { left_of }
import ./grid { Family, Line }
import ./measures { are_in_line, tolerance }
import ./motion { Motion }
import ./plan { Plan }

// Both grids are in the old plan's coordinates. A line that's no further than `slack` from its
// place is still in it. `redrawn` has the old lines whose ends show nothing.
pub type Overlay {
  pub readonly olds: List<Line>,
  pub readonly news: List<Line>,
  pub readonly slack: F64,
  redrawn: List<Line> = [],
}

// `motion` is the alignment of the two plans.
pub fn Overlay.new(before: Plan, after: Plan, motion: Motion, slack: F64) -> Overlay {
  var grids = Overlay {
    olds: grid.lines_of(before.grid),
    news: after.grid.map((label, line) => Line { label, ruler: motion.undo(line) }),
    slack,
  }

  grids.redrawn = grids.olds.filter(line => grids.is_redrawn(line))
  grids
}

// A part of the floor that moves along its lines takes their ends with it. But if a whole family
// has slid, then the lines at right angles to it are a better witness.
fn Overlay.is_redrawn(self, line: Line) -> Bool {
  across = left_of(line.ruler.direction)
  is_crossed = @olds.any(other => grid.are_parallel(other.ruler.direction, across))
  family = Family.of(line, @olds)
  is_crossed and family.lines.all(it => it.has_slid_to(@namesake(it) else return true, @slack))
}

// Returns the old lines whose labels are still in their places.
pub fn Overlay.unmoved_labels(self) -> List<Line> {
  @olds.filter(line => @namesake(line) is some(new) and @are_alike(line, new))
}

// The old and the new line that have one label.
pub data Move { from: Line, to: Line }

// Returns each label that isn't where it was, whether its line moved or it passed to another.
pub fn Overlay.moved_labels(self) -> List<Move> {
  @olds.filter_map(from => {
    to = try @namesake(from)
    if @are_alike(from, to) { none } else { some(Move { from, to }) }
  })
}

// Returns those of the moved labels whose lines went with them.
//
// Labels also pass along when a line is added or removed. But then it isn't true both that one of
// them has left a place with fewer lines, and that one has taken a place with more.
pub fn Overlay.moved_lines(self) -> List<Move> {
  moves = @moved_labels()
  leavers = moves.filter(move => @gain_at(move.from, move) < 0)
  takers = moves.filter(move => @gain_at(move.to, move) > 0)
  moves.filter(move => {
    leavers.any(other => move.from.runs_beside(other.from))
      and takers.any(other => move.from.runs_beside(other.from))
  })
}

// Whether a line beside this one has a label that's on only one of the plans.
pub fn Overlay.has_other_labels_beside(self, line: Line) -> Bool {
  lines = @olds + @news
  lines.any(it => line.runs_beside(it) and lines.count(other => other.label == it.label) == 1)
}

fn Overlay.namesake(self, line: Line) -> read Line? {
  @news.first_where(new => new.label == line.label)
}

// Lines are counted, since one may be drawn over another. If the label's line has kept its length,
// then those of other lengths can't stand in for it.
fn Overlay.gain_at(self, place: Line, move: Move) -> Int {
  is_resized = not move.from.is_as_long_as(move.to)
  counts = [@olds, @news].map(lines => lines.count(line => {
    place.overlaps(line) and @are_alike(place, line) and (is_resized or place.is_as_long_as(line))
  }))

  counts[1] - counts[0]
}

fn Overlay.are_alike(self, a: Line, b: Line) -> Bool {
  are_in_line(a.ruler, b.ruler, @slack)
    and (not a.has_slid_to(b, @slack) or @redrawn.any(line => line.is_parallel_to(a)))
}
