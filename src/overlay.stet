// Lays the next plan's grid over a plan's, to tell the lines that have moved from those that have
// only been given other labels.
import ./geometry { Ruler, left_of }
import ./grid
import ./measures { are_in_line, tolerance }
import ./motion { Motion }
import ./plan { Plan }

// It's in the old plan's coordinates, whichever plan it's from.
pub data Line { label: Text, ruler: Ruler }

pub fn Line.is_parallel_to(self, other: Line) -> Bool {
  grid.are_parallel(@ruler.direction, other.ruler.direction)
}

// The lines of an annex may be in the same family as the block's, and yet not run beside them.
pub fn Line.runs_beside(self, other: Line) -> Bool { @is_parallel_to(other) and @overlaps(other) }

fn Line.overlaps(self, other: Line) -> Bool {
  (first, last) = @ruler.span_beside(other.ruler)
  last - first > min(tolerance, @ruler.length / 2)
}

fn Line.is_as_long_as(self, other: Line) -> Bool {
  (@ruler.length - other.ruler.length).abs() <= tolerance
}

// Whether the other is as long, and has moved along this line by over `slack`.
fn Line.has_slid_to(self, other: Line, slack: F64) -> Bool {
  @is_as_long_as(other) and (@ruler.along(other.ruler.middle()) - @ruler.length / 2).abs() > slack
}

// A line that's no further than `slack` from its place is still in it. `redrawn` has the old lines
// whose ends show nothing.
pub type Overlay {
  pub readonly olds: List<Line>,
  pub readonly news: List<Line>,
  pub readonly slack: F64,
  redrawn: List<Line> = [],
}

// `motion` is the alignment of the two plans.
pub fn Overlay.new(before: Plan, after: Plan, motion: Motion, slack: F64) -> Overlay {
  var grids = Overlay {
    olds: before.grid.map((label, line) => Line { label, ruler: line.ruler() }),
    news: after.grid.map((label, line) => Line { label, ruler: motion.undo(line) }),
    slack,
  }

  grids.redrawn = grids.olds.filter(line => grids.is_redrawn(line))
  grids
}

// A part of the floor that moves along its lines takes their ends with it. But if a whole family
// has slid, then the lines at right angles to it are a better witness.
fn Overlay.is_redrawn(self, line: Line) -> Bool {
  across = left_of(line.ruler.direction)
  is_crossed = @olds.any(other => grid.are_parallel(other.ruler.direction, across))
  family = @olds.filter(other => other.is_parallel_to(line))
  is_crossed and family.all(it => it.has_slid_to(@namesake(it) else return true, @slack))
}

// A label that isn't where it was, with its old and new lines.
pub data Stray { from: Line, to: Line }

pub fn Overlay.strays(self) -> List<Stray> {
  @olds.filter_map(from => {
    to = try @namesake(from)
    if @are_alike(from, to) { none } else { some(Stray { from, to }) }
  })
}

// Labels also move along when a line is added or removed. But then it isn't true both that one of
// them has left a place with fewer lines, and that one has taken a place with more.
pub fn Overlay.moved(self) -> List<Stray> {
  strays = @strays()
  leavers = strays.filter(stray => @gain_at(stray.from, stray) < 0)
  takers = strays.filter(stray => @gain_at(stray.to, stray) > 0)
  strays.filter(stray => {
    leavers.any(other => stray.from.runs_beside(other.from))
      and takers.any(other => stray.from.runs_beside(other.from))
  })
}

// Whether the old line's label is still in its place.
pub fn Overlay.has_stayed(self, line: Line) -> Bool {
  @namesake(line) is some(new) and @are_alike(line, new)
}

// Whether a line beside this one has a label that's on only one of the plans.
pub fn Overlay.has_other_labels_beside(self, line: Line) -> Bool {
  lines = @olds + @news
  lines.any(it => line.runs_beside(it) and lines.count(other => other.label == it.label) == 1)
}

fn Overlay.namesake(self, line: Line) -> read Line? {
  @news.first_where(new => new.label == line.label)
}

// Lines are counted, since one may be drawn over another. If the stray has kept its length, then
// those of other lengths can't stand in for it.
fn Overlay.gain_at(self, place: Line, stray: Stray) -> Int {
  is_resized = not stray.from.is_as_long_as(stray.to)
  counts = [@olds, @news].map(lines => lines.count(line => {
    place.overlaps(line) and @are_alike(place, line) and (is_resized or place.is_as_long_as(line))
  }))

  counts[1] - counts[0]
}

fn Overlay.are_alike(self, a: Line, b: Line) -> Bool {
  are_in_line(a.ruler, b.ruler, @slack)
    and (not a.has_slid_to(b, @slack) or @redrawn.any(line => line.is_parallel_to(a)))
}
