// Lays the next plan's grid over a plan's, to tell the lines that have moved from those that have
// only been given other labels.
import ./alignment { Motion }
import ./geometry { Ruler }
import ./grid
import ./matching
import ./plan { Plan }

// It's in the old plan's coordinates, whichever plan it's from.
pub data Line { label: Text, ruler: Ruler }

pub fn Line.is_parallel_to(self, other: Line) -> Bool {
  grid.are_parallel(@ruler.direction, other.ruler.direction)
}

// A line that's no further than `slack` from its place is still in it.
pub data Overlay { olds: List<Line>, news: List<Line>, slack: F64 }

// `motion` is the alignment of the two plans.
pub fn Overlay.new(before: Plan, after: Plan, motion: Motion, slack: F64) -> Overlay {
  Overlay {
    olds: before.grid.map((label, line) => Line { label, ruler: line.ruler() }),
    news: after.grid.map((label, line) => Line { label, ruler: motion.undo(line) }),
    slack,
  }
}

// A label that isn't where it was, with its old and new lines.
pub data Stray { from: Line, to: Line }

pub fn Overlay.strays(self) -> List<Stray> {
  @olds.filter_map(from => {
    to = try @news.first_where(new => new.label == from.label)
    if @are_alike(from, to) { none } else { some(Stray { from, to }) }
  })
}

// Labels also move along when a line is added or removed. But then it isn't true both that one of
// them has left a place empty, and that one has taken a new place.
pub fn Overlay.moved(self) -> List<Stray> {
  strays = @strays()
  leavers = strays.filter(stray => not @news.any(new => @are_alike(stray.from, new)))
  takers = strays.filter(stray => not @olds.any(line => @are_alike(line, stray.to)))
  strays.filter(stray => {
    leavers.any(other => other.from.is_parallel_to(stray.from))
      and takers.any(other => other.from.is_parallel_to(stray.from))
  })
}

fn Overlay.are_alike(self, a: Line, b: Line) -> Bool {
  matching.are_in_line(a.ruler, b.ruler, @slack)
}
