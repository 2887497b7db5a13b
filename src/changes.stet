// What became of each of a plan's features. It's saved with the next revision.
import ./motion { Motion }
import ./plan { Kind, Name }

// A wall that was only divided up differently has become several new ones.
pub type Outcome = became(List<Name>) | vanished | ambiguous

// Each map has every feature of the old plan.
pub data Changes {
  motion: Motion,
  walls: Map<Name, Outcome>,
  doors: Map<Name, Outcome>,
  rooms: Map<Name, Outcome>,
  // The matched walls that, on the old plan, are pieces of a longer one. Earlier versions saved
  // none.
  joined: Set<Name> = Set(),
}

pub fn Changes.outcome(self, kind: Kind, feature: Name) -> Outcome? {
  match kind {
    :wall => @walls.get(feature)
    :door => @doors.get(feature)
    :room => @rooms.get(feature)
  }
}

// Takes back the match of each feature that's in doubt.
pub fn doubt(edit outcomes: Map<Name, Outcome>, is_in_doubt: fn(Name, [Name]) -> Bool) {
  for id, edit outcome in outcomes {
    if outcome is :became(successors) and is_in_doubt(id, successors) { outcome = :ambiguous }
  }
}
