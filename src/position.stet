// Where a pin is now, and how a new revision changes that.
import json { Json }
import ./carrying { Reason }
import ./changes { Changes }
import ./plan { Plan, Spot }

pub data Location is Json { revision: Int, spot: Spot }

pub type Status = as_pinned | carried | placed_by_hand | waiting(Reason)

// A waiting pin's location is the last one that was known.
pub data Position { location: Location, status: Status }

pub fn Position.is_waiting(self) -> Bool { @status is :waiting(_) }

// Whether the pin is on the current revision, or else in the manager's queue.
pub fn Position.is_settled(self, current: Int) -> Bool {
  @is_waiting() or @location.revision == current
}

// Takes the pin from `before`, which is the plan that it's on, to the next. A waiting pin goes on
// waiting, even if a wall comes back where its own was.
pub fn Position.advanced(self, before: Plan, after: Plan, changes: Changes?) -> Position {
  claim if @is_waiting() { result == self }
  claim if result.is_waiting() { result.location == @location }
  claim if not @is_waiting() and result.status is :waiting(reason) {
    carrying.carry(@location.spot, before, after, changes) == :stuck(reason)
  }

  claim if not result.is_waiting() {
    result.status is :carried
      and result.location.revision == @location.revision + 1
      and carrying.carry(@location.spot, before, after, changes) == :moved(result.location.spot)
  }

  if @is_waiting() { return self }
  match carrying.carry(@location.spot, before, after, changes) {
    :moved(spot) => Position {
      location: Location { revision: @location.revision + 1, spot },
      status: :carried,
    }
    :stuck(reason) => Position { location: @location, status: :waiting(reason) }
  }
}
