// Decides whether a waiting pin can go back to its last known spot, on a later plan.
//
// It takes more than the same identifier and point, since a wall may have moved past its pin, or
// the whole drawing may have been turned around.
import ./alignment { Turn, no_motion }
import ./carrying
import ./plan { Plan, Spot }

// `spot` is on `before`, and `turn` is how the drawing has been turned since.
pub fn can_go_back(spot: Spot, before: Plan, after: Plan, turn: Turn) -> Bool {
  after.problem_with(spot) is none and match spot.kind {
    :wall =>
      carrying.is_same_side(spot.at, before.walls[spot.feature], after.walls[spot.feature], turn)
    :door =>
      carrying.is_same_side(spot.at, before.doors[spot.feature], after.doors[spot.feature], turn)
    :room => true
  }
}

// The revisions in between play no part, since one of them was bad. If these two don't align
// either, the manager is trusted that it's the same sheet.
pub fn turn_between(before: Plan, after: Plan) -> Turn {
  (alignment.align(before, after) else no_motion).turn
}
