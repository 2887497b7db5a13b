// Where a floor's saved revisions say that a pin belongs. The stored rules judge the routes by
// this, so no route may use it.
import server/private_rows { Private }
import ./position { Location, Position }
import ./state { ItemKey, Pin, Revision, Revisions, State }

pub fn find(revisions: Revisions, site: Str, floor: Str, number: Int) -> Revision? {
  (try revisions.get((site, floor, number))).read(private_rows.read_as(site))
}

pub fn is_on_plan(revisions: Revisions, site: Str, floor: Str, location: Location) -> Bool {
  revision = find(revisions, site, floor, location.revision) else return false
  revision.plan.problem_with(location.spot) is none
}

// Returns none if there's no revision after the one that the pin is on.
pub fn next(revisions: Revisions, site: Str, floor: Str, was: Position) -> Position? {
  before = try find(revisions, site, floor, was.location.revision)
  after = try find(revisions, site, floor, was.location.revision + 1)
  was.advanced(before.plan, after.plan, after.changes)
}

pub fn has_real_origin(revisions: Revisions, key: ItemKey, row: Private<Pin>?) -> Bool {
  pin = row?.read(private_rows.read_as(key.0)) else return false
  is_on_plan(revisions, key.0, key.1, pin.origin)
}

// A position that was already saved has been placed by hand, or taken to the next revision.
pub fn is_right_move(
  revisions: Revisions,
  key: ItemKey,
  old_row: Private<Position>?,
  row: Private<Position>?,
) -> Bool {
  was = old_row?.read(private_rows.read_as(key.0)) else return true
  now = row?.read(private_rows.read_as(key.0)) else return false
  now.status is :placed_by_hand or next(revisions, key.0, key.1, was) == now
}

// Where a pin would be at revision `number`, had it been synced before any later plan came out, and
// then been moved only by those.
pub spec fn on_time(
  revisions: Revisions,
  site: Str,
  floor: Str,
  origin: Location,
  number: Int,
) -> Position? {
  decreases max(number - origin.revision, 0)

  if number <= origin.revision { return Position { location: origin, status: :as_pinned } }
  was = try on_time(revisions, site, floor, origin, number - 1)
  if was.is_waiting() { return was }
  if next(revisions, site, floor, was) returns now { return now }
  none
}

pub spec fn current(revisions: Revisions, site: Str, floor: Str) -> Int {
  revisions.count_in(:under((site, floor)))
}

pub spec fn is_caught_up(
  revisions: Revisions,
  key: ItemKey,
  pin_row: Private<Pin>?,
  row: Private<Position>?,
) -> Bool {
  pin = pin_row?.read(private_rows.read_as(key.0)) else return false
  now = row?.read(private_rows.read_as(key.0)) else return false
  on_time(revisions, key.0, key.1, pin.origin, current(revisions, key.0, key.1)) == now
}

// Each pin that a change adds is where it would have been had it come on time.
pub spec fn are_caught_up(before: State, after: State) -> Bool {
  every key: ItemKey {
    if before.pins.row(key) is none and after.pins.row(key) is not none {
      is_caught_up(after.revisions, key, after.pins.row(key), after.positions.row(key))
    }
  }
}
