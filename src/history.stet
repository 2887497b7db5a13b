// Where a floor's saved revisions say that a pin belongs. The stored rules judge the routes by
// this, so no route may use it.
import server/private_rows { Private }
import ./position { Location, Position }
import ./state { ItemKey, Pin, Revision, Revisions }

pub fn find(revisions: Revisions, site: Str, floor: Str, number: Int) -> Revision? {
  (try revisions.get((site, floor, number))).read(private_rows.read_as(site))
}

pub fn is_on_plan(revisions: Revisions, site: Str, floor: Str, location: Location) -> Bool {
  revision = find(revisions, site, floor, location.revision) else return false
  revision.plan.problem_with(location.spot) is none
}

// Returns none if there's no revision after the one that the pin is on.
pub fn next(revisions: Revisions, site: Str, floor: Str, was: Position) -> Position? {
  before = try find(revisions, site, floor, was.location.revision)
  after = try find(revisions, site, floor, was.location.revision + 1)
  was.advanced(before.plan, after.plan, after.changes)
}

pub fn has_real_origin(revisions: Revisions, key: ItemKey, row: Private<Pin>?) -> Bool {
  pin = row?.read(private_rows.read_as(key.0)) else return false
  is_on_plan(revisions, key.0, key.1, pin.origin)
}

// A position that was already saved has been placed by hand, or taken to the next revision.
pub fn is_right_move(
  revisions: Revisions,
  key: ItemKey,
  old_row: Private<Position>?,
  row: Private<Position>?,
) -> Bool {
  was = old_row?.read(private_rows.read_as(key.0)) else return true
  now = row?.read(private_rows.read_as(key.0)) else return false
  now.status is :placed_by_hand or next(revisions, key.0, key.1, was) == now
}
