// The route by which the site manager puts a floor's waiting pins back where they were last known,
// as after a bad revision has been corrected.
import json { Json }
import server/http { Request, Response, SignedIn }
import server/private_rows { Private }
import server/verbs { Verbs }
import ./access { Viewer }
import ./history
import ./pins
import ./plan { Name, Plan }
import ./position { Location, Position }
import ./restoring { Finding, Relation }
import ./state { database, ItemKey, State }

pub fn add_routes(edit router: http.Router<Text>) {
  // Pins may be waiting on 199 plans, and aligning all of the largest can take half a minute.
  router.with(http.Options { cpu: 2s, time_limit: 2m }, group => {
    group.write("POST /sites/:site/floors/:floor/waiting/put-back", put_back)
  })
}

data Onto is Json { revision: Int }

// Both lists are of pins' ids, in order.
data Report is Json { revision: Int, put_back: List<Text>, still_waiting: List<Text> }

fn put_back(
  caller: SignedIn<Text>,
  request: Request,
  site: Str,
  floor: Name,
  onto: Onto,
) -> Response {
  // Comparing plans is slow, so it's done before the change. A revision never changes, so the
  // answers are still right.
  early = database.read(request, state => {
    viewer = access.viewer_for(state, caller, site, :place)
    is_current = onto.revision == viewer.current_revision(state, floor)
    if is_current { examine_all(state, viewer, floor, onto.revision, Map()) } else { Map() }
  })

  database.write(request, caller, (state, _) => {
    viewer = access.viewer_for(state, caller, site, :place)
    pins.check_is_current(state, viewer, floor, onto.revision)

    // Some pins may have been synced meanwhile.
    findings = examine_all(state, viewer, floor, onto.revision, early)
    http.json_of(200, put_all_back(edit state, viewer, floor, onto.revision, findings))
  })
}

// What `restoring.examine` gave, for each place where a waiting pin was last known.
type Findings = Map<Location, Finding>

// Adds those that `found` lacks. `number` is the current revision.
fn examine_all(
  state: State,
  viewer: Viewer,
  floor: Str,
  number: Int,
  take found: Findings,
) -> Findings {
  var findings = found, relations = Map<Int, Relation>()
  after = plan_at(state, viewer, floor, number)
  for row in state.positions.all().under((viewer.site(), floor)).values() {
    was = viewer.open(row)
    if not was.is_waiting() or findings.has(was.location) { continue }
    Location { revision, spot } = was.location
    before = plan_at(state, viewer, floor, revision)
    relation = relations.get_or_insert_by(revision, () => restoring.relation_between(before, after))
    findings[was.location] = restoring.examine(spot, before, after, relation)
  }

  findings
}

fn put_all_back(
  edit state: State,
  viewer: Viewer,
  floor: Str,
  number: Int,
  findings: Findings,
) -> Report {
  spec site = viewer.site()

  // No origin, note or mark changes, and so no stage does.
  claim identical(state.pins, old state.pins)
  claim identical(state.notes, old state.notes) and identical(state.marks, old state.marks)

  // The pins that are reported as put back are, and every other is left alone.
  claim every key: ItemKey {
    if key.0 == site and key.1 == floor and result.put_back.has(key.2) {
      is_put_back(key, (old state).positions.row(key), state.positions.row(key), number)
    } else {
      identical(state.positions.row(key), (old state).positions.row(key))
    }
  }

  claim is_right(result, old state, site, floor, number, findings)

  report = sort_out(state, viewer, floor, number, findings)
  for done, id in report.put_back {
    invariant every key: ItemKey {
      if key.0 == site and key.1 == floor and report.put_back[..done].has(key.2) {
        is_put_back(key, (old state).positions.row(key), state.positions.row(key), number)
      } else {
        identical(state.positions.row(key), (old state).positions.row(key))
      }
    }

    was = viewer.position(state, floor, id) else panic("the id was just read")
    location = Location { revision: number, spot: was.location.spot }
    now = Position { location, status: :placed_by_hand }
    state.positions.put((viewer.site(), floor, id), Private(viewer.site(), now))
  }

  report
}

// Divides the floor's waiting pins into those that can go back and those that can't.
fn sort_out(state: State, viewer: Viewer, floor: Str, number: Int, findings: Findings) -> Report {
  spec site = viewer.site()
  claim is_right(result, state, site, floor, number, findings)

  after = plan_at(state, viewer, floor, number)
  var report = Report { revision: number, put_back: [], still_waiting: [] }
  rows = state.positions.all().under((viewer.site(), floor)).to_list()
  spec ids = rows.map(row => row.0.2)
  prove every id: Text {
    if state.positions.row((site, floor, id)) is not none { ids.has(id) }
  }

  for done, (key, row) in rows {
    invariant every id: Text {
      report.put_back.has(id)
        == (ids[..done].has(id) and fate(state, (site, floor, id), number, findings) is :goes_back)
    }

    invariant every id: Text {
      report.still_waiting.has(id)
        == (ids[..done].has(id) and fate(state, (site, floor, id), number, findings) is :waits)
    }

    prove key == (site, floor, ids[done]) and identical(state.positions.row(key), some(row))
    was = viewer.open(row)
    prove was.is_waiting() == (fate(state, key, number, findings) is not :stays)
    if not was.is_waiting() { continue }
    before = plan_at(state, viewer, floor, was.location.revision)
    if restoring.can_go_back(was.location.spot, before, after, findings[was.location]) {
      prove fate(state, key, number, findings) is :goes_back
      report.put_back.push(key.2)
    } else {
      prove fate(state, key, number, findings) is :waits
      report.still_waiting.push(key.2)
    }
  }

  report
}

spec type Fate = stays | goes_back | waits

// What should happen to the pin with this key. One that isn't waiting stays.
spec fn fate(state: State, key: ItemKey, number: Int, findings: Findings) -> Fate {
  was = state.positions.row(key)?.read(private_rows.read_as(key.0)) else return :stays
  if not was.is_waiting() { return :stays }
  before = history.find(state.revisions, key.0, key.1, was.location.revision) else return :waits
  after = history.find(state.revisions, key.0, key.1, number) else return :waits
  finding = findings.get(was.location) else return :waits
  if restoring.fits(was.location.spot, before.plan, after.plan, finding) {
    :goes_back
  } else {
    :waits
  }
}

spec fn is_right(
  report: Report,
  state: State,
  site: Str,
  floor: Str,
  number: Int,
  findings: Findings,
) -> Bool {
  every id: Text {
    report.put_back.has(id) == (fate(state, (site, floor, id), number, findings) is :goes_back)
      and report.still_waiting.has(id)
        == (fate(state, (site, floor, id), number, findings) is :waits)
  }
}

// The pin has the spot that it had, on revision `number`, and is placed by hand.
spec fn is_put_back(
  key: ItemKey,
  old_row: Private<Position>?,
  row: Private<Position>?,
  number: Int,
) -> Bool {
  was = old_row?.read(private_rows.read_as(key.0)) else return false
  now = row?.read(private_rows.read_as(key.0)) else return false
  now.status is :placed_by_hand
    and now.location.revision == number
    and now.location.spot == was.location.spot
}

fn plan_at(state: State, viewer: Viewer, floor: Str, number: Int) -> Frozen<Plan> {
  revision = viewer.revision(state, floor, number) else panic("revisions have no gaps")
  revision.plan
}
