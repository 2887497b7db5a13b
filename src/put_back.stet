// The route by which the site manager puts a floor's waiting pins back where they were last known,
// as after a bad revision has been corrected.
import json { Json }
import server/http { Request, Response, SignedIn }
import server/private_rows { Private }
import server/verbs { Verbs }
import ./access { Viewer }
import ./alignment { Motion, Turn }
import ./pins
import ./plan { Name, Plan }
import ./position { Location, Position }
import ./restoring
import ./state { database, State }

pub fn add_routes(edit router: http.Router<Text>) {
  // Pins may be waiting on 199 plans, and aligning all of the largest can take half a minute.
  router.with(http.Options { cpu: 2s, time_limit: 2m }, group => {
    group.write("POST /sites/:site/floors/:floor/waiting/put-back", put_back)
  })
}

data Onto is Json { revision: Int }

// Both lists are of pins' ids, in order.
data Report is Json { revision: Int, put_back: List<Text>, still_waiting: List<Text> }

fn put_back(
  caller: SignedIn<Text>,
  request: Request,
  site: Str,
  floor: Name,
  onto: Onto,
) -> Response {
  // Comparing plans is slow, so it's done before the change. A revision never changes, so the
  // answers are still right.
  early = database.read(request, state => {
    viewer = access.viewer_for(state, caller, site, :place)
    is_current = onto.revision == viewer.current_revision(state, floor)
    if is_current { find_turns(state, viewer, floor, onto.revision, Map()) } else { Map() }
  })

  database.write(request, caller, (state, _) => {
    viewer = access.viewer_for(state, caller, site, :place)
    pins.check_is_current(state, viewer, floor, onto.revision)

    // Some pins may have been synced meanwhile.
    turns = find_turns(state, viewer, floor, onto.revision, early)
    http.json_of(200, put_all_back(edit state, viewer, floor, onto.revision, turns))
  })
}

// What `restoring.turn_of` gave, for each place where a waiting pin was last known.
type Turns = Map<Location, Turn?>

// Adds those that `found` lacks. `number` is the current revision.
fn find_turns(state: State, viewer: Viewer, floor: Str, number: Int, take found: Turns) -> Turns {
  var turns = found, motions = Map<Int, Motion?>()
  after = plan_at(state, viewer, floor, number)
  for row in state.positions.all().under((viewer.site(), floor)).values() {
    was = viewer.open(row)
    if not was.is_waiting() or turns.has(was.location) { continue }
    Location { revision, spot } = was.location
    before = plan_at(state, viewer, floor, revision)
    motion = motions.get_or_insert_by(revision, () => restoring.motion_between(before, after))
    turns[was.location] = if motion is some(it) {
      restoring.turn_of(spot, before, after, it)
    } else {
      none
    }
  }

  turns
}

fn put_all_back(
  edit state: State,
  viewer: Viewer,
  floor: Str,
  number: Int,
  turns: Turns,
) -> Report {
  after = plan_at(state, viewer, floor, number)
  var report = Report { revision: number, put_back: [], still_waiting: [] }
  rows = state.positions.all().under((viewer.site(), floor)).to_list()
  for (key, row) in rows {
    was = viewer.open(row)
    if not was.is_waiting() { continue }
    Location { revision, spot } = was.location
    before = plan_at(state, viewer, floor, revision)
    if restoring.can_go_back(spot, before, after, turns[was.location]) {
      now = Position { location: Location { revision: number, spot }, status: :placed_by_hand }
      state.positions.put(key, Private(key.0, now))
      report.put_back.push(key.2)
    } else {
      report.still_waiting.push(key.2)
    }
  }

  report
}

fn plan_at(state: State, viewer: Viewer, floor: Str, number: Int) -> Frozen<Plan> {
  revision = viewer.revision(state, floor, number) else panic("revisions have no gaps")
  revision.plan
}
