// The route by which the site manager puts a floor's waiting pins back where they were last known,
// as after a bad revision has been corrected.
import json { Json }
import server/http { Request, Response, SignedIn }
import server/private_rows { Private }
import server/verbs { Verbs }
import ./access { Viewer }
import ./pins
import ./plan { Name }
import ./position { Location, Position }
import ./state { database, State }

pub fn add_routes(edit router: http.Router<Text>) {
  router.write("POST /sites/:site/floors/:floor/waiting/put-back", put_back)
}

data Onto is Json { revision: Int }

// Both lists are of pins' ids, in order.
data Report is Json { revision: Int, put_back: List<Text>, still_waiting: List<Text> }

fn put_back(
  caller: SignedIn<Text>,
  request: Request,
  site: Str,
  floor: Name,
  onto: Onto,
) -> Response {
  database.write(request, caller, (state, _) => {
    viewer = access.viewer_for(state, caller, site, :place)
    pins.check_is_current(state, viewer, floor, onto.revision)
    http.json_of(200, put_all_back(edit state, viewer, floor, onto.revision))
  })
}

fn put_all_back(edit state: State, viewer: Viewer, floor: Str, number: Int) -> Report {
  after = viewer.revision(state, floor, number) else panic("revisions have no gaps")
  var report = Report { revision: number, put_back: [], still_waiting: [] }
  rows = state.positions.all().under((viewer.site(), floor)).to_list()
  for (key, row) in rows {
    was = viewer.open(row)
    if not was.is_waiting() { continue }
    spot = was.location.spot
    if after.plan.problem_with(spot) is none {
      now = Position { location: Location { revision: number, spot }, status: :placed_by_hand }
      state.positions.put(key, Private(key.0, now))
      report.put_back.push(key.2)
    } else {
      report.still_waiting.push(key.2)
    }
  }

  report
}
