// The routes for single pins.
import error
import json { Json }
import server/http { Request, SignedIn }
import server/verbs { Verbs }
import ./access { Viewer }
import ./carrying { Reason }
import ./plan { Name }
import ./position { Location }
import ./state { database, State }

pub fn add_routes(edit router: http.Router<Text>) {
  router.read("GET /sites/:site/floors/:floor/pins/:id", show)
}

pub type StatusView = as_pinned | carried | waiting

// A waiting pin has `last_known` and `reason` in place of `current`, so that a tablet can't draw it
// on the wrong plan by mistake.
pub data PinView is Json {
  id: Text,
  title: Text,
  trade: Text,
  author: Text,
  synced_at: Moment,
  origin: Location,
  status: StatusView,
  current: Location?,
  last_known: Location?,
  reason: Reason?,
}

pub fn view(state: State, viewer: Viewer, floor: Str, id: Str) -> PinView? {
  pin = viewer.open(try state.pins.get((viewer.site(), floor, id)))
  now = viewer.position(state, floor, id) else panic("every pin has a position")
  PinView {
    id,
    title: pin.title,
    trade: pin.trade,
    author: pin.author,
    synced_at: pin.synced_at,
    origin: pin.origin,
    status: match now.status {
      :as_pinned => :as_pinned
      :carried => :carried
      :waiting(_) => :waiting
    },
    current: if now.is_waiting() { none } else { now.location },
    last_known: if now.is_waiting() { now.location } else { none },
    reason: if now.status is :waiting(reason) { reason } else { none },
  }
}

fn show(caller: SignedIn<Text>, request: Request, site: Str, floor: Name, id: Name) -> PinView {
  database.read(request, state => {
    error.found(view(state, access.viewer_for(state, caller, site, :look), floor, id))
  })
}
