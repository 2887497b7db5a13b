// The routes for reading and placing single pins, and for the site manager's queue.
import error
import format
import json { Json }
import server/http { Request, Response, SignedIn, WithSlashes }
import server/private_rows { Private }
import server/verbs { Verbs }
import ./access { Viewer }
import ./carrying { Reason }
import ./marks { MarkView }
import ./notes { NoteView }
import ./plan { Name, SpotProblem }
import ./position { Location, Position }
import ./state { database, Stage, State }

pub fn add_routes(edit router: http.Router<Text>) {
  // One pin may have all of its floor's notes and marks, which come to 140 MB of JSON.
  router.with(http.Options { slow: :finish, memory: 512 << 20 }, group => {
    group.read("GET /sites/:site/floors/:floor/pins/:id*", show)
  })

  router.with(http.Options { slow: :finish }, group => {
    group.read("GET /sites/:site/floors/:floor/waiting", list_waiting)
  })

  router.write("PUT /sites/:site/floors/:floor/pins/:id*/current", place)
}

pub type StatusView = as_pinned | carried | placed_by_hand | waiting

// A waiting pin has `last_known` and `reason` in place of `current`, so that a tablet can't draw it
// on the wrong plan by mistake.
pub data PinView is Json {
  id: Text,
  title: Text,
  trade: Text,
  author: Text,
  synced_at: Moment,
  origin: Location,
  status: StatusView,
  current: Location?,
  last_known: Location?,
  reason: Reason?,
  stage: Stage,
  reopenings: List<Text>,
}

pub fn view(state: State, viewer: Viewer, floor: Str, id: Str) -> PinView? {
  pin = viewer.open(try state.pins.get((viewer.site(), floor, id)))
  now = viewer.position(state, floor, id) else panic("every pin has a position")
  PinView {
    id,
    title: pin.title,
    trade: pin.trade,
    author: pin.author,
    synced_at: pin.synced_at,
    origin: pin.origin,
    status: match now.status {
      :as_pinned => :as_pinned
      :carried => :carried
      :placed_by_hand => :placed_by_hand
      :waiting(_) => :waiting
    },
    current: if now.is_waiting() { none } else { now.location },
    last_known: if now.is_waiting() { now.location } else { none },
    reason: if now.status is :waiting(reason) { reason } else { none },
    stage: marks.stage(state, viewer, floor, id),
    reopenings: marks.reopenings(state, viewer, floor, id),
  }
}

pub type StageChoice = open | fixed | closed | all

// An empty `?stage=` is refused, like any other that isn't one of the choices.
pub data Stages { stage: StageChoice? }
pub Stages is http.Query { null_is_none = false }

table is_listed(choice: StageChoice?, stage: Stage) -> Bool {
  none          | :open or :fixed => true
  some(:open)   | :open           => true
  some(:fixed)  | :fixed          => true
  some(:closed) | :closed         => true
  some(:all)    | _               => true
  _             | _               => false
}

// Returns the floor's pins that are at these stages, in the order of their ids.
pub fn view_all(state: State, viewer: Viewer, floor: Str, stages: Stages) -> List<PinView> {
  keys = state.pins.all().under((viewer.site(), floor)).keys()
  var pins = keys.map(key => view(state, viewer, floor, key.2) else panic("the key was just read"))
  pins.retain(pin => is_listed(stages.stage, pin.stage))
  pins
}

data WholePin is Json { pin: format.Flat<PinView>, notes: List<NoteView>, marks: List<MarkView> }

fn show(
  caller: SignedIn<Text>,
  request: Request,
  site: Str,
  floor: Name,
  id: WithSlashes,
) -> Response {
  // It's encoded in the read, where a long reply holds nobody up.
  body = database.read(request, state => {
    viewer = access.viewer_for(state, caller, site, :look)
    pin = error.found(view(state, viewer, floor, id.text))
    json.encode(WholePin {
      pin: format.Flat(pin),
      notes: notes.merged(state, viewer, floor, [id.text]),
      marks: marks.timeline(state, viewer, floor, id.text),
    })
  })

  http.json(200, body)
}

data Queue is Json { revision: Int, pins: List<PinView> }

fn list_waiting(
  caller: SignedIn<Text>,
  request: Request,
  site: Str,
  floor: Name,
  stages: Stages,
) -> Queue {
  database.read(request, state => {
    viewer = access.viewer_for(state, caller, site, :look)
    Queue {
      revision: viewer.current_revision(state, floor),
      pins: view_all(state, viewer, floor, stages).filter(pin => pin.status is :waiting),
    }
  })
}

fn place(
  caller: SignedIn<Text>,
  request: Request,
  site: Str,
  floor: Name,
  id: WithSlashes,
  location: Location,
) -> Response {
  database.write(request, caller, (state, _) => {
    viewer = access.viewer_for(state, caller, site, :place)
    _ = error.found(viewer.position(state, floor, id.text))

    check_is_current(state, viewer, floor, location.revision)
    revision = viewer.revision(state, floor, location.revision) else panic("revisions have no gaps")
    if revision.plan.problem_with(location.spot) is some(problem) { fail refusal(problem) }

    state.positions.put((site, floor, id.text), Private(site, Position {
      location,
      status: :placed_by_hand,
    }))

    http.json_of(200, view(state, viewer, floor, id.text) else panic("every position has a pin"))
  })
}

// Fails with 409 if the manager was looking at another revision, or 404 if the floor has none.
pub fn check_is_current(state: State, viewer: Viewer, floor: Str, number: Int) {
  current = viewer.current_revision(state, floor)
  if number != current {
    fail error.conflict("the floor is at revision {current}", code: "not_current_revision")
  }
}

fn refusal(problem: SpotProblem) -> error.Error {
  match problem {
    :unknown_feature => error.bad_request("the plan has no such feature", code: "unknown_feature")
    :off_feature => error.bad_request("the point isn't at that feature", code: "off_feature")
    :on_centre_line => error.bad_request("the point has to be to one side", code: "on_centre_line")
  }
}
