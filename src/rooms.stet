// The route by which trades get a floor's pins and notes, room by room. It's all read at one
// moment and sent in one reply, for a tablet to take offline.
import format
import json { Json }
import server/http { Request, Response, SignedIn }
import server/verbs { Verbs }
import ./access { Viewer }
import ./notes { NoteView }
import ./pins { PinView, Stages }
import ./plan { Name }
import ./room_finder { RoomFinder }
import ./state { database, State }

pub fn add_routes(edit router: http.Router<Text>) {
  router.with(http.Options { slow: :finish }, group => {
    group.read("GET /sites/:site/floors/:floor/rooms", list)
  })
}

data Wanted is http.Query { trade: Name? }

data Work is Json { pins: List<PinView>, notes: List<NoteView> }
data RoomView { id: Text, name: Text?, work: format.Flat<Work> }

// Each pin is in just one place: a room, `outside` every room, or `waiting` for the manager.
data FloorView is Json { revision: Int, rooms: List<RoomView>, outside: Work, waiting: Work }

fn list(
  caller: SignedIn<Text>,
  request: Request,
  site: Str,
  floor: Name,
  wanted: Wanted,
  stages: Stages,
) -> Response {
  // A full floor takes a while to encode, so that's done in the read, where it holds nobody up.
  body = database.read(request, state => {
    viewer = access.viewer_for(state, caller, site, :look)
    json.encode(floor_view(state, viewer, floor, wanted, stages))
  })

  http.json(200, body)
}

fn floor_view(
  state: State,
  viewer: Viewer,
  floor: Name,
  wanted: Wanted,
  stages: Stages,
) -> FloorView {
  number = viewer.current_revision(state, floor)
  revision = viewer.revision(state, floor, number) else panic("revisions have no gaps")
  finder = RoomFinder(revision.plan)

  var by_room = Map<Name, List<PinView>>(), outside = List<PinView>(), waiting = List<PinView>()
  for pin in pins.view_all(state, viewer, floor, stages) {
    if wanted.trade is some(trade) and pin.trade != trade { continue }
    match pin.current {
      none => waiting.push(pin)
      some(location) => match finder.room_of(location.spot, revision.plan) {
        some(room) => by_room.get_or_insert(room, []).push(pin)
        none => outside.push(pin)
      }
    }
  }

  rooms = by_room.keys().sorted().map(id => RoomView {
    id,
    name: revision.plan.rooms[id].name,
    work: format.Flat(work(state, viewer, floor, by_room[id])),
  })

  FloorView {
    revision: number,
    rooms,
    outside: work(state, viewer, floor, outside),
    waiting: work(state, viewer, floor, waiting),
  }
}

fn work(state: State, viewer: Viewer, floor: Str, take listed: List<PinView>) -> Work {
  Work { notes: notes.merged(state, viewer, floor, listed.map(pin => pin.id)), pins: listed }
}
