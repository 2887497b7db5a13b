// The routes for floors and their revisions.
import error
import json { Json }
import server/http { Request, Response, SignedIn }
import server/private_rows { Private }
import server/verbs { Verbs }
import ./access { Viewer }
import ./marks
import ./matching
import ./plan { Name, Plan }
import ./state { database, ItemKey, Revision, State }
import ./history

const max_floors = 500
const max_revisions = 200

pub fn add_routes(edit router: http.Router<Text>) {
  router.read("GET /sites/:site/floors", list_floors)
  router.read("GET /sites/:site/floors/:floor/revisions/:number", show)
  router.with(http.Options { max_body: 8 << 20, cpu: 2s }, group => {
    group.write("PUT /sites/:site/floors/:floor/revisions/:number", publish)
  })
}

data FloorView is Json { floor: Text, revision: Int }
data FloorList is Json { floors: List<FloorView> }

fn list_floors(caller: SignedIn<Text>, request: Request, site: Str) -> FloorList {
  database.read(request, state => {
    viewer = access.viewer_for(state, caller, site, :look)
    floors = viewer.floors(state)
      .map(floor => FloorView { floor, revision: state.current_revision(site, floor) })

    FloorList { floors }
  })
}

data RevisionView is Json { revision: Int, published_at: Moment, plan: Frozen<Plan> }

fn show(
  caller: SignedIn<Text>,
  request: Request,
  site: Str,
  floor: Name,
  number: Int,
) -> RevisionView {
  database.read(request, state => {
    viewer = access.viewer_for(state, caller, site, :look)
    found = error.found(viewer.revision(state, floor, number))
    RevisionView { revision: number, published_at: found.published_at, plan: found.plan }
  })
}

type Number = Int where it >= 1

// The counts are of the floor's pins as they are now. A closed pin counts only as closed.
data Published is Json {
  revision: Int,
  is_aligned: Bool,
  pins_placed: Int,
  pins_waiting: Int,
  pins_closed: Int,
}

// The caller gives the number, so two architects can't both revise the same plan unawares, and a
// request can be repeated safely.
fn publish(
  caller: SignedIn<Text>,
  request: Request,
  site: Str,
  floor: Name,
  number: Number,
  body: http.Later<Plan>,
) -> Response {
  (previous, saved) = database.read(request, state => {
    viewer = access.viewer_for(state, caller, site, :publish)
    (viewer.revision(state, floor, number - 1), viewer.revision(state, floor, number))
  })

  drawing = Frozen.of(body.read())
  if number > 1 and previous is none { fail out_of_turn() }

  // Comparing is slow, so it's done before the change. A revision never changes, so the answer is
  // still right if this one turns out to be the next.
  changes = request.compute(() => {
    // An earlier version may have saved a plan that would now be refused, and it can be sent again.
    is_resent = saved is some(same) and same.plan.value == drawing.value
    if not is_resent { drawing.validate() }
    Frozen.of(if previous is some(it) { matching.compare(it.plan, drawing) } else { none })
  })

  database.write(request, caller, (state, tx) => {
    viewer = access.viewer_for(state, caller, site, :publish)
    if viewer.revision(state, floor, number) is some(existing) {
      if existing.plan.value != drawing.value { fail out_of_turn() }
      return http.json_of(200, summary(state, viewer, floor, number, existing))
    }

    if number > max_revisions {
      fail error.conflict("a floor can have {max_revisions} revisions", code: "too_many_revisions")
    }

    if number == 1 and state.revisions.count_by(it => it.floors, site) >= max_floors {
      fail error.conflict("a site can have {max_floors} floors", code: "too_many_floors")
    }

    revision = Revision { plan: drawing, changes, published_at: tx.now }
    state.revisions.insert((site, floor, number), Private(site, revision))
    if number > 1 { carry_pins(edit state, viewer, floor, number) }
    http.json_of(201, summary(state, viewer, floor, number, revision))
  })
}

fn carry_pins(edit state: State, viewer: Viewer, floor: Str, number: Number) {
  claim are_moved_rightly(old state, state)

  before = viewer.revision(state, floor, number - 1) else panic("revisions have no gaps")
  after = viewer.revision(state, floor, number) else panic("it was just saved")
  rows = state.positions.all().under((viewer.site(), floor)).to_list()
  for (key, row) in rows {
    prove key.0 == viewer.site() and key.1 == floor
    was = viewer.open(row)
    if was.is_waiting() { continue }
    if was.location.revision != number - 1 { panic("a pin was left behind") }
    now = was.advanced(before.plan, after.plan, after.changes)
    prove history.next(state.revisions, key.0, key.1, was) == now
    moved = Private(key.0, now)
    prove history.is_right_move(state.revisions, key, row, moved)
    state.positions.put(key, moved)
  }
}

spec fn are_moved_rightly(before: State, after: State) -> Bool {
  every key: ItemKey {
    identical(before.positions.row(key), after.positions.row(key))
      or history.is_right_move(
        after.revisions,
        key,
        before.positions.row(key),
        after.positions.row(key),
      )
  }
}

fn summary(state: State, viewer: Viewer, floor: Str, number: Int, revision: Revision) -> Published {
  rows = state.positions.all().under((viewer.site(), floor)).to_list()
  unclosed = rows.filter(((key, _)) => marks.stage(state, viewer, floor, key.2) is not :closed)
  waiting = unclosed.count(((_, row)) => viewer.open(row).is_waiting())
  Published {
    revision: number,
    is_aligned: number == 1 or revision.changes.value is not none,
    pins_placed: unclosed.size - waiting,
    pins_waiting: waiting,
    pins_closed: rows.size - unclosed.size,
  }
}

fn out_of_turn() -> error.Error {
  error.conflict("that isn't the floor's next revision", code: "not_next_revision")
}
