// The route that counts a site's pins at each stage, for each floor and trade.
import json { Json }
import server/http { Request, Response, SignedIn }
import server/verbs { Verbs }
import ./access { Viewer }
import ./marks
import ./state { database, State }

pub fn add_routes(edit router: http.Router<Text>) {
  router.with(http.Options { slow: :finish }, group => {
    group.read("GET /sites/:site/progress", show)
  })
}

// `waiting` counts those of the open and fixed pins that need placing.
data Row {
  floor: Text,
  trade: Text,
  open: Int = 0,
  fixed: Int = 0,
  closed: Int = 0,
  waiting: Int = 0,
}

data Progress is Json { rows: List<Row> }

fn show(caller: SignedIn<Text>, request: Request, site: Str) -> Response {
  body = database.read(request, state => {
    viewer = access.viewer_for(state, caller, site, :look)
    rows = viewer.floors(state).flat_map(floor => floor_rows(state, viewer, floor))
    json.encode(Progress { rows })
  })

  http.json(200, body)
}

fn floor_rows(state: State, viewer: Viewer, floor: Str) -> List<Row> {
  var by_trade = Map<Text, Row>()
  for (key, pin) in state.pins.all().under((viewer.site(), floor)).to_list() {
    trade = viewer.open(pin).trade
    edit row = by_trade.get_or_insert(trade, Row { floor, trade })
    stage = marks.stage(state, viewer, floor, key.2)
    match stage {
      :open => row.open += 1
      :fixed => row.fixed += 1
      :closed => row.closed += 1
    }

    now = viewer.position(state, floor, key.2) else panic("every pin has a position")
    if stage is not :closed and now.is_waiting() { row.waiting += 1 }
  }

  by_trade.values().sorted_by(row => row.trade[..])
}
