import tasks
import server/scenarios { kill, start }
import ./clients { SentBatch, SentPin, Team, column, fix, location, reopening, sign_off, sign_up }
import ./geometry { Segment }
import ./parts { block, block_pins, wing }
import ./samples { Sheet, one_room, rectangle, segment, skewed_grid, spot, together, upright }
import ./scenes { on_v, on_w, with_floor, with_two_pins, with_two_pins_on }

fn with_door(w: Int = 4_000) -> Plan {
  Plan { ..one_room(w), doors: Map.of_pairs([("d", segment(5_000, 0, 5_900, 0))]) }
}

fn without_walls() -> Plan { Plan { ..with_door(), walls: Map() } }

// The walls, the door and the room are where they were, but both bays are twice as wide.
fn with_wide_grid() -> Plan {
  var floor = with_door()
  floor.grid["B"] = upright(18_000)
  floor.grid["2"] = segment(0, 12_000, 9_000, 12_000)
  floor
}

// Redraws one wall, or leaves it out.
fn with_wall(id: Name, wall: Segment?) -> Plan {
  var floor = with_door()
  floor.walls.retain((other, _) => other != id)
  if wall is some(it) { floor.walls[id] = it }
  floor
}

fn four_pins() -> List<SentPin> {
  [
    SentPin { id: "k", spot: spot(:door, "d", 5_400, 60) },
    on_w("p"),
    on_v("q"),
    SentPin { id: "r", spot: spot(:room, "R", 6_000, 3_000) },
  ]
}

fn with_four_pins(scene: fn(Team)) {
  with_two_pins_on(with_door(), team => {
    expect team.send_pins(four_pins()).status() == 200
    scene(team)
  })
}

// Publishes revisions 2 and 3.
fn Team.revise(self, bad: Plan = without_walls(), corrected: Plan = with_door()) {
  expect @publish(2, bad).status() == 201 and @publish(3, corrected).status() == 201
}

fn report(take put_back: List<Text>, take still_waiting: List<Text>, revision: Int = 3) -> Text {
  json.encode(Report { revision, put_back, still_waiting })
}

fn Team.queue(self) -> List<Text> { column(@get("waiting?stage=all"), "pins") }

fn Team.expect_put_back(self, sent: SentPin) {
  pin = @pin(sent.id)
  expect pin.text_at("status") == "placed_by_hand"
  expect pin.json_at("current") == location(3, sent.spot)
  expect pin.json_at("origin") == location(1, sent.spot)
}

test "pins are put back once their walls are, and are carried on from there" with scenarios {
  with_four_pins(team => {
    team.revise()
    expect team.queue() == ["p", "q"]
    expect team.put_back(3).body == `{"revision":3,"put_back":["p","q"],"still_waiting":[]}`
    expect team.queue().is_empty()

    rooms = team.get("rooms")
    expect column(rooms, "rooms") == ["R"] and column(rooms, "rooms.0.notes") == ["n1"]
    expect column(rooms, "rooms.0.pins") == ["k", "p", "q", "r"]
    expect column(rooms, "rooms.0.pins", "status")
      == ["carried", "placed_by_hand", "placed_by_hand", "carried"]
    team.expect_put_back(on_w("p"))

    expect team.put_back(3).body == report([], []) and team.get("rooms").body == rooms.body

    expect team.publish(4, with_door(4_300)).status() == 201
    expect team.pin("p").text_at("status") == "carried"
    expect team.pin("p").json_at("current") == location(4, spot(:wall, "w", 4_360, 900))
  })
}

test "pins of every kind are put back, and outlast a restart" with scenarios {
  bad = each(Plan { grid: with_door().grid }, with_wide_grid())
  with_four_pins(team => {
    team.revise(bad)
    expect team.put_back(3).body == report(["k", "p", "q", "r"], [])
    kill()
    start([])
    for pin in four_pins() { team.expect_put_back(pin) }
  })
}

test "a pin whose wall has gone, or isn't at its point, waits as it did" with scenarios {
  corrected = with_wall("v", each(none, some(upright(8_700)), some(upright(7_940))))
  with_four_pins(team => {
    team.revise(corrected: corrected)
    was = team.pin("q")
    expect team.put_back(3).body == report(["p"], ["q"])
    expect team.put_back(3).body == report([], ["q"])
    expect team.pin("q").body == was.body and was.text_at("reason") == "vanished"
    expect was.json_at("last_known") == location(1, on_v("q").spot)
  })
}

test "a pin is put back at any stage, and keeps it" with scenarios {
  with_four_pins(team => {
    expect team.mark(team.manager, [sign_off("c1")]) == ["saved"]
    expect team.mark(team.crew, [fix("f1", "q")]) == ["saved"]
    team.revise()
    expect team.put_back(3).body == report(["p", "q"], [])
    expect team.stage("p") == "closed" and team.stage("q") == "fixed"

    expect team.mark(team.crew, [reopening("o1")]) == ["saved"]
    rooms = team.get("rooms")
    expect column(rooms, "rooms") == ["R"] and column(rooms, "rooms.0.notes") == ["n1"]
    expect rooms.text_at("rooms.0.pins.1.id") == "p"
    expect rooms.json_at("rooms.0.pins.1.current") == location(3, on_w("p").spot)
  })
}

test "only a manager puts pins back, and only on the current revision" with scenarios {
  with_four_pins(team => {
    team.revise()
    body = `{"revision":3}`
    for person in [team.architect, team.crew] {
      refused = person.post(team.route("waiting/put-back"), body)
      expect refused.status() == 403 and refused.text_at("error") == "not_allowed"
    }

    expect sign_up("eve").post(team.route("waiting/put-back"), body).status() == 404
    for revision in [2, 4, 0, -1] {
      stale = team.put_back(revision)
      expect stale.status() == 409 and stale.text_at("error") == "not_current_revision"
    }

    expect team.manager.post(team.route("waiting/put-back"), `{}`).status() == 400
    expect team.manager.post(team.on("L9").route("waiting/put-back"), body).status() == 404
    expect team.queue() == ["p", "q"]
  })
}

test "a pin that was placed stays there, and a late one waits for the next call" with scenarios {
  with_four_pins(team => {
    team.revise()
    elsewhere = location(3, spot(:wall, "v", 7_940, 2_000))
    expect team.place("p", elsewhere).status() == 200
    expect team.put_back(3).body == report(["q"], [])
    expect team.pin("p").json_at("current") == elsewhere

    late = SentPin { id: "s", spot: spot(:wall, "w", 4_060, 3_000) }
    receipts = team.send_pins([on_v("q"), late])
    expect column(receipts, "pins", "result") == ["already_saved", "saved"]
    expect team.queue() == ["s"]
    expect team.put_back(3).body == report(["s"], [])
    team.expect_put_back(late)
  })
}

test "a pin goes back to where it was last known, and not to its origin" with scenarios {
  with_four_pins(team => {
    team.revise(with_door(4_300), Plan { ..with_door(4_300), walls: Map() })
    expect team.publish(4, with_door(4_300)).status() == 201
    expect team.put_back(4).body == report(["p", "q"], [], 4)
    expect team.pin("p").json_at("current") == location(4, spot(:wall, "w", 4_360, 900))
  })
}

test "the lists are in the order of their bytes, and have closed pins, but no other floor's"
    with scenarios {
  with_four_pins(team => {
    pins = ["é", "p2", "p10", "p 1", "Z"].flat_map(id => [on_w(id), on_v("{id}!")])
    expect team.sync(team.manager, SentBatch { pins, marks: [sign_off("c1", "q")] }).status() == 200
    expect team.on("L10").publish(1, with_door()).status() == 201
    expect team.on("L10").send_pins([on_w("p")]).status() == 200
    expect team.on("L10").publish(2, without_walls()).status() == 201
    expect team.on("L10").publish(3, with_door()).status() == 201

    team.revise(corrected: with_wall("v", none))
    expect team.put_back(3).body
      == report(["Z", "p", "p 1", "p10", "p2", "é"], ["Z!", "p 1!", "p10!", "p2!", "q", "é!"])
    expect column(team.on("L10").get("waiting"), "pins") == ["p"]
  })
}

test "a pin goes on waiting if its wall has moved past it, whichever end that's drawn from"
    with scenarios {
  (x, is_same_side) = each((3_560, true), (4_059, true), (4_061, false), (4_560, false))
  corrected = with_wall("w", each(upright(x), upright(x, 6_000, 0)))
  with_four_pins(team => {
    team.revise(corrected: corrected)
    was = team.pin("p").body
    if is_same_side {
      expect team.put_back(3).body == report(["p", "q"], [])
      team.expect_put_back(on_w("p"))
    } else {
      expect team.put_back(3).body == report(["q"], ["p"]) and team.pin("p").body == was
    }
  })
}

test "a pin goes on waiting if its door has moved past it" with scenarios {
  var corrected = with_door()
  corrected.doors["d"] = segment(5_000, 100, 5_900, 100)
  with_four_pins(team => {
    team.revise(Plan { grid: corrected.grid }, corrected)
    expect team.put_back(3).body == report(["p", "q", "r"], ["k"])
  })
}

test "a pin goes on waiting if the drawing was turned around, so its point is on the other face"
    with scenarios {
  bad = each(Plan { grid: with_door().grid }, Plan { ..with_door(), grid: skewed_grid() })
  with_four_pins(team => {
    // Wall w is at the same coordinates.
    team.revise(bad, Sheet { degrees: 180, x: 8_000, y: 6_000 }.draw(with_door()))
    expect team.put_back(3).body == report([], ["k", "p", "q", "r"])
  })
}

test "pins are put back on a plan whose grid doesn't align with theirs" with scenarios {
  with_four_pins(team => {
    skewed = Plan { ..with_wall("v", upright(7_900)), grid: skewed_grid() }
    expect team.publish(2, skewed).json_at("is_aligned") == "false"
    expect team.put_back(2).body == report(["k", "p", "r"], ["q"], 2)
  })
}

// README.md warns of this. The room's defect is now 1,000 mm east of its pin, and the wall is out
// of its pins' reach.
test "plans whose families disagree are taken for one sheet, though it has shifted" with scenarios {
  ids = ["r", "p", "q"]
  sent = List.filled_by(3, i => SentPin { id: ids[i], spot: block_pins()[i] })
  with_floor(together([block(), wing()]), team => {
    expect team.send_pins(sent).status() == 200
    revised = Sheet { x: 1_000 }.draw(together([block(), wing(1_500)]))
    expect team.publish(2, revised).status() == 201
    for id in ids { expect team.pin(id).text_at("reason") == "grids_unaligned" }

    expect team.put_back(2).body == report(["r"], ["p", "q"], 2)
    expect team.pin("r").json_at("current") == location(2, spot(:room, "6000 0", 7_500, 900))
  })
}

test "a pin goes on waiting if its wall's identifier has passed to one that lies another way"
    with scenarios {
  (wall, is_own) = each(
    (segment(0, 1_000, 8_000, 1_000), false),
    (segment(0, 1_000, 8_000, 1_001), false),
    (segment(4_000, 900, 4_177, 1_900), false),
    (segment(4_000, 900, 4_176, 1_900), true),
  )
  with_four_pins(team => {
    team.revise(corrected: with_wall("w", wall))
    expect team.put_back(3).body
      == if is_own { report(["p", "q"], []) } else { report(["q"], ["p"]) }
  })
}

// Pin p is 60 mm east of wall w, and 360 mm east of wall u.
test "a pin goes on waiting if its wall's identifier has passed to a neighbor" with scenarios {
  cases: List<(List<(Name, Int)>, Bool)> = [
    ([("w", 4_000), ("u", 3_700)], true),
    ([("w", 3_900), ("u", 3_700)], true),
    ([("w", 4_000), ("twin", 4_000)], true),
    ([("w", 3_700), ("u", 4_000)], false),
    ([("w", 3_700)], false),
    ([("w", 3_850), ("renamed", 4_000)], false),
  ]
  (walls, is_own) = each(cases)
  var first = with_door()
  first.walls["u"] = upright(3_700)
  with_two_pins_on(first, team => {
    team.revise(corrected: Plan { ..first, walls: Map.of(walls, ((id, x)) => (id, upright(x))) })
    expect team.put_back(3).body
      == if is_own { report(["p"], ["q"]) } else { report([], ["p", "q"]) }
  })
}

test "a pin goes on waiting if its door has swapped identifiers with the next" with scenarios {
  var first = with_door()
  first.doors["e"] = segment(5_900, 0, 6_800, 0)
  doors: Map<Name, Segment> = Map.of_pairs([("d", first.doors["e"]), ("e", first.doors["d"])])
  with_two_pins_on(first, team => {
    expect team.send_pins(four_pins()).status() == 200
    team.revise(Plan { grid: first.grid }, Plan { ..first, doors })
    expect team.put_back(3).body == report(["p", "q", "r"], ["k"])
  })
}

test "a pin goes on waiting if the sheet has shifted its neighbor under it" with scenarios {
  shifted = Sheet { x: -4_000 }.draw(with_door())
  walls: Map<Name, Segment> = Map.of_pairs([("u", shifted.walls["w"]), ("w", shifted.walls["v"])])
  with_four_pins(team => {
    team.revise(corrected: Plan { ..shifted, walls })
    expect team.put_back(3).body == report([], ["p", "q"])
  })
}

// Rooms S and N are east of wall w.
fn two_offices() -> Plan {
  rooms: Map<Name, plan.Room> = Map.of_pairs([
    ("S", rectangle(4_000, 0, 8_000, 3_000)),
    ("N", rectangle(4_000, 3_000, 8_000, 6_000)),
  ])
  Plan { grid: one_room().grid, walls: Map.of_pairs([("w", upright(4_000))]), rooms }
}

fn office_pins() -> List<SentPin> {
  [
    SentPin { id: "p", spot: spot(:wall, "w", 4_060, 4_000) },
    SentPin { id: "r", spot: spot(:room, "N", 6_000, 5_500) },
  ]
}

// The team is on a second floor. Its second revision has only the grid, and its third is the first
// on another sheet.
fn with_offices_on(sheet: Sheet, scene: fn(Team)) {
  with_two_pins(downstairs => {
    team = downstairs.on("L2")
    expect team.publish(1, two_offices()).status() == 201
    expect team.send_pins(office_pins()).status() == 200
    team.revise(Plan { grid: two_offices().grid }, sheet.draw(two_offices()))
    scene(team)
  })
}

test "pins go on waiting while the sheet has moved, and go back when it returns" with scenarios {
  sheet = each(Sheet { y: 2_000 }, Sheet { y: 21 }, Sheet { degrees: 180, x: 12_000, y: 9_000 })
  with_offices_on(sheet, team => {
    was = team.get("waiting")
    expect team.put_back(3).body == report([], ["p", "r"])
    expect team.get("waiting").body == was.body
    expect column(was, "pins", "reason") == ["vanished", "vanished"]

    expect team.publish(4, two_offices()).status() == 201
    expect team.put_back(4).body == report(["p", "r"], [], 4)
    for pin in office_pins() {
      expect team.pin(pin.id).json_at("current") == location(4, pin.spot)
    }
  })
}

test "pins go back at their first points on a sheet that has moved 20 mm" with scenarios {
  with_offices_on(Sheet { y: 20 }, team => {
    expect team.put_back(3).body == report(["p", "r"], [])
    for pin in office_pins() {
      expect team.pin(pin.id).json_at("current") == location(3, pin.spot)
    }
  })
}

type Offset = Int where -30 <= it <= 30

// The sheet is turned about a wall's or a room's pin, so that pin may stay while the others move.
test "on any sheet, a pin is put back just if its defect is within 20 mm of its point" (
  degrees: u16,
  x: Offset,
  y: Offset,
) with scenarios {
  set_time_limit(5m)
  (turn, scale) = each((0, 1), (0, 70), (degrees, 1))
  pivot = four_pins()[each(1, 3)].spot.at
  turned = Sheet { degrees: turn }.place(pivot)
  sheet = Sheet {
    degrees: turn,
    x: pivot.x - turned.x + scale * x,
    y: pivot.y - turned.y + scale * y,
  }

  with_four_pins(team => {
    team.revise(Plan { grid: with_door().grid }, sheet.draw(with_door()))
    reply = json.decode<Report>(team.put_back(3).body)
    for pin in four_pins() {
      distance = (sheet.place(pin.spot.at).vector() - pin.spot.at.vector()).length()

      // A turned drawing's coordinates are rounded.
      if turn == 0 or (distance - 20).abs() > 2 {
        expect reply.put_back.has(pin.id) == (distance <= 20)
      }
    }
  })
}

test "a wall's pin isn't put back on a mirror image" with scenarios {
  // It's reflected in wall w.
  mirrored = Plan {
    grid: Map.of_pairs([
      ("A", upright(8_000)),
      ("B", upright(-1_000)),
      ("1", segment(8_000, 0, -1_000, 0)),
      ("2", segment(8_000, 6_000, -1_000, 6_000)),
    ]),
    walls: Map.of_pairs([("w", upright(4_000)), ("v", upright(0))]),
    doors: Map.of_pairs([("d", segment(3_000, 0, 2_100, 0))]),
    rooms: Map.of_pairs([("R", rectangle(0, 0, 4_000, 6_000))]),
  }

  with_four_pins(team => {
    team.revise(corrected: mirrored)
    expect team.put_back(3).body == report([], ["k", "p", "q", "r"])
  })
}

test "a room's pin is put back on a mirror image, which doesn't align, if it's inside"
    with scenarios {
  var mirrored = with_door()
  mirrored.grid["A"] = upright(12_000)
  mirrored.grid["B"] = upright(3_000)
  mirrored.walls = Map.of_pairs([("w", upright(8_000)), ("v", upright(4_000))])
  mirrored.doors["d"] = segment(7_000, 0, 6_100, 0)
  with_four_pins(team => {
    team.revise(Plan { grid: with_door().grid }, mirrored)
    expect team.put_back(3).body == report(["r"], ["k", "p", "q"])
  })
}

test "the manager can put a pin back on one of two walls that it could have been carried to"
    with scenarios {
  var doubled = with_door(3_800)
  doubled.walls["second"] = upright(4_200)
  with_four_pins(team => {
    expect team.publish(2, doubled).status() == 201
    expect team.pin("p").text_at("reason") == "ambiguous"
    expect team.put_back(2).body == report(["p"], [], 2)
  })
}

test "two calls at once put each pin back once, and one that's synced meanwhile may wait"
    with scenarios {
  with_four_pins(team => {
    team.revise()
    late = SentPin { id: "s", spot: spot(:wall, "w", 4_060, 3_000) }
    replies = simulate(only: [], () => tasks.map_index(3, i => {
      if i == 2 { team.send_pins([late]) } else { team.put_back(3) }
    }))

    reports = replies[..2].map(reply => json.decode<Report>(reply.body))
    expect reports.all(it => it.still_waiting.is_empty())
    done = reports.flat_map(it => it.put_back).sorted()
    expect (done, team.queue()) is (["p", "q"], ["s"]) | (["p", "q", "s"], [])
  })
}

test "as pins are put back, a placing stands, and a revision carries them or leaves them waiting"
    with scenarios {
  with_four_pins(team => {
    team.revise()
    elsewhere = location(3, spot(:wall, "v", 7_940, 2_000))
    statuses = simulate(only: [], () => tasks.map_index(3, i => match i {
      0 => team.put_back(3).status()
      1 => team.place("q", elsewhere).status()
      else => team.publish(4, with_door(4_300)).status()
    }))

    expect statuses is [200 | 409, 200 | 409, 201]
    (p, q) = (team.pin("p"), team.pin("q"))
    if statuses[0] == 200 {
      expect p.json_at("current") == location(4, spot(:wall, "w", 4_360, 900))
    } else {
      expect p.json_at("last_known") == location(1, on_w("p").spot)
    }

    match (statuses[0], statuses[1]) {
      (_, 200) => expect q.json_at("current") == location(4, spot(:wall, "v", 7_940, 2_000))
      (200, _) => expect q.json_at("current") == location(4, on_v("q").spot)
      else => expect q.json_at("last_known") == location(1, on_v("q").spot)
    }
  })
}

test "whatever fails, all of the pins are put back or none is" with scenarios {
  set_time_limit(5m)
  with_four_pins(team => {
    team.revise(Plan { grid: with_door().grid })
    reply = simulate(() => team.put_back(3))
    left = team.queue()
    expect left.is_empty() or (left == ["k", "p", "q", "r"] and reply.end is not :status(200))
    expect team.put_back(3).body == report(left, [])
    for pin in four_pins() { team.expect_put_back(pin) }
  })
}
