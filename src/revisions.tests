import tasks
import server/rules
import server/saved_state
import server/scenarios { Reply, kill, start }
import ./clients { column, fix, location, new_team, reopening, sign_off }
import ./main
import ./samples {
  grid_at, level, name, plain_plan, point, rectangle, spot, tower, two_rooms, upright, without_v,
}
import ./scenes { crack, on_w, with_floor, with_team, with_two_pins }

test "revisions are added in order, never replaced, and outlast a crash" with scenarios {
  with_team(team => {
    expect team.publish(2, two_rooms()).text_at("error") == "not_next_revision"
    expect team.publish(1, two_rooms()).status() == 201
    expect team.publish(2, two_rooms(4_300)).status() == 201

    kill()
    start([])
    expect team.publish(2, two_rooms(4_300)).status() == 200
    expect team.publish(1, two_rooms(4_300)).text_at("error") == "not_next_revision"
    expect team.crew.get("{team.path}/floors").json_at("floors") == `[{"floor":"L1","revision":2}]`
    expect team.get("revisions/1").json_at("plan") == json.encode(two_rooms())
    expect team.get("revisions/3").status() == 404
  })
}

test "a plan is refused if it's bad, or from the crew" with scenarios {
  with_team(team => {
    refused = team.publish(1, Plan { ..two_rooms(), grid: Map() })
    expect refused.status() == 400 and refused.text_at("field") == "grid"
    expect team.crew.put(team.route("revisions/1"), json.encode(two_rooms())).status() == 403
    expect team.crew.get("{team.path}/floors").int_at("floors.size") == 0
  })
}

// The plain plan, with the most grid lines, doors or room corners that it may have, and `extra`
// more.
fn filled(field: Str, extra: Int) -> Plan {
  var floor = plain_plan()
  match field {
    "grid" => for i in 4..100 + extra { floor.grid[name(i)] = level(0, 9_000, 6_000 * i) }
    "doors" => for i in 0..2_000 + extra { floor.doors[name(i)] = level(0, 900, 1_000 * i) }
    else => {
      for i in 0..2_500 {
        floor.rooms[name(i)] = rectangle(100 * i, 0, 100 * i + 100, 900)
      }

      floor.rooms["0"].outline.grow_by(extra, point(-50, 450))
    }
  }

  floor
}

test "a plan has at most 100 grid lines, 2,000 doors and 10,000 room corners" with scenarios {
  field = each("grid", "doors", "rooms")
  with_team(team => {
    refused = team.publish(1, filled(field, extra: 1))
    expect refused.status() == 400
    expect refused.text_at("error") == "bad_plan" and refused.text_at("field") == field
    expect team.publish(1, filled(field, extra: 0)).status() == 201
  })
}

test "a site has at most 500 floors, which can still be revised" with scenarios {
  set_time_limit(5m)
  with_floor(plain_plan(), team => {
    for i in 2..=500 {
      expect team.on("L{i}").publish(1, plain_plan()).status() == 201
    }

    refused = team.on("L501").publish(1, plain_plan())
    expect refused.status() == 409 and refused.text_at("error") == "too_many_floors"
    expect team.crew.get("{team.path}/floors").int_at("floors.size") == 500
    expect team.publish(1, plain_plan()).status() == 200
    expect team.publish(2, plain_plan()).status() == 201
  })
}

test "of two different plans sent at once as the same revision, one is refused" with scenarios {
  with_team(team => {
    expect team.publish(1, two_rooms()).status() == 201
    statuses = simulate(only: [], () => {
      tasks.map_index(2, i => team.publish(2, two_rooms(4_100 + i)).status())
    })

    expect statuses.sorted() == [201, 409]
  })
}

// If this is mirrored about x = 0, each wall's middle lands on the other's.
fn long_and_short(xs: [(Name, Int)], ys: [(Name, Int)]) -> Plan {
  walls = [upright(-4_000), upright(4_000, 2_000, 4_000)]
  Plan { ..tower(walls), grid: grid_at(xs, ys) }
}

test "a floor isn't created until its grid has two lines each way" with scenarios {
  with_team(team => {
    xs: List<(Name, Int)> = [("A", 0), ("B", 9_000)]
    for count in 1..=2 {
      refused = team.publish(1, long_and_short(xs[..count], [("1", 0)]))
      expect refused.status() == 400
      expect refused.text_at("error") == "bad_plan" and refused.text_at("field") == "grid"
      expect team.crew.get("{team.path}/floors").int_at("floors.size") == 0
    }

    expect team.publish(1, long_and_short(xs, [("1", 0), ("2", 7_000)])).status() == 201
  })
}

fn sparse() -> Plan {
  Plan { ..two_rooms(), grid: grid_at([("A", 0)], [("1", 0)]) }
}

// Gives the only site a sparse floor, as an earlier version would have saved it.
fn save_sparse_floor() {
  var opened = database.open()
  operator = opened.operator()
  with saved_state.Store = edit opened {
    database.change(rules.no_caller(), (state, tx) => {
      site = state.sites.all().keys()[0]
      people = state.people(private_rows.read_as(site))
      tx.act_for(operator, people.filter(it => it.1 is :architect)[0].0)
      first = Revision { plan: Frozen.of(sparse()), changes: Frozen.of(none), published_at: tx.now }
      state.revisions.insert((site, "L1", 1), Private(site, first))
    })

    database.close()
  }
}

fn main_on_old_data() -> u8 {
  if Env.get("SPARSE") is not none {
    save_sparse_floor() catch _ { panic("the old floor wasn't saved") }
  }

  main.main()
}

test "a sparse plan that's already saved can be read, sent again, pinned and revised"
    with scenarios {
  scenarios.run(main_on_old_data, () => {
    team = new_team()
    kill()
    start(["SPARSE=1"])
    expect team.get("revisions/1").json_at("plan") == json.encode(sparse())
    expect team.publish(1, sparse()).status() == 200
    expect team.send_pin(crack("early")) == "saved"

    // It's a new plan if it's changed, or sent as the next revision.
    expect team.publish(1, Plan { ..sparse(), doors: Map() }).text_at("error") == "bad_plan"
    expect team.publish(2, sparse()).text_at("error") == "bad_plan"

    expect team.publish(2, two_rooms(4_300)).status() == 201
    expect team.publish(1, sparse()).status() == 200
    expect team.send_pin(crack("late")) == "saved"
    for id in ["early", "late"] {
      expect team.pin(id).json_at("current") == location(2, spot(:wall, "partition", 4_360, 900))
    }
  })
}

fn counts(reply: Reply) -> (Int, Int, Int) {
  (reply.int_at("pins_placed"), reply.int_at("pins_waiting"), reply.int_at("pins_closed"))
}

test "closed pins are counted apart, but are carried or wait like the rest" with scenarios {
  with_two_pins(team => {
    expect team.mark(team.manager, [sign_off("c1"), sign_off("c2", "q")]) == ["saved", "saved"]
    expect counts(team.publish(2, without_v())) == (0, 0, 2)
    expect column(team.get("waiting"), "pins") == []
    expect column(team.get("waiting?stage=closed"), "pins") == ["q"]

    expect team.mark(team.other_crew, [reopening("o1"), reopening("o2", "q")]) == ["saved", "saved"]
    listed = team.get("rooms")
    expect column(listed, "rooms") == ["R"] and column(listed, "rooms.0.pins") == ["p"]
    expect column(listed, "rooms.0.notes") == ["n1"]
    expect listed.text_at("rooms.0.pins.0.status") == "carried"
    expect listed.json_at("rooms.0.pins.0.current") == location(2, spot(:wall, "w", 4_360, 900))
    expect listed.json_at("rooms.0.pins.0.origin") == location(1, on_w("p").spot)
    queue = team.get("waiting")
    expect column(queue, "pins") == ["q"] and queue.text_at("pins.0.reason") == "vanished"

    again = team.publish(2, without_v())
    expect again.status() == 200 and counts(again) == (1, 1, 0)
    fixes =
      team.mark(team.crew, [fix("f1").having_seen(["o1"]), fix("f2", "q").having_seen(["o2"])])
    expect fixes == ["saved", "saved"] and counts(team.publish(2, without_v())) == (1, 1, 0)
  })
}
