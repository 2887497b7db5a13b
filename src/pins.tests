import tasks
import server/scenarios { Reply }
import ./clients { SentNote, SentPin, Team, location }
import ./geometry { Segment }
import ./plan { Plan }
import ./samples { skewed_grid, spot, tower, two_rooms, upright }
import ./scenes { crack, with_floor, with_team }

// The partition is replaced by two walls, which are equally close to where it was.
fn doubled() -> Plan {
  var floor = two_rooms(3_800)
  floor.walls["second"] = upright(4_200)
  floor
}

fn place_on_second(team: Team, revision: Int, x: Int) -> Reply {
  team.place("a", location(revision, spot(:wall, "second", x, 900)))
}

test "the manager places an ambiguous pin, and it's carried from there" with scenarios {
  with_floor(two_rooms(), team => {
    expect team.send_pin(crack("a")) == "saved"
    expect team.publish(2, doubled()).int_at("pins_waiting") == 1
    queue = team.route("waiting")
    expect team.manager.get(queue).text_at("pins.0.reason") == "ambiguous"

    for person in [team.crew, team.architect] {
      body = location(2, spot(:wall, "second", 4_260, 900))
      expect person.put(team.route("pins/a/current"), body).status() == 403
    }

    expect place_on_second(team, 1, 4_260).text_at("error") == "not_current_revision"
    expect place_on_second(team, 2, 4_200).text_at("error") == "on_centre_line"
    expect place_on_second(team, 2, 9_000).text_at("error") == "off_feature"
    expect place_on_second(team, 2, 4_140).text_at("status") == "placed_by_hand"
    expect place_on_second(team, 2, 4_260).status() == 200
    expect team.manager.get(queue).int_at("pins.size") == 0

    expect team.publish(3, two_rooms(4_200)).int_at("pins_placed") == 1
    expect team.pin("a").json_at("current") == location(3, spot(:wall, "partition", 4_260, 900))
    expect team.pin("a").json_at("origin") == location(1, spot(:wall, "partition", 4_060, 900))
    expect place_on_second(team, 3, 4_260).text_at("error") == "unknown_feature"
  })
}

fn w_and_v(w: Int, v: Int) -> Plan {
  walls: Map<Name, Segment> = Map.of_pairs([("w", upright(w)), ("v", upright(v))])
  Plan { ..tower([]), walls }
}

test "the manager corrects a carried pin, which keeps its origin and its note" with scenarios {
  with_team(team => {
    sent = SentPin { id: "a", spot: spot(:wall, "w", 4_060, 900) }
    expect team.publish(1, w_and_v(4_000, 8_000)).status() == 201
    expect team.send_notes([SentNote { id: "n", pin: "a" }], [sent]).status() == 200
    expect team.publish(2, w_and_v(4_300, 8_000)).status() == 201
    expect team.pin("a").text_at("status") == "carried"

    (path, on_v) = (team.route("pins/a/current"), spot(:wall, "v", 8_060, 900))
    for person in [team.crew, team.architect] {
      expect person.put(path, location(2, on_v)).status() == 403
    }

    stale = team.manager.put(path, location(1, on_v))
    expect stale.status() == 409 and stale.text_at("error") == "not_current_revision"
    expect team.pin("a").json_at("current") == location(2, spot(:wall, "w", 4_360, 900))
    placed = team.manager.put(path, location(2, on_v))
    expect placed.status() == 200 and placed.text_at("status") == "placed_by_hand"

    expect team.publish(3, w_and_v(4_300, 8_200)).status() == 201
    pin = team.pin("a")
    expect pin.text_at("status") == "carried" and pin.text_at("notes.0.id") == "n"
    expect pin.json_at("current") == location(3, spot(:wall, "v", 8_260, 900))
    expect pin.json_at("origin") == location(1, sent.spot)
    expect team.send_pin(sent) == "already_saved" and team.pin("a").body == pin.body
  })
}

test "a pin that has never been carried can be placed too, but not one that doesn't exist"
    with scenarios {
  with_floor(two_rooms(), team => {
    body = location(1, spot(:room, "hall", 6_000, 900))
    expect team.place("a", body).status() == 404
    expect team.send_pin(crack("a")) == "saved"
    placed = team.place("a", body)
    expect placed.text_at("status") == "placed_by_hand" and placed.json_at("current") == body
    expect placed.json_at("origin") == location(1, crack("a").spot)
  })
}

test "a pin that's corrected as a revision arrives is carried from where it then was"
    with scenarios {
  with_floor(two_rooms(), team => {
    expect team.send_pin(crack("a")) == "saved"
    other_face = location(1, spot(:wall, "partition", 3_940, 900))
    statuses = simulate(only: [], () => tasks.map_index(3, i => match i {
      0 => team.place("a", other_face).status()
      1 => team.publish(2, two_rooms(4_300)).status()
      else => team.send_pins([crack("a")]).status()
    }))

    expect statuses is [200 | 409, 201, 200]
    x = if statuses[0] == 200 { 4_240 } else { 4_360 }
    expect team.pin("a").json_at("current") == location(2, spot(:wall, "partition", x, 900))
  })
}

test "every pin waits if the grids don't align" with scenarios {
  with_floor(two_rooms(), team => {
    expect team.send_pin(crack("a")) == "saved"
    skewed = Plan { ..two_rooms(), grid: skewed_grid() }
    expect team.publish(2, skewed).json_at("is_aligned") == "false"
    expect team.pin("a").text_at("reason") == "grids_unaligned"
  })
}

test "a pin that's placed as a revision arrives is carried, or still waits" with scenarios {
  with_floor(two_rooms(), team => {
    expect team.send_pin(crack("a")) == "saved"
    expect team.publish(2, doubled()).status() == 201
    statuses = simulate(only: [], () => tasks.map_index(2, i => {
      if i == 0 {
        place_on_second(team, 2, 4_260).status()
      } else {
        team.publish(3, doubled()).status()
      }
    }))

    if statuses == [200, 201] {
      expect team.pin("a").json_at("current") == location(3, spot(:wall, "second", 4_260, 900))
    } else {
      expect statuses == [409, 201] and team.pin("a").text_at("status") == "waiting"
    }
  })
}

fn expect_placeable(team: Team, id: Str) {
  body = location(2, spot(:wall, "second", 4_260, 900))
  expect team.place(id, body).status() == 200
  expect team.pin(id).text_at("id") == id
}

test "a pin whose id has a slash can be placed" with scenarios {
  with_floor(two_rooms(), team => {
    expect team.send_pin(crack("L12/007")) == "saved"
    expect team.publish(2, doubled()).int_at("pins_waiting") == 1
    expect_placeable(team, "L12/007")
  })
}

const id_parts: [Text] = ["/", "\\", ".", "..", ";", "%2e", " ", "?", "#", "é"]

test "whatever a pin's id is, the pin is either refused or can be placed" with scenarios {
  set_time_limit(5m)
  first = each(id_parts)
  pairs = id_parts.map(part => first + part)
  triples = pairs.flat_map(pair => id_parts.map(part => pair + part))
  ids = Set.of(pairs + triples + [first]).keys()
  with_floor(two_rooms(), team => {
    receipts = team.send_pins(ids.map(id => crack(id)))
    expect team.publish(2, doubled()).status() == 201
    for i, id in ids {
      result = receipts.text_at("pins.{i}.result")
      if result == "saved" {
        expect_placeable(team, id)
      } else {
        expect result == "bad_id" and id.contains(".")
      }
    }
  })
}
