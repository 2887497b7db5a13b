import tasks
import server/scenarios { Reply }
import ./clients { Team, crack, location, with_floor }
import ./plan { Plan }
import ./samples { segment, skewed_grid, spot, two_rooms }

// The partition is replaced by two walls, which are equally close to where it was.
fn doubled() -> Plan {
  var floor = two_rooms(3_800)
  floor.walls["second"] = segment(4_200, 0, 4_200, 6_000)
  floor
}

fn place_on_second(team: Team, revision: Int, x: Int) -> Reply {
  team.manager.put(
    "{team.floor()}/pins/a/current",
    location(revision, spot(:wall, "second", x, 900)),
  )
}

test "the manager places an ambiguous pin, and it's carried from there" with scenarios {
  with_floor(team => {
    expect team.send_pin(crack("a")) == "saved"
    expect team.publish(2, doubled()).int_at("pins_waiting") == 1
    queue = "{team.floor()}/waiting"
    expect team.manager.get(queue).text_at("pins.0.reason") == "ambiguous"

    for person in [team.crew, team.architect] {
      body = location(2, spot(:wall, "second", 4_260, 900))
      expect person.put("{team.floor()}/pins/a/current", body).status() == 403
    }

    expect place_on_second(team, 1, 4_260).text_at("error") == "not_current_revision"
    expect place_on_second(team, 2, 4_200).text_at("error") == "on_centre_line"
    expect place_on_second(team, 2, 9_000).text_at("error") == "off_feature"
    expect place_on_second(team, 2, 4_140).text_at("status") == "placed_by_hand"
    expect place_on_second(team, 2, 4_260).status() == 200
    expect team.manager.get(queue).int_at("pins.size") == 0

    expect team.publish(3, two_rooms(4_200)).int_at("pins_placed") == 1
    expect team.pin("a").json_at("current") == location(3, spot(:wall, "partition", 4_260, 900))
    expect team.pin("a").json_at("origin") == location(1, spot(:wall, "partition", 4_060, 900))
    expect place_on_second(team, 3, 4_260).text_at("error") == "not_waiting"
  })
}

test "every pin waits if the grids don't align" with scenarios {
  with_floor(team => {
    expect team.send_pin(crack("a")) == "saved"
    skewed = Plan { ..two_rooms(), grid: skewed_grid() }
    expect team.publish(2, skewed).json_at("is_aligned") == "false"
    expect team.pin("a").text_at("reason") == "grids_unaligned"
  })
}

test "a pin that's placed as a revision arrives is carried, or still waits" with scenarios {
  with_floor(team => {
    expect team.send_pin(crack("a")) == "saved"
    expect team.publish(2, doubled()).status() == 201
    statuses = simulate(only: [], () => tasks.map_index(2, i => {
      if i == 0 {
        place_on_second(team, 2, 4_260).status()
      } else {
        team.publish(3, doubled()).status()
      }
    }))

    if statuses == [200, 201] {
      expect team.pin("a").json_at("current") == location(3, spot(:wall, "second", 4_260, 900))
    } else {
      expect statuses == [409, 201] and team.pin("a").text_at("status") == "waiting"
    }
  })
}

fn expect_placeable(team: Team, id: Str) {
  escaped = id.percent_encode()
  body = location(2, spot(:wall, "second", 4_260, 900))
  expect team.manager.put("{team.floor()}/pins/{escaped}/current", body).status() == 200
  expect team.pin(escaped).text_at("id") == id
}

test "a pin whose id has a slash can be placed" with scenarios {
  with_floor(team => {
    expect team.send_pin(crack("L12/007")) == "saved"
    expect team.publish(2, doubled()).int_at("pins_waiting") == 1
    expect_placeable(team, "L12/007")
  })
}

const id_parts: [Text] = ["/", "\\", ".", "..", ";", "%2e", " ", "?", "#", "é"]

test "whatever a pin's id is, the pin is either refused or can be placed" with scenarios {
  set_time_limit(5m)
  first = each(id_parts)
  pairs = id_parts.map(part => first + part)
  triples = pairs.flat_map(pair => id_parts.map(part => pair + part))
  ids = Set.of(pairs + triples + [first]).keys()
  with_floor(team => {
    receipts = team.send_pins(ids.map(id => crack(id)))
    expect team.publish(2, doubled()).status() == 201
    for i, id in ids {
      result = receipts.text_at("pins.{i}.result")
      if result == "saved" {
        expect_placeable(team, id)
      } else {
        expect result == "bad_id" and id.contains(".")
      }
    }
  })
}
