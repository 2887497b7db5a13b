import server/scenarios { Reply }
import ./clients { SentNote, SentPin }
import ./inspection { SentBatch, fix, on_v, on_w, one_room, sign_off, with_site, without_v }
import ./plan { Plan, Room }
import ./samples { plain_plan, rectangle, redrawn, spot, two_rooms }
import ./scenes { crack, with_floor }

fn ids(reply: Reply, path: Str) -> List<Text> {
  List.filled_by(reply.int_at("{path}.size"), i => reply.text_at("{path}.{i}.id"))
}

test "a trade gets its pins under the current rooms, with each room's notes merged" with scenarios {
  with_floor(two_rooms(), team => {
    sent: List<SentPin> = [
      crack("crack"),
      SentPin { id: "dent", spot: spot(:wall, "partition", 3_940, 900) },
      SentPin { id: "lamp", spot: spot(:room, "hall", 9_000, 900), trade: "electrical" },
      SentPin { id: "hinge", spot: spot(:door, "entry", 1_300, 40), trade: "joinery" },
      SentPin { id: "render", spot: spot(:wall, "south", 9_000, -60) },
    ]
    written: List<SentNote> = [
      SentNote { id: "third", pin: "crack", written_at: "2027-03-01T08:03:00Z" },
      SentNote { id: "second", pin: "lamp", written_at: "2027-03-01T08:02:00Z" },
      SentNote { id: "first", pin: "crack", written_at: "2027-03-01T08:01:00Z" },
      SentNote { id: "squeak", pin: "hinge" },
    ]
    expect team.send_notes(written, sent).status() == 200

    var revised = Plan { ..redrawn(two_rooms(4_400)), doors: Map() }
    revised.rooms["hall'"].name = "Lobby"
    expect team.publish(2, revised).status() == 201

    all = team.get("rooms")
    expect all.int_at("revision") == 2 and ids(all, "rooms") == ["hall'", "office'"]
    expect all.text_at("rooms.0.name") == "Lobby" and ids(all, "rooms.0.pins") == ["crack", "lamp"]
    expect ids(all, "rooms.0.notes") == ["first", "second", "third"]
    expect ids(all, "rooms.1.pins") == ["dent"] and ids(all, "outside.pins") == ["render"]
    expect ids(all, "waiting.pins") == ["hinge"] and ids(all, "waiting.notes") == ["squeak"]

    electrical = team.get("rooms?trade=electrical")
    expect ids(electrical, "rooms") == ["hall'"] and ids(electrical, "rooms.0.pins") == ["lamp"]
    expect ids(electrical, "rooms.0.notes") == ["second"] and ids(electrical, "waiting.pins") == []
  })
}

// Checks where a pin on wall w is listed, once the plain plan has these rooms, in this order.
fn expect_listed_under(room: Str, rooms: [(Name, Room)]) {
  with_floor(Plan { ..plain_plan(), rooms: Map.of_pairs(rooms) }, team => {
    expect team.send_pin(on_w("p")) == "saved"
    listed = team.get("rooms")
    expect ids(listed, "rooms") == [room] and ids(listed, "rooms.0.pins") == ["p"]
  })
}

test "of two rooms of equal area, a wall's pin is listed under the first in the plan"
    with scenarios {
  (x, y) = (rectangle(4_000, 0, 6_000, 3_000), rectangle(4_000, 0, 7_000, 2_000))
  rooms: List<(Name, Room)> = each([("X", x), ("Y", y)], [("Y", y), ("X", x)])
  expect_listed_under(rooms[0].0, rooms)
}

test "a smaller room needn't be inside the larger, but is found only at set distances from the wall"
    with scenarios {
  (west, east, room) =
    each((4_450, 6_000, "alcove"), (4_550, 6_000, "hall"), (4_320, 4_480, "hall"))
  (hall, alcove) = (rectangle(0, 0, 9_000, 6_000), rectangle(west, -1_000, east, 2_000))
  expect_listed_under(room, [("hall", hall), ("alcove", alcove)])
}

test "a fixed pin is still listed, and a closed one only when it's asked for" with scenarios {
  with_site(site => {
    expect site.mark(site.bob, [fix("f1")]) == ["saved"]
    expect site.stage("p") == "fixed" and site.get("pins/p").json_at("reopenings") == "[]"
    expect ids(site.get("rooms"), "rooms.0.pins") == ["p", "q"]
    expect site.get("rooms").text_at("rooms.0.pins.0.stage") == "fixed"
    expect ids(site.get("rooms?stage=fixed"), "rooms.0.pins") == ["p"]
    expect ids(site.get("rooms?stage=open"), "rooms.0.pins") == ["q"]

    expect site.mark(site.art, [sign_off("c1")]) == ["saved"]
    usual = site.get("rooms")
    expect ids(usual, "rooms.0.pins") == ["q"] and ids(usual, "rooms.0.notes") == []
    expect ids(site.get("rooms?trade=drywall"), "rooms") == []
    closed = site.get("rooms?trade=drywall&stage=closed")
    expect ids(closed, "rooms.0.pins") == ["p"] and ids(closed, "rooms.0.notes") == ["n1"]
    expect ids(site.get("rooms?trade=paint&stage=closed"), "rooms") == []
    expect ids(site.get("rooms?stage=all"), "rooms.0.pins") == ["p", "q"]
  })
}

test "both lists refuse any other stage, even an empty one" with scenarios {
  with_site(site => {
    for route in ["rooms", "waiting"] {
      for stage in ["done", "", "Open", "open,fixed", "open&stage=done"] {
        expect site.get("{route}?stage={stage}").status() == 400
      }
    }

    expect ids(site.get("rooms?trade="), "rooms.0.pins") == ["p", "q"]
  })
}

test "the stage chooses among pins in rooms, outside them and waiting, and their notes"
    with scenarios {
  with_site(site => {
    expect site.publish(1, one_room(), "L2").status() == 201
    outside = SentPin { id: "outside", spot: spot(:wall, "w", 3_940, 900) }
    places = [on_w("rooms.0"), outside, on_v("waiting")]
    for place in places {
      names = ["closed", "fixed", "open"].map(stage => "{place.id}-{stage}")
      batch = SentBatch {
        pins: names.map(id => SentPin { ..place, id }),
        notes: names.map(id => SentNote { id, pin: id }),
        marks: [sign_off(names[0], names[0]), fix(names[1], names[1])],
      }

      expect site.sync(site.ann, batch, "L2").status() == 200
    }

    expect site.publish(2, without_v(), "L2").status() == 201
    cases: List<(Text, List<Text>)> = [
      ("", ["fixed", "open"]),
      ("?stage=open", ["open"]),
      ("?stage=fixed", ["fixed"]),
      ("?stage=closed", ["closed"]),
      ("?stage=all", ["closed", "fixed", "open"]),
    ]
    for (query, stages) in cases {
      reply = site.bob.get("{site.path}/floors/L2/rooms{query}")
      for place in places {
        listed = stages.map(stage => "{place.id}-{stage}")
        expect ids(reply, "{place.id}.pins") == listed and ids(reply, "{place.id}.notes") == listed
      }

      queue = site.bob.get("{site.path}/floors/L2/waiting{query}")
      expect queue.json_at("pins") == reply.json_at("waiting.pins")
    }
  })
}
