import server/scenarios
import ./clients { SentBatch, SentNote, SentPin, column, fix, sign_off }
import ./plan { Plan, Room }
import ./samples { one_room, plain_plan, rectangle, redrawn, spot, two_rooms, without_v }
import ./scenes { crack, on_v, on_w, with_floor, with_two_pins }

test "a trade gets its pins under the current rooms, with each room's notes merged" with scenarios {
  with_floor(two_rooms(), team => {
    sent: List<SentPin> = [
      crack("crack"),
      SentPin { id: "dent", spot: spot(:wall, "partition", 3_940, 900) },
      SentPin { id: "lamp", spot: spot(:room, "hall", 9_000, 900), trade: "electrical" },
      SentPin { id: "hinge", spot: spot(:door, "entry", 1_300, 40), trade: "joinery" },
      SentPin { id: "render", spot: spot(:wall, "south", 9_000, -60) },
    ]
    written: List<SentNote> = [
      SentNote { id: "third", pin: "crack", written_at: "2027-03-01T08:03:00Z" },
      SentNote { id: "second", pin: "lamp", written_at: "2027-03-01T08:02:00Z" },
      SentNote { id: "first", pin: "crack", written_at: "2027-03-01T08:01:00Z" },
      SentNote { id: "squeak", pin: "hinge" },
    ]
    expect team.send_notes(written, sent).status() == 200

    var revised = Plan { ..redrawn(two_rooms(4_400)), doors: Map() }
    revised.rooms["hall'"].name = "Lobby"
    expect team.publish(2, revised).status() == 201

    all = team.get("rooms")
    expect all.int_at("revision") == 2 and column(all, "rooms") == ["hall'", "office'"]
    expect all.text_at("rooms.0.name") == "Lobby"
      and column(all, "rooms.0.pins") == ["crack", "lamp"]
    expect column(all, "rooms.0.notes") == ["first", "second", "third"]
    expect column(all, "rooms.1.pins") == ["dent"] and column(all, "outside.pins") == ["render"]
    expect column(all, "waiting.pins") == ["hinge"] and column(all, "waiting.notes") == ["squeak"]

    electrical = team.get("rooms?trade=electrical")
    expect column(electrical, "rooms") == ["hall'"]
      and column(electrical, "rooms.0.pins") == ["lamp"]
    expect column(electrical, "rooms.0.notes") == ["second"]
      and column(electrical, "waiting.pins") == []
  })
}

// Checks where a pin on wall w is listed, once the plain plan has these rooms, in this order.
fn expect_listed_under(room: Str, rooms: [(Name, Room)]) {
  with_floor(Plan { ..plain_plan(), rooms: Map.of_pairs(rooms) }, team => {
    expect team.send_pin(on_w("p")) == "saved"
    listed = team.get("rooms")
    expect column(listed, "rooms") == [room] and column(listed, "rooms.0.pins") == ["p"]
  })
}

test "of two rooms of equal area, a wall's pin is listed under the first in the plan"
    with scenarios {
  (x, y) = (rectangle(4_000, 0, 6_000, 3_000), rectangle(4_000, 0, 7_000, 2_000))
  rooms: List<(Name, Room)> = each([("X", x), ("Y", y)], [("Y", y), ("X", x)])
  expect_listed_under(rooms[0].0, rooms)
}

test "a smaller room needn't be inside the larger, but is found only at set distances from the wall"
    with scenarios {
  (west, east, room) =
    each((4_450, 6_000, "alcove"), (4_550, 6_000, "hall"), (4_320, 4_480, "hall"))
  (hall, alcove) = (rectangle(0, 0, 9_000, 6_000), rectangle(west, -1_000, east, 2_000))
  expect_listed_under(room, [("hall", hall), ("alcove", alcove)])
}

test "a fixed pin is still listed, and a closed one only when it's asked for" with scenarios {
  with_two_pins(team => {
    expect team.mark(team.crew, [fix("f1")]) == ["saved"]
    expect team.stage("p") == "fixed" and team.pin("p").json_at("reopenings") == "[]"
    expect column(team.get("rooms"), "rooms.0.pins") == ["p", "q"]
    expect team.get("rooms").text_at("rooms.0.pins.0.stage") == "fixed"
    expect column(team.get("rooms?stage=fixed"), "rooms.0.pins") == ["p"]
    expect column(team.get("rooms?stage=open"), "rooms.0.pins") == ["q"]

    expect team.mark(team.architect, [sign_off("c1")]) == ["saved"]
    usual = team.get("rooms")
    expect column(usual, "rooms.0.pins") == ["q"] and column(usual, "rooms.0.notes") == []
    expect column(team.get("rooms?trade=drywall"), "rooms") == []
    closed = team.get("rooms?trade=drywall&stage=closed")
    expect column(closed, "rooms.0.pins") == ["p"] and column(closed, "rooms.0.notes") == ["n1"]
    expect column(team.get("rooms?trade=paint&stage=closed"), "rooms") == []
    expect column(team.get("rooms?stage=all"), "rooms.0.pins") == ["p", "q"]
  })
}

test "both lists refuse any other stage, even an empty one" with scenarios {
  with_two_pins(team => {
    for route in ["rooms", "waiting"] {
      for stage in ["done", "", "Open", "open,fixed", "open&stage=done"] {
        expect team.get("{route}?stage={stage}").status() == 400
      }
    }

    expect column(team.get("rooms?trade="), "rooms.0.pins") == ["p", "q"]
  })
}

test "the stage chooses among pins in rooms, outside them and waiting, and their notes"
    with scenarios {
  with_two_pins(team => {
    expect team.on("L2").publish(1, one_room()).status() == 201
    outside = SentPin { id: "outside", spot: spot(:wall, "w", 3_940, 900) }
    places = [on_w("rooms.0"), outside, on_v("waiting")]
    for place in places {
      names = ["closed", "fixed", "open"].map(stage => "{place.id}-{stage}")
      batch = SentBatch {
        pins: names.map(id => SentPin { ..place, id }),
        notes: names.map(id => SentNote { id, pin: id }),
        marks: [sign_off(names[0], names[0]), fix(names[1], names[1])],
      }

      expect team.on("L2").sync(team.manager, batch).status() == 200
    }

    expect team.on("L2").publish(2, without_v()).status() == 201
    cases: List<(Text, List<Text>)> = [
      ("", ["fixed", "open"]),
      ("?stage=open", ["open"]),
      ("?stage=fixed", ["fixed"]),
      ("?stage=closed", ["closed"]),
      ("?stage=all", ["closed", "fixed", "open"]),
    ]
    for (query, stages) in cases {
      reply = team.on("L2").get("rooms{query}")
      for place in places {
        listed = stages.map(stage => "{place.id}-{stage}")
        expect column(reply, "{place.id}.pins") == listed
          and column(reply, "{place.id}.notes") == listed
      }

      queue = team.on("L2").get("waiting{query}")
      expect queue.json_at("pins") == reply.json_at("waiting.pins")
    }
  })
}
