import server/scenarios { Reply }
import ./clients { SentNote, SentPin, crack, with_floor }
import ./plan { Plan }
import ./samples { redrawn, spot, two_rooms }

fn ids(reply: Reply, path: Str) -> List<Text> {
  List.filled_by(reply.int_at("{path}.size"), i => reply.text_at("{path}.{i}.id"))
}

test "a trade gets its pins under the current rooms, with each room's notes merged" with scenarios {
  with_floor(team => {
    sent: List<SentPin> = [
      crack("crack"),
      SentPin { id: "dent", spot: spot(:wall, "partition", 3_940, 900) },
      SentPin { id: "lamp", spot: spot(:room, "hall", 9_000, 900), trade: "electrical" },
      SentPin { id: "hinge", spot: spot(:door, "entry", 1_300, 40), trade: "joinery" },
      SentPin { id: "render", spot: spot(:wall, "south", 9_000, -60) },
    ]
    written: List<SentNote> = [
      SentNote { id: "third", pin: "crack", written_at: "2027-03-01T08:03:00Z" },
      SentNote { id: "second", pin: "lamp", written_at: "2027-03-01T08:02:00Z" },
      SentNote { id: "first", pin: "crack", written_at: "2027-03-01T08:01:00Z" },
      SentNote { id: "squeak", pin: "hinge" },
    ]
    expect team.send_notes(written, sent).status() == 200

    var revised = Plan { ..redrawn(two_rooms(4_400)), doors: Map() }
    revised.rooms["hall'"].name = "Lobby"
    expect team.publish(2, revised).status() == 201

    all = team.crew.get("{team.floor()}/rooms")
    expect all.int_at("revision") == 2 and ids(all, "rooms") == ["hall'", "office'"]
    expect all.text_at("rooms.0.name") == "Lobby" and ids(all, "rooms.0.pins") == ["crack", "lamp"]
    expect ids(all, "rooms.0.notes") == ["first", "second", "third"]
    expect ids(all, "rooms.1.pins") == ["dent"] and ids(all, "outside.pins") == ["render"]
    expect ids(all, "waiting.pins") == ["hinge"] and ids(all, "waiting.notes") == ["squeak"]

    electrical = team.crew.get("{team.floor()}/rooms?trade=electrical")
    expect ids(electrical, "rooms") == ["hall'"] and ids(electrical, "rooms.0.pins") == ["lamp"]
    expect ids(electrical, "rooms.0.notes") == ["second"] and ids(electrical, "waiting.pins") == []
  })
}
