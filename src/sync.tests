import tasks
import server/scenarios { power_loss, start }
import ./clients { SentNote, SentPin, crack, location, with_floor }
import ./samples { Sheet, redrawn, spot, two_rooms }

test "a pin follows its wall through each revision, and keeps its origin" with scenarios {
  with_floor(team => {
    expect team.send_pin(crack("early")) == "saved"
    expect team.pin("early").text_at("status") == "as_pinned"
    expect team.publish(2, redrawn(two_rooms(4_400))).int_at("pins_placed") == 1
    expect team.publish(3, Sheet { degrees: 90, x: 50_000 }.draw(two_rooms(4_800))).status() == 201

    // This tablet was offline for both. The wall has moved too far to be followed in one step.
    expect team.send_pin(crack("late")) == "saved"
    for id in ["early", "late"] {
      pin = team.pin(id)
      expect pin.text_at("status") == "carried" and pin.text_at("author") == "ann-crew"
      expect pin.json_at("origin") == location(1, spot(:wall, "partition", 4_060, 900))
      expect pin.json_at("current") == location(3, spot(:wall, "partition", 49_100, 4_860))
    }
  })
}

test "a pin whose wall has gone waits, even if a wall comes back there" with scenarios {
  with_floor(team => {
    expect team.send_pin(crack("early")) == "saved"
    expect team.publish(2, two_rooms(4_200)).status() == 201
    expect team.publish(3, two_rooms(9_000)).int_at("pins_waiting") == 1
    expect team.publish(4, two_rooms(4_200)).int_at("pins_waiting") == 1
    expect team.send_pin(crack("late")) == "saved"
    for id in ["early", "late"] {
      pin = team.pin(id)
      expect pin.text_at("reason") == "vanished" and not pin.contains("current")
      expect pin.json_at("last_known") == location(2, spot(:wall, "partition", 4_260, 900))
    }
  })
}

test "each pin in a batch is saved or refused by itself" with scenarios {
  with_floor(team => {
    cases: List<(SentPin, Text)> = [
      (SentPin { ..crack("a"), revision: 2 }, "unknown_revision"),
      (SentPin { id: "a", spot: spot(:wall, "office", 900, 900) }, "unknown_feature"),
      (SentPin { id: "a", spot: spot(:room, "hall", 900, 900) }, "off_feature"),
      (SentPin { id: "a", spot: spot(:wall, "south", 900, 0) }, "on_centre_line"),
      (crack("a"), "saved"),
      (crack("a"), "already_saved"),
      (SentPin { ..crack("a"), title: "Another" }, "id_taken"),
    ]
    reply = team.send_pins(cases.map(it => it.0))
    for i, (_, result) in cases { expect reply.text_at("pins.{i}.result") == result }
    expect team.pin("a").text_at("title") == "Cracked" and team.pin("b").status() == 404
    expect team.crew.post("{team.path}/floors/L13/sync", `{}`).status() == 404
  })
}

// Two tablets sync while an architect publishes, amid crashes, power cuts and disk faults.
test "whatever fails, an acknowledged pin is kept, once, and is carried" with scenarios {
  set_time_limit(5m)
  with_floor(team => {
    replies = simulate(() => tasks.map_index(3, i => {
      if i == 2 { team.publish(2, two_rooms(4_300)) } else { team.send_pins([crack("p{i}")]) }
    }))

    for i in 0..2 {
      result = team.send_pin(crack("p{i}"))
      expect result == "already_saved" or (result == "saved" and replies[i].end is not :status(200))
    }

    again = team.publish(2, two_rooms(4_300))
    expect again.status() == 200 or (again.status() == 201 and replies[2].end is not :status(201))
    expect again.int_at("pins_placed") == 2 and again.int_at("pins_waiting") == 0
    for i in 0..2 {
      expect team.pin("p{i}").json_at("current")
        == location(2, spot(:wall, "partition", 4_360, 900))
    }
  })
}

test "notes from tablets that sync at once are all kept, in the order they were written"
    with scenarios {
  with_floor(team => {
    expect team.send_pin(crack("a")) == "saved"
    batches: List<List<SentNote>> = [
      [
        SentNote { id: "n1", pin: "a", written_at: "2027-03-01T08:30:00Z" },
        SentNote { id: "n3", pin: "a" },
      ],
      [
        SentNote { id: "n2", pin: "a" },
        SentNote { id: "n4", pin: "a", written_at: "2027-03-01T09:00:00+02:00" },
      ],
    ]

    // Each batch is sent twice.
    _ = simulate(only: [], () => tasks.map_index(4, i => team.send_notes(batches[i % 2])))
    pin = team.pin("a")
    expect pin.int_at("notes.size") == 4
    for i, id in ["n4", "n2", "n3", "n1"] { expect pin.text_at("notes.{i}.id") == id }
  })
}

test "a note is never overwritten, or put on the wrong pin" with scenarios {
  with_floor(team => {
    note = SentNote { id: "n", pin: "a" }
    expect team.send_notes([note]).text_at("notes.0.result") == "unknown_pin"
    expect team.send_notes([note], [crack("a")]).text_at("notes.0.result") == "saved"

    power_loss()
    start([])
    expect team.send_notes([note]).text_at("notes.0.result") == "already_saved"
    expect team.send_notes([SentNote { ..note, text: "Fixed" }]).text_at("notes.0.result")
      == "id_taken"

    other_pin = SentPin { ..crack("a"), title: "From another tablet" }
    clash = team.send_notes([SentNote { id: "m", pin: "a" }], [other_pin])
    expect clash.text_at("notes.0.result") == "unknown_pin"
    expect team.pin("a").int_at("notes.size") == 1
      and team.pin("a").text_at("notes.0.text") == "Seen"
  })
}
