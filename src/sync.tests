import tasks
import server/scenarios { Reply, power_loss, start }
import ./clients {
  SentBatch, SentMark, SentNote, SentPin, column, fix, location, numbered_ids, reopening, sign_off,
}
import ./plan { Plan }
import ./samples {
  Sheet, one_room, plain_plan, rectangle, redrawn, skewed_grid, spot, two_rooms, upright,
}
import ./scenes { crack, on_w, with_floor, with_team, with_two_pins }

test "a pin follows its wall through each revision, and keeps its origin" with scenarios {
  with_floor(two_rooms(), team => {
    expect team.send_pin(crack("early")) == "saved"
    expect team.pin("early").text_at("status") == "as_pinned"
    expect team.publish(2, redrawn(two_rooms(4_400))).int_at("pins_placed") == 1
    expect team.publish(3, Sheet { degrees: 90, x: 50_000 }.draw(two_rooms(4_800))).status() == 201

    // This tablet was offline for both. The wall has moved too far to be followed in one step.
    expect team.send_pin(crack("late")) == "saved"
    for id in ["early", "late"] {
      pin = team.pin(id)
      expect pin.text_at("status") == "carried" and pin.text_at("author") == "ann-crew"
      expect pin.json_at("origin") == location(1, spot(:wall, "partition", 4_060, 900))
      expect pin.json_at("current") == location(3, spot(:wall, "partition", 49_100, 4_860))
    }
  })
}

test "a pin whose wall has gone waits, even if a wall comes back there" with scenarios {
  with_floor(two_rooms(), team => {
    expect team.send_pin(crack("early")) == "saved"
    expect team.publish(2, two_rooms(4_200)).status() == 201
    expect team.publish(3, two_rooms(9_000)).int_at("pins_waiting") == 1
    expect team.publish(4, two_rooms(4_200)).int_at("pins_waiting") == 1
    expect team.send_pin(crack("late")) == "saved"
    for id in ["early", "late"] {
      pin = team.pin(id)
      expect pin.text_at("reason") == "vanished" and not pin.contains("current")
      expect pin.json_at("last_known") == location(2, spot(:wall, "partition", 4_260, 900))
    }
  })
}

type Alteration = unaltered | wall_doubled | wall_cut | door_removed | room_split | grid_replaced
type Stride = Int where 0 <= it <= 3
data Issue { alteration: Alteration, stride: Stride, degrees: u16, is_redrawn: Bool }

fn Issue.partition_x(self) -> Int { 4_000 + 250 * @stride }
fn Issue.sheet(self) -> Sheet { Sheet { degrees: @degrees, x: 777 * @stride } }

fn Issue.drawing(self) -> Plan {
  x = @partition_x()
  var floor = two_rooms(x)
  match @alteration {
    :unaltered => {}
    :wall_doubled => floor.walls["second"] = upright(x + 200)
    :wall_cut => {
      floor.walls["partition"] = upright(x, 0, 900)
      floor.walls["rest"] = upright(x, 900, 6_000)
    }
    :door_removed => floor.doors = Map()
    :room_split => {
      floor.rooms["office"] = rectangle(0, 0, x, 3_000)
      floor.rooms["store"] = rectangle(0, 3_000, x, 6_000)
    }
    :grid_replaced => floor.grid = skewed_grid()
  }

  @sheet().draw(if @is_redrawn { redrawn(floor) } else { floor })
}

// A pin on the partition's east face, one in the office, and one on any door.
fn Issue.pins(self, revision: Int, prefix: Str) -> List<SentPin> {
  var spots: List<Spot> = [
    spot(:wall, "partition", @partition_x() + 60, 900),
    spot(:room, "office", 900, 900),
  ]
  if @alteration is not :door_removed { spots.push(spot(:door, "entry", 1_300, 40)) }
  spots.map(it => {
    at = @sheet().place(it.at)
    feature = if @is_redrawn { "{it.feature}'" } else { "{it.feature}" }
    SentPin {
      id: "{prefix}-{revision}-{it.kind.name}",
      revision,
      spot: spot(it.kind, feature, at.x, at.y),
    }
  })
}

data Whereabouts is Json {
  origin: Location,
  status: Text,
  current: Location?,
  last_known: Location?,
  reason: Text?,
}

fn whereabouts(reply: Reply) -> Whereabouts { json.decode<Whereabouts>(reply.body) }

test "whatever was published, a late pin ends up where an early one did" (issues: [Issue; 4])
    with scenarios {
  set_time_limit(5m)
  with_team(team => {
    for i, issue in issues {
      expect team.publish(i + 1, issue.drawing()).status() == 201
      expect team.send_pins(issue.pins(i + 1, "early")).status() == 200
    }

    // The late pins are carried by what was read back from the disk.
    power_loss()
    start([])
    for i, issue in issues {
      for sent in issue.pins(i + 1, "late") {
        expect team.send_pin(sent) == "saved"
        late = whereabouts(team.pin(sent.id))
        expect late == whereabouts(team.pin(sent.id.replace("late", "early")))
        expect late.origin == Location { revision: i + 1, spot: sent.spot }

        // Each partition runs north, unless it's redrawn, and east is then to the right.
        if sent.spot.kind is :wall and late.current is some(now) {
          expect issues[3].drawing().walls[now.spot.feature].side(now.spot.at)
            == if issues[3].is_redrawn { :left } else { :right }
        }
      }
    }
  })
}

test "whatever was published, a reopened pin is where one that stayed open is" (issues: [Issue; 3])
    with scenarios {
  set_time_limit(5m)
  with_team(team => {
    var closed = List<Text>()
    for i, issue in issues {
      expect team.publish(i + 1, issue.drawing()).int_at("pins_closed") == closed.size
      pins = issue.pins(i + 1, "closed")
      batch = SentBatch {
        pins: pins + issue.pins(i + 1, "open"),
        marks: pins.map(pin => sign_off(pin.id, pin.id)),
      }

      expect team.sync(team.manager, batch).status() == 200
      closed += pins.map(pin => pin.id)
    }

    reopened = SentBatch { marks: closed.map(id => reopening("re{id}", id)) }
    expect team.sync(team.crew, reopened).status() == 200
    for id in closed {
      pin = team.pin(id)
      expect pin.text_at("stage") == "open"
      expect whereabouts(pin) == whereabouts(team.pin(id.replace("closed", "open")))
    }
  })
}

test "a revision moves only its own floor's pins" with scenarios {
  with_team(team => {
    upstairs = team.on("L12")
    expect upstairs.publish(1, two_rooms()).status() == 201
    expect upstairs.send_pin(crack("a")) == "saved"
    for number in 1..=2 {
      expect team.publish(number, two_rooms(4_000 + 100 * number)).int_at("pins_placed") == 0
    }

    expect upstairs.pin("a").json_at("current") == location(1, crack("a").spot)
  })
}

test "each pin in a batch is saved or refused by itself" with scenarios {
  with_floor(two_rooms(), team => {
    cases: List<(SentPin, Text)> = [
      (SentPin { ..crack("a"), revision: 2 }, "unknown_revision"),
      (SentPin { id: "a", spot: spot(:wall, "office", 900, 900) }, "unknown_feature"),
      (SentPin { id: "a", spot: spot(:room, "hall", 900, 900) }, "off_feature"),
      (SentPin { id: "a", spot: spot(:wall, "south", 900, 0) }, "on_centre_line"),
      (crack("a"), "saved"),
      (crack("a"), "already_saved"),
      (SentPin { ..crack("a"), title: "Another" }, "id_taken"),
    ]
    reply = team.send_pins(cases.map(it => it.0))
    for i, (_, result) in cases { expect reply.text_at("pins.{i}.result") == result }
    expect team.pin("a").text_at("title") == "Cracked" and team.pin("b").status() == 404
    expect team.crew.post(team.on("L13").route("sync"), `{}`).status() == 404
  })
}

test "a batch may leave out any of its lists" with scenarios {
  batches: List<(Text, Text)> = [
    ("pins", json.encode(crack("p"))),
    ("notes", json.encode(SentNote { id: "n", pin: "p" })),
    ("marks", json.encode(fix("m"))),
  ]
  with_floor(two_rooms(), team => {
    for (list, item) in batches {
      reply = team.crew.post(team.route("sync"), "\{\"{list}\":[{item}]}")
      expect column(reply, list, "result") == ["saved"]
    }
  })
}

test "a batch with too many pins or notes, or too many bytes in one, saves nothing" with scenarios {
  (title, text) = ("é".repeat(100), "é".repeat(1_000))
  oversized: List<(List<SentPin>, List<SentNote>)> = [
    (numbered_ids("q", 200).map(id => on_w(id)), []),
    ([], numbered_ids("n", 501).map(id => SentNote { id, pin: "p" })),
    ([SentPin { ..on_w("q"), title: "{title}x" }], []),
    ([], [SentNote { id: "n", pin: "p", text: "{text}x" }]),
  ]
  with_floor(plain_plan(), team => {
    for (pins, notes) in oversized {
      expect team.send_notes(notes, [on_w("p")] + pins).status() == 400
      expect team.pin("p").status() == 404
    }

    longest = SentPin { ..on_w("p"), title }
    reply = team.send_notes([SentNote { id: "n", pin: "p", text }], [longest])
    expect reply.text_at("pins.0.result") == "saved" and reply.text_at("notes.0.result") == "saved"
  })
}

// Two tablets sync while an architect publishes, amid crashes, power cuts and disk faults.
test "whatever fails, an acknowledged pin is kept, once, and is carried" with scenarios {
  set_time_limit(5m)
  with_floor(two_rooms(), team => {
    replies = simulate(() => tasks.map_index(3, i => {
      if i == 2 { team.publish(2, two_rooms(4_300)) } else { team.send_pins([crack("p{i}")]) }
    }))

    for i in 0..2 {
      result = team.send_pin(crack("p{i}"))
      expect result == "already_saved" or (result == "saved" and replies[i].end is not :status(200))
    }

    again = team.publish(2, two_rooms(4_300))
    expect again.status() == 200 or (again.status() == 201 and replies[2].end is not :status(201))
    expect again.int_at("pins_placed") == 2 and again.int_at("pins_waiting") == 0
    for i in 0..2 {
      expect team.pin("p{i}").json_at("current")
        == location(2, spot(:wall, "partition", 4_360, 900))
    }
  })
}

test "notes from tablets that sync at once are all kept, in the order they were written"
    with scenarios {
  with_floor(two_rooms(), team => {
    expect team.send_pin(crack("a")) == "saved"
    batches: List<List<SentNote>> = [
      [
        SentNote { id: "n1", pin: "a", written_at: "2027-03-01T08:30:00Z" },
        SentNote { id: "n3", pin: "a" },
      ],
      [
        SentNote { id: "n2", pin: "a" },
        SentNote { id: "n4", pin: "a", written_at: "2027-03-01T09:00:00+02:00" },
      ],
    ]

    // Each batch is sent twice.
    _ = simulate(only: [], () => tasks.map_index(4, i => team.send_notes(batches[i % 2])))
    pin = team.pin("a")
    expect pin.int_at("notes.size") == 4
    for i, id in ["n4", "n2", "n3", "n1"] { expect pin.text_at("notes.{i}.id") == id }
  })
}

test "a note is never overwritten, or put on the wrong pin" with scenarios {
  with_floor(two_rooms(), team => {
    note = SentNote { id: "n", pin: "a" }
    expect team.send_notes([note]).text_at("notes.0.result") == "unknown_pin"
    expect team.send_notes([note], [crack("a")]).text_at("notes.0.result") == "saved"

    power_loss()
    start([])
    expect team.send_notes([note]).text_at("notes.0.result") == "already_saved"
    expect team.send_notes([SentNote { ..note, text: "Fixed" }]).text_at("notes.0.result")
      == "id_taken"

    other_pin = SentPin { ..crack("a"), title: "From another tablet" }
    clash = team.send_notes([SentNote { id: "m", pin: "a" }], [other_pin])
    expect clash.text_at("notes.0.result") == "unknown_pin"
    expect team.pin("a").int_at("notes.size") == 1
      and team.pin("a").text_at("notes.0.text") == "Seen"
  })
}

test "a note can't be dated after the year 9999" with scenarios {
  with_floor(two_rooms(), team => {
    note = SentNote { id: "n", pin: "a", written_at: "9999-12-31T23:59:59-05:00" }
    expect team.send_notes([note], [crack("a")]).status() == 400
  })
}

test "any date that's accepted is shown in a form that can be sent again" with scenarios {
  with_floor(two_rooms(), team => {
    for i, day in ["0000-01-01T00:00:00", "1969-12-31T23:59:59.9", "9999-12-31T23:59:59.999999"] {
      for j, zone in ["Z", "+00:01", "-00:01", "+23:59", "-23:59"] {
        id = "{i}-{j}"
        note = SentNote { id, pin: id, written_at: "{day}{zone}" }
        reply = team.send_notes([note], [crack(id)])
        if (i == 0 and zone.starts_with("+")) or (i == 2 and zone.starts_with("-")) {
          expect reply.status() == 400
        } else {
          shown = SentNote { ..note, written_at: team.pin(id).text_at("notes.0.written_at") }
          expect team.send_notes([shown]).text_at("notes.0.result") == "already_saved"
        }
      }
    }
  })
}

test "a mark is saved once, and never overwritten" with scenarios {
  with_two_pins(team => {
    mark = sign_off("c1").having_seen(["o2", "o1"])
    expect team.mark(team.manager, [mark, mark]) == ["saved", "already_saved"]

    power_loss()
    start([])
    others: List<SentMark> = [
      SentMark { ..mark, pin: "q" },
      SentMark { ..mark, pin: "zz" },
      SentMark { ..mark, stage: "fixed" },
      mark.at("08:01"),
      mark.having_seen(["o1"]),
      mark.having_seen(["o1", "o3"]),
      mark.having_seen(["o1", "o2", "o3"]),
    ]
    for other in others { expect team.mark(team.crew, [other]) == ["id_taken"] }
    expect team.mark(team.crew, [mark.having_seen(["o1", "o2", "o1"])]) == ["already_saved"]
    expect team.mark(team.crew, [fix("f"), fix("f").having_seen([])]) == ["saved", "already_saved"]

    clash = SentBatch { pins: [SentPin { ..on_w("p"), title: "Another" }], marks: [mark, fix("g")] }
    expect column(team.sync(team.manager, clash), "marks", "result")
      == ["unknown_pin", "unknown_pin"]
  })
}

test "a sign-off from crew is refused by itself, and doesn't use up its id" with scenarios {
  with_two_pins(team => {
    expect team.mark(team.crew, [sign_off("a"), sign_off("a", "zz"), fix("a"), reopening("n1")])
      == ["not_allowed", "unknown_pin", "saved", "saved"]
    expect team.mark(team.architect, [sign_off("b")]) == ["saved"]
  })
}

test "only a pin's own reopenings count toward its 20" with scenarios {
  with_two_pins(team => {
    expect team.mark(team.manager, [fix("f1"), sign_off("c1"), reopening("q1", "q")])
      == ["saved", "saved", "saved"]
    for id in numbered_ids("o", 20) {
      expect team.mark(team.other_crew, [reopening(id)]) == ["saved"]
    }

    expect team.mark(team.other_crew, [
      reopening("x"),
      reopening("o0"),
      reopening("x", "q"),
      fix("f2"),
    ]) == ["pin_full", "already_saved", "saved", "saved"]

    expect team.on("L10").publish(1, one_room()).status() == 201
    upstairs = SentBatch { pins: [on_w("p")], marks: [reopening("o0")] }
    expect team.on("L10").sync(team.other_crew, upstairs).json_at("marks")
      == `[{"id":"o0","result":"saved"}]`
  })
}

test "a batch with a malformed mark, or too many, saves nothing" with scenarios {
  with_two_pins(team => {
    malformed: List<List<SentMark>> = [
      numbered_ids("m", 500).map(id => fix(id)),
      [fix("m").having_seen(numbered_ids("o", 21))],
      [fix("m").having_seen([""])],
      [SentMark { id: "m", stage: "done" }],
      [SentMark { id: "m", stage: "all" }],
      [SentMark { ..fix("m"), written_at: "9999-12-31T23:59:59-05:00" }],
      [fix("")],
      [fix("m".repeat(65))],
    ]
    for marks in malformed {
      batch = SentBatch { pins: [on_w("r")], marks: [fix("good")] + marks }
      expect team.sync(team.crew, batch).status() == 400
    }

    expect team.pin("r").status() == 404
    twice = numbered_ids("o", 20) + numbered_ids("o", 20)
    most = numbered_ids("m", 499).map(id => fix(id)) + [fix("good").having_seen(twice)]
    expect team.mark(team.crew, most).count(result => result == "saved") == 500
  })
}
