import tasks
import server/scenarios { power_loss, start }
import ./clients {
  SentBatch, SentMark, SentNote, SentPin, column, fix, location, numbered_ids, reopening, sign_off,
}
import ./samples { one_room, spot }
import ./scenes { on_w, with_two_pins }

test "a reopening outweighs the marks that hadn't seen it, whatever the order or the clocks"
    with scenarios {
  order = each([0, 1, 2], [0, 2, 1], [1, 0, 2], [1, 2, 0], [2, 0, 1], [2, 1, 0])
  with_two_pins(team => {
    expect team.stage("p") == "open"
    senders = [team.crew, team.manager, team.other_crew]
    sent = [fix("f1").at("09:00"), sign_off("c1").at("11:00"), reopening("o1").at("10:00")]
    for i in order { expect team.mark(senders[i], [sent[i]]) == ["saved"] }

    pin = team.pin("p")
    expect pin.text_at("stage") == "open" and pin.json_at("reopenings") == `["o1"]`
    expect column(pin, "marks") == ["f1", "o1", "c1"]
    expect column(pin, "marks", "is_stale") == ["true", "false", "true"]
    expect column(pin, "marks", "author") == ["ann-crew", "ann-other-crew", "ann"]

    expect team.mark(team.crew, [fix("f2").having_seen(["o1"])]) == ["saved"]
    expect team.stage("p") == "fixed"
    expect team.mark(team.manager, [sign_off("c2").having_seen(["o1"]).at("08:00")]) == ["saved"]
    expect team.stage("p") == "closed"
    expect team.mark(team.crew, [fix("f3").having_seen(["o1"]).at("12:00")]) == ["saved"]
    expect team.stage("p") == "closed" and team.stage("q") == "open"
  })
}

test "a sign-off may name reopenings that haven't arrived, but can't be given more" with scenarios {
  with_two_pins(team => {
    c1 = sign_off("c1").having_seen(["o2", "o1"])
    expect team.mark(team.manager, [c1]) == ["saved"] and team.stage("p") == "closed"
    expect team.mark(team.other_crew, [reopening("o2"), reopening("o1")]) == ["saved", "saved"]
    expect team.stage("p") == "closed"
    expect team.mark(team.other_crew, [reopening("o10")]) == ["saved"] and team.stage("p") == "open"

    expect team.mark(team.manager, [c1.having_seen(["o1", "o2"])]) == ["already_saved"]
    expect team.mark(team.manager, [c1.having_seen(["o1", "o2", "o10"])]) == ["id_taken"]
    pin = team.pin("p")
    expect pin.text_at("stage") == "open" and pin.json_at("reopenings") == `["o1","o10","o2"]`
    expect pin.json_at("marks.0")
      == `{"id":"c1","pin":"p","stage":"closed","seen":["o1","o2"],"author":"ann",`
        + `"written_at":"2027-03-01T08:00:00.000Z","is_stale":true}`
  })
}

test "a mark can come with its pin, and a sign-off outlasts its author's role" with scenarios {
  with_two_pins(team => {
    batch = SentBatch {
      pins: [on_w("r"), SentPin { ..on_w("p"), title: "Another" }],
      marks: [fix("m1", "r"), sign_off("m2", "q"), fix("m3"), sign_off("m4", "zz"), fix("n1", "q")],
    }

    expect column(team.sync(team.crew, batch), "marks", "result")
      == ["saved", "not_allowed", "unknown_pin", "unknown_pin", "saved"]
    expect team.stage("p") == "open" and team.stage("q") == "fixed" and team.stage("r") == "fixed"

    expect team.mark(team.architect, [sign_off("m2", "q")]) == ["saved"]
    expect team.manager.put("{team.path}/people/ann-architect", `{"role":"crew"}`).status() == 204
    expect team.mark(team.architect, [sign_off("m2", "q"), sign_off("m5")])
      == ["already_saved", "not_allowed"]
    expect team.stage("q") == "closed" and team.stage("p") == "open"
  })
}

test "a closed pin takes notes, and can be placed and sent again, and stays closed" with scenarios {
  with_two_pins(team => {
    expect team.mark(team.manager, [sign_off("c1")]) == ["saved"]
    noted = team.send_notes([SentNote { id: "n2", pin: "p" }])
    expect noted.text_at("notes.0.result") == "saved"
    place = location(1, spot(:wall, "v", 7_940, 2_000))
    placed = team.place("p", place)
    expect placed.status() == 200 and placed.text_at("stage") == "closed"
    expect team.send_pin(on_w("p")) == "already_saved"

    power_loss()
    start([])
    pin = team.pin("p")
    expect pin.text_at("stage") == "closed" and pin.text_at("status") == "placed_by_hand"
    expect column(pin, "notes") == ["n1", "n2"] and column(pin, "marks", "author") == ["ann"]
  })
}

test "a pin with 20 reopenings can still be closed" with scenarios {
  with_two_pins(team => {
    ids = numbered_ids("o", 21)
    results = team.mark(team.other_crew, ids.map(id => reopening(id)))
    expect results[..20].all(result => result == "saved") and results[20] == "pin_full"
    expect team.mark(team.manager, [sign_off("c1").having_seen(ids[..20])]) == ["saved"]
    expect team.stage("p") == "closed"
  })
}

test "marks don't reach a pin of the same id on another floor" with scenarios {
  with_two_pins(team => {
    expect team.on("L10").publish(1, one_room()).status() == 201
    upstairs = SentBatch {
      pins: [on_w("p")],
      marks: [reopening("o"), sign_off("m").having_seen(["o"])],
    }

    expect column(team.on("L10").sync(team.manager, upstairs), "marks", "result")
      == ["saved", "saved"]
    expect team.mark(team.crew, [fix("m")]) == ["saved"] and team.stage("p") == "fixed"
    expect column(team.pin("p"), "marks") == ["m"]
  })
}

// A mark's id is its place in the list, and `has_seen` says which of those ids it names.
data Draft {
  is_on_q: Bool,
  stage: Stage,
  is_by_crew: Bool,
  has_seen: [Bool; 6],
  hour: u8,
  turn: u8,
}

fn Draft.pin(self) -> Text {
  if @is_on_q { "q" } else { "p" }
}

fn Draft.is_refused(self) -> Bool { @is_by_crew and @stage is :closed }

fn expected_stage(drafts: [Draft], pin: Str) -> Stage {
  var said = List<Stage>()
  for draft in drafts {
    var counts = draft.pin() == pin and not draft.is_refused()
    for i, other in drafts {
      if other.pin() == pin and other.stage is :open and not draft.has_seen[i] { counts = false }
    }

    if counts { said.push(draft.stage) }
  }

  if said.has(:closed) { :closed } else if said.has(:fixed) { :fixed } else { :open }
}

test "any marks, in any order, give the stage that a plain model does" (drafts: [Draft; 6])
    with scenarios {
  set_time_limit(5m)
  with_two_pins(team => {
    places = List.filled_by(drafts.size, i => i)
    for i in places.sorted_by(it => drafts[it].turn) {
      draft = drafts[i]
      seen = places.filter(it => draft.has_seen[it]).map(it => "{it}")
      sent = SentMark { id: "{i}", pin: draft.pin(), stage: draft.stage.name, seen }
      sender = if draft.is_by_crew { team.crew } else { team.architect }
      expect team.mark(sender, [sent.at("0{draft.hour % 10}:00")])[0]
        == if draft.is_refused() { "not_allowed" } else { "saved" }
    }

    for pin in ["p", "q"] { expect team.stage(pin) == expected_stage(drafts, pin).name }
  })
}

test "of two tablets that send a pin's 20th reopening at once, one is refused" with scenarios {
  with_two_pins(team => {
    _ = team.mark(team.other_crew, numbered_ids("o", 19).map(id => reopening(id)))
    senders = [team.crew, team.other_crew]
    results = simulate(
      only: [],
      () => tasks.map_index(2, i => team.mark(senders[i], [reopening("last{i}")])[0]),
    )
    expect results.sorted() == ["pin_full", "saved"]
    expect team.pin("p").int_at("reopenings.size") == 20
  })
}

// Three tablets sync while an architect publishes, amid crashes, power cuts and disk faults.
test "whatever fails, an acknowledged mark is kept, once" with scenarios {
  set_time_limit(5m)
  with_two_pins(team => {
    senders = [team.manager, team.crew, team.other_crew]
    sent = [sign_off("c1"), fix("f1").having_seen(["o1"]), reopening("o1")]
    replies = simulate(() => tasks.map_index(4, i => {
      if i == 3 {
        team.publish(2, one_room(4_300))
      } else {
        team.sync(senders[i], SentBatch { marks: [sent[i]] })
      }
    }))

    for i, mark in sent {
      result = team.mark(senders[i], [mark])[0]
      expect result == "already_saved" or (result == "saved" and replies[i].end is not :status(200))
    }

    expect team.publish(2, one_room(4_300)).int_at("pins_placed") == 2
    pin = team.pin("p")
    expect column(pin, "marks") == ["c1", "f1", "o1"] and pin.text_at("stage") == "fixed"
    expect pin.json_at("current") == location(2, spot(:wall, "w", 4_360, 900))
  })
}

test "a pin that can't be reopened again still takes notes, and a new pin can stand in for it"
    with scenarios {
  with_two_pins(team => {
    ids = numbered_ids("o", 20)
    marks = ids.map(id => reopening(id)) + [sign_off("c1").having_seen(ids)]
    expect team.mark(team.manager, marks).all(result => result == "saved")
    receipts = team.sync(team.crew, SentBatch {
      pins: [on_w("p2")],
      notes: [SentNote { id: "n2", pin: "p" }],
      marks: [reopening("o20"), fix("f1", "p2"), reopening("o21", "p2")],
    })

    expect column(receipts, "notes", "result") == ["saved"]
    expect column(receipts, "marks", "result") == ["pin_full", "saved", "saved"]
    expect team.stage("p") == "closed" and team.stage("p2") == "open"
  })
}
