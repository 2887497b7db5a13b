import server/scenarios
import ./clients { SentBatch, SentPin, column, create_site, fix, reopening, sign_off, sign_up }
import ./plan { Plan }
import ./samples { one_room }
import ./scenes { on_v, on_w, with_two_pins }

test "progress counts each floor's and trade's pins, for the site's people" with scenarios {
  with_two_pins(team => {
    for floor in ["L2", "L10"] { expect team.on(floor).publish(1, one_room()).status() == 201 }
    upstairs = SentBatch { pins: [on_w("a"), on_w("b")], marks: [sign_off("c1", "a")] }
    expect team.on("L10").sync(team.manager, upstairs).status() == 200
    expect team.on("L2").send_pins([on_v("a")]).status() == 200
    expect team.mark(team.crew, [fix("f1", "q")]) == ["saved"]
    expect team.mark(team.manager, [sign_off("c1")]) == ["saved"]
    expect team.publish(2, Plan { ..one_room(), walls: Map() }).status() == 201

    route = "{team.path}/progress"
    expect team.crew.get(route).json_at("rows")
      == `[{"floor":"L1","trade":"drywall","open":0,"fixed":0,"closed":1,"waiting":0},`
        + `{"floor":"L1","trade":"paint","open":0,"fixed":1,"closed":0,"waiting":1},`
        + `{"floor":"L10","trade":"drywall","open":1,"fixed":0,"closed":1,"waiting":0},`
        + `{"floor":"L2","trade":"paint","open":1,"fixed":0,"closed":0,"waiting":0}]`

    expect team.mark(team.other_crew, [reopening("o1")]) == ["saved"]
    expect json.decode<Progress>(team.crew.get(route).body).rows[0]
      == Row { floor: "L1", trade: "drywall", open: 1, waiting: 1 }

    stranger = sign_up("dee")
    expect stranger.get(route).status() == 404
    empty = create_site(stranger, "Shed")
    expect stranger.get("{empty}/progress").body == `{"rows":[]}`
    expect stranger.put("{empty}/floors/L1/revisions/1", json.encode(one_room())).status() == 201
    expect stranger.get("{empty}/progress").body == `{"rows":[]}`
  })
}

test "floors, trades and reopenings are sorted by their bytes" with scenarios {
  names: List<Text> = ["Z", "Z 2", "Z10", "Z2", "a", "é"]
  with_two_pins(team => {
    pins = List.filled_by(names.size, i => SentPin { ..on_w("{9 - i}"), trade: names[i] })
    for name in names.reversed() {
      expect team.on(name).publish(1, one_room()).status() == 201
      expect team.on(name).send_pins(pins).status() == 200
      expect team.mark(team.other_crew, [reopening(name)]) == ["saved"]
    }

    // The first two rows are L1's.
    rows = json.decode<Progress>(team.crew.get("{team.path}/progress").body).rows
    expect rows[2..].map(row => (row.floor, row.trade))
      == names.flat_map(floor => names.map(trade => (floor, trade)))
    expect team.pin("p").json_at("reopenings") == json.encode(names)
    expect column(team.pin("p"), "marks") == names
  })
}
