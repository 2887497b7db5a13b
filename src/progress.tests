import server/scenarios
import ./clients { SentPin, create_site, sign_up }
import ./inspection { SentBatch, column, fix, on_v, on_w, one_room, reopening, sign_off, with_site }
import ./plan { Plan }

test "progress counts each floor's and trade's pins, for the site's people" with scenarios {
  with_site(site => {
    for floor in ["L2", "L10"] { expect site.publish(1, one_room(), floor).status() == 201 }
    upstairs = SentBatch { pins: [on_w("a"), on_w("b")], marks: [sign_off("c1", "a")] }
    expect site.sync(site.ann, upstairs, "L10").status() == 200
    expect site.sync(site.bob, SentBatch { pins: [on_v("a")] }, "L2").status() == 200
    expect site.mark(site.bob, [fix("f1", "q")]) == ["saved"]
    expect site.mark(site.ann, [sign_off("c1")]) == ["saved"]
    expect site.publish(2, Plan { ..one_room(), walls: Map() }).status() == 201

    route = "{site.path}/progress"
    expect site.bob.get(route).json_at("rows")
      == `[{"floor":"L1","trade":"drywall","open":0,"fixed":0,"closed":1,"waiting":0},`
        + `{"floor":"L1","trade":"paint","open":0,"fixed":1,"closed":0,"waiting":1},`
        + `{"floor":"L10","trade":"drywall","open":1,"fixed":0,"closed":1,"waiting":0},`
        + `{"floor":"L2","trade":"paint","open":1,"fixed":0,"closed":0,"waiting":0}]`

    expect site.mark(site.cal, [reopening("o1")]) == ["saved"]
    expect json.decode<Progress>(site.bob.get(route).body).rows[0]
      == Row { floor: "L1", trade: "drywall", open: 1, waiting: 1 }

    stranger = sign_up("dee")
    expect stranger.get(route).status() == 404
    empty = create_site(stranger, "Shed")
    expect stranger.get("{empty}/progress").body == `{"rows":[]}`
    expect stranger.put("{empty}/floors/L1/revisions/1", json.encode(one_room())).status() == 201
    expect stranger.get("{empty}/progress").body == `{"rows":[]}`
  })
}

test "floors, trades and reopenings are sorted by their bytes" with scenarios {
  names: List<Text> = ["Z", "Z 2", "Z10", "Z2", "a", "é"]
  with_site(site => {
    pins = List.filled_by(names.size, i => SentPin { ..on_w("{9 - i}"), trade: names[i] })
    for name in names.reversed() {
      expect site.publish(1, one_room(), name.percent_encode()).status() == 201
      expect site.sync(site.bob, SentBatch { pins }, name.percent_encode()).status() == 200
      expect site.mark(site.cal, [reopening(name)]) == ["saved"]
    }

    // The first two rows are L1's.
    rows = json.decode<Progress>(site.bob.get("{site.path}/progress").body).rows
    expect rows[2..].map(row => (row.floor, row.trade))
      == names.flat_map(floor => names.map(trade => (floor, trade)))
    expect site.get("pins/p").json_at("reopenings") == json.encode(names)
    expect column(site.get("pins/p"), "marks") == names
  })
}
