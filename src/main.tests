// These tests run the real server on a simulated network, disk and clock.
import json
import tasks
import server/access_test { Customer }
import server/request_search
import server/scenarios { anonymous }
import server/two_worlds
import ./clients {
  SentBatch, SentMark, SentNote, SentPin, add_person, create_site, location, new_team, sign_up,
}
import ./geometry
import ./plan { Plan }
import ./samples { segment, spot, two_rooms, upright }

fn with_server(scene: fn()) { scenarios.run(main, scene) }

test "logging in gives a second token, and logging out ends just that one" with scenarios {
  with_server(() => {
    first = sign_up("ann")
    login = anonymous().post("/login", `{"name":"ann","password":"ann password"}`)
    second = scenarios.as_user("ann").with_login(login)
    expect second.get("/sites").status() == 200
    expect second.post("/logout", "").status() == 204
    expect second.get("/sites").status() == 401 and first.get("/sites").status() == 200
    expect anonymous().post("/login", `{"name":"ann","password":"a wrong one"}`).status() == 401
  })
}

test "a signed-in member can create up to 100 sites" with scenarios {
  with_server(() => {
    expect anonymous().post("/sites", `{"name":"Tower"}`).status() == 401
    ann = sign_up("ann")
    expect ann.post("/sites", `{"name":""}`).status() == 400
    for _ in 0..100 {
      expect ann.post("/sites", `{"name":"Tower"}`).text_at("name") == "Tower"
    }

    expect ann.post("/sites", `{"name":"Tower"}`).text_at("error") == "too_many_sites"
  })
}

test "the manager decides who is on a site" with scenarios {
  with_server(() => {
    (team, bo) = (new_team(), sign_up("bo"))
    people = "{team.path}/people"
    expect bo.get(people).status() == 404
    expect team.architect.put("{people}/bo", `{"role":"crew"}`).status() == 403
    expect team.manager.put("{people}/nobody", `{"role":"crew"}`).status() == 404

    expect team.manager.put("{people}/bo", `{"role":"crew"}`).status() == 204
    expect bo.get("/sites").text_at("sites.0.role") == "crew"
    expect bo.get(people).json_at("people.4") == `{"name":"bo","role":"crew"}`

    expect team.manager.delete("{people}/bo").status() == 204
    expect bo.get(people).status() == 404 and bo.get("/sites").int_at("sites.size") == 0
  })
}

test "someone who's named by an email address can be added to a site" with scenarios {
  name = each("jo@example.com", "bob@site", "Bob @ Acme")
  in_path = each(name.percent_encode(), name.replace(" ", "%20"))
  with_server(() => {
    (team, person) = (new_team(), sign_up(name))
    people = "{team.path}/people"
    expect team.manager.put("{people}/nobody@example.com", `{"role":"crew"}`).status() == 404
    expect team.manager.put("{people}/{in_path}", `{"role":"crew"}`).status() == 204
    expect person.get(people).status() == 200
  })
}

test "a founder who's named by an email address can be removed" with scenarios {
  with_server(() => {
    jo = sign_up("jo@example.com")
    path = create_site(jo, "Annex")
    ann = add_person(jo, path, "ann", "manager")
    expect ann.put("{path}/people/jo@example.com", `{"role":"architect"}`).status() == 204
    expect jo.get("/sites").text_at("sites.0.role") == "architect"
    expect ann.delete("{path}/people/jo@example.com").status() == 204
    expect jo.get("{path}/people").status() == 404
  })
}

const name_parts: [Str] = ["@", "jo", "É", ".com", " ", "/", "\\", ";", "..", "%2F", "+", "?", "#"]

test "whoever can join can be removed by the name that's listed, and added again" with scenarios {
  (start, end) = each(("jo", "x"), ("", "jo"), ("jo@", ""), ("jo", "@example.com"))
  with_server(() => {
    ann = sign_up("ann")
    for part in name_parts {
      login = json.object().put("name", "{start}{part}{end}").put("password", "a long one").finish()
      joined = anonymous().post("/join", login)
      if joined.status() == 400 and joined.text_at("error") == "bad_name" { continue }

      founder = scenarios.as_user("founder").with_login(joined)
      people = "{create_site(founder, "Annex")}/people"
      listed = "{people}/{founder.get(people).text_at("people.0.name").percent_encode()}"
      expect founder.delete(listed).status() == 409
      expect founder.put("{people}/ann", `{"role":"manager"}`).status() == 204
      expect ann.delete(listed).status() == 204 and founder.get(people).status() == 404
      expect ann.put(listed, `{"role":"crew"}`).status() == 204
      expect founder.get(people).status() == 200
    }
  })
}

test "when both managers leave at once, one has to stay" with scenarios {
  with_server(() => {
    team = new_team()
    managers = [team.manager, add_person(team.manager, team.path, "bo", "manager")]
    statuses = simulate(only: [], () => tasks.map_index(2, i => {
      managers[i].delete("{team.path}/people/{managers[i].name}").status()
    }))

    expect statuses.sorted() == [204, 409]
  })
}

fn set_up_customer(name: Str) -> Customer {
  team = new_team(name)
  spare = add_person(team.manager, team.path, "{name}-spare", "manager")
  _ = add_person(team.manager, team.path, "{name}-gone", "crew")
  expect team.manager.delete("{team.path}/people/{name}-gone").status() == 204
  var first = two_rooms()
  first.doors["back"] = segment(9_000, 0, 9_900, 0)
  first.rooms["office"].name = "{name}'s office"
  expect team.publish(1, first).status() == 201
  pins: List<SentPin> = [
    SentPin { id: "p1", spot: spot(:wall, "partition", 4_060, 900), title: "{name}'s crack" },
    SentPin {
      id: "p2",
      spot: spot(:wall, "partition", 3_940, 900),
      title: "{name}'s dent",
      trade: "{name}'s painters",
    },
    SentPin { id: "p3", spot: spot(:room, "office", 900, 900), title: "{name}'s stain" },
    SentPin { id: "p4", spot: spot(:door, "back", 9_400, 200), title: "{name}'s hinge" },
  ]
  note = SentNote { id: "n1", pin: "p3", text: "{name}'s note" }
  expect team.send_notes([note], pins).text_at("notes.0.result") == "saved"
  sent: List<SentMark> = [
    SentMark { id: "o1", pin: "p3", stage: "open" },
    SentMark { id: "f1", pin: "p3", stage: "fixed", seen: ["o1", "{name}'s reopening"] },
    SentMark { id: "c1", pin: "p3", stage: "closed" },
  ]
  marked = team.sync(team.architect, SentBatch { marks: sent })
  expect marked.text_at("marks.2.result") == "saved"
  var second = two_rooms(5_000)
  second.doors["back"] = segment(9_000, 100, 9_900, 100)
  expect team.publish(2, second).status() == 201
  restored = team.put_back(2)
  expect restored.json_at("put_back") == `["p4"]`
  places = [
    spot(:wall, "partition", 5_060, 900),
    spot(:door, "entry", 1_300, 40),
    spot(:room, "hall", 6_000, 900),
  ]
  for place in places { expect team.place("p1", location(2, place)).status() == 200 }

  Customer {
    people: [team.manager, team.architect, team.crew],
    leavers: [(spare, team.manager.new_request("DELETE", "{team.path}/people/{name}-spare", ""))],
    refused: [
      (team.architect, "PUT DELETE /sites/:site/people/* /sites/:site/floors/:floor/pins/*"),
      (team.crew, "PUT DELETE /sites/:site/*"),
      (team.architect, "POST /sites/:site/floors/:floor/waiting/put-back"),
      (team.crew, "POST /sites/:site/floors/:floor/waiting/put-back"),
    ],
  }
}

// This finds each route by itself, and fails if one site's people can see or change another's data.
test "each route keeps sites apart" with scenarios {
  set_time_limit(5m)

  // A builder has one account for all of their sites, so any manager may name any account.
  access_test.run(with_server, set_up_customer, [
    :shared_input("PUT /sites/:site/people/:name", "name"),
    :shared_input("DELETE /sites/:site/people/:name", "name"),
  ])
}

// Bo used to be on Ann's site, and has a floor of the same name. Every word and number in the scene
// is tried in each part of each path, so it uses as few as it can.
test "an outsider can't tell that a site has a new plan, pin, note or mark" with scenarios {
  set_time_limit(5m)
  is_plan = each(true, false)
  lines: Map<plan.Name, geometry.Segment> =
    Map.of_pairs([("1", segment(1, 1, 2, 1)), ("2", upright(1, 1, 2))])
  var grid = copy lines
  grid["22"] = segment(1, 22, 2, 22)
  grid["x"] = upright(22, 1, 2)
  drawing = json.encode(Plan { grid, walls: lines })
  pins: List<SentPin> = [SentPin { id: "1", spot: spot(:wall, "1", 2, 2), title: "1", trade: "1" }]
  notes: List<SentNote> = [SentNote { id: "1", pin: "1", text: "1" }]
  marks: List<SentMark> = [
    SentMark { id: "1", pin: "1", stage: "closed", written_at: notes[0].written_at },
  ]
  batch = json.encode(SentBatch { pins, notes, marks })
  two_worlds.run(with_server, worlds => {
    (ann, bo) = (sign_up("ann"), sign_up("bo"))
    hers = create_site(ann, "1")
    his = create_site(bo, "1")
    expect ann.put("{hers}/people/bo", `{"role":"manager"}`).status() == 204
    expect ann.delete("{hers}/people/bo").status() == 204
    if not is_plan {
      expect ann.put("{hers}/floors/1/revisions/1", drawing).status() == 201
    }

    _ = worlds.secretly(owner: ann, outsiders: [bo], () => {
      if is_plan {
        ann.put("{hers}/floors/1/revisions/1", drawing)
      } else {
        ann.post("{hers}/floors/1/sync", batch)
      }
    })

    expect bo.put("{hers}/floors/1/pins/1/current", location(1, pins[0].spot)).status() == 404
    for (site, statuses) in [(hers, (404, 404)), (his, (201, 200))] {
      expect bo.put("{site}/floors/1/revisions/1", drawing).status() == statuses.0
      expect bo.post("{site}/floors/1/sync", batch).status() == statuses.1
      expect bo.post("{site}/floors/1/waiting/put-back", `{"revision":1}`).status() == statuses.1
    }
  })
}

// This fails if a generated request breaks a rule in state.stet, causes a panic or gets a 500.
test "no sequence of requests breaks a rule" (seed: request_search.Seed) with scenarios {
  set_time_limit(5m)
  request_search.run(with_server, seed, set_up_customer)
}
