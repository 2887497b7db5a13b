// The site on which marks are tested. Floor L1 has room R between walls w and v. Pin p (drywall) is
// on w, with a note n1, and pin q (paint) is on v.
import json { Json }
import server/scenarios { Reply, TestClient }
import ./clients { SentNote, SentPin, add_person, sign_up }
import ./main
import ./plan { Plan }
import ./samples { plain_plan, rectangle, segment, spot }

// Ann is the manager, art is an architect, and bob and cal are crew.
pub data Inspection {
  path: Text,
  ann: TestClient,
  art: TestClient,
  bob: TestClient,
  cal: TestClient,
}

pub fn one_room(w: Int = 4_000) -> Plan {
  var floor = plain_plan(w)
  floor.walls["v"] = segment(8_000, 0, 8_000, 6_000)
  floor.rooms["R"] = rectangle(w, 0, 8_000, 6_000)
  floor
}

// Wall w and R's west side have moved 300 mm east, and wall v has gone.
pub fn without_v() -> Plan {
  var floor = one_room(4_300)
  floor.walls.retain((id, _) => id != "v")
  floor
}

pub fn on_w(id: Str) -> SentPin { SentPin { id, spot: spot(:wall, "w", 4_060, 900) } }

pub fn on_v(id: Str) -> SentPin {
  SentPin { id, spot: spot(:wall, "v", 7_940, 900), trade: "paint" }
}

pub fn with_site(scene: fn(Inspection)) { with_first_plan(one_room(), scene) }

pub fn with_first_plan(first: Plan, scene: fn(Inspection)) {
  scenarios.run(main.main, () => {
    ann = sign_up("ann")
    path = "/sites/{ann.post("/sites", `{"name":"Tower"}`).text_at("id")}"
    site = Inspection {
      path,
      ann,
      art: add_person(ann, path, "art", "architect"),
      bob: add_person(ann, path, "bob", "crew"),
      cal: add_person(ann, path, "cal", "crew"),
    }

    expect site.publish(1, first).status() == 201
    batch = SentBatch { pins: [on_w("p"), on_v("q")], notes: [SentNote { id: "n1", pin: "p" }] }
    expect site.sync(site.bob, batch).text_at("notes.0.result") == "saved"
    scene(site)
  })
}

pub data SentMark is Json {
  id: Text,
  stage: Text,
  pin: Text = "p",
  seen: List<Text>? = none,
  written_at: Text = "2027-03-01T08:00:00Z",
}

pub fn fix(id: Str, pin: Str = "p") -> SentMark { SentMark { id, pin, stage: "fixed" } }
pub fn sign_off(id: Str, pin: Str = "p") -> SentMark { SentMark { id, pin, stage: "closed" } }
pub fn reopening(id: Str, pin: Str = "p") -> SentMark { SentMark { id, pin, stage: "open" } }

pub fn SentMark.having_seen(self, take ids: List<Text>) -> SentMark {
  SentMark { ..self, seen: ids }
}

pub fn SentMark.at(self, time: Str) -> SentMark {
  SentMark { ..self, written_at: "2027-03-01T{time}:00Z" }
}

pub data SentBatch is Json {
  pins: List<SentPin> = [],
  notes: List<SentNote> = [],
  marks: List<SentMark> = [],
}

pub fn Inspection.publish(self, number: Int, drawing: Plan, floor: Str = "L1") -> Reply {
  @art.put("{@path}/floors/{floor}/revisions/{number}", json.encode(drawing))
}

pub fn Inspection.sync(self, sender: TestClient, batch: SentBatch, floor: Str = "L1") -> Reply {
  sender.post("{@path}/floors/{floor}/sync", json.encode(batch))
}

// Returns each mark's result.
pub fn Inspection.mark(
  self,
  sender: TestClient,
  take marks: List<SentMark>,
  floor: Str = "L1",
) -> List<Text> {
  column(@sync(sender, SentBatch { marks }, floor), "marks", "result")
}

// Reads one of L1's routes, as crew.
pub fn Inspection.get(self, route: Str) -> Reply { @bob.get("{@path}/floors/L1/{route}") }

pub fn Inspection.stage(self, pin: Str) -> Text { @get("pins/{pin}").text_at("stage") }

// Returns one field of each item in a reply's list.
pub fn column(reply: Reply, list: Str, field: Str = "id") -> List<Text> {
  List.filled_by(reply.int_at("{list}.size"), i => reply.text_at("{list}.{i}.{field}"))
}

pub fn numbered_ids(prefix: Str, count: Size) -> List<Text> {
  List.filled_by(count, i => "{prefix}{i}")
}
