// Clients for the tests that run the whole server.
import json { Json }
import server/scenarios { Reply, TestClient, anonymous, as_user }
import ./plan { Plan, Spot }

pub fn sign_up(name: Str) -> TestClient {
  login = json.object().put("name", name).put("password", "{name} password").finish()
  as_user(name).with_login(anonymous().post("/join", login))
}

// Returns the start of the new site's routes.
pub fn create_site(founder: TestClient, name: Str) -> Text {
  "/sites/{founder.post("/sites", json.object().put("name", name).finish()).text_at("id")}"
}

pub fn add_person(manager: TestClient, site_path: Str, name: Str, role: Str) -> TestClient {
  person = sign_up(name)
  expect manager.put("{site_path}/people/{name}", "\{\"role\":\"{role}\"}").status() == 204
  person
}

// A site's people, at work on one of its floors. `path` is the start of the site's routes.
pub data Team {
  path: Text,
  floor: Text = "L1",
  manager: TestClient,
  architect: TestClient,
  crew: TestClient,
  other_crew: TestClient,
}

pub fn new_team(name: Str = "ann") -> Team {
  manager = sign_up(name)
  path = create_site(manager, "{name}'s tower")
  Team {
    path,
    manager,
    architect: add_person(manager, path, "{name}-architect", "architect"),
    crew: add_person(manager, path, "{name}-crew", "crew"),
    other_crew: add_person(manager, path, "{name}-other-crew", "crew"),
  }
}

// The same people, on another floor.
pub fn Team.on(self, floor: Str) -> Team { Team { ..self, floor } }

// The path of one of the floor's routes.
pub fn Team.route(self, rest: Str) -> Text { "{@path}/floors/{@floor.percent_encode()}/{rest}" }

// Reads one of the floor's routes, as crew.
pub fn Team.get(self, route: Str) -> Reply { @crew.get(@route(route)) }

pub fn Team.pin(self, id: Str) -> Reply { @get("pins/{id.percent_encode()}") }

pub fn Team.stage(self, id: Str) -> Text { @pin(id).text_at("stage") }

pub fn Team.publish(self, number: Int, drawing: Plan) -> Reply {
  @architect.put(@route("revisions/{number}"), json.encode(drawing))
}

pub data SentPin is Json {
  id: Text,
  spot: Spot,
  revision: Int = 1,
  title: Text = "Cracked",
  trade: Text = "drywall",
}

pub data SentNote is Json {
  id: Text,
  pin: Text,
  text: Text = "Seen",
  written_at: Text = "2027-03-01T08:00:00.123456789Z",
}

pub data SentMark is Json {
  id: Text,
  stage: Text,
  pin: Text = "p",
  seen: List<Text>? = none,
  written_at: Text = "2027-03-01T08:00:00Z",
}

pub fn fix(id: Str, pin: Str = "p") -> SentMark { SentMark { id, pin, stage: "fixed" } }
pub fn sign_off(id: Str, pin: Str = "p") -> SentMark { SentMark { id, pin, stage: "closed" } }
pub fn reopening(id: Str, pin: Str = "p") -> SentMark { SentMark { id, pin, stage: "open" } }

pub fn SentMark.having_seen(self, take ids: List<Text>) -> SentMark {
  SentMark { ..self, seen: ids }
}

pub fn SentMark.at(self, time: Str) -> SentMark {
  SentMark { ..self, written_at: "2027-03-01T{time}:00Z" }
}

pub data SentBatch is Json {
  pins: List<SentPin> = [],
  notes: List<SentNote> = [],
  marks: List<SentMark> = [],
}

pub fn Team.sync(self, sender: TestClient, batch: SentBatch) -> Reply {
  sender.post(@route("sync"), json.encode(batch))
}

pub fn Team.send_pins(self, take pins: List<SentPin>) -> Reply { @sync(@crew, SentBatch { pins }) }

// Returns the receipt's result.
pub fn Team.send_pin(self, pin: SentPin) -> Text { @send_pins([pin]).text_at("pins.0.result") }

pub fn Team.send_notes(self, take notes: List<SentNote>, take pins: List<SentPin> = []) -> Reply {
  @sync(@crew, SentBatch { pins, notes })
}

// Returns each mark's result.
pub fn Team.mark(self, sender: TestClient, take marks: List<SentMark>) -> List<Text> {
  column(@sync(sender, SentBatch { marks }), "marks", "result")
}

// The JSON of a place on a revision.
pub fn location(revision: Int, place: Spot) -> Text {
  json.object().put("revision", revision).put("spot", place).finish()
}

// `body` is a `location`.
pub fn Team.place(self, id: Str, body: Str) -> Reply {
  @manager.put(@route("pins/{id.percent_encode()}/current"), body)
}

pub fn Team.put_back(self, revision: Int) -> Reply {
  @manager.post(@route("waiting/put-back"), json.object().put("revision", revision).finish())
}

// Returns one field of each item in a reply's list.
pub fn column(reply: Reply, list: Str, field: Str = "id") -> List<Text> {
  List.filled_by(reply.int_at("{list}.size"), i => reply.text_at("{list}.{i}.{field}"))
}

pub fn numbered_ids(prefix: Str, count: Size) -> List<Text> {
  List.filled_by(count, i => "{prefix}{i}")
}
