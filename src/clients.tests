// Clients for the tests that run the whole server.
import json { Json }
import server/scenarios { Reply, TestClient, anonymous, as_user }
import ./main
import ./plan { Plan, Spot }
import ./samples { spot }

pub fn sign_up(name: Str) -> TestClient {
  login = json.object().put("name", name).put("password", "{name} password").finish()
  as_user(name).with_login(anonymous().post("/join", login))
}

// A site with a person in each role. `path` is the start of its routes.
pub data Team { path: Text, manager: TestClient, architect: TestClient, crew: TestClient }

pub fn new_team(name: Str = "ann") -> Team {
  manager = sign_up(name)
  id = manager.post("/sites", "\{\"name\":\"{name}'s tower\"}").text_at("id")
  path = "/sites/{id}"
  architect = add_person(manager, path, "{name}-architect", "architect")
  Team { path, manager, architect, crew: add_person(manager, path, "{name}-crew", "crew") }
}

pub fn add_person(manager: TestClient, site_path: Str, name: Str, role: Str) -> TestClient {
  person = sign_up(name)
  expect manager.put("{site_path}/people/{name}", "\{\"role\":\"{role}\"}").status() == 204
  person
}

// The path of the one floor that most tests use.
pub fn Team.floor(self) -> Text { "{@path}/floors/L12" }

pub fn Team.publish(self, number: Int, drawing: Plan) -> Reply {
  @architect.put("{@floor()}/revisions/{number}", json.encode(drawing))
}

pub data SentPin is Json {
  id: Text,
  spot: Spot,
  revision: Int = 1,
  title: Text = "Cracked",
  trade: Text = "drywall",
}

pub fn Team.send_pins(self, pins: List<SentPin>) -> Reply {
  @crew.post("{@floor()}/sync", json.object().put("pins", pins).finish())
}

// Returns the receipt's result.
pub fn Team.send_pin(self, pin: SentPin) -> Text { @send_pins([pin]).text_at("pins.0.result") }

pub data SentNote is Json {
  id: Text,
  pin: Text,
  text: Text = "Seen",
  written_at: Text = "2027-03-01T08:00:00.123456789Z",
}

pub fn Team.send_notes(self, notes: List<SentNote>, pins: List<SentPin> = []) -> Reply {
  @crew.post("{@floor()}/sync", json.object().put("pins", pins).put("notes", notes).finish())
}

pub fn Team.pin(self, id: Str) -> Reply { @crew.get("{@floor()}/pins/{id}") }

// The JSON of a place on a revision.
pub fn location(revision: Int, place: Spot) -> Text {
  json.object().put("revision", revision).put("spot", place).finish()
}

// Starts the server with one site, whose floor is at its first revision.
pub fn with_floor(first: Plan, scene: fn(Team)) {
  scenarios.run(main.main, () => {
    team = new_team()
    expect team.publish(1, first).status() == 201
    scene(team)
  })
}

// A pin on the east face of the partition.
pub fn crack(id: Str) -> SentPin { SentPin { id, spot: spot(:wall, "partition", 4_060, 900) } }
