// Clients for the tests that run the whole server.
import server/scenarios { TestClient, anonymous, as_user }

pub fn sign_up(name: Str) -> TestClient {
  as_user(name).with_login(anonymous().post("/join", "name={name}&password={name}+password", :form))
}

// A site with a person in each role. `path` is the start of its routes.
pub data Team { path: Text, manager: TestClient, architect: TestClient, crew: TestClient }

pub fn new_team(name: Str = "ann") -> Team {
  manager = sign_up(name)
  id = manager.post("/sites", "\{\"name\":\"{name}'s tower\"}").text_at("id")
  path = "/sites/{id}"
  architect = add_person(manager, path, "{name}-architect", "architect")
  Team { path, manager, architect, crew: add_person(manager, path, "{name}-crew", "crew") }
}

pub fn add_person(manager: TestClient, site_path: Str, name: Str, role: Str) -> TestClient {
  person = sign_up(name)
  expect manager.put("{site_path}/people/{name}", "\{\"role\":\"{role}\"}").status() == 204
  person
}
