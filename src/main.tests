// These tests run the real server on a simulated network, disk and clock.
import server/scenarios { anonymous }
import ./clients { sign_up }

fn with_server(scene: fn()) { scenarios.run(main, scene) }

test "a signed-in member can create up to 100 sites" with scenarios {
  with_server(() => {
    expect anonymous().post("/sites", `{"name":"Tower"}`).status() == 401
    ann = sign_up("ann")
    expect ann.post("/sites", `{"name":""}`).status() == 400
    for _ in 0..100 {
      expect ann.post("/sites", `{"name":"Tower"}`).text_at("name") == "Tower"
    }

    expect ann.post("/sites", `{"name":"Tower"}`).text_at("error") == "too_many_sites"
  })
}
