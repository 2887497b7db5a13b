// The states in which the server's tests begin, and pins to go with them.
import server/scenarios
import ./clients { SentNote, SentPin, Team, new_team }
import ./main
import ./plan { Plan }
import ./samples { one_room, spot }

// Starts the server with one site, which has no floor yet.
pub fn with_team(scene: fn(Team)) { scenarios.run(main.main, () => scene(new_team())) }

// The team's floor is at its first revision.
pub fn with_floor(first: Plan, scene: fn(Team)) {
  with_team(team => {
    expect team.publish(1, first).status() == 201
    scene(team)
  })
}

// A pin on the east face of the partition in `two_rooms`.
pub fn crack(id: Str) -> SentPin { SentPin { id, spot: spot(:wall, "partition", 4_060, 900) } }

// These two are in `one_room`, on the inner faces of its walls.
pub fn on_w(id: Str) -> SentPin { SentPin { id, spot: spot(:wall, "w", 4_060, 900) } }

pub fn on_v(id: Str) -> SentPin {
  SentPin { id, spot: spot(:wall, "v", 7_940, 900), trade: "paint" }
}

// Pin p (drywall) is on wall w, with a note n1, and pin q (paint) is on wall v.
pub fn with_two_pins(scene: fn(Team)) { with_two_pins_on(one_room(), scene) }

pub fn with_two_pins_on(first: Plan, scene: fn(Team)) {
  with_floor(first, team => {
    receipts = team.send_notes([SentNote { id: "n1", pin: "p" }], [on_w("p"), on_v("q")])
    expect receipts.text_at("notes.0.result") == "saved"
    scene(team)
  })
}
