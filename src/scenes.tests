// The states in which the server's tests begin, and pins to go with them.
import server/scenarios
import ./clients { SentPin, Team, new_team }
import ./main
import ./plan { Plan }
import ./samples { spot }

// Starts the server with one site, which has no floor yet.
pub fn with_team(scene: fn(Team)) { scenarios.run(main.main, () => scene(new_team())) }

// The team's floor is at its first revision.
pub fn with_floor(first: Plan, scene: fn(Team)) {
  with_team(team => {
    expect team.publish(1, first).status() == 201
    scene(team)
  })
}

// A pin on the east face of the partition in `two_rooms`.
pub fn crack(id: Str) -> SentPin { SentPin { id, spot: spot(:wall, "partition", 4_060, 900) } }
