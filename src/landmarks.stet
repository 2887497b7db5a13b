// Measures how well a way of laying one plan over the next suits their walls, doors and rooms.
import vectors { vec2 }
import ./geometry { Vector, mirror, whole }
import ./motion { Motion }
import ./plan { Plan }

// The middles of some old shapes, and the map squares at and around those of all the new ones.
pub type Landmarks { pub readonly samples: List<Vector>, squares: Set<(Int, Int)> }

// A large regular grid has thousands of fits, so a large plan is judged by an even sample.
const max_samples = 400
const square_size: F64 = 200

pub fn Landmarks.new(before: Plan, after: Plan) -> Landmarks {
  var squares = Set<(Int, Int)>()
  for middle in middles(after) {
    (x, y) = square_of(middle)
    for dx in -1..=1 {
      for dy in -1..=1 { squares.add((x + dx, y + dy)) }
    }
  }

  all = middles(before).sorted_by(middle => (middle.x, middle.y))
  count = min(all.size, max_samples)
  Landmarks { samples: List.filled_by(count, i => all[i * all.size / count]), squares }
}

// Counts the samples that the motion lays near no new shape.
pub fn Landmarks.misses(self, motion: Motion) -> Int {
  @samples.count(sample => not @squares.has(square_of(motion.apply(sample))))
}

pub fn Landmarks.mirrored(self) -> Landmarks { Landmarks { ..self, samples: @samples.map(mirror) } }

// Counts the samples whose coordinates no new shape has.
pub fn Landmarks.count_changed(self, after: Plan) -> Int {
  kept = Set.of(middles(after).map(middle => (whole(middle.x), whole(middle.y))))
  @samples.count(sample => not kept.has((whole(sample.x), whole(sample.y))))
}

fn square_of(at: Vector) -> (Int, Int) { (whole(at.x / square_size), whole(at.y / square_size)) }

fn middles(drawing: Plan) -> List<Vector> {
  segments = drawing.walls.values() + drawing.doors.values()
  segments.map(segment => segment.ruler().middle()) + drawing.rooms.map((_, room) => {
    var total: Vector = vec2(0, 0)
    for corner in room.outline { total += corner.vector() }
    total / F64(room.outline.size)
  })
}
