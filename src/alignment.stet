// Finds how a floor's drawing was turned and shifted between two revisions.
//
// A regular grid fits over itself in many ways, and a wrong one would carry every pin into the next
// office. Labels alone can't choose, since lines get relabeled. So this lists every way that the
// grids fit, and weighs three kinds of evidence: the labels, the drawing's own coordinates, and
// how many shapes each way explains. If they don't settle it, there's no alignment.
import vectors { vec2 }
import ./geometry { Ruler, Vector, left_of, whole }
import ./grid { Family, Line }
import ./measures { max_wall_move, tolerance }
import ./motion { Motion, Turn }
import ./overlay { Overlay }
import ./plan { Plan }

// Returns none unless there's one clear way to lay the old plan over the new.
pub fn align(before: Plan, after: Plan) -> Motion? {
  families = grid.families(before.grid)
  (first, second) = try grid.main_pair(families)
  motion = try align_by(first, second, before, after)
  if do_others_agree(motion, [first, second], before, after) { return motion }

  // Lines that cross at a narrow angle magnify rounding, so that may be all that's wrong.
  squarest = try families.min_by(family => family.direction.dot(first.direction).abs())
  if squarest == second { return none }
  closer = try align_by(first, squarest, before, after)
  if do_others_agree(closer, [first, squarest], before, after) { closer } else { none }
}

// The pair may be from parts of the floor that have moved apart, and then its motion is right for
// neither part. Only the other families can show that.
fn do_others_agree(motion: Motion, pair: [Family], before: Plan, after: Plan) -> Bool {
  grids = Overlay(before, after, motion, tolerance)
  moved = Set.of(grids.moved_lines().map(move => move.from.label))
  grid.families(before.grid).filter(family => not pair.has(family)).all(family => {
    kept = family.lines.filter(line => after.grid.has(line.label))
    if kept.is_empty() { return not fits_better_elsewhere(family, after, motion) }
    2 * kept.count(line => moved.has(line.label)) <= kept.size
  })
}

// Whether some slide lays two or more of the family's lines on new ones, and more than `motion`
// does.
fn fits_better_elsewhere(family: Family, after: Plan, motion: Motion) -> Bool {
  (direction, new_families) = (motion.turn.apply(family.direction), grid.families(after.grid))
  new_family =
    new_families.first_where(it => grid.are_parallel(it.direction, direction)) else return false

  (found, distance) =
    (slides(family, new_family, motion.turn), left_of(direction).dot(motion.shift()))
  laid = found.first_where(slide => (slide.distance - distance).abs() <= tolerance)?.lines else 0
  found.any(slide => slide.lines > max(laid, 1))
}

fn align_by(first: Family, second: Family, before: Plan, after: Plan) -> Motion? {
  new_families = grid.families(after.grid)
  fits = grid_fits(first, second, new_families)
  shapes = Landmarks(before, after)

  most_lines = try fits.map(fit => fit.lines).max()
  most_namesakes = try fits.map(fit => fit.namesakes).max()
  shared_labels = (first.lines + second.lines).count(line => after.grid.has(line.label))
  options = fits.map(fit => Option {
    fit,
    suits_labels: fit.namesakes == most_namesakes and 2 * fit.namesakes > shared_labels,
    suits_coordinates: fit.lines == most_lines and stays_within(tolerance, fit.motion, before),
  })

  // The shapes choose among the options that have the most other evidence, and must do so clearly.
  most_evidence = try options.map(option => option.evidence()).max()
  favorites = options
    .filter(option => option.evidence() == most_evidence)
    .map(option => (option, shapes.misses(option.fit.motion)))
    .sorted_by(it => it.1)
  (best, misses) = favorites[0]
  if favorites.get(1) is some((_, rival)) and not is_clearly_better(misses, rival) { return none }

  // One labeled crossing fits at any scale, so it takes a third line to do without the shapes.
  is_vouched_for = best.suits_labels and best.fit.namesakes > 2
  if not is_vouched_for and 2 * misses > shapes.samples.size { return none }

  // The grid may have been moved by itself. Over a short way, each wall would still find its own.
  is_far = not stays_within(max_wall_move, best.fit.motion, before)
  if is_far and shapes.count_changed(after) < misses { return none }

  mirrored_shapes = Landmarks { samples: shapes.samples.map(mirror), squares: shapes.squares }
  mirrored_fits = grid_fits(mirror_family(first), mirror_family(second), new_families)

  // It takes two lines each way to show that a drawing hasn't been turned around or mirrored.
  is_oriented = first.lines.size > 1 and second.lines.size > 1
  if best.fit.is_same_grid and is_oriented {
    if best.suits_coordinates { return best.fit.motion }

    // An even grid that's labeled again from another corner also looks like the same one, moved.
    is_relabeled = shapes.clearly_prefer(fits, best.fit, misses)
      or mirrored_shapes.clearly_prefer(mirrored_fits, best.fit, misses)
    return if is_relabeled { none } else { best.fit.motion }
  }

  // The labels may have moved along, or say too little. No other fit may suit the shapes better.
  if fits.any(fit => shapes.misses(fit.motion) < misses) { return none }

  // Nor may a mirror image, which isn't followed, since it would swap each wall's sides.
  for fit in mirrored_fits {
    rival = mirrored_shapes.misses(fit.motion)
    suits_labels_better = fit.namesakes > best.fit.namesakes
    if rival < misses or (suits_labels_better and not is_clearly_better(misses, rival)) {
      return none
    }
  }

  best.fit.motion
}

fn is_clearly_better(misses: Int, rival_misses: Int) -> Bool { rival_misses >= 2 * misses + 2 }

fn mirror(vector: Vector) -> Vector { vec2(-vector.x, vector.y) }

fn mirror_family(family: Family) -> Family {
  lines = family.lines.map(line => {
    Ruler { start, direction, length } = line.ruler
    Line { ..line, ruler: Ruler { start: mirror(start), direction: mirror(direction), length } }
  })

  Family { direction: mirror(family.direction), lines }
}

data Option { fit: Fit, suits_labels: Bool, suits_coordinates: Bool }

fn Option.evidence(self) -> Int { [@suits_labels, @suits_coordinates].count(suits => suits) }

fn stays_within(distance: F64, motion: Motion, drawing: Plan) -> Bool {
  drawing.grid.all((_, line) => line.ends().all(end => {
    (motion.apply(end.vector()) - end.vector()).length() <= distance
  }))
}

// A motion, with how many old lines it lays on new ones, and how many of those share a label. In
// the same grid, every line of both plans has such a namesake.
data Fit { motion: Motion, lines: Int, namesakes: Int, is_same_grid: Bool }

// Returns each motion that lays at least half of both old families on new lines.
fn grid_fits(first: Family, second: Family, new_families: [Family]) -> List<Fit> {
  var fits = List<Fit>()
  for new_first in new_families {
    for direction in [new_first.direction, -new_first.direction] {
      turn = Turn.between(first.direction, direction)
      second_direction = turn.apply(second.direction)
      new_second = new_families.first_where(it => grid.are_parallel(it.direction, second_direction))
        else continue

      (u, v) = (left_of(turn.apply(first.direction)), left_of(second_direction))
      second_slides = slides(second, new_second, turn)
      for a in slides(first, new_first, turn) {
        for b in second_slides {
          // This is the shift that goes a.distance along u, and b.distance along v.
          shift = (left_of(u) * b.distance - left_of(v) * a.distance) / u.cross(v)
          fits.push(Fit {
            motion: Motion { turn, shift_x: whole(shift.x), shift_y: whole(shift.y) },
            lines: a.lines + b.lines,
            namesakes: a.namesakes + b.namesakes,
            is_same_grid: a.is_same_family and b.is_same_family,
          })
        }
      }
    }
  }

  fits
}

// A sideways move of one family, once it has been turned.
data Slide { distance: F64, lines: Int, namesakes: Int, is_same_family: Bool }

data Gap { distance: F64, is_namesake: Bool }

fn slides(before: Family, after: Family, turn: Turn) -> List<Slide> {
  sideways = left_of(turn.apply(before.direction))
  gaps = before.lines
    .flat_map(line => after.lines.map(new_line => Gap {
      distance: sideways.dot(new_line.ruler.middle() - turn.apply(line.ruler.middle())),
      is_namesake: line.label == new_line.label,
    }))
    .sorted_by(gap => gap.distance)

  var found = List<Slide>(), start = 0
  for end in 1..=gaps.size {
    if end < gaps.size and gaps[end].distance - gaps[end - 1].distance <= tolerance { continue }
    run = gaps[start..end]
    start = end
    if 2 * run.size < before.lines.size { continue }

    // Lines that are each close to the next fall in one run, even if their order is reversed.
    (distance, is_blurred) = (run[run.size / 2].distance, run.size > before.lines.size)
    namesakes = run.count(gap => {
      gap.is_namesake and not (is_blurred and (gap.distance - distance).abs() > tolerance)
    })

    found.push(Slide {
      distance,
      lines: run.size,
      namesakes,
      is_same_family: namesakes == before.lines.size and namesakes == after.lines.size,
    })
  }

  found
}

// The middles of some old shapes, and the map squares at and around those of all the new ones.
type Landmarks { samples: List<Vector>, squares: Set<(Int, Int)> }

// A large regular grid has thousands of fits, so a large plan is judged by an even sample.
const max_samples = 400
const square_size: F64 = 200

fn Landmarks.new(before: Plan, after: Plan) -> Landmarks {
  var squares = Set<(Int, Int)>()
  for middle in middles(after) {
    (x, y) = square_of(middle)
    for dx in -1..=1 {
      for dy in -1..=1 { squares.add((x + dx, y + dy)) }
    }
  }

  all = middles(before).sorted_by(middle => (middle.x, middle.y))
  count = min(all.size, max_samples)
  Landmarks { samples: List.filled_by(count, i => all[i * all.size / count]), squares }
}

fn Landmarks.misses(self, motion: Motion) -> Int {
  @samples.count(sample => not @squares.has(square_of(motion.apply(sample))))
}

// Whether a rival fits as many lines as `best` does, and has clearly fewer than its `misses`.
fn Landmarks.clearly_prefer(self, rivals: [Fit], best: Fit, misses: Int) -> Bool {
  rivals.any(fit => fit.lines >= best.lines and is_clearly_better(@misses(fit.motion), misses))
}

// Counts the samples whose coordinates no new shape has.
fn Landmarks.count_changed(self, after: Plan) -> Int {
  kept = Set.of(middles(after).map(middle => (whole(middle.x), whole(middle.y))))
  @samples.count(sample => not kept.has((whole(sample.x), whole(sample.y))))
}

fn square_of(at: Vector) -> (Int, Int) { (whole(at.x / square_size), whole(at.y / square_size)) }

fn middles(drawing: Plan) -> List<Vector> {
  segments = drawing.walls.values() + drawing.doors.values()
  segments.map(segment => segment.ruler().middle()) + drawing.rooms.map((_, room) => {
    var total: Vector = vec2(0, 0)
    for corner in room.outline { total += corner.vector() }
    total / F64(room.outline.size)
  })
}
