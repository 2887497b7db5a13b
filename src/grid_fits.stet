// Lists the ways in which an old grid's families can be laid on a new grid's lines.
import ./geometry { left_of, whole }
import ./grid { Family }
import ./measures { tolerance }
import ./motion { Motion, Turn }
import ./plan { Plan }

// A motion, with how many old lines it lays on new ones, and how many of those share a label. In
// the same grid, every line of both plans has such a namesake.
pub data Fit { motion: Motion, lines: Int, namesakes: Int, is_same_grid: Bool }

// Returns each motion that lays at least half of both old families on new lines.
pub fn all(first: Family, second: Family, new_families: [Family]) -> List<Fit> {
  var fits = List<Fit>()
  for new_first in new_families {
    for direction in [new_first.direction, -new_first.direction] {
      turn = Turn.between(first.direction, direction)
      second_direction = turn.apply(second.direction)
      new_second = new_families.first_where(it => grid.are_parallel(it.direction, second_direction))
        else continue

      (u, v) = (left_of(turn.apply(first.direction)), left_of(second_direction))
      second_fits = family_fits(second, new_second, turn)
      for a in family_fits(first, new_first, turn) {
        for b in second_fits {
          // This is the shift that goes a.distance along u, and b.distance along v.
          shift = (left_of(u) * b.distance - left_of(v) * a.distance) / u.cross(v)
          fits.push(Fit {
            motion: Motion { turn, shift_x: whole(shift.x), shift_y: whole(shift.y) },
            lines: a.lines + b.lines,
            namesakes: a.namesakes + b.namesakes,
            is_same_grid: a.is_same_family and b.is_same_family,
          })
        }
      }
    }
  }

  fits
}

// A Fit for just one family, which is shifted sideways by `distance` once it has been turned.
data FamilyFit { distance: F64, lines: Int, namesakes: Int, is_same_family: Bool }

data Gap { distance: F64, is_namesake: Bool }

fn family_fits(before: Family, after: Family, turn: Turn) -> List<FamilyFit> {
  sideways = left_of(turn.apply(before.direction))
  gaps = before.lines
    .flat_map(line => after.lines.map(new_line => Gap {
      distance: sideways.dot(new_line.ruler.middle() - turn.apply(line.ruler.middle())),
      is_namesake: line.label == new_line.label,
    }))
    .sorted_by(gap => gap.distance)

  var found = List<FamilyFit>(), start = 0
  for end in 1..=gaps.size {
    if end < gaps.size and gaps[end].distance - gaps[end - 1].distance <= tolerance { continue }
    run = gaps[start..end]
    start = end
    if 2 * run.size < before.lines.size { continue }

    // Lines that are each close to the next fall in one run, even if their order is reversed.
    (distance, is_blurred) = (run[run.size / 2].distance, run.size > before.lines.size)
    namesakes = run.count(gap => {
      gap.is_namesake and not (is_blurred and (gap.distance - distance).abs() > tolerance)
    })

    found.push(FamilyFit {
      distance,
      lines: run.size,
      namesakes,
      is_same_family: namesakes == before.lines.size and namesakes == after.lines.size,
    })
  }

  found
}

// Whether some sideways shift lays two or more of the family's lines on new ones, and more than
// `motion` does.
pub fn fits_better_elsewhere(family: Family, after: Plan, motion: Motion) -> Bool {
  (direction, new_families) = (motion.turn.apply(family.direction), grid.families(after.grid))
  new_family =
    new_families.first_where(it => grid.are_parallel(it.direction, direction)) else return false

  (found, distance) =
    (family_fits(family, new_family, motion.turn), left_of(direction).dot(motion.shift()))
  laid = found.first_where(fit => (fit.distance - distance).abs() <= tolerance)?.lines else 0
  found.any(fit => fit.lines > max(laid, 1))
}
