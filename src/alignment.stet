// Finds how a floor's drawing was turned and shifted between two revisions.
//
// A regular grid fits over itself in many ways, and a wrong one would carry every pin into the next
// office. Labels alone can't choose, since lines get relabeled. So this lists every way that the
// grids fit, and weighs three kinds of evidence: the labels, the drawing's own coordinates, and
// how many shapes each way explains. If they don't settle it, there's no alignment.
import ./grid { Family }
import ./grid_fits { Fit, fits_better_elsewhere }
import ./landmarks { Landmarks }
import ./measures { max_wall_move, tolerance }
import ./motion { Motion }
import ./overlay { Overlay }
import ./plan { Plan }

// Returns none unless there's one clear way to lay the old plan over the new.
pub fn align(before: Plan, after: Plan) -> Motion? {
  families = grid.families(before.grid)
  (first, second) = try grid.main_pair(families)
  motion = try align_by(first, second, before, after)
  if do_others_agree(motion, [first, second], before, after) { return motion }

  // Lines that cross at a narrow angle magnify rounding, so that may be all that's wrong.
  squarest = try families.min_by(family => family.direction.dot(first.direction).abs())
  if squarest == second { return none }
  closer = try align_by(first, squarest, before, after)
  if do_others_agree(closer, [first, squarest], before, after) { closer } else { none }
}

// The pair may be from parts of the floor that have moved apart, and then its motion is right for
// neither part. Only the other families can show that.
fn do_others_agree(motion: Motion, pair: [Family], before: Plan, after: Plan) -> Bool {
  grids = Overlay(before, after, motion, tolerance)
  moved = Set.of(grids.moved_lines().map(move => move.from.label))
  grid.families(before.grid).filter(family => not pair.has(family)).all(family => {
    kept = family.lines.filter(line => after.grid.has(line.label))
    if kept.is_empty() { return not fits_better_elsewhere(family, after, motion) }
    2 * kept.count(line => moved.has(line.label)) <= kept.size
  })
}

fn align_by(first: Family, second: Family, before: Plan, after: Plan) -> Motion? {
  trial = Trial(first, second, Landmarks(before, after), before, after)
  best = try trial.choose()
  if trial.vetoes(best) { none } else { best.fit.motion }
}

// Every way to lay two of the old plan's families on the new grid, and the shapes that judge them.
type Trial {
  first: Family,
  second: Family,
  shapes: Landmarks,
  before: read Plan,
  after: read Plan,
  fits: List<Fit>,
}

fn Trial.new(
  take first: Family,
  take second: Family,
  take shapes: Landmarks,
  before: Plan,
  after: Plan,
) -> Trial {
  fits = grid_fits.all(first, second, grid.families(after.grid))
  Trial { first, second, shapes, before, after, fits }
}

// Tries the mirror image of the same families and shapes.
fn Trial.mirrored(self) -> Trial {
  Trial(@first.mirrored(), @second.mirrored(), @shapes.mirrored(), @before, @after)
}

// What speaks for a fit, apart from the shapes.
data Evidence { suits_labels: Bool, suits_coordinates: Bool }

fn Evidence.weight(self) -> Int { [@suits_labels, @suits_coordinates].count(suits => suits) }

// `misses` counts the shapes that the fit doesn't explain.
data Choice { fit: Fit, evidence: Evidence, misses: Int }

// The shapes choose among the fits that have the most other evidence, and must do so clearly.
fn Trial.choose(self) -> Choice? {
  most_lines = try @fits.map(fit => fit.lines).max()
  most_namesakes = try @fits.map(fit => fit.namesakes).max()
  shared_labels = (@first.lines + @second.lines).count(line => @after.grid.has(line.label))
  options = @fits.map(
    fit => (
      fit,
      Evidence {
        suits_labels: fit.namesakes == most_namesakes and 2 * fit.namesakes > shared_labels,
        suits_coordinates: fit.lines == most_lines and stays_within(tolerance, fit.motion, @before),
      },
    )
  )

  most_weight = try options.map(((_, evidence)) => evidence.weight()).max()
  favorites = options
    .filter(((_, evidence)) => evidence.weight() == most_weight)
    .map(((fit, evidence)) => Choice { fit, evidence, misses: @shapes.misses(fit.motion) })
    .sorted_by(choice => choice.misses)
  best = favorites[0]
  if favorites.get(1) is some(rival) and not is_clearly_better(best.misses, rival.misses) {
    return none
  }

  best
}

// Whether something other than a turn and a shift could have made this the best fit.
fn Trial.vetoes(self, best: Choice) -> Bool {
  if @may_be_scaled(best) or @may_have_moved_only_grid(best) { return true }

  // It takes two lines each way to show that a drawing hasn't been turned around or mirrored.
  is_oriented = @first.lines.size > 1 and @second.lines.size > 1
  if best.fit.is_same_grid and is_oriented { return @may_be_relabeled(best) }

  // The labels may have moved along, or say too little.
  @shapes_prefer_another(best) or @may_be_mirrored(best)
}

// One labeled crossing fits at any scale, so it takes a third line to do without the shapes.
fn Trial.may_be_scaled(self, best: Choice) -> Bool {
  is_vouched_for = best.evidence.suits_labels and best.fit.namesakes > 2
  not is_vouched_for and 2 * best.misses > @shapes.samples.size
}

// The grid may have been moved by itself. Over a short way, each wall would still find its own.
fn Trial.may_have_moved_only_grid(self, best: Choice) -> Bool {
  is_far = not stays_within(max_wall_move, best.fit.motion, @before)
  is_far and @shapes.count_changed(@after) < best.misses
}

// An even grid that's labeled again from another corner also looks like the same one, moved.
fn Trial.may_be_relabeled(self, best: Choice) -> Bool {
  not best.evidence.suits_coordinates and (@clearly_beats(best) or @mirrored().clearly_beats(best))
}

// Whether some fit lays as many lines as `best` does, and has clearly fewer misses.
fn Trial.clearly_beats(self, best: Choice) -> Bool {
  @fits.any(fit => {
    fit.lines >= best.fit.lines and is_clearly_better(@shapes.misses(fit.motion), best.misses)
  })
}

fn Trial.shapes_prefer_another(self, best: Choice) -> Bool {
  @fits.any(fit => @shapes.misses(fit.motion) < best.misses)
}

// A mirror image isn't followed, since it would swap each wall's sides.
fn Trial.may_be_mirrored(self, best: Choice) -> Bool {
  mirrored = @mirrored()
  mirrored.fits.any(fit => {
    misses = mirrored.shapes.misses(fit.motion)
    suits_labels_better = fit.namesakes > best.fit.namesakes
    misses < best.misses or (suits_labels_better and not is_clearly_better(best.misses, misses))
  })
}

fn is_clearly_better(misses: Int, rival_misses: Int) -> Bool { rival_misses >= 2 * misses + 2 }

fn stays_within(distance: F64, motion: Motion, drawing: Plan) -> Bool {
  drawing.grid.all((_, line) => line.ends().all(end => {
    (motion.apply(end.vector()) - end.vector()).length() <= distance
  }))
}
