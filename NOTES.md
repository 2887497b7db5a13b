# Notes

## Rules that must always hold
1. A pin stays on its own wall or door, on the same side, or else it waits. A door's pin stays with
   the door's wall. When part of a floor moves with its grid lines, each pin stays on its own
   feature, or waits.
2. The service never guesses. If a match is ambiguous or the feature has gone, the pin waits until
   the site manager places it or puts it back.
3. A pin keeps the revision and the coordinates that it was first given, however often it's carried
   or placed. Only a manager moves one by hand.
4. Nothing that a tablet has synced is lost, changed or saved twice. Whatever an earlier version
   saved can still be read, and its floor revised.
5. No pin is left behind on an old plan. Each is on the current revision or in the manager's queue,
   and one that's synced late ends up where it would have been had it come on time, and never been
   placed or put back.
6. Only a site's people see its plans and pins, and each does only what their role allows. A manager
   can remove anyone who's listed, except the last manager, and they then can't see the site.
7. A defect is closed only if a manager or an architect signed it off knowing of every saved
   reopening. The same saved marks give the same stage, in whatever order they came.
8. A pin that's reopened is just where it would be had it never been closed.
9. Putting pins back changes only waiting pins, and never their origin, notes, marks or stage. It's
   saved whole or not at all, and doing it again straight away changes nothing.

## Other rules
These are the ones that neither SPEC.md nor README.md gives. They use README.md's words.

**Plans**
- A published revision can't be replaced. Sending the same plan again gets 200, even if it would be
  refused as a new one, and another gets 409.
- The two lines each way that a new plan needs have to be in the two families that align it.
- A room's outline can't cross itself. It may touch itself, as it does to go around a core.

**Aligning**
- A drawing may be shifted and turned by any amount. One that's scaled or mirrored isn't followed.
- Grids are aligned by their two largest families that cross at about 15° or more. At least half of
  each has to remain. Labels and unchanged coordinates count first, and shapes break a tie. If they
  disagree or can't decide, the plans don't align. Unless three lines fit by their labels, half of
  the shapes have to fit too.
- An unchanged grid overrules the shapes only if it has at least two lines each way. On a new sheet,
  it doesn't if they clearly suit another way of laying the whole grid over itself. Nor does it if it
  has moved by over 500 mm, and more shapes have kept their coordinates than have moved with it.
- Plans don't align if another family disagrees by over 20 mm about how the drawing moved. It does
  if most of its labeled lines have moved that far against those two. If it has kept no label, it
  does if shifting it sideways would lay more of its lines, and at least two, on new ones. In case
  that's only from rounding, the largest family and the one that's squarest to it are tried too, by
  the same rule.

**Moved grid lines**
- Nothing is matched that reaches into the bays beside a labeled line, of any family, that has moved
  over 500 mm against the rest.
  - A line may move sideways, be turned, or keep its length and slide along itself. It counts even if
    it was or now is in line with another. But a whole family may slide, if the grid has lines at
    right angles to it.
  - Labels that have only passed to other lines, because one was added or removed, don't count. They
    do if another label has stayed within 500 mm of its place, and the distance between the outermost
    lines has changed by over 500 mm, as when a bay is inserted or cut out. That's among the whole
    family, or among the lines that run side by side with the moved one.
  - The doubt covers all of the moved labels' old lines that run side by side. It reaches on to the
    nearest line beside them that stayed, or else to the plan's edge. It covers the whole floor if a
    line has moved to a new place, and a label beside it was also added or removed.
  - Any move of over 20 mm keeps a wall in those bays from being matched to one that only overlaps
    its end, by up to 520 mm. So a pin that would be left on the next piece has vanished.

**Matching**
- The identifiers and names of walls, doors and rooms play no part.
- A wall or a door is followed up to 500 mm sideways, and a door up to 1,000 mm in all. Either may
  tilt by 10°. A wall that has moved has to run beside half of the longer of its old and new
  lengths, and a room has to share half of the larger of its old and new areas. A quarter of the
  smaller is enough to make a rival. The nearer of two candidates is never picked.
- A wall or a door is in place to within 20 mm sideways, and a door may also slide by 200 mm, or by
  a third of its width if that's less. A room is in place if it shares 80% of the larger area, so a
  more even split or merger is ambiguous.
- A feature that's in place keeps its pins when a neighbor is added or removed, but not when both
  happen. That goes for parts of walls too, so a wall is ambiguous if it stands in a row, each within
  500 mm of the next, between a stretch that has gone and one that's new.
- A door's walls are those on its line that it overlaps or touches, and it's ambiguous unless it
  stays with them. So it can't move its middle sideways while any part of one is still in place, and
  one of them has to be matched to a wall on the new door's line. A door needs no such match if it
  stood in no wall, or is still on its old line and now stands in none. All of that is to within
  20 mm.
- Where two shapes are drawn over each other, a pin that's on both is ambiguous, even if the revision
  changes nothing. So are all the pins of a door or a room with over two shapes in its place, and
  those of such a wall on a plan whose walls are piled up.

**Carrying**
- A wall that's cut into pieces, up to 100, or joined to others along its line, keeps its pins. A pin
  in a new gap has vanished, and one within 20 mm of a joint is ambiguous. One that's past an end
  goes with that end.
- A pin moves with a wall or a room that has kept its size, and keeps its share of a door's width.
  Otherwise it stays level on its wall, or stays put in its room. A room's size is measured along the
  sheet's axes and its diagonals.
- Pins also stay level on a wall that has slid over 500 mm along itself, or that, on the old plan,
  meets another on its own line end to end. Their ends may be 20 mm apart or overlap by that, and the
  shorter has to be within 20 mm of the longer's line.
- A late pin crosses each revision by the match that was saved when it was published, even if the
  rules for matching have changed since.

**Pins and notes**
- A pin on a wall or a door has to be within 500 mm of it, which means up to 500 across its line and
  also up to 500 past an end. It has to be off the centre line, so that it has a side. One that a
  carry would leave just beyond the 500 mm is drawn in to 499. A pin in a room has to be inside its
  outline.
- A pin that's placed by hand keeps its notes, and is carried on from there.
- A closed pin takes notes, can be placed and counts toward its floor's limit, and none of that
  changes its stage.
- A wall's or a door's pin is listed under a room on its side. That's looked for only at the pin, and
  then at those of 150, 300 and 500 mm from the line that are further out.
  - The first of those points that's in any room gives the smallest room there. Of two rooms of equal
    area, that's the first in the plan.
  - If that room is also 150 mm behind the line, the search goes on while the points are in it, and a
    smaller room at one of them takes its place. The smaller needn't be inside the larger.
- Rooms with no pins aren't listed. Each of the others has one timeline, of every tablet's notes on
  its pins.
- Notes are ordered by the tablet's `written_at`, and then by id. The author is whoever synced them.
  The time has to be in the years 0000 to 9999 in UTC, and is otherwise taken on trust.
- If a pin's id is taken, the notes and marks on it in the same batch get `unknown_pin`, even those
  that are already saved.

**Putting pins back**
- A pin's last known plan is aligned straight with the current one, whatever came between.
- If they don't align, and the outermost labels that they share in a family have changed ends, as in
  a mirror image, that plan's wall and door pins go on waiting.
- An identifier is taken to name another wall or door if that has tilted by over 10°, or if it's out
  of place and either another is in its old place, or another was in its new one.

**Marks and stages**
- Any mark can follow any other. It names no revision, and never moves a pin or ends its wait.
- Its id, author and time are as for a note, but its id need only differ from the floor's other marks.
- Its `seen` is taken on trust, and may name marks that haven't arrived. Order and repeats mean
  nothing, so only different ids count toward its limit, and it's shown sorted, each id once.
- A mark gets the first result that applies: `already_saved` or `id_taken`, `unknown_pin`,
  `not_allowed`, `pin_full`, `floor_full`, `saved`. So anyone may resend a saved sign-off.
- The role that counts is the sender's when the mark is saved. A later change of role undoes nothing.
- An empty `?stage=` gets 400, though an empty `?trade=` filters nothing.
- Text is sorted by its bytes.

**People and limits**
- Strangers to a site get 404.
- An account can create 100 sites. A site has up to 5,000 people and 500 floors, and a floor up to
  200 revisions, 5,000 pins and 20,000 notes. A sync has up to 200 pins, 500 notes and 500 marks.
- A plan has up to 100 grid lines, 5,000 walls, 2,000 doors and 10,000 room corners, with 500 to a
  room. Coordinates are within 1,000 km of the origin.
- An identifier has up to 64 bytes, a title 200 and a note 2,000.
