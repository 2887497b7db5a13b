# Notes

## Open questions about the spec
- Should pins be put back when the grid's families disagree? Such plans don't align, so they're
  taken to be on the same sheet, as the ticket says. If a wing has moved and the sheet has too, the
  main block's pins then go back at their old points, which may be in the wrong place.

## Rules that must always hold
1. A pin stays on its own wall or door, on the same side, or else it waits. A door's pin stays with
   the door's wall. When part of a floor moves with its grid lines, each pin stays on its own
   feature, or waits.
2. The service never guesses. If a match is ambiguous or the feature has gone, the pin waits until
   the site manager places it or puts it back.
3. A pin keeps the revision and the coordinates that it was first given, however often it's carried
   or placed. Only a manager moves one by hand.
4. Nothing that a tablet has synced is lost, changed or saved twice. Whatever an earlier version
   saved can still be read, and its floor revised.
5. No pin is left behind on an old plan. Each is on the current revision or in the manager's queue,
   and one that's synced late ends up where it would have been had it come on time, and never been
   placed or put back.
6. Only a site's people see its plans and pins, and each does only what their role allows. A manager
   can remove anyone who's listed, except the last manager, and they then can't see the site.
7. A defect is closed only if a manager or an architect signed it off knowing of every saved
   reopening. The same saved marks give the same stage, in whatever order they came.
8. A pin that's reopened is just where it would be had it never been closed.
9. Putting pins back changes only waiting pins, and never their origin, notes, marks or stage. It's
   saved whole or not at all, and doing it again straight away changes nothing.

## Other rules
**Plans**
- A plan may have doors, each a segment across its opening.
- A published revision can't be replaced. Sending the same plan again gets 200, and another gets 409.
- A grid needs lines that cross at about 15° or more, and a room's outline can't cross itself.
  It may touch itself, as it does to go around a core.
- A new plan needs two lines, over 20 mm apart, in each of the two families that align it, or it gets
  400 `bad_plan`. A sparser one that's already saved takes pins, is aligned to the next, and gets 200
  if it's sent again under its own number.
- A drawing may be shifted and turned by any amount. One that's scaled or mirrored isn't followed.
- Grids are aligned by their two largest families of parallel lines, at least half of each of which
  has to remain. Labels and unchanged coordinates count first, and shapes break a tie. If they
  disagree or can't decide, the revision is still published, and every pin on the floor waits. Unless
  three lines fit by their labels, half of the shapes have to fit too.
- Every pin also waits if another family disagrees by over 20 mm about how the drawing moved. It
  does if most of its labeled lines have moved that far against those two. If it has kept no label,
  it does if sliding it would lay more of its lines, and at least two, on new ones. In case that's
  only from rounding, the largest family and the one that's squarest to it are tried too, by the
  same rule.
- An unchanged grid overrules the shapes only if it has at least two lines each way. On a new sheet,
  it doesn't if they clearly suit another way of laying the whole grid over itself. Nor does it if it
  has moved by over 500 mm, and more shapes have kept their coordinates than have moved with it.
- If a labeled line of any family has moved over 500 mm against the rest, as when a bay is widened
  or an annex is moved, nothing is matched that reaches into the bays on either side of it. It
  counts even if it was or now is in line with another.
- A line has also moved if it's turned, or has kept its length and slid along itself. A whole family
  may slide that way, though, if the grid has lines at right angles to it.
- Labels that have only moved along, because a line was added or removed, don't count. They do if
  another label has stayed within 500 mm of its place, and the distance between the outermost lines
  has changed by over 500 mm, as when a bay is inserted or cut out. That's among the whole family,
  or among the lines that run side by side with the moved one.
- The doubt covers all of the moved labels' old lines that run side by side. It reaches on to the
  nearest line beside them that stayed, or else to the plan's edge. It covers the whole floor if a
  line has moved to a new place, and a label beside it was also added or removed.

**Matching**
- The identifiers and names of walls, doors and rooms play no part.
- A wall or a door is followed up to 500 mm sideways, and a door up to 1,000 mm in all. Either may
  tilt by 10°. A wall that has moved has to run beside half of the longer of its old and new
  lengths, and a room has to share half of the larger of its old and new areas. A quarter of the
  smaller is enough to make a rival.
- A feature that has moved is followed only if it has one candidate, for which no other old feature
  competes. The nearer of two is never picked.
- A feature that has stayed in place keeps its pins when a neighbor is added or removed, but not when
  both happen. A wall or a door is in place to within 20 mm sideways, and a door may also slide by
  200 mm, or by a third of its width if that's less. A room is in place if it shares 80% of the
  larger area, so a more even split or merger is ambiguous.
- That goes for parts of walls too. A wall is ambiguous if it stands in a row, each within 500 mm of
  the next, between a stretch that has gone and one that's new.
- A door stands in each wall on its line that it overlaps or touches. It's ambiguous unless one of
  those is matched to a wall on the new door's line, all to within 20 mm. That doesn't apply to a
  door that stood in no wall, or to one that's still on its old line and now stands in none.
- A door whose middle has moved over 20 mm sideways is also ambiguous if any part of a wall that it
  stood in is still in place.
- A wall that's cut into pieces, up to 100, or joined to others along its line, keeps its pins. A pin
  in a new gap has vanished, and one within 20 mm of a joint is ambiguous. One that's past an end
  goes with that end.
- Where two shapes are drawn over each other, a pin that's on both is ambiguous, even if the revision
  changes nothing. So are all the pins of a door or a room with over two shapes in its place, and
  those of such a wall on a plan whose walls are piled up.
- A pin moves with a wall or a room that has kept its size, and keeps its share of a door's width.
  Otherwise it stays level on its wall, or stays put in its room. A room's size is measured along the
  sheet's axes and its diagonals. A wall that has slid over 500 mm along itself leaves its pins level.
- So does a wall that, on the old plan, meets another on its own line end to end. Their ends may be
  20 mm apart or overlap by that, and the shorter has to be within 20 mm of the longer's line.
- Beside a grid line that has moved over 20 mm, a wall isn't matched to one that only overlaps its
  end, by up to 520 mm. So a pin that would be left on the next piece has vanished.

**Pins and notes**
- A pin on a wall or a door has to be within 500 mm of it, and off its centre line, so that it has a
  side. A pin in a room has to be inside its outline. One that a carry would leave just beyond the
  500 mm is drawn in to 499.
- A waiting pin goes on waiting through later revisions. The manager can place any pin, whatever its
  status, on any feature of the current one. It keeps its notes, and is carried on from there.
- A late pin crosses each revision by the match that was saved when it was published, even if the
  rules for matching have changed since.
- No pin is removed. A closed one is carried, or waits, like any other. It takes notes, can be placed
  and counts toward its floor's limit, and none of that changes its stage.
- A wall's or a door's pin is listed under the smallest room that it's in, or else the first on its
  side, up to 500 mm from the line. If that room is on both sides of the wall, a smaller one inside it
  comes first, if it's within those 500 mm. Rooms with no pins aren't listed.
- Each room has one timeline, of every tablet's notes on its pins, and no note overwrites another.
- Notes are ordered by the tablet's `written_at`, and then by id. The author is whoever synced them.
  The time has to be in the years 0000 to 9999 in UTC, and is otherwise taken on trust.
- If a pin's id is taken, the notes and marks on it in the same batch get `unknown_pin`, even those
  that are already saved.

**Putting pins back**
- The manager can put back all of a floor's waiting pins, whatever their reason or stage. Each goes
  to its last known kind, feature identifier and point, on the current revision, and then counts as
  placed by hand. The point isn't adjusted, even if the feature has moved.
- A pin goes on waiting, unchanged, if the plan has no such feature or the point isn't at it.
- So does any pin whose point is moved over 20 mm by aligning its last known plan straight with the
  current one, and a wall's or a door's pin that would be on the other side, or on another wall or
  door.
- Plans that don't align are taken to be on the same sheet. But if the outermost labels that they
  share in a family have changed ends, as in a mirror image, that plan's wall and door pins go on
  waiting.
- An identifier is taken to name another wall or door if that has tilted by over 10°, or if it's out
  of place and either another is in its old place, or another was in its new one.

**Marks and stages**
- A mark is `fixed`, `closed` or `open`, which is a reopening. Any can follow any other. It names no
  revision, and never moves a pin or ends its wait.
- Its id, author and time are as for a note, but its id need only differ from the floor's other marks.
- Its `seen` is taken on trust, and may name marks that haven't arrived. Order and repeats mean
  nothing, so only different ids count toward its limit, and it's shown sorted, each id once.
- A mark gets the first result that applies: `already_saved` or `id_taken`, `unknown_pin`,
  `not_allowed`, `pin_full`, `floor_full`, `saved`. So anyone may resend a saved sign-off.
- The role that counts is the sender's when the mark is saved. A later change of role undoes nothing.
- An empty `?stage=` gets 400, though an empty `?trade=` filters nothing.
- Text is sorted by its bytes.

**People and limits**
- Anyone can make an account, and a manager can add any account to a site. A site always has a
  manager. Strangers to a site get 404.
- An account can create 100 sites. A site has up to 5,000 people and 500 floors, and a floor up to
  200 revisions, 5,000 pins, 20,000 notes and 20,000 marks. A pin has up to 20 reopenings, and a
  mark's `seen` up to 20 ids. A sync has up to 200 pins, 500 notes and 500 marks.
- A plan has up to 100 grid lines, 5,000 walls, 2,000 doors and 10,000 room corners, with 500 to a
  room. Coordinates are within 1,000 km of the origin.
- An identifier has up to 64 bytes, a title 200 and a note 2,000.
