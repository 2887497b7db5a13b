# Reviews

## 2027-01-08, of commit 0377401
I ran the built server, and found two bugs. The plans below have the grid A, B at x = 0, 9000 and
1, 2 at y = 0, 6000, and their walls run from y = 0 to 6000.

### Bugs
**1. Someone whose name is an email address can't be added to a site, or removed from one.**
- Input: `POST /join` as `jo@example.com`, which gets 200 and a token that works. Ann, a manager,
  sends `PUT /sites/:site/people/jo@example.com` with `{"role":"crew"}`.
- Right answer: 204, since NOTES.md says that "a manager can add any account to a site".
- It gave 404 "nobody has that name", with the `@` percent-encoded or not. Jo can still log in, and
  joining again gets 409 `taken`. `bob@site` and `Bob @ Acme` fare the same.
- It also keeps access from being taken away. Jo creates a site, and makes Ann a manager. Its list of
  people has both, but Ann's `DELETE` of Jo gets that 404, as does changing Jo's role, and Jo's own
  attempt to leave. Each should get 204. Jo could then still publish a plan, and remove Ann.

**2. A door's pin is carried to a door in another wall, with no warning.**
- Input: revision 1 has walls a at x = 4000 and b at 4300, with doors da and db in them from
  y = 1000 to 1900. There's a pin on db at (4360, 1400), and one on b at (4360, 3000). Revision 2
  moves both walls 300 mm east, da with its wall, and removes db.
- Right answer: db's pin waits. SPEC.md always sends an ambiguous match to the manager, rule 1 keeps
  a pin on its own door, and the service itself can't tell which wall is now at x = 4300.
- The pin on b waited as `ambiguous`, but db's was `carried` to da at (4360, 1400). A pin on da,
  which is still there, waited as `vanished`. The wrong carry also happens if only db is on
  revision 1, and revision 2 has both doors.
- Likewise, with a at 4000 and b at 4400, remove a and its door da, and give b, which hasn't moved, a
  new door from y = 1500 to 2400. A pin on a waited as `vanished`, but one on da at (3940, 1400) was
  `carried` to b's new door at (4340, 1900).

### For the owner to decide
README.md or NOTES.md names each of these, and I saw each happen. In the first three, revision 2 has
only the grid, and the reply to `put-back` gives no hint of trouble.
- **Should pins be put back on a sheet that has moved or turned?** With revision 3 shifted 3 m along
  the walls, their pins went back 3 m from the defects. With it turned around or mirrored, the wall
  pins waited, but a room's pin went back at the room's other end. With a row of rooms shifted and
  renumbered by one, a pin went to the room next door. The shifted and turned sheets did align.
- **Should a pin be put back when the plans don't align?** Revision 3 is revision 1 mirrored about
  wall w, with new grid labels. The pin on w went back on the wall's other face, against rule 1.
- **Should a pin be put back when ids have changed and the walls have also moved?** Walls w at 4000
  and x at 4300 swap ids and move 50 mm east. The pin at (3940, 900) went back on the new w, which is
  the other wall, 410 mm away. That's what the ticket asks, but it's against rule 1.
- **A row that moves along by one, further than a feature is followed, looks as if it had stayed.**
  Two doors 1.2 m apart each slid 1.2 m, and the second's pin was carried to the first. Two 3 m rooms
  did the same. Only the first one's pins waited.
- **A grid that's labeled from its other corner turns a symmetric floor around.** With walls at 3000
  and 6000, on a sheet shifted by 1 m, a pin went to the opposite wall and the other end.
- **A clash of pin ids is only caught within a batch.** A second pin `p` got `id_taken`. Its note and
  sign-off came in the next batch, were `saved` on the first `p`, and closed that defect.

### What else I tried, and found right
- Putting pins back: each role, a stranger, bad bodies, repeats with and without an
  `Idempotency-Key`, a late pin, and a wall that had moved past its pin.
- 1,500 generated office floors, whose right answers were known, turned and shifted up to survey
  coordinates, with walls moved or removed and grid lines added, removed, moved or renamed. No pin
  was carried wrongly. Ten floors, each with a moved grid line, didn't align, so their pins waited.
- Cut, joined and overlapping walls, split rooms, odd ids, trades and times, misspelled and repeated
  fields, the last manager leaving, a removed person's repeat, and the 21st reopening.
- The largest plan, with 5,000 pins, 20,000 notes and 20,000 marks. Publishing took 0.2 s, putting
  every pin back 0.5 s, and listing the rooms 1.2 s.
- Seven callers syncing, publishing and putting back at once, with the server killed among them. All
  1,918 acknowledged pins were there once, each in its place or waiting. A data file that's cut short
  and a second server on the same data are refused, and a linked data folder works.

## 2027-01-08, of commit 9b3c9bb
I looked where the review above didn't, and found three more bugs on the built server. Each puts a
pin in the wrong room as `carried`, with no warning. The code hasn't changed, so those above stand.

In the first two, the main block has the grid A to E at x = 0, 6000, … 24000, and 1, 2 at y = 0,
6000. It's filled with 8 by 2 rooms, each 3000 square. Every label stays on its own line.

### Bugs
**1. Moving an angled wing moves the pins in the main block, which hasn't changed.**
- Input: the main block also has walls s and n on x = 6000, from y = 0 to 3000 and 3000 to 6000. A
  wing has its own grid, turned 30° anticlockwise about its origin at (50000, 0). In its coordinates,
  W1 to W3 are at x = 0, 6000, 12000, and V1, V2 at y = 0, 6000. There's a pin in a room at
  (7500, 900), and two on s at (6060, 900) and (6060, 2800). Revision 2 slides the wing's lines
  1500 mm along its own x, and shifts the whole sheet 1000 mm east.
- Right answer: each pin keeps its feature and moves 1000 mm east, as it does if the wing stays, or
  else it waits (rule 1). All seven of the main block's lines, and all of its shapes, agree on that.
- All three also went 3000 mm north. The room's pin went to the next room, at (8500, 3900), and the
  others to wall n, at (7060, 3900) and (7060, 5800). The reply had `pins_waiting` 0.
- It doesn't take a new sheet. With the wing slid just 200 mm and nothing else changed, both wall
  pins went 400 mm north, and the second was then on n and listed in the next room.

**2. An annex that moves with its own grid lines hands its pins to the rooms next door.**
- Input: north of the main block, lines N1 to N3 are at x = 6000, 12000, 18000, from y = 20000 to
  24000, so they're in line with B, C and D. Rooms r1 to r4, each 3000 wide, fill that space, and
  each has a pin at its middle. Revision 2 moves N1 to N3 and the four rooms 3000 mm east.
- Right answer: all four wait. NOTES.md says that if a line "has moved over 500 mm against the rest
  … nothing is matched that reaches into the bays on either side of it". No line was added or
  removed. They do all wait if the annex starts at x = 7000, out of line with B.
- Only r1's pin waited. Those of r2, r3 and r4 were carried to r1, r2 and r3. On a larger plan, the
  pins of the annex's walls and doors went to their neighbors too.

**3. A pin slides along a wall that hasn't moved, when the doors in it do.**
- Input: the grid is A, B at x = 0, 9000 and 1, 2 at y = 0, 6000. A wall on y = 0 is drawn up to its
  doors, in pieces from x = 0 to 1000, 1900 to 5500 and 6400 to 9000, with a door in each gap. Rooms
  R1 and R2 lie north of it, and a partition divides them at x = 4500. The middle piece has a pin at
  (4300, 60), in R1. Revision 2 moves both doors and their gaps 400 mm east, and nothing else.
- Right answer: it stays at (4300, 60) in R1, as it does if the wall is drawn through the doors, or
  else it waits. NOTES.md lets a pin move with a wall that has kept its size, but this is one piece
  of a wall that stayed. The ticket in commit 7eb1ac9 calls that a fault where partitions move.
- It went to (4700, 60), past the partition, and was listed under R2.
- Likewise, a wall from y = 1000 to 4000 was extended at both ends and cut, into 600 to 3600 and
  3600 to 6000. Its pin went from y = 2000 to 1600, though it should have stayed level.

### For the owner to decide
The documents allow each of these, and I saw each happen.
- **Should a wing's own grid count, when it isn't one of the two largest families?** A wing at 30°
  slid 3 m with all of its labeled lines. Its wall, door and room pins were carried to the next
  office, though the labels showed the move.
- **Should a pin be put back past the end of a wall that has been cut?** The corrected plan cut w at
  y = 3000, into w and w2. A pin at (4060, 3400) went back on w, though it's on w2's face. When w
  alone then moved 300 mm west, the pin went along, to the far side of w2.
- **Should one mark's `seen` hold up a whole batch?** A tablet that knows of a pin's 20 reopenings
  makes one more offline, and then a fix. If it names its own too, as README.md says to, that's 21
  ids. The batch got 400, not `pin_full`, so an unrelated new pin in it wasn't saved either.

### What else I tried, and found right
- An upgrade from data that a build of b4b827c had saved, before there were marks. Logins, pins and
  notes were kept, and each floor took marks, late pins, a revision and a put-back. One had a sparse
  grid, and one had pin ids that are now refused.
- The slowest put-back, from 198 plans, called three times at once. The calls took about 40 s, and
  one put back all 5,000 pins and the others none. Meanwhile no other request took over 0.1 s.
- A site of 60 of the largest floors, with 300,000 pins and 450,000 marks. Its progress was right,
  and took 0.7 s, before and after a restart.
- Account names with spaces, accents and URL punctuation, odd floor names, 27 odd pin ids, and trades
  such as `null` and `M&E`. A leap second, nanoseconds, and the largest and smallest revision numbers.
- A plan sent again in another order, or as it was read back, and one with a wall's id twice.
