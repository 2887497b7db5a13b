# Reviews

## 2027-01-08, of commit 0377401
I ran the built server, and found two bugs. The plans below have the grid A, B at x = 0, 9000 and
1, 2 at y = 0, 6000, and their walls run from y = 0 to 6000.

### Bugs
**1. Someone whose name is an email address can't be added to a site, or removed from one.**
- Input: `POST /join` as `jo@example.com`, which gets 200 and a token that works. Ann, a manager,
  sends `PUT /sites/:site/people/jo@example.com` with `{"role":"crew"}`.
- Right answer: 204, since NOTES.md says that "a manager can add any account to a site".
- It gave 404 "nobody has that name", with the `@` percent-encoded or not. Jo can still log in, and
  joining again gets 409 `taken`. `bob@site` and `Bob @ Acme` fare the same.
- It also keeps access from being taken away. Jo creates a site, and makes Ann a manager. Its list of
  people has both, but Ann's `DELETE` of Jo gets that 404, as does changing Jo's role, and Jo's own
  attempt to leave. Each should get 204. Jo could then still publish a plan, and remove Ann.

**2. A door's pin is carried to a door in another wall, with no warning.**
- Input: revision 1 has walls a at x = 4000 and b at 4300, with doors da and db in them from
  y = 1000 to 1900. There's a pin on db at (4360, 1400), and one on b at (4360, 3000). Revision 2
  moves both walls 300 mm east, da with its wall, and removes db.
- Right answer: db's pin waits. SPEC.md always sends an ambiguous match to the manager, rule 1 keeps
  a pin on its own door, and the service itself can't tell which wall is now at x = 4300.
- The pin on b waited as `ambiguous`, but db's was `carried` to da at (4360, 1400). A pin on da,
  which is still there, waited as `vanished`. The wrong carry also happens if only db is on
  revision 1, and revision 2 has both doors.
- Likewise, with a at 4000 and b at 4400, remove a and its door da, and give b, which hasn't moved, a
  new door from y = 1500 to 2400. A pin on a waited as `vanished`, but one on da at (3940, 1400) was
  `carried` to b's new door at (4340, 1900).

### For the owner to decide
README.md or NOTES.md names each of these, and I saw each happen. In the first three, revision 2 has
only the grid, and the reply to `put-back` gives no hint of trouble.
- **Should pins be put back on a sheet that has moved or turned?** With revision 3 shifted 3 m along
  the walls, their pins went back 3 m from the defects. With it turned around or mirrored, the wall
  pins waited, but a room's pin went back at the room's other end. With a row of rooms shifted and
  renumbered by one, a pin went to the room next door. The shifted and turned sheets did align.
- **Should a pin be put back when the plans don't align?** Revision 3 is revision 1 mirrored about
  wall w, with new grid labels. The pin on w went back on the wall's other face, against rule 1.
- **Should a pin be put back when ids have changed and the walls have also moved?** Walls w at 4000
  and x at 4300 swap ids and move 50 mm east. The pin at (3940, 900) went back on the new w, which is
  the other wall, 410 mm away. That's what the ticket asks, but it's against rule 1.
- **A row that moves along by one, further than a feature is followed, looks as if it had stayed.**
  Two doors 1.2 m apart each slid 1.2 m, and the second's pin was carried to the first. Two 3 m rooms
  did the same. Only the first one's pins waited.
- **A grid that's labeled from its other corner turns a symmetric floor around.** With walls at 3000
  and 6000, on a sheet shifted by 1 m, a pin went to the opposite wall and the other end.
- **A clash of pin ids is only caught within a batch.** A second pin `p` got `id_taken`. Its note and
  sign-off came in the next batch, were `saved` on the first `p`, and closed that defect.

### What else I tried, and found right
- Putting pins back: each role, a stranger, bad bodies, repeats with and without an
  `Idempotency-Key`, a late pin, and a wall that had moved past its pin.
- 1,500 generated office floors, whose right answers were known, turned and shifted up to survey
  coordinates, with walls moved or removed and grid lines added, removed, moved or renamed. No pin
  was carried wrongly. Ten floors, each with a moved grid line, didn't align, so their pins waited.
- Cut, joined and overlapping walls, split rooms, odd ids, trades and times, misspelled and repeated
  fields, the last manager leaving, a removed person's repeat, and the 21st reopening.
- The largest plan, with 5,000 pins, 20,000 notes and 20,000 marks. Publishing took 0.2 s, putting
  every pin back 0.5 s, and listing the rooms 1.2 s.
- Seven callers syncing, publishing and putting back at once, with the server killed among them. All
  1,918 acknowledged pins were there once, each in its place or waiting. A data file that's cut short
  and a second server on the same data are refused, and a linked data folder works.
