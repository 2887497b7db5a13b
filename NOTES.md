# Notes

## Open questions about the spec
- **Doors.** The spec has pins follow doors, but lists only grid lines, walls and rooms as a plan's
  contents. Here a plan may also have doors, each a segment across its opening.
- **"Merged notes"** is read as one timeline for each room, of every tablet's notes on that room's
  pins. No note overwrites another.
- **Fixed defects.** The spec doesn't say that a pin is ever closed or removed, so none is. A note
  can say that the work is done.
- **A wrong match.** The spec has the manager place only the pins that couldn't be carried, so a pin
  that was carried can't be moved by hand. Should it be?

## Rules that must always hold
1. A pin on a wall stays on the same side of that wall.
2. The service never guesses. If a match is ambiguous or the feature has gone, the pin waits until
   the site manager places it.
3. A pin keeps the revision and the coordinates that it was first given, however often it's carried.
4. Nothing that a tablet has synced is lost, changed or saved twice.
5. No pin is left behind on an old plan. Each is on the current revision or in the manager's queue,
   and one that's synced late ends up where it would have been had it come on time.
6. Only a site's people see its plans and pins, and each does only what their role allows.
