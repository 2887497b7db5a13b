# Site pins

This is an HTTP service for building sites. Crews pin defects to a floor's plan on their tablets,
often while they're offline, and architects keep publishing revisions of that plan. The service
carries each pin to the new revision, along with the wall, door or room that it describes. If that
has vanished, or could now be more than one thing, the pin waits for the site manager to place it.

The trades read the current pins and their notes room by room, and mark each defect as fixed. A
manager or an architect then signs it off. Read [Before you rely on it](#before-you-rely-on-it)
before you use it on a real site. [NOTES.md](NOTES.md) has the exact rules, and the limits on sizes.

## Running it

Build the server and start it:

    stet build
    tmp/main

It listens on `HOST` (127.0.0.1) and `PORT` (8080), and keeps its data in the folder `DATA` (data).
Run this in another shell. It creates an account and a site, publishes a plan, and pins a crack to a
wall. It then publishes a revision in which that wall has moved by 300 mm and has a new id.

```sh
field() { sed "s/.*\"$1\":\"\([^\"]*\)\".*/\1/"; }
token=$(curl -s 127.0.0.1:8080/join --json '{"name":"ann","password":"a long password"}' | field token)
api() { curl -s -w '\n' -H "Authorization: Bearer $token" -X "$1" "127.0.0.1:8080$2" ${3:+--json} ${3:+"$3"}; }
floor=/sites/$(api POST /sites '{"name":"North Tower"}' | field id)/floors/L12

plan() { echo '{
  "grid":  {"A": {"from":{"x":0,"y":0}, "to":{"x":0,"y":6000}},
            "B": {"from":{"x":9000,"y":0}, "to":{"x":9000,"y":6000}},
            "1": {"from":{"x":0,"y":0}, "to":{"x":9000,"y":0}},
            "2": {"from":{"x":0,"y":6000}, "to":{"x":9000,"y":6000}}},
  "walls": {"'$1'": {"from":{"x":'$2',"y":0}, "to":{"x":'$2',"y":6000}}},
  "doors": {"D1": {"from":{"x":1000,"y":0}, "to":{"x":1900,"y":0}}},
  "rooms": {"12.01": {"name":"Office", "outline":
    [{"x":0,"y":0}, {"x":'$2',"y":0}, {"x":'$2',"y":6000}, {"x":0,"y":6000}]}}}'; }

api PUT $floor/revisions/1 "$(plan W1 4000)"
api POST $floor/sync '{
  "pins":  [{"id":"p1", "title":"Cracked board", "trade":"drywall", "revision":1,
             "spot":{"kind":"wall", "feature":"W1", "at":{"x":3940,"y":900}}}],
  "notes": [{"id":"n1", "pin":"p1", "text":"Floor to sill", "written_at":"2027-01-07T08:00:00Z"}]}'
api PUT $floor/revisions/2 "$(plan W77 4300)"
api GET "$floor/rooms?trade=drywall"
```

The last reply lists the pin in room 12.01. Its `current` place is on wall W77 at x = 4240, and its
`origin` is still on W1 at x = 3940. To run the example again, change `/join` to `/login`.

## How pins are carried

A **plan** is one revision of a floor's drawing. Its **features** are its walls, doors and rooms. A
wall is given by its centre line, a door by a segment across its opening, and a room by its outline.
One long wall may be drawn in **pieces**, which meet end to end at **joints**. A **row** is a run of
similar features that stand next to each other, such as the offices along a corridor.

A plan also has a **grid** of labeled lines. Parallel lines make a **family**, and the strip between
two that are neighbors is a **bay**. The plan's **sheet** is its system of coordinates, so the sheet
has moved if the same building is drawn shifted or turned.

When a revision is published, the service takes three steps:

1. It **aligns** the two plans, which means that it works out from their grids how the sheet has
   moved. If there's no clear answer, the revision is still published, and every pin on the floor
   waits.
2. It **matches** each old feature to new ones by shape and position. A feature is **in place** if
   it's where it was once the plans are aligned, and its **candidates** are the new ones close by.
3. It **carries** each pin to its feature's match. A pin usually moves along with its feature. But
   on a wall that has changed its length or is drawn in pieces, it **stays level**, which means that
   it follows the wall sideways and doesn't move along it.

A pin that can't be carried **waits** until a manager places it. A **late** pin is one that a tablet
made on an earlier revision, and it's carried through each of the later ones when it's synced.

## Before you rely on it

- **Keep each grid label on its line.** A grid that's labeled again from another corner, or through
  an inserted bay, can be misread. Its pins then go to the wrong walls, and a symmetric floor can be
  turned right around. If you haven't kept the labels on their lines, check the pins after you
  publish.
- **Don't slide one grid line along itself.** If just one line keeps its length and is drawn over
  500 mm further along, it counts as having moved. The pins in the bays beside it then wait, though
  the building hasn't changed.
- **Moving a wing or an annex with its grid lines may make the whole floor wait.** If it moves by up
  to 500 mm and its pins are carried, those on a wall that's drawn in pieces stay level. They keep
  their own piece, but may be that far from the defect.
- **A row that moves along by one can look as if it had stayed.** If equal doors, walls or rooms
  each move into the next one's place, and no grid line goes with them, only the first one's pins
  may wait. The others are then shown on a neighbor, so check them.
- **A pin can slide with a piece of wall between two doors.** If a wall is drawn only up to its
  doors, and two of them move the same way by up to 500 mm, the piece between seems to have moved.
  Its pins go along, perhaps into the next room. Draw walls through their doors to avoid that. It
  can also happen if a wall is extended and cut, and a piece is as long as the old wall was.
- **Ask each person which account name is theirs,** before you add them to a site. An email address
  is only a name here. Nobody confirms it, so someone else may have joined with it.
- **Only the contractor's own people should be able to reach the service.** Anyone who can reach it
  can sign up, and there's no quota, so one account can fill the store. That stops every site's
  writes.

## Routes

Bodies are JSON, and coordinates are whole millimetres. `FLOOR` is `/sites/:site/floors/:floor`.
Whoever creates a site is its first `manager`, and can add any account as `manager`, `architect` or
`crew`, which includes the trades.

| Route | Who | What |
|-|-|-|
| `POST /join`, `POST /login` | anyone | `{name, password}` gives a bearer `token`, which `POST /logout` ends |
| `POST /sites`, `GET /sites` | signed in | Creates a site from `{name}`, or lists yours |
| `GET /sites/:site/people` | the site's people | Lists their names and roles |
| `PUT`, `DELETE /sites/:site/people/:name` | manager | Gives an account a `{role}`, or removes it |
| `GET /sites/:site/floors` | the site's people | Lists each floor's current revision |
| `GET /sites/:site/progress` | the site's people | Counts the pins, as `rows` of `{floor, trade, open, fixed, closed, waiting}`, by floor and trade |
| `PUT FLOOR/revisions/:number` | architect, manager | Publishes the next plan, from 1, and carries the pins |
| `GET FLOOR/revisions/:number` | the site's people | Gives a plan |
| `POST FLOOR/sync` | the site's people | Saves a tablet's `pins`, `notes` and `marks` |
| `GET FLOOR/rooms?trade=&stage=` | the site's people | Lists the pins and merged notes for each of the `rooms`, and for those `outside` or `waiting` |
| `GET FLOOR/pins/:id` | the site's people | Gives one pin at any stage, with its notes and marks |
| `GET FLOOR/waiting?stage=` | the site's people | Lists the pins that need placing |
| `PUT FLOOR/pins/:id/current` | manager | Places any pin at `{revision, spot}`, on any feature of the current revision |
| `POST FLOOR/waiting/put-back` | manager | Puts the waiting pins back where they were last known, on the current `{revision}` |

A new plan's grid needs two lines each way, over 20 mm apart, or it gets 400 `bad_plan`.

A tablet sends its work in a batch, which is called a sync. A sync can be sent again safely. It
gives each item a `result`, which is `saved` or `already_saved`, or else why it was refused:
`id_taken`, `bad_id`, `not_allowed`, `pin_full`, `floor_full`, `unknown_pin`, `unknown_revision`,
`unknown_feature`, `off_feature` or `on_centre_line`. A tablet should keep what was refused. Ids are
the tablet's own, and have to be unique on their floor, so use UUIDs. In a path, percent-encode a
pin's id, slashes and all. It's a `bad_id` if it's `.` or `..`, or has one of those as a part that's
set off by `/`, `\` or `;`. A malformed item, such as one with an empty title, gets a 400 that names
its `field`, and then none of the batch is saved.

**A clash of pin ids is only caught within a batch.** If a pin gets `id_taken`, don't send its notes
or marks later under that id. They'd be saved on the other pin, and a sign-off would close it.

A pin's `status` is `as_pinned`, `carried`, `placed_by_hand` or `waiting`. A waiting pin has
`last_known` in place of `current`, and a `reason`: `vanished`, `ambiguous` or `grids_unaligned`.
An error is `{error, message}`.

## After a bad revision

A bad revision, such as one that lacks its walls, can leave many pins waiting, and they go on
waiting when a corrected plan is published. The manager then calls `put-back`. It puts each waiting
pin, whatever its reason, at its `last_known` kind, feature id and point, as `placed_by_hand`. The
reply is `{revision, put_back, still_waiting}`, whose lists are of ids, sorted, and include closed
pins. A `revision` that isn't the current one gets 409 `not_current_revision`. If the pins are
waiting on nearly 200 of the largest plans, the call can take over half a minute.

A pin goes on waiting if its feature is missing, the point isn't at it, or the sheet has been
shifted or turned so that the point has moved by over 20 mm. So does one that would be on the other
side of its wall or door, or on another that has taken over the id, as far as the service can tell.
Place those one at a time, or publish the plan on its old sheet and call again. A pin that's synced
later may wait too, so make the call again, which is safe.

**Points aren't adjusted,** so correct the plan on the same sheet. A pin whose own wall or room has
moved goes back at its old point, and a room is known only by its id, so don't renumber rooms. If
two close walls have swapped ids and also moved, a pin can go back on the wrong one, and a door's
pin can go back on a door that has its id in a wall close by.

**Plans that don't align are taken to be on the same sheet.** That includes a mirror image, and a
plan on which a wing has moved with its grid lines. If the sheet has moved too, a pin may go back at
the wrong place along its wall or in its room. On a mirror image, a room's pin can go back at the
room's other end. If that also has new grid labels, a wall's pin can go back on the other face.

**A pin can go back past a cut.** If the corrected plan cuts a wall in two, a pin goes back on the
piece that kept the id, even if it's up to 500 mm past that piece's end. It then follows the wrong
piece, so place such a pin by hand.

## Fixing, signing off and reopening

A mark records that a defect is fixed, signed off or still there. It's sent in a sync as
`{id, pin, stage, seen, written_at}`. Its `stage` is `fixed`, `closed` (signed off, by a manager or
an architect) or `open` (a reopening). Every pin is shown with its own `stage`, and the ids of its
`reopenings`. A tablet puts those that it knows of, including its own, in `seen`.

A `fixed` or `closed` mark `is_stale` unless its `seen` names every saved reopening of its pin.
Leaving those out, a pin is `closed` if any mark closes it, else `fixed` if any says so, else `open`.
Clocks play no part.

A closed pin isn't removed, and is carried or waits like any other. But the rooms and waiting routes
leave out closed pins and their notes. Give `?stage=` as `open`, `fixed` or `closed` for just those,
or `all`. A publish counts closed pins in `pins_closed`, not in `pins_placed` or `pins_waiting`. Nor
does progress count them as `waiting`.

There are two limits, and nothing frees room under either:
- **A pin can have 20 reopenings,** and another gets `pin_full`. The pin can still be fixed and
  signed off, but can't then go back to `open`. If the defect is still there, add a new pin for it,
  and a note on the old one that says so. **A 21st id in `seen` gets 400 for the whole batch,** so a
  tablet that knows of 20 saved reopenings has to leave out any more of its own.
- **A floor can have 20,000 marks,** and another gets `floor_full`. None of its pins can then change
  stage, not even a new one. It still takes revisions, pins and notes, up to their own limits, so
  progress can be recorded in notes. To go on marking, publish the plan as revision 1 of a new floor,
  such as `L12-b`, and sync the unfinished pins to that. Their notes and marks stay with the old
  floor's pins, which still count in the site's progress.

## What's proved, and what's only tested

It's proved that a pin keeps its original revision and coordinates, that it waits if its match is
found to be ambiguous, and that it keeps its side of the wall that it's carried to, given how the
plans were aligned. That they're aligned rightly, and that a pin ends up on the right feature, are
only tested.

`stet prove --thorough` checks the proofs, and `stet test --thorough --scripts` runs the tests. The
proofs assume that Stet's store, which saves the data, works as its authors say.

**Proved about matching.** Each old shape is first measured against each new one of its kind, and
found to be in place, similar enough to be the same one moved, only nearby, or apart. That measuring
is only tested, and so is saving each match under the right feature.
- A feature that has moved is matched only if it has one candidate, which is similar, and no other
  old feature competes for it. One that hasn't moved can be matched only to what's in its place. A
  wall counts as moved only if none of it is still in its place.
- A feature that seems not to have moved is ambiguous if a row may have moved along by one: a close
  neighbor has left its place, and a new shape has appeared close by. That the doubt spreads further
  along the row is only tested. A row that has moved too far to be followed isn't noticed.
- Some matches are afterward taken back: where part of a row has moved, a door hasn't kept its wall,
  grid lines have moved, or shapes are drawn over each other. That's only tested, so nothing proves
  that a door's pin stays with its wall, or that a pin keeps its feature when part of the floor
  moves.

**Proved about carrying a pin**
- A pin goes only to a feature that its own was matched to. There may be several, as when a wall is
  cut. It's carried if exactly one has a place for it, and otherwise waits. Finding that place is
  only tested, including at a joint, and so is whether the pin moves along with its wall or room.
- A carried pin is on the same side of that wall or door, whichever end it's drawn from, and is at
  most 500 mm across its line and 500 mm past an end. A room's pin is inside that room. This is
  checked exactly on every carry, and the proof is that no pin gets past the check. It assumes that
  the alignment is right about how the sheet was turned, and what counts as inside an outline is
  only tested.
- A pin waits, with that reason, if its feature is found to be ambiguous or gone, or the grids don't
  align. A revision never moves a waiting pin.

**Proved about putting pins back**
- Each of the floor's waiting pins is reported as put back or as still waiting, and no other pin is.
  One that's put back has its last known kind, feature id and point, on the revision that was asked
  for, and is placed by hand. No other pin changes, and no origin, note or mark does.
- No pin is put back if the alignment that was found for it moves its point by over 20 mm.
- Otherwise, a room's pin is put back exactly when its point is inside the room with that id. A
  wall's or a door's is put back exactly when its point is at the one with that id, that's judged to
  be the same wall or door, and the pin is on the same side of it.
- That judgment is only tested, and so is finding the alignment, on which the distance and the side
  depend. Both can be wrong: see [After a bad revision](#after-a-bad-revision). The lists' order,
  and that a second call changes nothing, are also only tested.

**Proved about stages**
- A pin is `closed` exactly when a saved sign-off names all of its saved reopenings. Otherwise it's
  `fixed` exactly when a saved fix does. So the same saved marks give the same stage, whatever their
  order or times. A reopening that's refused, as at a limit, doesn't count.
- A pin's `reopenings` are all of its saved ones, and no others.
- Putting those two answers in replies, lists and counts is only tested, and so is the `is_stale`
  that's shown.

**Proved about what's saved**
- No route changes or removes a saved pin's original revision and coordinates, a note, a mark or a
  plan. A new pin's origin is at a feature of a saved plan.
- A saved pin moves only by being placed by hand, which includes being put back, or by being carried
  to the next revision as above. Carrying uses the match that was saved with that revision. That the
  right match was saved is only tested.
- A pin that's synced late is saved where it would have been carried, had it come on time and never
  been placed by hand.
- When a pin, a note or a mark is found to be `saved` or `already_saved`, it's stored as it was
  sent. A mark with any result but `saved` changes no marks. Which result an item should get, and
  putting it in the reply, are only tested.

**Proved about access**
- The contents of a site's plans, pins, notes and marks can only be read for one of its people.
- Only managers get permission to place pins or change people. Only managers and architects get
  permission to publish or sign off. All of a site's people get permission to look and sync. That
  each route asks for the right permission is only tested.

**Checked on every change to the data.** A change that breaks one of these is refused.
- Each pin is on its floor's current revision, or is waiting. Only a manager ends the wait, or places
  a pin by hand.
- A pin that's added, carried or placed is at its feature, unless it's waiting. One that an earlier
  version carried past the 500 mm stays there until its next carry.
- Only a site's people add its pins, notes and marks, and each role changes only what it may. So a
  sign-off is saved only from a manager or an architect.

**Only tested**
- Tests check that the grids are aligned rightly, that the right feature is matched, that a clear
  match is made, and that a pin is listed under the right room. They try the matching's distances,
  angles and shares at their edges. Generated plans try competing walls, doors, rooms and joints,
  moved, scaled and relabeled grids, and wings and annexes that move with their grids. None of the
  plans is a real drawing, and a relabeled grid can still be misread, as it says above.
- A manager can add and remove any account by the name that's listed. Logging out ends just the
  token that's used.
- No reply tells an outsider whether a site has a plan, a pin, a note or a mark.
- A reopened pin is where one that stayed open is, through generated revisions.
- A new plan is refused unless its grid has two lines each way. One with fewer that's already saved
  can still be read, resent, pinned and revised.
- Notes, marks, reopenings and the counts of progress are listed in order. Each pin that's accepted
  can be named in a path, and an outline that crosses itself is refused.
- Nothing acknowledged is lost or saved twice, through simulated crashes, power cuts, disk faults
  and races, and pins are put back all together or not at all.
- The built server takes the largest plans, batches and floors, which test/largest.py sends it.
  slow/put_back.sh, which has to be run by hand, adds pins that wait on 198 different plans.
