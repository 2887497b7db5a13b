# Site pins

An HTTP service that carries builders' pinned notes from old floor plans to revised ones. When an
architect publishes a revision, it aligns the two grids, matches the walls, doors and rooms by shape
and position, and moves each pin with its feature. A pin whose feature has vanished, or could be
more than one thing, waits for the site manager. Tablets can sync pins and notes that were made
offline on any earlier revision. [NOTES.md](NOTES.md) has the rules, and the open questions.

## Running it

    stet build
    tmp/main

It listens on `HOST` (127.0.0.1) and `PORT` (8080), and keeps its data in the folder `DATA` (data).
In another shell, this pins a crack to a wall, and then moves the wall by 300 mm and renames it:

```sh
field() { sed "s/.*\"$1\":\"\([^\"]*\)\".*/\1/"; }
token=$(curl -s 127.0.0.1:8080/join --json '{"name":"ann","password":"a long password"}' | field token)
api() { curl -s -w '\n' -H "Authorization: Bearer $token" -X "$1" "127.0.0.1:8080$2" ${3:+--json} ${3:+"$3"}; }
floor=/sites/$(api POST /sites '{"name":"North Tower"}' | field id)/floors/L12

plan() { echo '{
  "grid":  {"A": {"from":{"x":0,"y":0}, "to":{"x":0,"y":6000}},
            "1": {"from":{"x":0,"y":0}, "to":{"x":9000,"y":0}}},
  "walls": {"'$1'": {"from":{"x":'$2',"y":0}, "to":{"x":'$2',"y":6000}}},
  "doors": {"D1": {"from":{"x":1000,"y":0}, "to":{"x":1900,"y":0}}},
  "rooms": {"12.01": {"name":"Office", "outline":
    [{"x":0,"y":0}, {"x":'$2',"y":0}, {"x":'$2',"y":6000}, {"x":0,"y":6000}]}}}'; }

api PUT $floor/revisions/1 "$(plan W1 4000)"
api POST $floor/sync '{
  "pins":  [{"id":"p1", "title":"Cracked board", "trade":"drywall", "revision":1,
             "spot":{"kind":"wall", "feature":"W1", "at":{"x":3940,"y":900}}}],
  "notes": [{"id":"n1", "pin":"p1", "text":"Floor to sill", "written_at":"2027-01-07T08:00:00Z"}]}'
api PUT $floor/revisions/2 "$(plan W77 4300)"
api GET "$floor/rooms?trade=drywall"
```

The last reply has the pin in room 12.01, with `current` on wall W77 at x = 4240, and `origin` still
on W1 at x = 3940.

## Routes

Bodies are JSON, and coordinates are whole millimetres. `FLOOR` is `/sites/:site/floors/:floor`.
Whoever creates a site is its first `manager`, and can add others as `manager`, `architect` or
`crew`, which includes the trades.

| Route | Who | What |
|-|-|-|
| `POST /join`, `POST /login` | anyone | `{name, password}` gives a bearer `token`, which `POST /logout` ends |
| `POST /sites`, `GET /sites` | signed in | Creates a site from `{name}`, or lists yours |
| `GET /sites/:site/people` | the site's people | Names and roles |
| `PUT`, `DELETE /sites/:site/people/:name` | manager | Gives an account a `{role}`, or removes it |
| `GET /sites/:site/floors` | the site's people | Each floor's current revision |
| `PUT FLOOR/revisions/:number` | architect, manager | Publishes the next plan, from 1, and carries the pins |
| `GET FLOOR/revisions/:number` | the site's people | A plan |
| `POST FLOOR/sync` | the site's people | Saves a tablet's `pins` and `notes` |
| `GET FLOOR/rooms?trade=` | the site's people | Pins and merged notes for each of the `rooms`, and for those `outside` or `waiting` |
| `GET FLOOR/pins/:id` | the site's people | One pin, with its notes |
| `GET FLOOR/waiting` | the site's people | The pins that need placing |
| `PUT FLOOR/pins/:id/current` | manager | Places a waiting pin at `{revision, spot}` |

A sync can be sent again safely. It gives each item a `result`, which is `saved` or `already_saved`,
or else why it was refused: `id_taken`, `floor_full`, `unknown_pin`, `unknown_revision`,
`unknown_feature`, `off_feature` or `on_centre_line`. A tablet should keep what was refused. Ids are
the tablet's own, and have to be unique on their floor, so use UUIDs.

A pin's `status` is `as_pinned`, `carried`, `placed_by_hand` or `waiting`. A waiting pin has
`last_known` in place of `current`, and a `reason`: `vanished`, `ambiguous` or `grids_unaligned`.
An error is `{error, message}`.

## What's proved, and what isn't

**Proved**
- A pin that's carried is on the same side of the wall or door that it was matched to, whichever end
  that's drawn from, or is inside the room that it was matched to. This is checked exactly on every
  carry, and the proof is that no pin gets past the check. It takes the alignment's word for how
  the drawing was turned.
- A pin isn't carried if its feature is found to be ambiguous or gone, or the grids don't align, and
  a revision never moves a waiting pin. In a group of three or more neighboring shapes, where one
  has left its place and another has arrived, each is found ambiguous. Finding those groups is only
  tested.
- No route changes or removes a saved pin's original revision and coordinates, a note or a plan.
- A site's plans, pins and notes can only be read for one of its people. Permission to place pins or
  change people is only given to a manager, and to publish, only to a manager or an architect. That
  each route asks for the right permission is tested.

**Checked on every change to the data,** which is refused otherwise
- Each pin is on its floor's current revision, or is waiting. Only a manager ends the wait.
- Only a site's people add its pins and notes, and each role changes only what it may.

**Only tested**
- That the grids are aligned rightly, that the right feature is matched, that a pin which can be
  carried is, and that it's listed under the right room.
- That a late pin ends up where an early one did, and the order of merged notes.
- That nothing acknowledged is lost or saved twice, through simulated crashes, power cuts, disk
  faults and races.
- The largest plans, batches and floors, which test/largest.py sends to the built server.
