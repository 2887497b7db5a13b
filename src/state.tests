// These tests break each rule in `State.rules` on purpose. The routes never do, so nothing else
// would notice if a rule were weakened or removed.
import ./matching
import ./plan { Spot }
import ./position { Status }
import ./samples { spot, two_rooms }

// Returns whether the rules let `user` make this edit. The floor starts at revision 2, with a
// carried pin that has a note and a mark, and a waiting pin.
fn is_allowed(user: Str, make_edit: fn(edit State)) -> Bool {
  var before = State {}
  before.sites.put("s", Private("s", Site { name: "Tower", founder: "manager" }))
  for role in Role.all { before.set_role("s", role.name, role) }
  for number in 1..=2 { before.put_revision(number) }
  for id in ["carried", "waiting"] { before.put_pin(id, 1) }
  before.put_position("carried", 2, :carried)
  before.put_position("waiting", 1, :waiting(:ambiguous))
  before.put_note("n", "carried", "Seen")
  before.put_mark("o", "carried", :open)

  var after = copy before, tx = saved_state.fake_tx(user, Moment.epoch())
  make_edit(edit after)
  saved_state.run_rules(before, after, edit tx)
  tx.broken_rule is none
}

// The partition moves 100 mm east at each revision, and the pins are on its east face.
fn plan_at(revision: Int) -> Plan { two_rooms(4_000 + 100 * revision) }
fn at(x: Int) -> Spot { spot(:wall, "partition", x, 900) }
fn on(revision: Int) -> Location { Location { revision, spot: at(4_060 + 100 * revision) } }

fn State.put_revision(edit self, number: Int, is_aligned: Bool = true) {
  revision = Revision {
    plan: Frozen.of(plan_at(number)),
    changes: Frozen.of(
      if is_aligned { matching.compare(plan_at(number - 1), plan_at(number)) } else { none }
    ),
    published_at: Moment.epoch(),
  }

  @revisions.put(("s", "f", number), Private("s", revision))
}

fn State.put_pin(edit self, id: Str, revision: Int) {
  pin = Pin { origin: on(revision), title: "t", trade: "t", author: "a", synced_at: Moment.epoch() }
  @pins.put(("s", "f", id), Private("s", pin))
}

fn State.put_position(edit self, id: Str, revision: Int, status: Status) {
  @put_spot(id, revision, on(revision).spot, status)
}

fn State.put_spot(edit self, id: Str, revision: Int, place: Spot, status: Status) {
  location = Location { revision, spot: place }
  @positions.put(("s", "f", id), Private("s", Position { location, status }))
}

fn State.put_note(edit self, id: Str, pin: Name, text: NoteText) {
  @notes.put(("s", "f", id), Private("s", Note {
    pin,
    text,
    author: "a",
    written_at: Moment.epoch(),
  }))
}

fn State.put_mark(edit self, id: Str, pin: Name, stage: Stage, owner: Str = "s") {
  mark = Mark { pin, stage, seen: Set(), author: "a", written_at: Moment.epoch() }
  @marks.put(("s", "f", id), Private(owner, mark))
}

fn State.publish(edit self, number: Int) {
  @put_revision(number)
  @put_position("carried", number, :carried)
}

fn State.add_pin(edit self, revision: Int) {
  @put_pin("new", revision)
  @put_position("new", revision, :as_pinned)
}

test "only a manager changes a site's people, and one has to stay" {
  expect is_allowed("manager", state => state.set_role("s", "crew", none))
  expect not is_allowed("crew", state => state.set_role("s", "crew", :manager))
  expect not is_allowed("manager", state => state.set_role("s", "manager", :crew))
  expect not is_allowed("manager", state => state.sites.remove("s"))
}

test "revisions are added in order, and leave no pin behind" {
  expect is_allowed("architect", state => state.publish(3))
  expect not is_allowed("crew", state => state.publish(3))
  expect not is_allowed("architect", state => state.put_revision(3))
  expect not is_allowed("architect", state => state.revisions.remove(("s", "f", 1)))
  expect not is_allowed("architect", state => {
    state.put_revision(4)
    state.put_position("carried", 2, :waiting(:vanished))
  })
}

test "a new pin is from one of the site's people, and is brought up to date" {
  expect is_allowed("crew", state => state.add_pin(2))
  expect not is_allowed("stranger", state => state.add_pin(2))
  expect not is_allowed("crew", state => state.add_pin(1))
  expect not is_allowed("crew", state => state.put_pin("new", 2))
}

test "a pin keeps its origin, and is never removed" {
  expect not is_allowed("manager", state => state.put_pin("carried", 2))
  expect not is_allowed("manager", state => state.pins.remove(("s", "f", "carried")))
  expect not is_allowed("manager", state => state.positions.remove(("s", "f", "carried")))
}

test "only a manager takes a pin out of the queue, or moves one by hand" {
  expect is_allowed("manager", state => state.put_position("waiting", 2, :placed_by_hand))
  expect not is_allowed("manager", state => state.put_position("waiting", 1, :placed_by_hand))
  expect not is_allowed("architect", state => state.put_position("waiting", 2, :placed_by_hand))
  expect not is_allowed("manager", state => state.put_position("waiting", 2, :carried))
  expect not is_allowed("manager", state => state.put_position("carried", 1, :placed_by_hand))
  for role in Role.all {
    expect is_allowed(role.name, state => state.put_position("carried", 2, :placed_by_hand))
      == (role is :manager)
  }

  expect not is_allowed("manager", state => state.put_position("carried", 2, :as_pinned))
}

test "a carried pin isn't saved on the other face, further along or on another wall" {
  (place, is_right) = each(
    (at(4_360), true),
    (at(4_240), false),
    (spot(:wall, "partition", 4_360, 901), false),
    (spot(:wall, "west", 60, 900), false),
  )
  expect is_right == is_allowed("architect", state => {
    state.put_revision(3)
    state.put_spot("carried", 3, place, :carried)
  })
}

test "a pin waits just when it can't be carried, where it was, and for the true reason" {
  is_aligned = each(true, false)
  revision = each(2, 3)
  status = each(Status.carried, Status.waiting(:grids_unaligned), Status.waiting(:vanished))
  is_right =
    (is_aligned, revision, status) is (true, 3, :carried) | (false, 2, :waiting(:grids_unaligned))
  expect is_right == is_allowed("architect", state => {
    state.put_revision(3, is_aligned)
    state.put_position("carried", revision, status)
  })
}

test "a pin isn't made or placed away from its feature, or on a centre line" {
  place = each(at(4_701), at(4_200), spot(:door, "partition", 4_260, 900))
  expect not is_allowed("manager", state => state.put_spot("waiting", 2, place, :placed_by_hand))
  expect not is_allowed("crew", state => {
    state.put_pin("new", 1)
    state.put_spot("new", 2, place, :carried)
  })
}

test "a pin's origin is on a plan that was published" {
  expect not is_allowed("crew", state => {
    state.put_pin("new", 3)
    state.put_position("new", 3, :waiting(:vanished))
  })
}

test "a note is added to a pin by one of the site's people, and then stays as it is" {
  expect is_allowed("crew", state => state.put_note("m", "carried", "Fixed"))
  expect not is_allowed("stranger", state => state.put_note("m", "carried", "Fixed"))
  expect not is_allowed("crew", state => state.put_note("m", "nothing", "Fixed"))
  expect not is_allowed("crew", state => state.put_note("n", "carried", "Fixed"))
  expect not is_allowed("manager", state => state.notes.remove(("s", "f", "n")))
}

test "a mark is added to a pin by one of the site's people, and then stays as it is" {
  expect is_allowed("crew", state => state.put_mark("m", "waiting", :fixed))
  expect not is_allowed("stranger", state => state.put_mark("m", "waiting", :fixed))
  expect not is_allowed("crew", state => state.put_mark("m", "waiting", :fixed, owner: "other"))
  expect not is_allowed("crew", state => state.put_mark("m", "nothing", :fixed))
  expect not is_allowed("manager", state => state.put_mark("o", "carried", :fixed))
  expect not is_allowed("manager", state => state.marks.remove(("s", "f", "o")))
}

test "crew can add any mark but a sign-off" {
  (role, stage) = (each(Role.all), each(Stage.all))
  expect is_allowed(role.name, state => state.put_mark("m", "carried", stage))
    == ((role, stage) is not (:crew, :closed))
}
