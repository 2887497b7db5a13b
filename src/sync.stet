// The route by which a tablet sends what it recorded offline.
//
// The tablet chooses each item's id, so it can send a batch again until it hears back. Each item is
// saved or refused by itself, so that a bad one doesn't hold up the rest. But one that doesn't fit
// its type gets a 400 for the whole batch.
import json { Json }
import server/http { Request, Response, SignedIn }
import server/private_rows { Private }
import server/saved_state { Tx }
import server/verbs { Verbs }
import ./access { Viewer }
import ./history
import ./plan { Name, Spot }
import ./position { Location, Position }
import ./state { database, ItemKey, Mark, Note, NoteText, Pin, Stage, State, Title }

// For each floor.
const max_pins = 5_000
const max_notes = 20_000
const max_marks = 20_000

// For each pin. A mark's `seen` has room for them all, so any pin can be closed.
const max_reopenings = 20

pub fn add_routes(edit router: http.Router<Text>) {
  router.with(http.Options { max_body: 8 << 20, cpu: 2s }, group => {
    group.write("POST /sites/:site/floors/:floor/sync", sync)
  })
}

data NewPin { id: Name, title: Title, trade: Name, revision: Int, spot: Spot }
type NewPins = List<NewPin> where it.size <= 200, "can have 200 pins"

// Replies are in UTC, and RFC 3339 has four digits for a year.
type WrittenAt = Moment
  where -62_167_219_200_000_000 <= it.micros() < 253_402_300_800_000_000,
    "must be in the years 0000 to 9999"

data NewNote { id: Name, pin: Name, text: NoteText, written_at: WrittenAt }
type NewNotes = List<NewNote> where it.size <= 500, "can have 500 notes"

type Seen = List<Name> where fits_in_seen(it), "can have 20 different ids"

// Repeats mean nothing, so they don't count. This stops early, since the list may fill a whole
// body.
fn fits_in_seen(ids: [Name]) -> Bool {
  var different = Set<Name>()
  for id in ids {
    different.add(id)
    if different.size > max_reopenings { return false }
  }

  true
}

data NewMark { id: Name, pin: Name, stage: Stage, seen: Seen = [], written_at: WrittenAt }
type NewMarks = List<NewMark> where it.size <= 500, "can have 500 marks"

data Batch is Json { pins: NewPins = [], notes: NewNotes = [], marks: NewMarks = [] }

type Result =
  | saved
  | already_saved
  | id_taken
  | bad_id
  | not_allowed
  | pin_full
  | floor_full
  | unknown_pin
  | unknown_revision
  | unknown_feature
  | off_feature
  | on_centre_line

data Receipt { id: Text, result: Result }

data Receipts is Json {
  revision: Int,
  pins: List<Receipt>,
  notes: List<Receipt>,
  marks: List<Receipt>,
}

fn sync(
  caller: SignedIn<Text>,
  request: Request,
  site: Str,
  floor: Name,
  batch: Batch,
) -> Response {
  database.write(request, caller, (state, tx) => {
    viewer = access.viewer_for(state, caller, site, :report)
    revision = viewer.current_revision(state, floor)
    pins = add_pins(edit state, tx, viewer, floor, batch.pins)
    var receipts = Receipts { revision, pins, notes: [], marks: [] }

    // Notes and marks come second, since they may be on the pins above. If one of those was refused
    // because its id is taken, they mustn't end up on the other pin that has that id.
    clashes = receipts.pins.filter(it => it.result is :id_taken).map(it => it.id)
    for new in batch.notes {
      result: Result = if clashes.has(new.pin) {
        :unknown_pin
      } else {
        add_note(edit state, tx, viewer, floor, new)
      }

      receipts.notes.push(Receipt { id: new.id, result })
    }

    for new in batch.marks {
      result: Result = if clashes.has(new.pin) {
        :unknown_pin
      } else {
        add_mark(edit state, tx, viewer, floor, new)
      }

      receipts.marks.push(Receipt { id: new.id, result })
    }

    http.json_of(200, receipts)
  })
}

fn add_pins(
  edit state: State,
  tx: Tx,
  viewer: Viewer,
  floor: Name,
  pins: [NewPin],
) -> List<Receipt> {
  claim are_added_rightly(old state, state)

  var receipts = List<Receipt>()
  for new in pins {
    receipts.push(Receipt { id: new.id, result: add_pin(edit state, tx, viewer, floor, new) })
  }

  receipts
}

// The pins that were there are left alone, and each new one is brought up to date from a real spot.
spec fn are_added_rightly(before: State, after: State) -> Bool {
  every key: ItemKey {
    (pin, now) = (after.pins.row(key), after.positions.row(key))
    (identical(pin, before.pins.row(key)) and identical(now, before.positions.row(key)))
      or (before.pins.row(key) is none
        and history.has_real_origin(after.revisions, key, pin)
        and history.is_caught_up(after.revisions, key, pin, now))
  }
}

fn add_pin(edit state: State, tx: Tx, viewer: Viewer, floor: Name, new: NewPin) -> Result {
  claim are_added_rightly(old state, state)

  // A tablet forgets what's acknowledged, so that has to be stored just as it was sent.
  claim if result is :saved | :already_saved {
    state.pins.row((viewer.site(), floor, new.id))?.read(private_rows.read_as(viewer.site()))
        is some(pin)
      and pin.origin.revision == new.revision
      and pin.origin.spot == new.spot
      and pin.title == new.title
      and pin.trade == new.trade
  }

  (site, origin) = (viewer.site(), Location { revision: new.revision, spot: new.spot })
  if state.pins.get((site, floor, new.id)) is some(row) {
    pin = viewer.open(row)
    is_same = pin.origin == origin and pin.title == new.title and pin.trade == new.trade
    return if is_same { :already_saved } else { :id_taken }
  }

  if has_dot_segment(new.id) { return :bad_id }

  drawn_on = viewer.revision(state, floor, new.revision) else return :unknown_revision
  if drawn_on.plan.problem_with(new.spot) is some(problem) {
    return match problem {
      :unknown_feature => :unknown_feature
      :off_feature => :off_feature
      :on_centre_line => :on_centre_line
    }
  }

  if state.pins.count_under((site, floor)) >= max_pins { return :floor_full }

  prove history.is_on_plan(state.revisions, site, floor, origin)
  pin = Pin { origin, title: new.title, trade: new.trade, author: author(tx), synced_at: tx.now }
  now = caught_up(state, viewer, floor, origin)
  key: ItemKey = (site, floor, new.id)
  state.pins.insert(key, Private(site, pin))
  state.positions.insert(key, Private(site, now))
  prove history.has_real_origin(state.revisions, key, state.pins.row(key))
  prove history.is_caught_up(state.revisions, key, state.pins.row(key), state.positions.row(key))
  :saved
}

// The manager names a pin in a path, where `.` and `..` are refused however they're escaped.
fn has_dot_segment(id: Str) -> Bool { id.split_in(path_separators).any(part => part is "." | "..") }

const path_separators = ascii_set("/\\;")

// Takes a new pin through each revision that came out while its tablet was offline.
fn caught_up(state: State, viewer: Viewer, floor: Name, origin: Location) -> Position {
  spec current = history.current(state.revisions, viewer.site(), floor)
  claim history.on_time(state.revisions, viewer.site(), floor, origin, current) == result

  var now = Position { location: origin, status: :as_pinned }
  var before = viewer.revision(state, floor, origin.revision) else panic("the origin was checked")
  for number in origin.revision..state.current_revision(viewer.site(), floor) {
    invariant history.on_time(state.revisions, viewer.site(), floor, origin, number) == now
    invariant now.is_waiting()
      or (now.location.revision == number
        and identical(history.find(state.revisions, viewer.site(), floor, number), some(before)))

    if now.is_waiting() { continue }
    after = viewer.revision(state, floor, number + 1) else panic("revisions have no gaps")
    spec was = now
    now = now.advanced(before.plan, after.plan, after.changes)
    prove history.next(state.revisions, viewer.site(), floor, was) == now
    before = after
  }

  now
}

fn add_note(edit state: State, tx: Tx, viewer: Viewer, floor: Name, new: NewNote) -> Result {
  claim if result is :saved | :already_saved {
    state.notes.row((viewer.site(), floor, new.id))?.read(private_rows.read_as(viewer.site()))
        is some(note)
      and note.pin == new.pin
      and note.text == new.text
      and note.written_at == new.written_at
  }

  site = viewer.site()
  if state.notes.get((site, floor, new.id)) is some(row) {
    note = viewer.open(row)
    is_same = note.pin == new.pin and note.text == new.text and note.written_at == new.written_at
    return if is_same { :already_saved } else { :id_taken }
  }

  if not state.pins.has((site, floor, new.pin)) { return :unknown_pin }
  if state.notes.count_under((site, floor)) >= max_notes { return :floor_full }

  note = Note { pin: new.pin, text: new.text, author: author(tx), written_at: new.written_at }
  state.notes.insert((site, floor, new.id), Private(site, note))
  :saved
}

fn add_mark(edit state: State, tx: Tx, viewer: Viewer, floor: Name, new: NewMark) -> Result {
  claim if result is :saved | :already_saved {
    state.marks.row((viewer.site(), floor, new.id))?.read(private_rows.read_as(viewer.site()))
        is some(mark)
      and mark.pin == new.pin
      and mark.stage == new.stage
      and mark.written_at == new.written_at
      and every id: Name { mark.seen.has(id) == new.seen.has(id) }
  }

  claim if result is not :saved { identical(state.marks, old state.marks) }

  (site, seen) = (viewer.site(), Set.of(new.seen))
  if state.marks.get((site, floor, new.id)) is some(row) {
    mark = viewer.open(row)
    is_same = mark.pin == new.pin
      and mark.stage == new.stage
      and mark.seen == seen
      and mark.written_at == new.written_at
    return if is_same { :already_saved } else { :id_taken }
  }

  pin: ItemKey = (site, floor, new.pin)
  if not state.pins.has(pin) { return :unknown_pin }
  if new.stage is :closed and not viewer.may_sign_off() { return :not_allowed }
  if new.stage is :open and state.marks.count_by(it => it.reopened_pin, pin) >= max_reopenings {
    return :pin_full
  }

  if state.marks.count_under((site, floor)) >= max_marks { return :floor_full }

  mark = Mark {
    pin: new.pin,
    stage: new.stage,
    seen,
    author: author(tx),
    written_at: new.written_at,
  }

  state.marks.insert((site, floor, new.id), Private(site, mark))
  :saved
}

fn author(tx: Tx) -> Text {
  account = tx.members.get(tx.user_id) else panic("accounts are never removed")
  account.name
}
