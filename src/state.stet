// The stored data, and the rules that every change to it has to pass.
import json { Json }
import server/private_rows { Private, Reader }
import server/saved_state { Tx }
import server/store
import ./changes { Changes }
import ./history
import ./plan { Name, Plan }
import ./position { Location, Position }

pub type Title = Text where 1 <= it.size <= 200

pub data Site { name: Title, founder: Text }

pub data SiteIndexes { founder: store.Index<Text> }

pub SiteIndexes is store.Indexes<Text, Private<Site>> {
  fn add_keys(edit self, _site: Text, row: Private<Site>) {
    @founder.add(row.read_for_index(@founder).founder)
  }
}

// The trades who fix defects are crew too.
pub type Role = manager | architect | crew
pub Role is Json

pub data RoleIndexes { member: store.Index<Text> }

pub RoleIndexes is store.Indexes<(Text, Text), Role> {
  fn add_keys(edit self, key: (Text, Text), _role: Role) { @member.add(key.1) }
}

// A floor's revisions are numbered from 1, with no gaps.
pub type RevisionKey = (Text, Text, Int)

// `changes` is from the revision before. It's none for the first, and if the grids didn't align.
// It's saved so that a pin that's synced late is carried just as the others were.
pub data Revision { plan: Frozen<Plan>, changes: Frozen<Changes?>, published_at: Moment }

// `floors` has each floor's first revision, under its site.
pub data RevisionIndexes { floors: store.Index<Text> }

pub RevisionIndexes is store.Indexes<RevisionKey, Private<Revision>> {
  fn add_keys(edit self, key: RevisionKey, _row: Private<Revision>) {
    if key.2 == 1 { @floors.add(key.0) }
  }
}

pub type Revisions = store.Table<RevisionKey, Private<Revision>, store.InMemory, RevisionIndexes>

// A site, a floor and the id that a tablet chose.
pub type ItemKey = (Text, Text, Text)

// What the crew reported. Its Position is in another table, so this row never has to be edited.
pub data Pin { origin: Location, title: Title, trade: Name, author: Text, synced_at: Moment }

pub type NoteText = Text
  where 1 <= it.size <= 2_000 and is_prose(it), "must be 1 to 2000 bytes of text"

fn is_prose(text: Str) -> Bool {
  text.bytes.all(byte => byte >= ' ' or byte is '\n' | '\r' | '\t')
}

// `written_at` is by the tablet's clock.
pub data Note { pin: Name, text: NoteText, author: Text, written_at: Moment }

pub data NoteIndexes { pin: store.Index<ItemKey> }

pub NoteIndexes is store.Indexes<ItemKey, Private<Note>> {
  fn add_keys(edit self, key: ItemKey, row: Private<Note>) {
    @pin.add((key.0, key.1, row.read_for_index(@pin).pin))
  }
}

pub type Stage = open | fixed | closed
pub Stage is Json

// What someone said of a pin's stage. One that says `open` is a reopening, and `seen` has the ids
// of the reopenings that its writer knew of.
pub data Mark { pin: Name, stage: Stage, seen: Set<Name>, author: Text, written_at: Moment }

// `reopened_pin` has just the reopenings, so that they can be counted without reading the rest.
pub data MarkIndexes { pin: store.Index<ItemKey>, reopened_pin: store.Index<ItemKey> }

pub MarkIndexes is store.Indexes<ItemKey, Private<Mark>> {
  fn add_keys(edit self, key: ItemKey, row: Private<Mark>) {
    mark = row.read_for_index(@pin)
    @pin.add((key.0, key.1, mark.pin))
    if mark.stage is :open { @reopened_pin.add((key.0, key.1, mark.pin)) }
  }
}

// The owner of every Private row is its site.
pub type State {
  pub sites: store.Table<Text, Private<Site>, store.InMemory, SiteIndexes> = store.Table(),
  // By site and member.
  roles: store.Table<(Text, Text), Role, store.InMemory, RoleIndexes> = store.Table(),
  // By site, floor and number.
  pub revisions: store.Table<RevisionKey, Private<Revision>, store.InMemory, RevisionIndexes> =
    store.Table(),
  pub pins: store.Table<ItemKey, Private<Pin>> = store.Table(),
  pub positions: store.Table<ItemKey, Private<Position>> = store.Table(),
  pub notes: store.Table<ItemKey, Private<Note>, store.InMemory, NoteIndexes> = store.Table(),
  pub marks: store.Table<ItemKey, Private<Mark>, store.InMemory, MarkIndexes> = store.Table(),
}

pub State is store.Tables

pub const database = saved_state.Database<State>.new()

pub fn State.role(self, site: Str, member: Str) -> Role? { @roles.get((site, member)) }

pub fn State.sites_of(self, member: Str) -> List<Text> {
  @roles.all_with_key(it => it.member, member).keys().map(key => key.0)
}

// Returns the member id and the role of each person on the reader's site.
pub fn State.people(self, reader: Reader) -> List<(Text, Role)> {
  @roles.all().under(reader.owner).to_list().map(((key, role)) => (key.1, role))
}

// A role of none takes the member off the site.
pub fn State.set_role(edit self, site: Str, member: Str, role: Role?) {
  match role {
    some(given) => @roles.put((site, member), given)
    none => @roles.remove((site, member))
  }
}

// Returns 0 if the floor has no plan yet.
pub fn State.current_revision(self, site: Str, floor: Str) -> Int {
  @revisions.count_under((site, floor))
}

pub State is saved_state.Stored {
  keeps_members = true

  fn rules(before: State, after: State, edit tx: Tx) {
    // A new table won't compile until it's listed here.
    State { sites, roles, revisions, pins, positions, notes, marks } = after

    sites_are_fixed = sites.all_old_rows(before.sites, _ => false)
    tx.guard_rule("a site is never changed or removed", sites_are_fixed)

    set_by_manager = roles.all_changes(before.roles, ((site, _), _, _) => {
      before.role(site, tx.user_id) == :manager or not before.sites.has(site)
    })

    tx.guard_rule("only a manager changes a site's people", set_by_manager)

    has_manager = roles.all_changes(before.roles, ((site, _), _, _) => {
      roles.all().under(site).values().has(:manager)
    })

    tx.guard_rule("a site has a manager", has_manager, message: "A site needs a manager.")

    revisions_are_fixed = revisions.all_old_rows(before.revisions, _ => false)
    kept_revisions = tx.keeps_rule("a revision is never changed or removed", revisions_are_fixed)
    proved require kept_revisions

    published_in_turn = revisions.all_changes(before.revisions, ((site, floor, number), _, row) => {
      before.role(site, tx.user_id) is some(:manager | :architect)
        and number == before.current_revision(site, floor) + 1
        and row?.owner == site
    })

    tx.guard_rule("a site's architects and managers add its revisions, in order", published_in_turn)

    pins_are_fixed = pins.all_old_rows(before.pins, _ => false)
    kept_pins = tx.keeps_rule("a pin keeps its origin, and is never removed", pins_are_fixed)
    proved require kept_pins

    pinned_by_people = pins.all_changes(before.pins, (key, _, row) => {
      before.role(key.0, tx.user_id) is not none and row?.owner == key.0 and positions.has(key)
    })

    tx.guard_rule("a site's people add its pins, each with a position", pinned_by_people)

    moves_are_allowed = positions.all_changes(before.positions, (key, old_row, row) => {
      (site, floor, _) = key
      now = (row else return false).read(private_rows.read_as(site)) else return false
      current = after.current_revision(site, floor)
      if not pins.has(key) or not now.is_settled(current) { return false }

      was = old_row?.read(private_rows.read_as(site)) else return true
      if now.status is :placed_by_hand {
        before.role(site, tx.user_id) == :manager
      } else {
        not was.is_waiting() and was.location.revision < current
      }
    })

    tx.guard_rule("only a manager or a revision moves a pin", moves_are_allowed)

    origins_are_real = pins.all_changes(before.pins, (key, _, row) => {
      history.has_real_origin(revisions, key, row)
    })

    kept_origins = tx.keeps_rule("a pin starts at a feature of a saved plan", origins_are_real)
    proved require kept_origins

    spots_are_real = positions.all_changes(before.positions, ((site, floor, _), _, row) => {
      now = row?.read(private_rows.read_as(site)) else return false
      now.is_waiting() or history.is_on_plan(revisions, site, floor, now.location)
    })

    tx.guard_rule("a pin that isn't waiting is at its feature", spots_are_real)

    // This is what makes the claims on `carry` true of the pins that are saved.
    spots_are_carried = positions.all_changes(before.positions, (key, old_row, row) => {
      history.is_right_move(revisions, key, old_row, row)
    })

    kept_spots = tx.keeps_rule("a pin moves only by hand, or with its feature", spots_are_carried)
    proved require kept_spots

    // This is only proved, since testing it would take each late pin through every revision twice.
    if not tx.skips_proof {
      proved require history.are_caught_up(before, after)
    }

    none_left_behind = revisions.all_changes(before.revisions, ((site, floor, number), _, _) => {
      positions.all().under((site, floor)).values().all(row => {
        row.read(private_rows.read_as(site))?.is_settled(number) == true
      })
    })

    tx.guard_rule("a new revision leaves no pin behind", none_left_behind)

    notes_are_fixed = notes.all_old_rows(before.notes, _ => false)
    kept_notes = tx.keeps_rule("a note is never changed or removed", notes_are_fixed)
    proved require kept_notes

    noted_by_people = notes.all_changes(before.notes, ((site, floor, _), _, row) => {
      note = row?.read(private_rows.read_as(site)) else return false
      before.role(site, tx.user_id) is not none and pins.has((site, floor, note.pin))
    })

    tx.guard_rule("a site's people add its notes, each to a pin", noted_by_people)

    marks_are_fixed = marks.all_old_rows(before.marks, _ => false)
    kept_marks = tx.keeps_rule("a mark is never changed or removed", marks_are_fixed)
    proved require kept_marks

    marked_by_people = marks.all_changes(before.marks, ((site, floor, _), _, row) => {
      mark = row?.read(private_rows.read_as(site)) else return false
      before.role(site, tx.user_id) is not none and pins.has((site, floor, mark.pin))
    })

    tx.guard_rule("a site's people add its marks, each to a pin", marked_by_people)

    closed_by_inspectors = marks.all_changes(before.marks, ((site, _, _), _, row) => {
      row?.read(private_rows.read_as(site))?.stage != :closed
        or before.role(site, tx.user_id) is some(:manager | :architect)
    })

    tx.guard_rule("only a manager or an architect signs a defect off", closed_by_inspectors)
  }
}
