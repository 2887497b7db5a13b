// Who may do what. Handlers look inside a site's rows only through a Viewer.
import error
import server/http { SignedIn }
import server/private_rows { Private, Reader }
import ./history
import ./position { Position }
import ./state { Revision, Role, State }

pub type Action = look | report | sign_off | publish | place | manage_people

table may(role: Role, action: Action) -> Bool {
  :manager   | _                     => true
  _          | :look or :report      => true
  :architect | :sign_off or :publish => true
  _          | _                     => false
}

// One of a site's people, who has been allowed an action there.
pub check Viewer { reader: Reader, pub readonly role: Role }

// A stranger gets 404, as if the site didn't exist.
pub fn viewer_for(state: State, caller: SignedIn<Text>, site: Str, action: Action) -> Viewer {
  claim if succeeds {
    result.reader.owner == site and state.role(site, caller.id) == result.role
  }

  claim if succeeds and action is :place | :manage_people { result.role is :manager }
  claim if succeeds and action is :publish { result.role is not :crew }

  // Nobody is refused what their role allows.
  claim if state.role(site, caller.id) is some(given)
      and (given is :manager
        or action is :look | :report
        or (given is :architect and action is :publish)) {
    succeeds
  }

  role = error.found(state.role(site, caller.id))
  if not may(role, action) {
    fail error.forbidden("your role can't do that", code: "not_allowed")
  }

  Viewer { reader: private_rows.read_as(site), role }
}

pub fn Viewer.site(self) -> Str { @reader.owner }

pub fn Viewer.may_sign_off(self) -> Bool {
  claim result == (@role is :manager | :architect)

  may(@role, :sign_off)
}

// The row has to have been found under the viewer's site.
pub fn Viewer.open<T>(self, row: Private<T>) -> read T {
  row.read(@reader) else panic("a row belongs to another site")
}

pub fn Viewer.people(self, state: State) -> List<(Text, Role)> { state.people(@reader) }

// Returns the names of the floors that have a plan, sorted.
pub fn Viewer.floors(self, state: State) -> List<Text> {
  state.revisions.all_with_key(it => it.floors, @site()).keys().map(key => key.1)
}

pub fn Viewer.revision(self, state: State, floor: Str, number: Int) -> Revision? {
  claim identical(result, history.find(state.revisions, @site(), floor, number))

  @open(try state.revisions.get((@site(), floor, number)))
}

// Fails with 404 if the floor has no plan.
pub fn Viewer.current_revision(self, state: State, floor: Str) -> Int {
  number = state.current_revision(@site(), floor)
  if number == 0 { fail error.not_found("there's no such floor") }
  number
}

pub fn Viewer.position(self, state: State, floor: Str, id: Str) -> Position? {
  @open(try state.positions.get((@site(), floor, id)))
}
