// The routes for building sites and their people.
import error
import json { Json }
import server/http { Created, Reply, Request, Response, SignedIn }
import server/private_rows { Private }
import server/saved_state { Tx }
import server/verbs { Verbs }
import ./access
import ./state { database, Role, Site, Title }

const max_sites_founded = 100
const max_people = 5_000

pub fn add_routes(edit router: http.Router<Text>) {
  router.write("POST /sites", create)
  router.read("GET /sites", list)
  router.read("GET /sites/:site/people", list_people)
  router.write("PUT /sites/:site/people/:name", set_person)
  router.write("DELETE /sites/:site/people/:name", remove_person)
}

data NewSite is Json { name: Title }
data SiteView is Json { id: Text, name: Text, role: Role }
data SiteList is Json { sites: List<SiteView> }

fn create(caller: SignedIn<Text>, request: Request, new: NewSite) -> Response {
  database.write(request, caller, (state, tx) => {
    if state.sites.count_by(it => it.founder, tx.user_id) >= max_sites_founded {
      fail error.conflict("an account can create {max_sites_founded} sites", code: "too_many_sites")
    }

    id = tx.new_id()
    state.sites.insert(id, Private(id, Site { name: new.name, founder: tx.user_id }))
    state.set_role(id, tx.user_id, :manager)
    Created(SiteView { id, name: new.name, role: :manager }).respond()
  })
}

fn list(caller: SignedIn<Text>, request: Request) -> SiteList {
  database.read(request, state => {
    sites = state.sites_of(caller.id).map(id => {
      viewer = access.viewer_for(state, caller, id, :look)
      row = state.sites.get(id) else panic("a role's site is missing")
      SiteView { id, name: viewer.open(row).name, role: viewer.role }
    })

    SiteList { sites }
  })
}

data Person is Json { name: Text, role: Role }
data People is Json { people: List<Person> }

fn list_people(caller: SignedIn<Text>, request: Request, site: Str) -> People {
  roles =
    database.read(request, state => access.viewer_for(state, caller, site, :look).people(state))
  accounts = database.members()
  people = roles.map(((id, role)) => {
    account = accounts.get(id) else panic("accounts are never removed")
    Person { name: account.name, role }
  })

  People { people: people.sorted_by(person => person.name[..]) }
}

// An email address is only a name here. Nobody confirms it, so `by_name` would never find it.
fn member_named(tx: Tx, name: Str) -> Text {
  account = tx.members.any_by_name(name) else fail error.not_found("nobody has that name")
  account.id
}

data NewRole is Json { role: Role }

fn set_person(
  caller: SignedIn<Text>,
  request: Request,
  site: Str,
  name: Str,
  new: NewRole,
) -> Response {
  database.write(request, caller, (state, tx) => {
    viewer = access.viewer_for(state, caller, site, :manage_people)
    member = member_named(tx, name)
    if state.role(site, member) is none and viewer.people(state).size >= max_people {
      fail error.conflict("a site can have {max_people} people", code: "too_many_people")
    }

    state.set_role(site, member, new.role)
    http.empty(204)
  })
}

fn remove_person(caller: SignedIn<Text>, request: Request, site: Str, name: Str) -> Response {
  database.write(request, caller, (state, tx) => {
    _ = access.viewer_for(state, caller, site, :manage_people)
    member = member_named(tx, name)
    _ = error.found(state.role(site, member))
    state.set_role(site, member, none)
    tx.withhold_stored_responses(member)
    http.empty(204)
  })
}
