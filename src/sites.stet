// The routes for building sites.
import error
import json { Json }
import server/http { Created, Reply, Request, Response, SignedIn }
import server/private_rows { Private }
import server/verbs { Verbs }
import ./state { database, Site, Title }

const max_sites_founded = 100

pub fn add_routes(edit router: http.Router<Text>) { router.write("POST /sites", create) }

data NewSite is Json { name: Title }
data SiteView is Json { id: Text, name: Text }

fn create(caller: SignedIn<Text>, request: Request, new: NewSite) -> Response {
  database.write(request, caller, (state, tx) => {
    if state.sites.count_by(it => it.founder, tx.user_id) >= max_sites_founded {
      fail error.conflict("an account can create {max_sites_founded} sites", code: "too_many_sites")
    }

    id = tx.new_id()
    state.sites.insert(id, Private(id, Site { name: new.name, founder: tx.user_id }))
    Created(SiteView { id, name: new.name }).respond()
  })
}
