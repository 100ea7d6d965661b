// The routes for homes.
import error
import json { Json }
import server/http { Created, Reply, Request, Response, SignedIn }
import server/verbs { Verbs }
import ./homes { Home, Household }
import ./paging { Page, Wanted }
import ./state { database }

pub fn add_routes(edit router: http.Router<Text>) {
  router.read("GET /homes", list)
  router.read("GET /homes/:id", show)
  router.write("POST /homes", add)
  router.write("PATCH /homes/:id", change)
  router.write("DELETE /homes/:id", remove)
}

data HomeView is Json { id: Text, household: Household }

fn view_of(id: Str, home: Home) -> HomeView { HomeView { id, household: home.household } }

fn list(_: SignedIn<Text>, request: Request, wanted: Wanted) -> Page<HomeView> {
  database.read(request, state => {
    Page.of(
      state.homes.all().page(wanted.from, wanted.limit, (id, home) => some(view_of(id, home)))
    )
  })
}

fn show(_: SignedIn<Text>, request: Request, id: Str) -> HomeView {
  database.read(request, state => view_of(id, error.found(state.homes.get(id))))
}

fn add(staff: SignedIn<Text>, request: Request, household: Household) -> Response {
  database.write(request, staff, (state, tx) => {
    id = tx.new_id()
    home = Home { household }
    state.homes.insert(id, home)
    Created(view_of(id, home)).respond()
  })
}

// A change to a household has already happened, so it's recorded whatever it does to the approval.
fn change(
  staff: SignedIn<Text>,
  request: Request,
  id: Str,
  patch: http.Patch<Household>,
) -> Response {
  database.write(request, staff, (state, _) => {
    var home = error.found(state.homes.get(id))
    home.household = patch.applied_to(home.household)
    state.homes.put(id, home)
    http.json_of(200, view_of(id, home))
  })
}

fn remove(staff: SignedIn<Text>, request: Request, id: Str) -> Response {
  database.write(request, staff, (state, _) => {
    if not state.homes.has(id) { fail error.not_found() }
    state.homes.remove(id)
    http.empty(204)
  })
}
