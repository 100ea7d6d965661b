// The routes for the shelter's animals.
import error
import json { Json }
import server/http { Created, Reply, Request, Response, SignedIn }
import server/verbs { Verbs }
import ./animals { Animal, Profile }
import ./paging { Page, Wanted }
import ./state { database }

pub fn add_routes(edit router: http.Router<Text>) {
  router.read("GET /animals", list)
  router.read("GET /animals/:id", show)
  router.write("POST /animals", add)
  router.write("PATCH /animals/:id", change)
  router.write("DELETE /animals/:id", remove)
  router.write("PUT /animals/:id/settling-in", mark)
}

data AnimalView { id: Text, profile: Profile, home_id: Text?, is_settling_in: Bool }
AnimalView is Json { writes_null = true }

fn view_of(id: Str, animal: Animal) -> AnimalView {
  AnimalView {
    id,
    profile: animal.profile,
    home_id: animal.home_id,
    is_settling_in: animal.is_settling_in,
  }
}

fn list(_: SignedIn<Text>, request: Request, wanted: Wanted) -> Page<AnimalView> {
  database.read(request, state => {
    rows = state.animals.all()
    Page.of(rows.page(wanted.from, wanted.limit, (id, animal) => some(view_of(id, animal))))
  })
}

fn show(_: SignedIn<Text>, request: Request, id: Str) -> AnimalView {
  database.read(request, state => view_of(id, error.found(state.animals.get(id))))
}

fn add(staff: SignedIn<Text>, request: Request, profile: Profile) -> Response {
  database.write(request, staff, (state, tx) => {
    id = tx.new_id()
    animal = Animal { profile }
    state.animals.insert(id, animal)
    Created(view_of(id, animal)).respond()
  })
}

// What staff have learned about an animal is recorded, even if its home then no longer suits it.
fn change(
  staff: SignedIn<Text>,
  request: Request,
  id: Str,
  patch: http.Patch<Profile>,
) -> Response {
  database.write(request, staff, (state, _) => {
    var animal = error.found(state.animals.get(id))
    animal.profile = patch.applied_to(animal.profile)
    state.animals.put(id, animal)
    http.json_of(200, view_of(id, animal))
  })
}

data Mark is Json { is_settling_in: Bool }

fn mark(staff: SignedIn<Text>, request: Request, id: Str, wanted: Mark) -> Response {
  database.write(request, staff, (state, _) => {
    var animal = error.found(state.animals.get(id))
    animal.is_settling_in = wanted.is_settling_in
    state.animals.put(id, animal)
    http.json_of(200, view_of(id, animal))
  })
}

// The animal has left the shelter's care, as by adoption.
fn remove(staff: SignedIn<Text>, request: Request, id: Str) -> Response {
  database.write(request, staff, (state, _) => {
    if not state.animals.has(id) { fail error.not_found() }
    state.animals.remove(id)
    http.empty(204)
  })
}
