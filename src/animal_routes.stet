// The routes for the shelter's animals.
import error
import json { Json }
import server/http { Request, Response, SignedIn }
import server/verbs { Verbs }
import ./animals { Animal, Profile }
import ./bonds
import ./fit { Obstacle }
import ./paging { Page, PageQuery }
import ./revisions
import ./state { State, database }

pub fn add_routes(edit router: http.Router<Text>) {
  router.read("GET /animals", list)
  router.read("GET /animals/:id", show)
  router.write("POST /animals", add)
  router.write("PATCH /animals/:id", change)
  router.write("DELETE /animals/:id", remove)
  router.write("PUT /animals/:id/settling-in", mark)
  router.read("GET /concerns", list_concerns)
}

data AnimalView {
  id: Text,
  profile: Profile,
  home_id: Text?,
  bond_id: Text?,
  is_settling_in: Bool,
  concerns: List<Obstacle>,
}

AnimalView is Json { writes_null = true }

fn view_of(state: State, id: Str, now: Moment) -> AnimalView {
  animal = error.found(state.animals.get(id))
  AnimalView {
    id,
    profile: animal.profile,
    home_id: animal.home_id,
    bond_id: animal.bond_id,
    is_settling_in: animal.is_settling_in,
    concerns: state.concerns(id, now),
  }
}

fn reply_with_etag(status: u16, state: State, id: Str, now: Moment) -> Response {
  etag = revisions.etag(id, error.found(state.animals.get(id)).revision)
  http.json_of(status, view_of(state, id, now)).header("etag", etag)
}

fn list(_: SignedIn<Text>, request: Request, query: PageQuery) -> Page<AnimalView> {
  now = Clock.now()
  database.read(request, state => {
    rows = state.animals.all()
    Page.of(rows.page(query.from, query.limit, (id, _) => some(view_of(state, id, now))))
  })
}

// Lists the fostered animals whose homes no longer suit them.
fn list_concerns(_: SignedIn<Text>, request: Request, query: PageQuery) -> Page<AnimalView> {
  now = Clock.now()
  database.read(request, state => {
    Page.of(state.animals.all().page(query.from, query.limit, (id, _) => {
      if state.concerns(id, now).is_empty() { none } else { some(view_of(state, id, now)) }
    }))
  })
}

fn show(_: SignedIn<Text>, request: Request, id: Str) -> Response {
  now = Clock.now()
  database.read(request, state => reply_with_etag(200, state, id, now))
}

fn add(staff: SignedIn<Text>, request: Request, profile: Profile) -> Response {
  database.write(request, staff, (state, tx) => {
    id = tx.new_id()
    state.animals.insert(id, Animal { profile })
    reply_with_etag(201, state, id, tx.now)
  })
}

// What staff have learned about an animal is recorded, even if its home then no longer suits it.
fn change(
  staff: SignedIn<Text>,
  request: Request,
  id: Str,
  patch: http.Patch<Profile>,
) -> Response {
  database.write(request, staff, (state, tx) => {
    var animal = error.found(state.animals.get(id))
    revisions.apply_patch(patch, request, id, edit animal.profile, edit animal.revision, edit tx)
    state.animals.put(id, animal)
    reply_with_etag(200, state, id, tx.now)
  })
}

data Mark is Json { is_settling_in: Bool }

fn mark(staff: SignedIn<Text>, request: Request, id: Str, new_mark: Mark) -> Response {
  database.write(request, staff, (state, tx) => {
    var animal = error.found(state.animals.get(id))
    animal.is_settling_in = new_mark.is_settling_in
    state.animals.put(id, animal)
    http.json_of(200, view_of(state, id, tx.now))
  })
}

// The animal has left the shelter's care, as by adoption.
fn remove(staff: SignedIn<Text>, request: Request, id: Str) -> Response {
  database.write(request, staff, (state, _) => {
    if not state.animals.has(id) { fail error.not_found() }
    bonds.leave(edit state, id)
    state.animals.remove(id)
    http.empty(204)
  })
}
