// The routes for homes.
import error
import format { Flat }
import json { Json }
import server/http { Created, Request, Response, SignedIn }
import server/verbs { Verbs }
import ./approvals { Approval }
import ./fit { Obstacle }
import ./homes { Home, Household }
import ./inspections { Inspection, Notes, Outcome }
import ./paging { Page, PageQuery }
import ./revisions
import ./state { State, database }

pub fn add_routes(edit router: http.Router<Text>) {
  router.read("GET /homes", list)
  router.read("GET /homes/:id", show)
  router.write("POST /homes", add)
  router.write("PATCH /homes/:id", change)
  router.write("DELETE /homes/:id", remove)
  router.read("GET /homes/:id/inspections", list_inspections)
  router.write("POST /homes/:id/inspections", add_inspection)
}

data FosterView is Json { id: Text, name: Text, concerns: List<Obstacle> }

data HomeView is Json {
  id: Text,
  household: Household,
  fosters: List<FosterView>,
  approval: Approval,
}

fn view_of(state: State, id: Str, now: Moment) -> HomeView {
  home = error.found(state.homes.get(id))
  HomeView {
    id,
    household: home.household,
    fosters: state.placed_in(id).map(((animal_id, animal)) => {
      FosterView {
        id: animal_id,
        name: animal.profile.name,
        concerns: state.concerns(animal_id, now),
      }
    }),
    approval: approvals.derive(home, state.fosters_in(id), now),
  }
}

fn reply_with_etag(status: u16, state: State, id: Str, now: Moment) -> Response {
  etag = revisions.etag(id, error.found(state.homes.get(id)).revision)
  http.json_of(status, view_of(state, id, now)).header("etag", etag)
}

fn list(_: SignedIn<Text>, request: Request, query: PageQuery) -> Page<HomeView> {
  now = Clock.now()
  database.read(request, state => {
    Page.of(
      state.homes.all().page(query.from, query.limit, (id, _) => some(view_of(state, id, now)))
    )
  })
}

fn show(_: SignedIn<Text>, request: Request, id: Str) -> Response {
  now = Clock.now()
  database.read(request, state => reply_with_etag(200, state, id, now))
}

fn add(staff: SignedIn<Text>, request: Request, household: Household) -> Response {
  database.write(request, staff, (state, tx) => {
    id = tx.new_id()
    state.homes.insert(id, Home { household })
    reply_with_etag(201, state, id, tx.now)
  })
}

// A change to a household has already happened, so it's recorded whatever it does to the approval.
fn change(
  staff: SignedIn<Text>,
  request: Request,
  id: Str,
  patch: http.Patch<Household>,
) -> Response {
  database.write(request, staff, (state, tx) => {
    var home = error.found(state.homes.get(id))
    revisions.apply_patch(patch, request, id, edit home.household, edit home.revision, edit tx)
    state.homes.put(id, home)
    reply_with_etag(200, state, id, tx.now)
  })
}

fn remove(staff: SignedIn<Text>, request: Request, id: Str) -> Response {
  database.write(request, staff, (state, _) => {
    if not state.homes.has(id) { fail error.not_found() }
    if not state.placed_in(id).is_empty() {
      fail error.conflict("Move this home's animals first.", code: "has_animals")
    }

    state.homes.remove(id)
    _ = state.inspections.remove_range(:under(id))
    http.empty(204)
  })
}

// The latest comes first.
fn list_inspections(
  _: SignedIn<Text>,
  request: Request,
  id: Str,
  query: PageQuery,
) -> Page<Inspection> {
  database.read(request, state => {
    if not state.homes.has(id) { fail error.not_found() }
    rows = state.inspections.all().under(id).reversed()
    Page.of(rows.page(query.from, query.limit, (_, inspection) => some(copy inspection)))
  })
}

data Report is Json { inspected_at: Moment? = none, outcome: Outcome, notes: Notes = "" }

// `counts` says whether the home now goes by the inspection that was just recorded.
data Recorded is Json { home: Flat<HomeView>, counts: Bool }

fn add_inspection(staff: SignedIn<Text>, request: Request, id: Str, report: Report) -> Response {
  database.write(request, staff, (state, tx) => {
    if not state.homes.has(id) { fail error.not_found() }
    inspected_at = report.inspected_at else tx.now

    // A mistyped year would otherwise outrank every real inspection until it came.
    if inspected_at > tx.now {
      fail error.bad_request("An inspection can't be in the future.", code: "in_the_future")
    }

    if report.outcome is :passed(grant) and grant.lapses_at <= inspected_at {
      fail error.bad_request("An inspection has to lapse after it's made.", code: "lapses_too_soon")
    }

    inspection = Inspection {
      inspected_at,
      recorded_by: tx.user_id,
      outcome: report.outcome,
      notes: report.notes,
    }

    state.record_inspection(id, tx.new_id(), inspection)
    counts = state.homes.get(id)?.inspection == some(inspection)
    Created(Recorded { home: Flat(view_of(state, id, tx.now)), counts }).respond()
  })
}
