// The routes that say where an animal could go, and that move it.
import error
import format { Flat }
import json { Json }
import server/http { Request, Response, SignedIn }
import server/verbs { Verbs }
import ./chains { Plan }
import ./fit { Barrier, Obstacle }
import ./paging { Page, Wanted }
import ./placements { Refusal }
import ./search
import ./state { database }

pub fn add_routes(edit router: http.Router<Text>) {
  router.read("GET /animals/:id/homes", list_homes)
  router.write("POST /animals/:id/placement", place)
  router.write("DELETE /animals/:id/placement", bring_back)

  // A large shelter's search can take seconds, and gives way to other requests meanwhile.
  router.with(http.Options { slow: :finish }, group => group.read("GET /animals/:id/plan", propose))
}

data BarrierView is Json { obstacle: Flat<Obstacle>, animal_id: Text? }

fn views_of(barriers: [Barrier]) -> List<BarrierView> {
  barriers.map(barrier => BarrierView {
    obstacle: Flat(barrier.obstacle),
    animal_id: barrier.animal_id,
  })
}

data Option is Json { home_id: Text, name: Text, fits: Bool, obstacles: List<BarrierView> }

// Lists every home but the animal's own, with what would keep it or its bond out of each.
fn list_homes(_: SignedIn<Text>, request: Request, id: Str, wanted: Wanted) -> Page<Option> {
  now = Clock.now()
  database.read(request, state => {
    animal = error.found(state.animals.get(id))
    members = state.party_members(id)
    Page.of(state.homes.all().page(wanted.from, wanted.limit, (home_id, home) => {
      if animal.lives_in(home_id) { return none }
      obstacles = views_of(fit.barriers(home, state.fosters_in(home_id), members, now))
      some(Option { home_id, name: home.household.name, fits: obstacles.is_empty(), obstacles })
    }))
  })
}

type Finding = fits_now | fits_after_moves | no_chain | settling_in

data Proposal { finding: Finding, plan: Plan? = none }
Proposal is Json { writes_null = true }

// This reserves nothing. To act on the plan, staff send it to `place`.
fn propose(_: SignedIn<Text>, request: Request, id: Str) -> Proposal {
  now = Clock.now()
  database.read(request, state => {
    if not state.animals.has(id) { fail error.not_found() }
    if state.must_stay(id, now) { return Proposal { finding: :settling_in } }
    plan = search.shortest_plan(state, id, now) else return Proposal { finding: :no_chain }
    Proposal { finding: if plan.moves.is_empty() { :fits_now } else { :fits_after_moves }, plan }
  })
}

// A plan may be out of date by the time it's sent, so every step is checked again here. A change
// that ends in a 409 saves nothing.
fn place(staff: SignedIn<Text>, request: Request, id: Str, plan: Plan) -> Response {
  database.write(request, staff, (state, tx) => {
    if not state.animals.has(id) { fail error.not_found() }
    chains.carry_out(edit state, id, plan, tx.now) catch e { return refused(e.refusal, e.step) }

    http.empty(204)
  })
}

fn bring_back(staff: SignedIn<Text>, request: Request, id: Str) -> Response {
  database.write(request, staff, (state, tx) => {
    if not state.animals.has(id) { fail error.not_found() }
    placements.bring_back(edit state, id, tx.now) catch refusal { return refused(refusal) }
    http.empty(204)
  })
}

// Has the fields of the server's other errors, and the details.
data RefusalView is Json { error: Text, message: Text, step: Int?, obstacles: List<BarrierView> }

pub fn refused(refusal: Refusal, step: Int? = none) -> Response {
  (code, message) = match refusal {
    :no_such_animal => ("no_such_animal", "There's no such animal.")
    :no_such_home => ("no_such_home", "There's no such home.")
    :already_there => ("already_there", "The animal already lives in that home.")
    :not_there => ("not_there", "The animal isn't where the plan says.")
    :bond_changed => ("bond_changed", "The animal's bond isn't as the plan says.")
    :settling_in => ("settling_in", "The animal is settling in.")
    :does_not_fit(_) => ("does_not_fit", "The animal doesn't fit in that home.")
  }

  obstacles: List<BarrierView> = if refusal is :does_not_fit(found) { views_of(found) } else { [] }
  http.json(409, json.encode(RefusalView { error: code, message, step, obstacles }))
}
