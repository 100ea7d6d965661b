// The routes that say where an animal could go, and that move it.
import error
import json { Json }
import server/http { Request, Response, SignedIn }
import server/verbs { Verbs }
import ./chains { Plan }
import ./fit
import ./paging { Page, PageQuery }
import ./placements
import ./refusals { ObstacleView }
import ./search
import ./state { database }

pub fn add_routes(edit router: http.Router<Text>) {
  router.read("GET /animals/:id/homes", list_homes)
  router.write("POST /animals/:id/placement", place)
  router.write("DELETE /animals/:id/placement", bring_back)

  // A large shelter's search can take seconds, and gives way to other requests meanwhile.
  router.with(http.Options { slow: :finish }, group => group.read("GET /animals/:id/plan", propose))
}

data CandidateHome is Json { home_id: Text, name: Text, fits: Bool, obstacles: List<ObstacleView> }

// Lists every home but the animal's own, with what would keep it or its bond out of each.
fn list_homes(
  _: SignedIn<Text>,
  request: Request,
  id: Str,
  query: PageQuery,
) -> Page<CandidateHome> {
  now = Clock.now()
  database.read(request, state => {
    animal = error.found(state.animals.get(id))
    members = state.party_members(id)
    Page.of(state.homes.all().page(query.from, query.limit, (home_id, home) => {
      if animal.lives_in(home_id) { return none }
      obstacles =
        refusals.views_of(fit.party_obstacles(home, state.fosters_in(home_id), members, now))
      some(CandidateHome {
        home_id,
        name: home.household.name,
        fits: obstacles.is_empty(),
        obstacles,
      })
    }))
  })
}

type Finding = fits_now | fits_after_moves | no_chain | settling_in

data Proposal { finding: Finding, plan: Plan? = none }
Proposal is Json { writes_null = true }

// This reserves nothing. To act on the plan, staff send it to `place`.
fn propose(_: SignedIn<Text>, request: Request, id: Str) -> Proposal {
  now = Clock.now()
  database.read(request, state => {
    if not state.animals.has(id) { fail error.not_found() }
    if state.must_stay(id, now) { return Proposal { finding: :settling_in } }
    plan = search.shortest_plan(state, id, now) else return Proposal { finding: :no_chain }
    Proposal { finding: if plan.moves.is_empty() { :fits_now } else { :fits_after_moves }, plan }
  })
}

// A plan may be out of date by the time it's sent, so every step is checked again here. A change
// that ends in a 409 saves nothing.
fn place(staff: SignedIn<Text>, request: Request, id: Str, plan: Plan) -> Response {
  database.write(request, staff, (state, tx) => {
    if not state.animals.has(id) { fail error.not_found() }
    chains.carry_out(edit state, id, plan, tx.now) catch e {
      return refusals.of_move(e.refusal, e.step)
    }

    http.empty(204)
  })
}

fn bring_back(staff: SignedIn<Text>, request: Request, id: Str) -> Response {
  database.write(request, staff, (state, tx) => {
    if not state.animals.has(id) { fail error.not_found() }
    placements.bring_back(edit state, id, tx.now) catch refusal { return refusals.of_move(refusal) }
    http.empty(204)
  })
}
